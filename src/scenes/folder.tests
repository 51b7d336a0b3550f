// The data folder, and which starts it allows.
import io
import json
import tasks
import server/scenarios {
  checkpoint, kill, read_file, run_command, send_sigterm, set_disk_fault, wait, write_file,
}
import ../client { send, sign_in }
import ../fixtures { example_json }
import ../main {
  arguments, expect_sale_made, restart_after, start_and_sign_in, start_with, with_sale_made,
  with_sale_pending, with_server, with_turnarounds,
}
import ../schedule { Schedule }

with scenarios

// ## Starts that are refused

fn expect_refusal(command_line: Str, exit_code: Int, reason: Str) {
  before = read_file("data/session")
  refusal = run_command(command_line)
  expect refusal.exit_code == exit_code and refusal.stderr.contains(reason)
  expect read_file("data/session") == before
}

test "a second server can't use the folder, and the first goes on" {
  with_sale_made(() => {
    expect_refusal(arguments.replace("8090", "8091"), 1, "another server is using")
    expect_refusal("{arguments.replace("8090", "8091")} --new", 2, "already holds a session")
    expect_sale_made()
  })
}

test "the server doesn't start without a folder" {
  with_sale_made(() => {
    send_sigterm()
    expect_refusal(arguments.trim_suffix(" --data data"), 2, "--data")
  })
}

fn changed_schedules() -> List<Schedule> {
  var schedules = List.filled(10, fixtures.example_schedule())
  schedules[0].terminals["T1"].arrivals[9] = 2
  schedules[1].terminals["T2"].departures[23] = 1
  schedules[2].runway[0] = 1
  schedules[3].terminals["T3"] = schedules[3].terminals["T2"]
  schedules[4].slots["A10"].hour = 11
  schedules[5].slots["A10"].kind = :departure
  schedules[6].slots["A10"].carrier = "AF"
  schedules[7].slots["A10"].terminal = "T2"
  schedules[8].slots["B10"] = schedules[8].slots["A10"]
  schedules[9].slots.swap_remove("A10")
  schedules
}

test "a folder refuses a schedule in which any limit, terminal or slot differs" {
  with_sale_made(() => {
    send_sigterm()
    for schedule in changed_schedules() {
      write_file("schedule.json", json.encode(schedule))
      expect_refusal(arguments, 2, "began with a different one")
    }

    write_file("schedule.json", example_json.replace("\n", ""))
    start_and_sign_in()
    expect_sale_made()
  })
}

test "the schedule's order doesn't count, and doesn't change the listings" {
  with_sale_made(() => {
    schedule = fixtures.example_schedule()
    write_file("schedule.json", json.encode(Schedule {
      ..schedule,
      terminals: Map.of(schedule.terminals.entry_list().reversed(), each => (each.key, each.value)),
      slots: Map.of(schedule.slots.entry_list().reversed(), each => (each.key, each.value)),
    }))

    start_and_sign_in()
    expect_sale_made()
  })
}

test "the server doesn't start on a schedule that breaks a limit" {
  with_server(() => {
    send_sigterm()
    write_file("schedule.json", example_json.replace(`"hour": 10`, `"hour": 9`))
    since = checkpoint()
    start_with(arguments)
    expect since.exit_codes() == [2]
    expect since.was_logged("9 runway")
  })
}

test "a bad schedule doesn't become a new folder's" {
  with_server(() => {
    send_sigterm()
    write_file("bad.json", example_json.replace(`"hour": 10`, `"hour": 9`))
    expect_refusal("--listen 127.0.0.1:8090 --schedule bad.json --data new --new", 2, "9 runway")
    expect read_file("new/session") is none
  })
}

test "a damaged session is refused, and is left for the operator to mend" {
  with_sale_made(() => {
    send_sigterm()
    saved = read_file("data/session") else panic("nothing was saved")
    for damaged in ["", saved[..saved.size - 1], saved.replace(`["A9","A8"]`, `["B9","A8"]`)] {
      write_file("data/session", damaged)
      expect_refusal(arguments, 1, "can't be read")
      expect_refusal("{arguments} --new", 2, "already holds a session")
    }

    write_file("data/session", saved)
    start_and_sign_in()
    expect_sale_made()
  })
}

test "a new session that can't listen has still begun, and leaves the folder's other files alone" {
  with_turnarounds(() => {  // This server has the port.
    write_file("other/notes.txt", "notes")
    in_other = arguments.replace(" data", " other")
    expect run_command("{in_other} --new").exit_code == 1
    expect run_command("{in_other} --new").exit_code == 2

    send_sigterm()
    start_with(in_other)
    sign_in("AF again", "AF")
    expect send("AF again", "SLOTS") == "OK 2\nA8 8 arrival T1\nD9 9 departure T1"
    expect send("AF again", "TRADES") == "OK 0"
    expect read_file("other/notes.txt") == "notes"
  })
}

// ## Slips with the folder

fn rename(from: Path, to: Path) {
  scenarios.main_host().run_function(() => io.rename(from, to, durable: false) catch _ { never })
}

fn make_folder(path: Path) {
  scenarios.main_host().run_function(() => io.make_folders(path, durable: false) catch _ { never })
}

fn replace_folder_with_copy() {
  rename("data", "aside")
  write_file("data/session", read_file("aside/session") else panic("nothing was saved"))
}

test "a restart that doesn't find the session is refused, and so is a new session in its place" {
  with_sale_made(() => {
    send_sigterm()
    rename("data/session", "data/renamed")
    make_folder("empty")
    for folder in ["dtaa", "empty", "data", "schedule.json"] {
      since = checkpoint()
      start_with(arguments.replace(" data", " {folder}"))
      expect since.exit_codes() == [2] and since.was_logged("no session")
      expect read_file("{folder}/session") is none
    }

    expect not scenarios.main_host().edit_disk(disk => disk.is_folder("dtaa"))
    rename("data/renamed", "data/session")
    expect_refusal("{arguments} --new", 2, "already holds a session")
    start_and_sign_in()
    expect_sale_made()
  })
}

test "a commit isn't reported once the folder has been replaced with a copy" {
  with_sale_pending(() => {
    replace_folder_with_copy()
    since = checkpoint()
    expect send("BA", "CONFIRM 1") == ""
    expect since.exit_codes() == [1] and since.was_logged("no longer leads to the folder")
    expect not since.was_logged("committed")
    expect read_file("aside/session") == read_file("data/session")

    start_and_sign_in()
    expect send("AF", "TRADES") == "OK 0"
    expect send("AF", "SLOTS") == "OK 2\nA8 8 arrival T1\nD9 9 departure T1"
  })
}

test "if only the file is removed, the next save writes it again in full" {
  with_turnarounds(() => {
    expect send("AF", "OFFER A8 10 10") == "OK"
    expect send("BA", "OFFER A10 8 8") == "OK"
    expect send("AF", "CONFIRM 1") == "OK waiting"
    expect send("BA", "CONFIRM 1") == "OK committed"
    scenarios.remove_file("data/session")
    expect send("AF", "OFFER D9 11 11") == "OK"
    expect send("BA", "OFFER D11 9 9") == "OK"
    expect send("AF", "CONFIRM 2") == "OK waiting"
    expect send("BA", "CONFIRM 2") == "OK committed"

    restart_after(:sigterm)
    expect send("AF", "TRADES")
      == "OK 4\n1 BA A10 A8 8\n1 AF A8 A10 10\n2 BA D11 D9 9\n2 AF D9 D11 11"
  })
}

type Slip = renames_session | removes_session | moves_folder | leaves_empty_folder | leaves_copy

fn make_slip(slip: Slip) {
  match slip {
    :renames_session => rename("data/session", "data/renamed")
    :removes_session => scenarios.remove_file("data/session")
    :moves_folder => rename("data", "aside")
    :leaves_empty_folder => {
      rename("data", "aside")
      make_folder("data")
    }
    :leaves_copy => replace_folder_with_copy()
  }
}

// The slip comes before the commit's save, during one of its syncs, or after it.
test "whatever is done to the folder, the server never trades without a sale that it reported" {
  (slip, delay) = (each(Slip.all), each(0s, 1.5s, 2.5s, 9s))
  with_sale_pending(() => {
    first_run = checkpoint()
    set_disk_fault(:slow(1s), optional: true)
    (reply, _) = tasks.all(
      () => {
        wait(1s)
        send("BA", "CONFIRM 1")
      },
      () => {
        wait(delay)
        make_slip(slip)
      },
    )

    set_disk_fault(:ok)
    if scenarios.program_is_running() { kill() } else { expect first_run.exit_codes() == [1] }
    since = checkpoint()
    start_with(arguments)
    if since.exit_codes() == [2] { return }
    sign_in("AF again", "AF")
    expect reply != "OK committed" or send("AF again", "TRADES").contains("1 AF A8 A9 9")
  })
}
