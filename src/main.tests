// These tests run the real main on a simulated network and clock.
import io
import json
import random
import tasks
import server/scenarios {
  checkpoint, close, kill, power_loss, read_file, run_command, send_sigterm, set_disk_fault, start,
  wait, write_bytes, write_file,
}
import ./client { carriers, send, sign_in, tokens_setting }
import ./fixtures { example_json }
import ./slot { Name, Slot }

with scenarios

const arguments = "--listen 127.0.0.1:8090 --schedule schedule.json --data data"

// Begins a session, and signs in each carrier on a connection of the same name.
fn with_server(schedule: Str = example_json, scenario: fn()) {
  scenarios.run(
    main,
    settings: arguments.words().list() + ["--new", tokens_setting(carriers)],
    files: [("schedule.json", schedule)],
    () => {
      start_with(arguments)  // A simulation repeats the latest start, which mustn't have --new.
      sign_everyone_in()
      scenario()
    },
  )
}

fn sign_everyone_in() {
  for carrier in carriers { sign_in(carrier, carrier) }
}

// Signs nobody in, so it suits a start that may be refused.
fn start_with(command_line: Str) { start(command_line.words().map(word => Text(word))) }

// Starts the server on its saved session, and gives each carrier a new connection.
fn start_and_sign_in() {
  for carrier in carriers { close(carrier) }
  start_with(arguments)
  sign_everyone_in()
}

type Stop = kill | power_loss | sigterm

fn restart_after(stop: Stop) {
  match stop {
    :kill => kill()
    :power_loss => power_loss()
    :sigterm => send_sigterm()
  }

  start_and_sign_in()
}

// ## The stock sale, in which AF trades A8 for BA's A9

// Leaves match 1 waiting for only BA's confirmation.
fn begin_sale() {
  expect send("AF", "OFFER A8 9 9") == "OK"
  expect send("BA", "OFFER A9 8 8") == "OK"
  expect send("AF", "CONFIRM 1") == "OK waiting"
}

fn with_sale_pending(scenario: fn()) {
  with_server(() => {
    begin_sale()
    scenario()
  })
}

fn with_sale_made(scenario: fn()) {
  with_sale_pending(() => {
    expect send("BA", "CONFIRM 1") == "OK committed"
    scenario()
  })
}

fn expect_sale_made() {
  expect send("AF", "SLOTS") == "OK 2\nA9 9 arrival T1\nD9 9 departure T1"
  expect send("BA", "SLOTS") == "OK 2\nA8 8 arrival T2\nB9 9 arrival T2"
  for carrier in ["AF", "BA"] {
    expect send(carrier, "TRADES") == "OK 2\n1 BA A9 A8 8\n1 AF A8 A9 9"
  }

  expect send("KL", "TRADES") == "OK 0"
}

// The sale is wholly there or wholly absent. Returns whether it's there.
fn is_sale_made() -> Bool {
  if send("AF", "TRADES") != "OK 0" {
    expect_sale_made()
    return true
  }

  expect send("AF", "SLOTS") == "OK 2\nA8 8 arrival T1\nD9 9 departure T1"
  expect send("BA", "SLOTS") == "OK 2\nA9 9 arrival T2\nB9 9 arrival T2"
  expect send("BA", "TRADES") == "OK 0"
  false
}

// ## Connections

fn expect_closed_with(connection: Str, lines: [u8], reply: Str) {
  received = write_bytes(connection, lines, 1s)
  expect received.bytes() == reply
  expect received.is_closed()
}

test "a carrier sees only its own slots" {
  with_server(() => {
    expect send("AF", "SLOTS") == "OK 2\nA8 8 arrival T1\nD9 9 departure T1"
    expect send("BA", "SLOTS\r") == "OK 2\nA9 9 arrival T2\nB9 9 arrival T2"
  })
}

test "nothing runs without a valid token" {
  with_server(() => {
    expect_closed_with("stranger", "SLOTS\nSLOTS\n", "ERR login_required\n")
    expect_closed_with("guesser", "LOGIN AF\nSLOTS\n", "ERR bad_token\n")
    expect_closed_with("blank", "LOGIN \nSLOTS\n", "ERR bad_token\n")
  })
}

test "a connection can't become another carrier, or act for one" {
  with_sale_pending(() => {
    expect send("KL", "WITHDRAW A8") == "ERR not_your_slot"
    expect send("KL", "CONFIRM 1") == "ERR no_such_match"
    expect_closed_with("KL", "LOGIN secret-token-of-BA\nCONFIRM 1\n", "ERR unknown_command\n")
    expect send("AF", "MATCHES") == "OK 2\n1 BA A9 A8 8 waiting\n1 AF A8 A9 9 confirmed"
  })
}

test "a line that isn't a command closes the connection, but a bad argument doesn't" {
  with_server(() => {
    expect send("AF", "SLOTS BA") == "ERR bad_arguments"
    expect_closed_with("AF", "HELLO\nSLOTS\n", "ERR unknown_command\n")
    expect_closed_with("BA", [0xff, '\n'], "ERR unknown_command\n")
    expect_closed_with("KL", "SLOTS{" ".repeat(1_020)}\n", "ERR line_too_long\n")
  })
}

test "a carrier may be silent for longer than a stranger" {
  with_server(() => {
    expect not write_bytes("stranger", "", 1s).is_closed()
    wait(29m)
    expect write_bytes("stranger", "", 1s).is_closed()
    expect send("AF", "OFFERS") == "OK 0"
    wait(2m)
    expect write_bytes("BA", "", 1s).is_closed()
  })
}

test "a carrier's 33rd connection is refused until one of the others closes or times out" {
  with_server(() => {
    for number in 2..=32 { sign_in("AF {number}", "AF") }
    login = "LOGIN secret-token-of-AF\n"
    expect_closed_with("extra", "{login}OFFER A8 9 9\n", "ERR too_many_connections\n")
    expect tasks.map_index(31, i => send("AF {i + 2}", "OFFERS")).all(reply => reply == "OK 0")

    close("AF")
    replies = simulate(only: [], () => tasks.map_index(3, i => send("rival {i}", login.trim_end())))
    expect replies.sorted() == ["ERR too_many_connections", "ERR too_many_connections", "OK AF"]

    wait(31m)
    for number in 1..=32 { sign_in("AF again {number}", "AF") }
  })
}

test "a shutdown doesn't wait for an idle carrier" {
  with_server(() => {
    since = checkpoint()
    send_sigterm()
    expect since.exit_codes() == [0]
    expect checkpoint().at - since.at < 1_000
  })
}

test "the server doesn't start on a schedule that breaks a limit" {
  with_server(() => {
    send_sigterm()
    write_file("schedule.json", example_json.replace(`"hour": 10`, `"hour": 9`))
    since = checkpoint()
    start_with(arguments)
    expect since.exit_codes() == [2]
    expect since.was_logged("9 runway")
  })
}

test "offers and confirmations outlast their connection, and a commit is logged" {
  with_sale_pending(() => {
    close("AF")
    since = checkpoint()
    expect send("BA", "CONFIRM 1") == "OK committed"
    expect since.was_logged("1 BA A9 A8 8, 1 AF A8 A9 9")

    sign_in("AF", "AF")
    expect send("AF", "TRADES") == "OK 2\n1 BA A9 A8 8\n1 AF A8 A9 9"
  })
}

// Tries all that KL can to learn about AF's and BA's slots and match. None of it changes anything.
fn pry_as_kl() -> List<Text> {
  var lines: List<Text> = ["SLOTS", "OFFERS", "MATCHES", "TRADES", "CONFIRM 1", "REFUSE 1"]
  for slot in ["A8", "A9"] {
    lines.append(["OFFER {slot} 8 8", "OFFER {slot} 9 9", "WITHDRAW {slot}"])
    lines.append(["AMEND {slot} 8 8", "AMEND {slot} 9 9", "REFUSE {slot} A9", "REFUSE B8 {slot}"])
  }

  lines.map(line => send("KL", line))
}

test "a carrier can't tell that two others have offered, matched or traded" {
  with_server(() => {
    before = pry_as_kl()
    begin_sale()
    expect pry_as_kl() == before
    expect send("BA", "CONFIRM 1") == "OK committed"
    expect pry_as_kl() == before
  })
}

test "when a withdrawal races the last confirmation, exactly one of them succeeds" {
  with_sale_pending(() => {
    (withdrawal, confirmation) = simulate(only: [], () => {
      tasks.all(() => send("AF", "WITHDRAW A8"), () => send("BA", "CONFIRM 1"))
    })

    if withdrawal == "OK" {
      expect confirmation == "ERR no_such_match"
      expect send("AF", "SLOTS") == "OK 2\nA8 8 arrival T1\nD9 9 departure T1"
    } else {
      expect withdrawal == "ERR not_your_slot" and confirmation == "OK committed"
      expect send("AF", "SLOTS") == "OK 2\nA9 9 arrival T1\nD9 9 departure T1"
    }
  })
}

test "when two cycles race for a terminal's last place, exactly one is committed" {
  with_sale_pending(() => {
    sign_in("BA again", "BA")
    expect send("KL", "OFFER B8 9 9") == "OK"
    expect send("BA", "OFFER B9 8 8") == "OK"
    expect send("KL", "CONFIRM 2") == "OK waiting"
    replies = simulate(only: [], () => {
      tasks.map(
        [("BA", 1), ("BA again", 2)],
        ((connection, id)) => send(connection, "CONFIRM {id}"),
      )
    })

    expect replies.sorted() == ["OK canceled 9 T1 arrival", "OK committed"]
  })
}

// ## Restarts

test "a slot that was traded before a kill can't be sold again, and its flight keeps its place" {
  with_server(() => {
    expect send("AF", "OFFER A8 9 10") == "OK"
    expect send("BA", "OFFER A9 8 8") == "OK"
    expect send("AF", "CONFIRM 1") == "OK waiting"
    expect send("BA", "CONFIRM 1") == "OK committed"
    kill()
    start_and_sign_in()
    expect send("AF", "OFFER A8 10 10") == "ERR not_your_slot"
    expect send("AF", "OFFER A9 10 10") == "ERR already_traded"
    expect_sale_made()

    // AF's flight has taken T1's one arrival in hour 9.
    expect send("KL", "OFFER B8 9 9") == "OK"
    expect send("BA", "OFFER B9 8 8") == "OK"
    for carrier in ["KL", "BA"] { expect send(carrier, "MATCHES") == "OK 0" }
  })
}

test "a cycle of three outlasts two restarts, and isn't logged as a new commit" {
  with_server(() => {
    expect send("AF", "OFFER A8 9 9") == "OK"
    expect send("BA", "OFFER A9 10 10") == "OK"
    expect send("KL", "OFFER A10 8 8") == "OK"
    expect carriers.map(carrier => send(carrier, "CONFIRM 1")).last() == "OK committed"
    since = checkpoint()
    for _ in 0..2 {
      send_sigterm()
      start_and_sign_in()
    }

    for carrier in carriers {
      expect send(carrier, "TRADES") == "OK 3\n1 KL A10 A8 8\n1 AF A8 A9 9\n1 BA A9 A10 10"
    }

    expect send("BA", "SLOTS") == "OK 2\nB9 9 arrival T2\nA10 10 arrival T2"
    expect not since.was_logged("committed")
  })
}

test "a restart ends offers and matches, and a late confirmation can't agree to another cycle" {
  with_server(() => {
    expect send("AF", "OFFER A8 9 10") == "OK"
    expect send("BA", "OFFER A9 8 8") == "OK"
    expect send("BA", "CONFIRM 1") == "OK waiting"
    kill()
    start_and_sign_in()
    for carrier in ["AF", "BA"] {
      for listing in ["OFFERS", "MATCHES", "TRADES"] { expect send(carrier, listing) == "OK 0" }
    }

    expect send("AF", "OFFER A8 10 10") == "OK"
    expect send("KL", "OFFER A10 8 8") == "OK"
    expect send("AF", "CONFIRM 1") == "ERR no_such_match"
    expect match_ids("AF") is [id] and id > 1
  })
}

fn match_ids(carrier: Str) -> List<Int> {
  Set.of(rows(carrier, "MATCHES").map(leg => leg[0].to_int() else panic("not an id"))).keys()
}

// Returns the words of each line.
fn rows(carrier: Str, listing: Str) -> List<List<Text>> {
  send(carrier, listing).lines()[1..].map(line => line.words().map(word => Text(word)))
}

fn holdings_and_trades() -> List<Text> {
  carriers.flat_map(carrier => [send(carrier, "SLOTS"), send(carrier, "TRADES")])
}

// Each carrier offers every slot that the schedule gave it or that it holds now.
fn offer_everything(schedule: Schedule, edit rng: random.Rng) {
  for carrier in carriers {
    names = Set.of(rows(carrier, "SLOTS").map(row => row[0]))
    for name, slot in schedule.slots {
      if slot.carrier != carrier and not names.has(name) { continue }
      window = fixtures.random_window(edit rng)
      _ = send(carrier, "OFFER {name} {window.first} {window.last}")
    }
  }
}

// Returns the slots of the cycles that were committed.
fn confirm_some_matches(edit rng: random.Rng) -> List<Text> {
  var sold = List<Text>()
  for carrier in carriers {
    legs = rows(carrier, "MATCHES")
    for own in legs.filter(leg => leg[1] == carrier) {
      if rng.below(5) > 0 and send(carrier, "CONFIRM {own[0]}") == "OK committed" {
        sold.extend(legs.filter(leg => leg[0] == own[0]).map(leg => leg[2]))
      }
    }
  }

  sold
}

// LH has no token, so its slots stay as they were.
fn listed_slots(schedule: Schedule) -> Map<Name, Slot> {
  var slots = schedule.slots.filter((_, slot) => slot.carrier == "LH")
  for carrier in carriers {
    for row in rows(carrier, "SLOTS") {
      expect not slots.has(row[0])
      slots[row[0]] = Slot { ..schedule.slots[row[0]], carrier, terminal: row[3] }
    }
  }

  slots
}

test "however often the server stops, trades stand, no slot is sold twice and the limits hold" (
  seed: Int,
  stops: [Stop; 3],
) {
  set_time_limit(120s)
  var rng = random.new(seed), sold = Set<Text>()
  schedule = fixtures.crowded_schedule(edit rng)
  with_server(json.encode(schedule), () => {
    for stop in stops {
      offer_everything(schedule, edit rng)
      for name in confirm_some_matches(edit rng) { expect sold.add(name) }

      before = holdings_and_trades()
      restart_after(stop)
      expect holdings_and_trades() == before

      slots = listed_slots(schedule)
      expect slots.size == schedule.slots.size and fixtures.first_excess(schedule, slots) is none
    }
  })
}

test "however often the server stops, a new id is above all that were shown" (
  seed: Int,
  stops: [Stop; 3],
) {
  set_time_limit(120s)
  var rng = random.new(seed), highest = 0
  schedule = fixtures.crowded_schedule(edit rng)
  with_server(json.encode(schedule), () => {
    for stop in stops {
      offer_everything(schedule, edit rng)
      var shown = carriers.flat_map(match_ids)
      if rng.below(2) == 0 { _ = confirm_some_matches(edit rng) }
      shown.append(carriers.flat_map(match_ids))

      expect shown.all(id => id > highest)
      highest = shown.max() else highest
      restart_after(stop)
    }
  })
}

test "however often the server stops, each run's log has every trade, in order" (
  seed: Int,
  stops: [Stop; 3],
) {
  set_time_limit(120s)
  var rng = random.new(seed), standing = List<Text>()
  schedule = fixtures.crowded_schedule(edit rng)
  with_server(json.encode(schedule), () => {
    for stop in stops {
      since = checkpoint()
      restart_after(stop)
      offer_everything(schedule, edit rng)
      _ = confirm_some_matches(edit rng)

      log = since.log_lines().filter(line => not line.starts_with("warning:"))
      expect fixtures.replay(schedule, log) == listed_slots(schedule)
      expect log.starts_with(standing)
      standing = log.map(line => line.replace("committed", "standing"))
    }
  })
}

test "whatever fails during a commit, the next run's log gives every slot's holder" {
  schedule = fixtures.example_schedule()
  with_sale_pending(() => {
    _ = simulate(() => send("BA", "CONFIRM 1"))
    since = checkpoint()
    restart_after(:kill)
    expect fixtures.replay(schedule, since.log_lines()) == listed_slots(schedule)
  })
}

test "whatever fails as a match is proposed, an id that was shown isn't used again" {
  with_server(() => {
    expect send("AF", "OFFER A8 9 10") == "OK"
    (_, matches) = simulate(() => {
      tasks.all(() => send("BA", "OFFER A9 8 8"), () => send("AF", "MATCHES"))
    })

    restart_after(:power_loss)
    expect send("AF", "OFFER A8 10 10") == "OK"
    expect send("KL", "OFFER A10 8 8") == "OK"
    expect match_ids("AF") is [id] and (id > 1 or not matches.contains("1 AF A8 A9"))
  })
}

test "whatever fails during a commit, it's whole or absent, and stands once anyone is told" {
  with_sale_pending(() => {
    sign_in("AF again", "AF")
    (confirmation, trades, slots) = simulate(
      () => tasks.all(
        () => send("BA", "CONFIRM 1"),
        () => send("AF", "TRADES"),
        () => send("AF again", "SLOTS"),
      )
    )

    // A listing after the failure also tells of the trade.
    close("AF")
    sign_in("AF", "AF")
    was_told = confirmation == "OK committed"
      or trades.contains("1 AF A8 A9")
      or slots.contains("A9")
      or send("AF", "TRADES") != "OK 0"

    restart_after(:power_loss)
    expect is_sale_made() or not was_told
  })
}

test "a commit that can't be saved isn't reported or logged, and the server exits with 1" {
  with_sale_pending(() => {
    since = checkpoint()
    set_disk_fault(each(:full, :error, :error_after(1)))
    expect send("BA", "CONFIRM 1") is "" | "ERR unavailable"
    expect since.exit_codes() == [1]
    expect since.was_logged("can't be saved") and not since.was_logged("committed")

    // What the next run finds, a power cut can't undo.
    set_disk_fault(:ok)
    start_and_sign_in()
    was_traded = is_sale_made()
    restart_after(:power_loss)
    expect is_sale_made() == was_traded
  })
}

// The listener gives a request 2 s to finish, and a save has several syncs.
test "a commit that's being saved at a shutdown stands, even if it's too slow to be answered" {
  (sync_time, reply) = each((400ms, "OK committed"), (2s, "ERR unavailable"))
  with_sale_pending(() => {
    since = checkpoint()
    set_disk_fault(:slow(sync_time))
    (confirmation, _) = tasks.all(
      () => send("BA", "CONFIRM 1"),
      () => {
        wait(sync_time / 2)
        send_sigterm()
      },
    )

    expect confirmation == reply and since.exit_codes() == [0] and since.was_logged("committed")
    set_disk_fault(:ok)
    start_and_sign_in()
    expect_sale_made()
  })
}

test "a match whose id can't be saved isn't shown, and the server exits with 1" {
  with_server(() => {
    expect send("AF", "OFFER A8 9 9") == "OK"
    since = checkpoint()
    set_disk_fault(:full)
    expect send("BA", "OFFER A9 8 8") is "" | "ERR unavailable"
    expect since.exit_codes() == [1]
  })
}

// ## Pairs

// Leaves match 1 waiting for only AF's confirmation.
fn with_two_pairs(scenario: fn()) {
  with_server(json.encode(fixtures.turnaround_schedule()), () => {
    expect send("AF", "PAIR A8 10 10 D9 11 11 1") == "OK"
    expect send("AF", "OFFERS") == "OK 1\nA8 10 10 D9 11 11 1"
    expect send("BA", "PAIR A10 8 8 D11 9 9 1") == "OK"
    expect_pairs_pending("waiting")
    expect send("BA", "CONFIRM 1") == "OK waiting"
    expect_pairs_pending("confirmed")
    scenario()
  })
}

fn expect_pairs_pending(ba_answer: Str) {
  for carrier in ["AF", "BA"] {
    expect send(carrier, "MATCHES") == """
      OK 4
      1 BA A10 A8 8 {ba_answer}
      1 AF A8 A10 10 waiting
      1 BA D11 D9 9 {ba_answer}
      1 AF D9 D11 11 waiting
      """
  }
}

// All four slots were traded, or none was. Returns whether they were.
fn are_pairs_traded() -> Bool {
  is_traded = send("AF", "TRADES") != "OK 0"
  (af, ba) = if is_traded { ((10, 11), (8, 9)) } else { ((8, 9), (10, 11)) }
  for (carrier, terminal, (lands, leaves)) in [("AF", "T1", af), ("BA", "T2", ba)] {
    expect send(carrier, "SLOTS")
      == "OK 2\nA{lands} {lands} arrival {terminal}\nD{leaves} {leaves} departure {terminal}"
    expect send(carrier, "TRADES")
      == if is_traded {
        "OK 4\n1 BA A10 A8 8\n1 AF A8 A10 10\n1 BA D11 D9 9\n1 AF D9 D11 11"
      } else {
        "OK 0"
      }
  }

  is_traded
}

test "two pairs are traded in one commit, which has one log line and outlasts a kill" {
  with_two_pairs(() => {
    since = checkpoint()
    expect send("AF", "CONFIRM 1") == "OK committed"
    expect since.log_lines()
      == [`committed "1 BA A10 A8 8, 1 AF A8 A10 10, 1 BA D11 D9 9, 1 AF D9 D11 11"`]
    restart_after(:kill)
    expect are_pairs_traded()
    expect send("KL", "TRADES") == "OK 0"
  })
}

test "each restart logs a saved match on one line, as standing" {
  with_two_pairs(() => {
    expect send("AF", "CONFIRM 1") == "OK committed"
    for _ in 0..2 {
      since = checkpoint()
      restart_after(:kill)
      expect since.log_lines().filter(line => not line.starts_with("warning:"))
        == [`standing "1 BA A10 A8 8, 1 AF A8 A10 10, 1 BA D11 D9 9, 1 AF D9 D11 11"`]
    }
  })
}

test "a rejected pair leaves the connection open, and an open pair ends at a restart" {
  with_two_pairs(() => {
    expect send("KL", "PAIR A12 10 10 D13 11 11") == "ERR bad_arguments"
    expect send("KL", "PAIR D13 10 10 A12 11 11 1") == "ERR wrong_kind"
    expect send("KL", "PAIR A12 10 10 D13 11 11 2") == "ERR no_ground_time"
    restart_after(each(Stop.all))
    for listing in ["OFFERS", "MATCHES"] { expect send("AF", listing) == "OK 0" }
    expect not are_pairs_traded()
  })
}

test "whatever fails during a commit, both slots of a pair are traded or neither is" {
  with_two_pairs(() => {
    (confirmation, trades) =
      simulate(() => tasks.all(() => send("AF", "CONFIRM 1"), () => send("BA", "TRADES")))

    restart_after(:power_loss)
    expect are_pairs_traded() or not (confirmation == "OK committed" or trades.contains("1 AF"))
  })
}

test "when a pair's withdrawal races the last confirmation, it's traded whole or not at all" {
  slot = each("A10", "D11")
  with_two_pairs(() => {
    replies = simulate(only: [], () => {
      tasks.all(() => send("BA", "WITHDRAW {slot}"), () => send("AF", "CONFIRM 1"))
    })

    expect replies
      == if are_pairs_traded() {
        ("ERR not_your_slot", "OK committed")
      } else {
        ("OK", "ERR no_such_match")
      }

    expect send("BA", "OFFERS") == "OK 0"
  })
}

// The last program that had no pairs wrote this, once AF and BA had swapped A8 and A10.
const session_before_pairs: Str = embed "testdata/session-before-pairs"

test "a folder from before pairs opens, with its trades" {
  with_server(json.encode(fixtures.turnaround_schedule()), () => {
    send_sigterm()
    write_file("data/session", session_before_pairs)
    start_and_sign_in()
    for carrier in ["AF", "BA"] {
      expect send(carrier, "TRADES") == "OK 2\n1 BA A10 A8 8\n1 AF A8 A10 10"
    }

    expect send("AF", "PAIR A10 8 8 D9 11 11 1") == "ERR already_traded"
  })
}

// And the last that had no --new wrote this, once their pairs had been traded.
const session_before_new: Str = embed "testdata/session-before-new"

test "a folder from before --new opens, with its trades" {
  with_server(json.encode(fixtures.turnaround_schedule()), () => {
    send_sigterm()
    write_file("data/session", session_before_new)
    start_and_sign_in()
    expect are_pairs_traded()
  })
}

// ## Amendments

test "a rejected amendment leaves the connection open, and an amended offer ends at a restart" {
  with_two_pairs(() => {
    expect send("AF", "AMEND A8 10") == "ERR bad_arguments"
    expect send("AF", "AMEND A8 11 12") == "ERR no_ground_time"
    expect send("AF", "AMEND D9 11 13") == "OK"
    expect_pairs_pending("confirmed")
    restart_after(each(Stop.all))
    for listing in ["OFFERS", "MATCHES"] { expect send("AF", listing) == "OK 0" }
    expect send("AF", "AMEND D9 11 13") == "ERR no_such_offer"
  })
}

test "the id of a match that an amendment found isn't used again" {
  with_server(() => {
    expect send("AF", "OFFER A8 10 10") == "OK"
    expect send("BA", "OFFER A9 8 8") == "OK"
    expect send("AF", "AMEND A8 9 9") == "OK"
    expect match_ids("AF") == [1]
    restart_after(:power_loss)
    expect send("AF", "OFFER A8 10 10") == "OK"
    expect send("KL", "OFFER A10 8 8") == "OK"
    expect match_ids("AF") is [id] and id > 1
  })
}

test "when an amendment races the last confirmation, nobody is moved outside its window" {
  (window, includes_new_hour) = each(("7 9", true), ("10 12", false))
  with_two_pairs(() => {
    replies = simulate(only: [], () => {
      tasks.all(() => send("BA", "AMEND D11 {window}"), () => send("AF", "CONFIRM 1"))
    })

    was_amended = replies.0 == "OK"
    is_traded = includes_new_hour or not was_amended
    expect was_amended or replies.0 == "ERR not_your_slot"
    expect replies.1 == if is_traded { "OK committed" } else { "ERR no_such_match" }
    expect are_pairs_traded() == is_traded
  })
}

// ## Starts that are refused

fn expect_refusal(command_line: Str, exit_code: Int, reason: Str) {
  before = read_file("data/session")
  refusal = run_command(command_line)
  expect refusal.exit_code == exit_code and refusal.stderr.contains(reason)
  expect read_file("data/session") == before
}

test "a second server can't use the folder, and the first goes on" {
  with_sale_made(() => {
    expect_refusal(arguments.replace("8090", "8091"), 1, "another server is using")
    expect_refusal("{arguments.replace("8090", "8091")} --new", 2, "already holds a session")
    expect_sale_made()
  })
}

test "the server doesn't start without a folder" {
  with_sale_made(() => {
    send_sigterm()
    expect_refusal(arguments.trim_suffix(" --data data"), 2, "--data")
  })
}

fn changed_schedules() -> List<Schedule> {
  var schedules = List.filled(10, fixtures.example_schedule())
  schedules[0].terminals["T1"].arrivals[9] = 2
  schedules[1].terminals["T2"].departures[23] = 1
  schedules[2].runway[0] = 1
  schedules[3].terminals["T3"] = schedules[3].terminals["T2"]
  schedules[4].slots["A10"].hour = 11
  schedules[5].slots["A10"].kind = :departure
  schedules[6].slots["A10"].carrier = "AF"
  schedules[7].slots["A10"].terminal = "T2"
  schedules[8].slots["B10"] = schedules[8].slots["A10"]
  schedules[9].slots.swap_remove("A10")
  schedules
}

test "a folder refuses a schedule in which any limit, terminal or slot differs" {
  with_sale_made(() => {
    send_sigterm()
    for schedule in changed_schedules() {
      write_file("schedule.json", json.encode(schedule))
      expect_refusal(arguments, 2, "began with a different one")
    }

    write_file("schedule.json", example_json.replace("\n", ""))
    start_and_sign_in()
    expect_sale_made()
  })
}

test "the schedule's order doesn't count, and doesn't change the listings" {
  with_sale_made(() => {
    schedule = fixtures.example_schedule()
    write_file("schedule.json", json.encode(Schedule {
      ..schedule,
      terminals: Map.of(schedule.terminals.entry_list().reversed(), each => (each.key, each.value)),
      slots: Map.of(schedule.slots.entry_list().reversed(), each => (each.key, each.value)),
    }))

    start_and_sign_in()
    expect_sale_made()
  })
}

test "a bad schedule doesn't become a new folder's" {
  with_server(() => {
    send_sigterm()
    write_file("bad.json", example_json.replace(`"hour": 10`, `"hour": 9`))
    expect_refusal("--listen 127.0.0.1:8090 --schedule bad.json --data new --new", 2, "9 runway")
    expect read_file("new/session") is none
  })
}

test "a damaged session is refused, and is left for the operator to mend" {
  with_sale_made(() => {
    send_sigterm()
    saved = read_file("data/session") else panic("nothing was saved")
    for damaged in ["", saved[..saved.size - 1], saved.replace(`["A9","A8"]`, `["B9","A8"]`)] {
      write_file("data/session", damaged)
      expect_refusal(arguments, 1, "can't be read")
      expect_refusal("{arguments} --new", 2, "already holds a session")
    }

    write_file("data/session", saved)
    start_and_sign_in()
    expect_sale_made()
  })
}

// ## Slips with the folder

fn rename(from: Path, to: Path) {
  scenarios.main_host().run_function(() => io.rename(from, to, durable: false) catch _ { never })
}

fn make_folder(path: Path) {
  scenarios.main_host().run_function(() => io.make_folders(path, durable: false) catch _ { never })
}

fn replace_folder_with_copy() {
  rename("data", "aside")
  write_file("data/session", read_file("aside/session") else panic("nothing was saved"))
}

test "a restart that doesn't find the session is refused, and so is a new session in its place" {
  with_sale_made(() => {
    send_sigterm()
    rename("data/session", "data/renamed")
    make_folder("empty")
    for folder in ["dtaa", "empty", "data", "schedule.json"] {
      since = checkpoint()
      start_with(arguments.replace(" data", " {folder}"))
      expect since.exit_codes() == [2] and since.was_logged("no session")
      expect read_file("{folder}/session") is none
    }

    expect not scenarios.main_host().edit_disk(disk => disk.is_folder("dtaa"))
    rename("data/renamed", "data/session")
    expect_refusal("{arguments} --new", 2, "already holds a session")
    start_and_sign_in()
    expect_sale_made()
  })
}

test "a commit isn't reported once the folder has been replaced with a copy" {
  with_sale_pending(() => {
    replace_folder_with_copy()
    since = checkpoint()
    expect send("BA", "CONFIRM 1") == ""
    expect since.exit_codes() == [1] and since.was_logged("no longer leads to the folder")
    expect not since.was_logged("committed")
    expect read_file("aside/session") == read_file("data/session")

    start_and_sign_in()
    expect send("AF", "TRADES") == "OK 0"
    expect send("AF", "SLOTS") == "OK 2\nA8 8 arrival T1\nD9 9 departure T1"
  })
}

type Slip = renames_session | removes_session | moves_folder | leaves_empty_folder | leaves_copy

fn make_slip(slip: Slip) {
  match slip {
    :renames_session => rename("data/session", "data/renamed")
    :removes_session => scenarios.remove_file("data/session")
    :moves_folder => rename("data", "aside")
    :leaves_empty_folder => {
      rename("data", "aside")
      make_folder("data")
    }
    :leaves_copy => replace_folder_with_copy()
  }
}

// The slip comes before the commit's save, during one of its syncs, or after it.
test "whatever is done to the folder, the server never trades without a sale that it reported" {
  (slip, delay) = (each(Slip.all), each(0s, 1.5s, 2.5s, 9s))
  with_sale_pending(() => {
    first_run = checkpoint()
    set_disk_fault(:slow(1s), optional: true)
    (reply, _) = tasks.all(
      () => {
        wait(1s)
        send("BA", "CONFIRM 1")
      },
      () => {
        wait(delay)
        make_slip(slip)
      },
    )

    set_disk_fault(:ok)
    if scenarios.program_is_running() { kill() } else { expect first_run.exit_codes() == [1] }
    since = checkpoint()
    start_with(arguments)
    if since.exit_codes() == [2] { return }
    sign_in("AF again", "AF")
    expect reply != "OK committed" or send("AF again", "TRADES").contains("1 AF A8 A9 9")
  })
}

// ## Tokens that don't fit the schedule

// Starts the server with a token for each name, and returns its warnings.
fn warnings_with_tokens_for(names: [Text]) -> List<Text> {
  since = checkpoint()
  start_with("{arguments} {tokens_setting(names)}")
  sign_in("newcomer", names[0])
  close("newcomer")
  expect not since.was_logged("secret")
  since.log_lines().filter(line => line.starts_with("warning:"))
}

test "a mistyped carrier gets two warnings, and the server still starts" {
  with_server(() => {
    warnings = warnings_with_tokens_for(["Af", "BA", "KL"])
    expect warnings is [first, second] and first.contains(" Af ") and second.contains(" AF ")
    expect warnings_with_tokens_for(["AF", "BA", "KL"]).is_empty()
  })
}

test "each name that has only a token or only slots gets one warning, and no other does" {
  names: List<Text> = ["AF", "BA", "KL", "Af", "LH"]
  with_token = names.filter(_ => each(true, false))
  if with_token.is_empty() { return }
  with_server(() => {
    warnings = warnings_with_tokens_for(with_token)
    strays = names.filter(name => with_token.has(name) != carriers.has(name))
    expect warnings.size == strays.size
    for name in strays {
      expect warnings.count(line => line.contains(" {name} ")) == 1
    }
  })
}
