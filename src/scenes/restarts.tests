// What outlasts a kill, a power cut or a failed save.
import json
import random
import tasks
import server/scenarios { checkpoint, close, kill, send_sigterm, set_disk_fault, wait }
import ../client { carriers, send, sign_in }
import ../fixtures
import ../main {
  expect_sale_made, is_sale_made, restart_after, start_and_sign_in, Stop, with_sale_pending,
  with_server, with_turnarounds,
}
import ../schedule { Schedule }
import ../slot { Name, Slot }

with scenarios

test "a slot that was traded before a kill can't be sold again, and its flight keeps its place" {
  with_server(() => {
    expect send("AF", "OFFER A8 9 10") == "OK"
    expect send("BA", "OFFER A9 8 8") == "OK"
    expect send("AF", "CONFIRM 1") == "OK waiting"
    expect send("BA", "CONFIRM 1") == "OK committed"
    kill()
    start_and_sign_in()
    expect send("AF", "OFFER A8 10 10") == "ERR not_your_slot"
    expect send("AF", "OFFER A9 10 10") == "ERR already_traded"
    expect_sale_made()

    // AF's flight has taken T1's one arrival in hour 9.
    expect send("KL", "OFFER B8 9 9") == "OK"
    expect send("BA", "OFFER B9 8 8") == "OK"
    for carrier in ["KL", "BA"] { expect send(carrier, "MATCHES") == "OK 0" }
  })
}

test "a cycle of three outlasts two restarts, and isn't logged as a new commit" {
  with_server(() => {
    expect send("AF", "OFFER A8 9 9") == "OK"
    expect send("BA", "OFFER A9 10 10") == "OK"
    expect send("KL", "OFFER A10 8 8") == "OK"
    expect carriers.map(carrier => send(carrier, "CONFIRM 1")).last() == "OK committed"
    since = checkpoint()
    for _ in 0..2 {
      send_sigterm()
      start_and_sign_in()
    }

    for carrier in carriers {
      expect send(carrier, "TRADES") == "OK 3\n1 KL A10 A8 8\n1 AF A8 A9 9\n1 BA A9 A10 10"
    }

    expect send("BA", "SLOTS") == "OK 2\nB9 9 arrival T2\nA10 10 arrival T2"
    expect not since.was_logged("committed")
  })
}

test "trades are listed and logged in the order of their commits, and not of their ids" {
  with_turnarounds(() => {
    expect send("AF", "OFFER A8 10 10") == "OK"
    expect send("BA", "OFFER A10 8 8") == "OK"
    expect send("AF", "OFFER D9 11 11") == "OK"
    expect send("BA", "OFFER D11 9 9") == "OK"
    for id in [2, 1] {
      expect send("AF", "CONFIRM {id}") == "OK waiting"
      expect send("BA", "CONFIRM {id}") == "OK committed"
    }

    expect send("AF", "TRADES")
      == "OK 4\n2 BA D11 D9 9\n2 AF D9 D11 11\n1 BA A10 A8 8\n1 AF A8 A10 10"
    since = checkpoint()
    restart_after(:sigterm)
    expect since.log_lines().filter(line => not line.starts_with("warning:"))
      == [`standing "2 BA D11 D9 9, 2 AF D9 D11 11"`, `standing "1 BA A10 A8 8, 1 AF A8 A10 10"`]
  })
}

test "a restart ends offers and matches, and a late confirmation can't agree to another cycle" {
  with_server(() => {
    expect send("AF", "OFFER A8 9 10") == "OK"
    expect send("BA", "OFFER A9 8 8") == "OK"
    expect send("BA", "CONFIRM 1") == "OK waiting"
    kill()
    start_and_sign_in()
    for carrier in ["AF", "BA"] {
      for listing in ["OFFERS", "MATCHES", "TRADES"] { expect send(carrier, listing) == "OK 0" }
    }

    expect send("AF", "OFFER A8 10 10") == "OK"
    expect send("KL", "OFFER A10 8 8") == "OK"
    expect send("AF", "CONFIRM 1") == "ERR no_such_match"
    expect match_ids("AF") is [id] and id > 1
  })
}

fn match_ids(carrier: Str) -> List<Int> {
  Set.of(rows(carrier, "MATCHES").map(leg => leg[0].to_int() else panic("not an id"))).keys()
}

// Returns the words of each line.
fn rows(carrier: Str, listing: Str) -> List<List<Text>> {
  send(carrier, listing).lines()[1..].map(line => line.words().map(word => Text(word)))
}

fn holdings_and_trades() -> List<Text> {
  carriers.flat_map(carrier => [send(carrier, "SLOTS"), send(carrier, "TRADES")])
}

// Each carrier offers every slot that the schedule gave it or that it holds now.
fn offer_everything(schedule: Schedule, edit rng: random.Rng) {
  for carrier in carriers {
    names = Set.of(rows(carrier, "SLOTS").map(row => row[0]))
    for name, slot in schedule.slots {
      if slot.carrier != carrier and not names.has(name) { continue }
      window = fixtures.random_window(edit rng)
      _ = send(carrier, "OFFER {name} {window.first} {window.last}")
    }
  }
}

// Returns the slots of the cycles that were committed.
fn confirm_some_matches(edit rng: random.Rng) -> List<Text> {
  var sold = List<Text>()
  for carrier in carriers {
    legs = rows(carrier, "MATCHES")
    for own in legs.filter(leg => leg[1] == carrier) {
      if rng.below(5) > 0 and send(carrier, "CONFIRM {own[0]}") == "OK committed" {
        sold.extend(legs.filter(leg => leg[0] == own[0]).map(leg => leg[2]))
      }
    }
  }

  sold
}

// LH has no token, so its slots stay as they were.
fn listed_slots(schedule: Schedule) -> Map<Name, Slot> {
  var slots = schedule.slots.filter((_, slot) => slot.carrier == "LH")
  for carrier in carriers {
    for row in rows(carrier, "SLOTS") {
      expect not slots.has(row[0])
      slots[row[0]] = Slot { ..schedule.slots[row[0]], carrier, terminal: row[3] }
    }
  }

  slots
}

test "however often the server stops, trades stand, no slot is sold twice and the limits hold" (
  seed: Int,
  stops: [Stop; 3],
) {
  set_time_limit(120s)
  var rng = random.new(seed), sold = Set<Text>()
  schedule = fixtures.crowded_schedule(edit rng)
  with_server(json.encode(schedule), () => {
    for stop in stops {
      offer_everything(schedule, edit rng)
      for name in confirm_some_matches(edit rng) { expect sold.add(name) }

      before = holdings_and_trades()
      restart_after(stop)
      expect holdings_and_trades() == before

      slots = listed_slots(schedule)
      expect slots.size == schedule.slots.size and fixtures.first_excess(schedule, slots) is none
    }
  })
}

test "however often the server stops, a new id is above all that were shown" (
  seed: Int,
  stops: [Stop; 3],
) {
  set_time_limit(120s)
  var rng = random.new(seed), highest = 0
  schedule = fixtures.crowded_schedule(edit rng)
  with_server(json.encode(schedule), () => {
    for stop in stops {
      offer_everything(schedule, edit rng)
      var shown = carriers.flat_map(match_ids)
      if rng.below(2) == 0 { _ = confirm_some_matches(edit rng) }
      shown.append(carriers.flat_map(match_ids))

      expect shown.all(id => id > highest)
      highest = shown.max() else highest
      restart_after(stop)
    }
  })
}

test "however often the server stops, each run's log has every trade, in order" (
  seed: Int,
  stops: [Stop; 3],
) {
  set_time_limit(120s)
  var rng = random.new(seed), standing = List<Text>()
  schedule = fixtures.crowded_schedule(edit rng)
  with_server(json.encode(schedule), () => {
    for stop in stops {
      since = checkpoint()
      restart_after(stop)
      offer_everything(schedule, edit rng)
      _ = confirm_some_matches(edit rng)

      log = since.log_lines().filter(line => not line.starts_with("warning:"))
      expect fixtures.replay(schedule, log) == listed_slots(schedule)
      expect log.starts_with(standing)
      standing = log.map(line => line.replace("committed", "standing"))
    }
  })
}

test "whatever fails during a commit, the next run's log gives every slot's holder" {
  schedule = fixtures.example_schedule()
  with_sale_pending(() => {
    _ = simulate(() => send("BA", "CONFIRM 1"))
    since = checkpoint()
    restart_after(:kill)
    expect fixtures.replay(schedule, since.log_lines()) == listed_slots(schedule)
  })
}

test "whatever fails as a match is proposed, an id that was shown isn't used again" {
  with_server(() => {
    expect send("AF", "OFFER A8 9 10") == "OK"
    (_, matches) = simulate(() => {
      tasks.all(() => send("BA", "OFFER A9 8 8"), () => send("AF", "MATCHES"))
    })

    restart_after(:power_loss)
    expect send("AF", "OFFER A8 10 10") == "OK"
    expect send("KL", "OFFER A10 8 8") == "OK"
    expect match_ids("AF") is [id] and (id > 1 or not matches.contains("1 AF A8 A9"))
  })
}

test "the id of a match that an amendment found isn't used again" {
  with_server(() => {
    expect send("AF", "OFFER A8 10 10") == "OK"
    expect send("BA", "OFFER A9 8 8") == "OK"
    expect send("AF", "AMEND A8 9 9") == "OK"
    expect match_ids("AF") == [1]
    restart_after(:power_loss)
    expect send("AF", "OFFER A8 10 10") == "OK"
    expect send("KL", "OFFER A10 8 8") == "OK"
    expect match_ids("AF") is [id] and id > 1
  })
}

test "whatever fails during a commit, it's whole or absent, and stands once anyone is told" {
  with_sale_pending(() => {
    sign_in("AF again", "AF")
    (confirmation, trades, slots) = simulate(
      () => tasks.all(
        () => send("BA", "CONFIRM 1"),
        () => send("AF", "TRADES"),
        () => send("AF again", "SLOTS"),
      )
    )

    // A listing after the failure also tells of the trade.
    close("AF")
    sign_in("AF", "AF")
    was_told = confirmation == "OK committed"
      or trades.contains("1 AF A8 A9")
      or slots.contains("A9")
      or send("AF", "TRADES") != "OK 0"

    restart_after(:power_loss)
    expect is_sale_made() or not was_told
  })
}

test "a commit that can't be saved isn't reported or logged, and the server exits with 1" {
  with_sale_pending(() => {
    since = checkpoint()
    set_disk_fault(each(:full, :error, :error_after(1)))
    expect send("BA", "CONFIRM 1") is "" | "ERR unavailable"
    expect since.exit_codes() == [1]
    expect since.was_logged("can't be saved") and not since.was_logged("committed")

    // What the next run finds, a power cut can't undo.
    set_disk_fault(:ok)
    start_and_sign_in()
    was_traded = is_sale_made()
    restart_after(:power_loss)
    expect is_sale_made() == was_traded
  })
}

// The listener gives a request 2 s to finish, and a save has several syncs.
test "a commit that's being saved at a shutdown stands, even if it's too slow to be answered" {
  (sync_time, reply) = each((400ms, "OK committed"), (2s, "ERR unavailable"))
  with_sale_pending(() => {
    since = checkpoint()
    set_disk_fault(:slow(sync_time))
    (confirmation, _) = tasks.all(
      () => send("BA", "CONFIRM 1"),
      () => {
        wait(sync_time / 2)
        send_sigterm()
      },
    )

    expect confirmation == reply and since.exit_codes() == [0] and since.was_logged("committed")
    set_disk_fault(:ok)
    start_and_sign_in()
    expect_sale_made()
  })
}

test "a match whose id can't be saved isn't shown, and the server exits with 1" {
  with_server(() => {
    expect send("AF", "OFFER A8 9 9") == "OK"
    since = checkpoint()
    set_disk_fault(:full)
    expect send("BA", "OFFER A9 8 8") is "" | "ERR unavailable"
    expect since.exit_codes() == [1]
  })
}
