import random
import ./fixtures { example_airport, new_exchange }

// Handles a line as the server does, but without a network.
fn send(edit exchange: Exchange, carrier: Str, line: Str) -> Text {
  command = protocol.parse_command(line) catch reason { return "ERR {reason.name}" }
  run(edit exchange, carrier, command)
}

// Plays a dialogue whose lines are like "AF> OFFER A8 9 9", each followed by the lines of its
// reply.
fn play(edit exchange: Exchange, dialogue: Str) {
  var transcript = List<Text>()
  for line in dialogue.lines() {
    (carrier, some(request)) = line.cut_text("> ") else continue
    transcript.push("{line}\n{send(edit exchange, carrier, request)}")
  }

  expect transcript.join("\n") == dialogue
}

fn play_example(dialogue: Str) {
  var exchange = new_exchange(example_airport())
  play(edit exchange, dialogue)
}

// ## Offers

test "a carrier posts, lists and withdraws its own offers" {
  play_example("""
    AF> OFFER D9 0 23
    OK
    AF> OFFER A8 09 10
    OK
    AF> OFFERS
    OK 2
    D9 0 23
    A8 9 10
    BA> OFFERS
    OK 0
    BA> WITHDRAW D9
    ERR not_your_slot
    AF> WITHDRAW D9
    OK
    AF> WITHDRAW D9
    ERR no_such_offer
    AF> OFFERS
    OK 1
    A8 9 10
    """)
}

test "a rejected line is told why, and changes nothing" {
  var exchange = new_exchange(example_airport())
  play(edit exchange, """
    AF> OFFER A8 9 9
    OK
    """)
  before = copy exchange
  for (line, reason) in [
    ("", "unknown_command"),
    ("offer D9 8 8", "unknown_command"),
    ("OFFER D9 8", "bad_arguments"),
    ("OFFER D9 8 8 8", "bad_arguments"),
    ("OFFER D9 8 7", "bad_arguments"),
    ("OFFER D9 8 24", "bad_arguments"),
    ("OFFER D9 -1 8", "bad_arguments"),
    ("OFFER D9 8 99999999999999999999", "bad_arguments"),
    ("OFFER Dé 8 8", "bad_arguments"),
    ("OFFER A9 8 8", "not_your_slot"),
    ("OFFER Z1 8 8", "not_your_slot"),
    ("OFFER A8 10 10", "already_offered"),
    ("OFFER D9 9 9", "same_hour"),
    ("WITHDRAW", "bad_arguments"),
    ("CONFIRM one", "bad_arguments"),
    ("CONFIRM 1", "no_such_match"),
    ("REFUSE 1", "no_such_match"),
  ] {
    expect send(edit exchange, "AF", line) == "ERR {reason}"
    expect exchange == before
  }
}

test "any bytes are either a command or rejected" (line: List<u8>) {
  _ = protocol.parse_command(line) catch reason {
    expect reason is :unknown_command | :bad_arguments
  }
}

test "each command is read from its line" (command: Command) {
  line = match command {
    :list_slots => "SLOTS"
    :list_offers => "OFFERS"
    :list_matches => "MATCHES"
    :list_trades => "TRADES"
    :post(slot, window) => "OFFER {slot} {window.first} {window.last}"
    :post_pair(terms) => {
      (pair, landing, takeoff) = (terms.pair, terms.arrival_window, terms.departure_window)
      "PAIR {pair.arrival} {landing.first} {landing.last} "
        + "{pair.departure} {takeoff.first} {takeoff.last} {pair.ground}"
    }
    :amend(slot, window) => "AMEND {slot} {window.first} {window.last}"
    :withdraw(slot) => "WITHDRAW {slot}"
    :confirm(id) => "CONFIRM {id}"
    :refuse(id) => "REFUSE {id}"
    :refuse_slot(slot, unwanted) => "REFUSE {slot} {unwanted}"
  }

  if command is :confirm(id) | :refuse(id) and id < 0 {
    expect protocol.parse_command(line) fails :bad_arguments
  } else {
    expect protocol.parse_command(line) == command
  }
}

// ## Matches

test "a match is shown only to the carriers that it names" {
  play_example("""
    AF> OFFER A8 9 9
    OK
    AF> MATCHES
    OK 0
    BA> OFFER A9 6 8
    OK
    AF> MATCHES
    OK 2
    1 BA A9 A8 8 waiting
    1 AF A8 A9 9 waiting
    KL> MATCHES
    OK 0
    """)
}

test "a takeoff slot isn't matched with a landing slot" {
  play_example("""
    AF> OFFER D9 8 8
    OK
    KL> OFFER B8 9 9
    OK
    AF> MATCHES
    OK 0
    """)
}

test "an offer is in one match at a time, and is matched again when its partner withdraws" {
  play_example("""
    AF> OFFER A8 9 9
    OK
    BA> OFFER A9 8 8
    OK
    KL> OFFER B8 9 9
    OK
    KL> MATCHES
    OK 0
    AF> WITHDRAW A8
    OK
    BA> MATCHES
    OK 2
    2 BA A9 B8 8 waiting
    2 KL B8 A9 9 waiting
    """)
}

test "a refused slot isn't proposed to that offer again, but others are" {
  play_example("""
    BA> OFFER A9 8 8
    OK
    AF> OFFER A8 9 9
    OK
    BA> OFFER B9 8 8
    OK
    KL> REFUSE 1
    ERR no_such_match
    AF> CONFIRM 1
    OK waiting
    AF> REFUSE 1
    OK
    BA> CONFIRM 1
    ERR no_such_match
    AF> MATCHES
    OK 2
    2 AF A8 B9 9 waiting
    2 BA B9 A8 8 waiting
    BA> REFUSE 2
    OK
    AF> MATCHES
    OK 0
    AF> WITHDRAW A8
    OK
    AF> OFFER A8 9 9
    OK
    AF> MATCHES
    OK 2
    3 AF A8 A9 9 waiting
    3 BA A9 A8 8 waiting
    """)
}

// KL is silent, so AF refuses. LH could then take KL's place, but AF has turned down BA's slot.
test "a refusal also rules out a cycle with another third carrier, until the offer is posted again" {
  var exchange = new_exchange(fixtures.airport_of([
    "a AF T0 8",
    "b BA T0 9",
    "c KL T0 10",
    "d LH T0 10",
  ]))
  play(edit exchange, """
    AF> OFFER a 9 9
    OK
    BA> OFFER b 10 10
    OK
    KL> OFFER c 8 8
    OK
    AF> REFUSE 1
    OK
    KL> WITHDRAW c
    OK
    LH> OFFER d 8 8
    OK
    AF> MATCHES
    OK 0
    AF> WITHDRAW a
    OK
    AF> OFFER a 9 9
    OK
    AF> MATCHES
    OK 3
    2 AF a b 9 waiting
    2 BA b d 10 waiting
    2 LH d a 8 waiting
    """)
}

// ## Commits

test "a cycle of three is committed when the last carrier confirms, and its slots are then final" {
  play_example("""
    BA> OFFER A9 10 12
    OK
    KL> OFFER A10 8 8
    OK
    AF> OFFER A8 9 9
    OK
    AF> CONFIRM 1
    OK waiting
    AF> CONFIRM 1
    OK waiting
    KL> CONFIRM 1
    OK waiting
    BA> MATCHES
    OK 3
    1 AF A8 A9 9 confirmed
    1 BA A9 A10 10 waiting
    1 KL A10 A8 8 confirmed
    AF> SLOTS
    OK 2
    A8 8 arrival T1
    D9 9 departure T1
    BA> CONFIRM 1
    OK committed
    AF> SLOTS
    OK 2
    A9 9 arrival T1
    D9 9 departure T1
    KL> TRADES
    OK 3
    1 AF A8 A9 9
    1 BA A9 A10 10
    1 KL A10 A8 8
    BA> CONFIRM 1
    ERR no_such_match
    AF> OFFERS
    OK 0
    AF> OFFER A8 9 9
    ERR not_your_slot
    AF> OFFER A9 8 8
    ERR already_traded
    """)
}

test "a withdrawal ends a confirmation, even if the same offer is posted again" {
  play_example("""
    AF> OFFER A8 9 9
    OK
    BA> OFFER A9 8 8
    OK
    KL> CONFIRM 1
    ERR no_such_match
    AF> CONFIRM 1
    OK waiting
    AF> WITHDRAW A8
    OK
    AF> OFFER A8 9 9
    OK
    BA> CONFIRM 1
    ERR no_such_match
    BA> CONFIRM 2
    OK waiting
    """)
}

test "when two matches need the same room, the second is canceled and its offers stay open" {
  play_example("""
    AF> OFFER A8 9 9
    OK
    BA> OFFER A9 8 8
    OK
    KL> OFFER B8 9 9
    OK
    BA> OFFER B9 8 8
    OK
    BA> CONFIRM 1
    OK waiting
    BA> CONFIRM 2
    OK waiting
    AF> CONFIRM 1
    OK committed
    KL> CONFIRM 2
    OK canceled 9 T1 arrival
    KL> MATCHES
    OK 0
    KL> TRADES
    OK 0
    KL> OFFERS
    OK 1
    B8 9 9
    """)
}

// BA's flight takes an hour 8 slot from T1, and that makes room for KL's flight from hour 10.
test "a commit that makes room brings out a cycle that didn't fit before" {
  var exchange = new_exchange(fixtures.airport_of([
    "a AF T1 8",
    "b BA T2 9",
    "c KL T1 10",
    "d LH T0 8",
  ]))
  play(edit exchange, """
    KL> OFFER c 8 8
    OK
    LH> OFFER d 10 10
    OK
    AF> OFFER a 9 9
    OK
    BA> OFFER b 8 8
    OK
    KL> MATCHES
    OK 0
    AF> CONFIRM 1
    OK waiting
    BA> CONFIRM 1
    OK committed
    KL> MATCHES
    OK 2
    2 LH d c 10 waiting
    2 KL c d 8 waiting
    """)
}

// ## What a carrier does learn of the others

// LH is at T0, and has no part in match 1. T1 is where its partner KL would have landed.
test "a match's id counts other carriers' matches, and a cancellation may name a partner's terminal" {
  var exchange = new_exchange(fixtures.airport_of([
    "a AF T1 8",
    "b BA T0 9",
    "c KL T1 10",
    "d LH T0 9",
  ]))
  play(edit exchange, """
    AF> OFFER a 9 9
    OK
    BA> OFFER b 8 8
    OK
    KL> OFFER c 9 9
    OK
    LH> OFFER d 10 10
    OK
    LH> MATCHES
    OK 2
    2 LH d c 10 waiting
    2 KL c d 9 waiting
    AF> CONFIRM 1
    OK waiting
    BA> CONFIRM 1
    OK committed
    KL> CONFIRM 2
    OK waiting
    LH> CONFIRM 2
    OK canceled 9 T1 arrival
    """)
}

// ## Pairs

fn turnaround_exchange() -> Exchange { new_exchange(fixtures.turnaround_schedule().to_airport()) }

fn play_turnarounds(dialogue: Str) {
  var exchange = turnaround_exchange()
  play(edit exchange, dialogue)
}

test "a rejected pair is told the first reason that applies, and changes nothing" {
  var exchange = turnaround_exchange()
  for (line, reason) in [
    ("PAIR A8 10 10 D9 11 11", "bad_arguments"),
    ("PAIR A8 10 10 D9 11 11 24", "bad_arguments"),
    ("PAIR A8 10 10 D9 11 11 -1", "bad_arguments"),
    ("PAIR A8 10 10 D9 11 11 1 1", "bad_arguments"),
    ("PAIR A10 10 10 D9 12 11 1", "bad_arguments"),
    ("PAIR A8 10 10 A10 12 12 1", "not_your_slot"),
    ("PAIR A10 8 8 D9 9 9 1", "not_your_slot"),
    ("PAIR A8 8 8 D11 9 9 1", "same_hour"),
    ("PAIR A8 10 10 D9 9 9 0", "same_hour"),
    ("PAIR D9 10 10 A8 11 11 1", "wrong_kind"),
    ("PAIR D9 10 10 A8 1 1 1", "wrong_kind"),
    ("PAIR A8 10 10 A8 11 11 1", "wrong_kind"),
    ("PAIR A8 8 9 D9 8 9 0", "no_ground_time"),
    ("PAIR A8 0 23 D9 0 22 23", "no_ground_time"),
  ] {
    expect send(edit exchange, "AF", line) == "ERR {reason}"
    expect exchange == turnaround_exchange()
  }

  play(edit exchange, """
    AF> OFFER D9 11 11
    OK
    AF> PAIR A8 10 10 D9 11 11 1
    ERR already_offered
    AF> OFFERS
    OK 1
    D9 11 11
    """)
}

test "a pair is listed on one line by its age, and either slot withdraws it" {
  slot = each("A8", "D9")
  var schedule = fixtures.turnaround_schedule()
  for name in ["E10", "E11"] { schedule.slots[name].carrier = "AF" }
  var exchange = new_exchange(schedule.to_airport())
  play(edit exchange, """
    AF> OFFER E11 1 2
    OK
    AF> PAIR A8 0 23 D9 03 23 23
    OK
    AF> OFFER E10 3 4
    OK
    AF> OFFERS
    OK 3
    E11 1 2
    A8 0 23 D9 3 23 23
    E10 3 4
    AF> OFFER {slot} 1 1
    ERR already_offered
    BA> WITHDRAW {slot}
    ERR not_your_slot
    AF> WITHDRAW {slot}
    OK
    AF> OFFERS
    OK 2
    E11 1 2
    E10 3 4
    """)
}

test "half of a pair is never matched" {
  play_turnarounds("""
    AF> PAIR A8 10 10 D9 11 11 1
    OK
    BA> {each("OFFER A10 8 8", "OFFER D11 9 9", "PAIR A10 8 8 D11 13 13 1")}
    OK
    AF> MATCHES
    OK 0
    """)
}

// The carriers that the legs name are shown them all, as waiting, and the others are shown nothing.
fn expect_match(edit exchange: Exchange, legs: [Str]) {
  for carrier in fixtures.carriers {
    is_named = legs.any(leg => leg.contains(" {carrier} "))
    expect send(edit exchange, carrier, "MATCHES")
      == listing(if is_named { legs.map(leg => "{leg} waiting") } else { [] })
  }
}

test "single offers complete a pair's match, and withdrawing one cancels all of it" {
  var exchange = turnaround_exchange()
  play(edit exchange, """
    AF> PAIR A8 10 10 D9 11 11 1
    OK
    BA> OFFER A10 8 8
    OK
    """)
  expect_match(edit exchange, [])
  play(edit exchange, """
    LH> OFFER E11 9 9
    OK
    """)
  expect_match(edit exchange, [
    "1 AF A8 A10 10", "1 BA A10 A8 8", "1 AF D9 E11 11", "1 LH E11 D9 9",
  ])
  play(edit exchange, """
    AF> CONFIRM 1
    OK waiting
    BA> CONFIRM 1
    OK waiting
    LH> WITHDRAW E11
    OK
    """)
  expect_match(edit exchange, [])
  for carrier in fixtures.carriers { expect send(edit exchange, carrier, "TRADES") == "OK 0" }

  play(edit exchange, """
    BA> OFFER D11 9 9
    OK
    """)
  expect_match(edit exchange, [
    "2 AF A8 A10 10", "2 BA A10 A8 8", "2 AF D9 D11 11", "2 BA D11 D9 9",
  ])
  play(edit exchange, """
    BA> CONFIRM 2
    OK waiting
    AF> CONFIRM 2
    OK committed
    """)
}

test "a pair gets its ground time, and a refusal turns down both of the slots that it would get" {
  var exchange = turnaround_exchange()
  play(edit exchange, """
    AF> PAIR A8 10 12 D9 10 13 1
    OK
    KL> OFFER A12 8 8
    OK
    LH> OFFER E10 9 9
    OK
    BA> OFFER D11 9 9
    OK
    """)
  expect_match(edit exchange, [])
  play(edit exchange, """
    BA> OFFER A10 8 8
    OK
    """)
  expect_match(edit exchange, [
    "1 AF A8 A10 10", "1 BA A10 A8 8", "1 AF D9 D11 11", "1 BA D11 D9 9",
  ])
  play(edit exchange, """
    AF> REFUSE 1
    OK
    """)
  expect_match(edit exchange, [])
  play(edit exchange, """
    LH> OFFER E11 9 9
    OK
    """)
  expect_match(edit exchange, [])
  play(edit exchange, """
    KL> OFFER D13 9 9
    OK
    """)
  expect_match(edit exchange, [
    "2 AF A8 A12 12", "2 KL A12 A8 8", "2 AF D9 D13 13", "2 KL D13 D9 9",
  ])
}

test "three pairs make a match, which ends when one of them is withdrawn by its departure" {
  var exchange = turnaround_exchange()
  play(edit exchange, """
    AF> PAIR A8 10 10 D9 11 11 1
    OK
    BA> PAIR A10 12 12 D11 13 13 1
    OK
    KL> PAIR A12 8 8 D13 9 9 1
    OK
    """)
  expect_match(edit exchange, [
    "1 KL A12 A8 8", "1 AF A8 A10 10", "1 BA A10 A12 12", "1 KL D13 D9 9", "1 AF D9 D11 11",
    "1 BA D11 D13 13",
  ])
  play(edit exchange, """
    BA> OFFER A10 8 8
    ERR already_offered
    BA> WITHDRAW D11
    OK
    """)
  expect_match(edit exchange, [])
  play(edit exchange, """
    BA> OFFERS
    OK 0
    BA> WITHDRAW A10
    ERR no_such_offer
    """)
}

test "the cycles may differ in length, and a carrier that's in one is shown both" {
  var exchange = turnaround_exchange()
  play(edit exchange, """
    AF> PAIR A8 10 10 D9 11 11 1
    OK
    BA> PAIR A10 8 8 D11 13 13 1
    OK
    LH> OFFER E11 9 9
    OK
    """)
  expect_match(edit exchange, [])
  play(edit exchange, """
    KL> OFFER D13 9 9
    OK
    """)
  legs = ["1 BA A10 A8 8", "1 AF A8 A10 10", "1 BA D11 D13 13", "1 KL D13 D9 9", "1 AF D9 D11 11"]
  expect_match(edit exchange, legs)

  for carrier in ["AF", "BA", "KL"] { _ = send(edit exchange, carrier, "CONFIRM 1") }
  expect send(edit exchange, "KL", "TRADES") == "OK 5\n{legs.join("\n")}"
  play(edit exchange, """
    LH> TRADES
    OK 0
    """)
}

test "if the departures no longer fit, the arrivals don't move either" {
  play_turnarounds("""
    AF> PAIR A8 10 10 D9 11 11 1
    OK
    BA> PAIR A10 8 8 D11 9 9 1
    OK
    KL> OFFER D13 11 11
    OK
    LH> OFFER E11 13 13
    OK
    KL> CONFIRM 2
    OK waiting
    LH> CONFIRM 2
    OK committed
    BA> CONFIRM 1
    OK waiting
    AF> CONFIRM 1
    OK canceled 11 T1 departure
    AF> SLOTS
    OK 2
    A8 8 arrival T1
    D9 9 departure T1
    AF> OFFERS
    OK 1
    A8 10 10 D9 11 11 1
    BA> OFFERS
    OK 1
    A10 8 8 D11 9 9 1
    AF> MATCHES
    OK 0
    """)
}

// ## Amendments

test "an amended offer is matched at once, begins its cycle, and is listed in its old place" {
  var exchange = turnaround_exchange()
  play(edit exchange, """
    AF> OFFER A8 9 9
    OK
    AF> OFFER D9 13 13
    OK
    BA> OFFER A10 8 8
    OK
    """)
  expect_match(edit exchange, [])
  play(edit exchange, """
    AF> AMEND A8 9 10
    OK
    """)
  expect_match(edit exchange, ["1 AF A8 A10 10", "1 BA A10 A8 8"])
  play(edit exchange, """
    AF> OFFERS
    OK 2
    A8 9 10
    D9 13 13
    """)
}

test "an amended offer is still preferred to a newer one" {
  var exchange = turnaround_exchange()
  play(edit exchange, """
    BA> OFFER D11 10 10
    OK
    LH> OFFER E11 9 9
    OK
    BA> AMEND D11 9 9
    OK
    AF> OFFER D9 11 11
    OK
    """)
  expect_match(edit exchange, ["1 AF D9 D11 11", "1 BA D11 D9 9"])
}

test "an amended offer keeps its refusals" {
  var exchange = turnaround_exchange()
  play(edit exchange, """
    AF> OFFER A8 10 10
    OK
    BA> OFFER A10 8 8
    OK
    AF> REFUSE 1
    OK
    AF> AMEND A8 10 12
    OK
    AF> AMEND A8 10 12
    OK
    """)
  expect_match(edit exchange, [])
  play(edit exchange, """
    KL> OFFER A12 8 8
    OK
    """)
  expect_match(edit exchange, ["2 KL A12 A8 8", "2 AF A8 A12 12"])
}

test "an amended offer keeps its match and the confirmations, until it's traded" {
  play_turnarounds("""
    AF> OFFER A8 10 10
    OK
    BA> OFFER A10 8 8
    OK
    BA> CONFIRM 1
    OK waiting
    BA> AMEND A10 6 9
    OK
    AF> AMEND A8 10 12
    OK
    AF> MATCHES
    OK 2
    1 BA A10 A8 8 confirmed
    1 AF A8 A10 10 waiting
    BA> MATCHES
    OK 2
    1 BA A10 A8 8 confirmed
    1 AF A8 A10 10 waiting
    AF> CONFIRM 1
    OK committed
    AF> AMEND A10 8 8
    ERR no_such_offer
    AF> AMEND A8 9 9
    ERR not_your_slot
    """)
}

test "amending a pair replaces one window, and doesn't make it newer" {
  var exchange = turnaround_exchange()
  play(edit exchange, """
    AF> PAIR A8 10 10 D9 13 13 1
    OK
    BA> PAIR A10 8 8 D11 9 9 1
    OK
    """)
  expect_match(edit exchange, [])
  play(edit exchange, """
    AF> AMEND D9 11 13
    OK
    AF> OFFERS
    OK 1
    A8 10 10 D9 11 13 1
    """)
  expect_match(edit exchange, [
    "1 BA A10 A8 8", "1 AF A8 A10 10", "1 BA D11 D9 9", "1 AF D9 D11 11",
  ])
}

test "a rejected amendment is told the first reason that applies, and changes nothing" {
  var exchange = turnaround_exchange()
  play(edit exchange, """
    AF> PAIR A8 10 10 D9 11 11 1
    OK
    """)
  before = copy exchange
  for (carrier, line, reason) in [
    ("AF", "AMEND A8 10", "bad_arguments"),
    ("AF", "AMEND A8 11 10", "bad_arguments"),
    ("AF", "AMEND A8 10 10 10", "bad_arguments"),
    ("AF", "AMEND A10 8 24", "bad_arguments"),
    ("AF", "AMEND A10 8 8", "not_your_slot"),
    ("AF", "AMEND Z1 8 8", "not_your_slot"),
    ("BA", "AMEND A8 8 8", "not_your_slot"),
    ("BA", "AMEND A10 10 10", "no_such_offer"),
    ("AF", "AMEND D9 9 9", "same_hour"),
    ("AF", "AMEND A8 11 12", "no_ground_time"),
    ("AF", "AMEND D9 9 10", "no_ground_time"),
  ] {
    expect send(edit exchange, carrier, line) == "ERR {reason}"
    expect exchange == before
    expect send(edit exchange, "AF", "OFFERS") == "OK 1\nA8 10 10 D9 11 11 1"
  }
}

// If match 1 stood, BA's confirmation would move AF to hour 10, which it no longer asks for.
test "a window that leaves out the match's hour cancels the match, and refuses nothing" {
  var exchange = turnaround_exchange()
  play(edit exchange, """
    AF> OFFER A8 9 11
    OK
    BA> OFFER A10 8 8
    OK
    AF> CONFIRM 1
    OK waiting
    AF> AMEND A8 {each("9 9", "11 11")}
    OK
    """)
  expect_match(edit exchange, [])
  play(edit exchange, """
    BA> CONFIRM 1
    ERR no_such_match
    """)

  play(edit exchange, """
    AF> AMEND A8 10 10
    OK
    """)
  expect_match(edit exchange, ["2 AF A8 A10 10", "2 BA A10 A8 8"])
}

test "the offers that an amendment frees get their turns, oldest first" {
  var exchange = turnaround_exchange()
  play(edit exchange, """
    BA> OFFER D11 9 10
    OK
    AF> OFFER D9 11 11
    OK
    LH> OFFER E10 11 11
    OK
    KL> OFFER D13 9 9
    OK
    AF> AMEND D9 13 13
    OK
    LH> MATCHES
    OK 2
    2 BA D11 E10 10 waiting
    2 LH E10 D11 11 waiting
    AF> MATCHES
    OK 2
    3 AF D9 D13 13 waiting
    3 KL D13 D9 9 waiting
    """)
}

test "a pair's match stands while each window includes its own new hour, and otherwise all ends" {
  var exchange = turnaround_exchange()
  play(edit exchange, """
    AF> PAIR A8 10 10 D9 11 11 1
    OK
    BA> PAIR A10 8 8 D11 9 9 1
    OK
    AF> CONFIRM 1
    OK waiting
    """)
  matches = send(edit exchange, "BA", "MATCHES")
  play(edit exchange, """
    AF> AMEND A8 9 10
    OK
    AF> AMEND D9 11 13
    OK
    AF> AMEND A8 13 13
    ERR no_ground_time
    """)
  expect send(edit exchange, "BA", "MATCHES") == matches

  play(edit exchange, """
    AF> AMEND {each("A8 11 11", "D9 10 10")}
    OK
    """)
  expect_match(edit exchange, [])
  play(edit exchange, """
    BA> CONFIRM 1
    ERR no_such_match
    """)
}

// ## Refusing a slot by its name

test "a carrier that keeps changing a match's id can't hold another's offer" {
  var exchange =
    new_exchange(fixtures.airport_of(["V AF T0 8", "X BA T0 10", "Y BA T0 10", "K KL T0 10"]))
  play(edit exchange, """
    BA> OFFER X 8 8
    OK
    BA> OFFER Y 8 8
    OK
    KL> OFFER K 8 8
    OK
    AF> OFFER V 10 10
    OK
    """)
  expect_match(edit exchange, ["1 AF V X 10", "1 BA X V 8"])
  play(edit exchange, """
    BA> AMEND X 7 7
    OK
    BA> AMEND X 8 8
    OK
    AF> REFUSE 1
    ERR no_such_match
    AF> REFUSE V X
    OK
    """)
  expect_match(edit exchange, ["2 AF V Y 10", "2 BA Y V 8"])
  play(edit exchange, """
    AF> REFUSE V Y
    OK
    """)
  expect_match(edit exchange, ["3 AF V K 10", "3 KL K V 8"])
}

// One of the others posts, amends, withdraws, confirms or refuses.
fn act_against(edit exchange: Exchange, victim: Str, edit rng: random.Rng) {
  carrier = rng.choice(fixtures.carriers.filter(other => other != victim)) else never
  own = view.slots(exchange, carrier)
  [(slot, window), (second, _)] = List.filled_by(2, _ => {
    (rng.choice(own)?.name else "none", fixtures.random_window(edit rng))
  }) else never

  id = rng.choice(exchange.matches.keys()) else 0
  _ = send(edit exchange, carrier, match rng.below(8) {
    0..=2 => "OFFER {slot_and_window(slot, window)}"
    3 => "PAIR {slot} 0 3 {second} 0 3 0"
    4 => "AMEND {slot_and_window(slot, window)}"
    5 => "WITHDRAW {slot}"
    6 => "CONFIRM {id}"
    else => "REFUSE {id}"
  })
}

test "whatever the others do, a slot that was shown can be refused, and isn't given again" (
  seed: Int,
) {
  var rng = random.new(seed), refused = Set<(Name, Name)>()
  var exchange = new_exchange(fixtures.crowded_turnarounds(edit rng).to_airport())
  own = view.slots(exchange, "AF").map(row => row.name)
  for slot in own {
    _ = send(edit exchange, "AF", "PAIR {slot} 0 3 {rng.choice(own) else never} 0 3 0")
    _ = send(edit exchange, "AF", "OFFER {slot} 0 3")
  }

  for _ in 0..20 {
    shown = view.matches(exchange, "AF").filter(row => row.leg.carrier == "AF")
    for _ in 0..5 {
      act_against(edit exchange, "AF", edit rng)
      expect view.matches(exchange, "AF").all(row => not refused.has((row.leg.gives, row.leg.gets)))
    }

    ShownLeg { gives, gets, .. } = (rng.choice(shown) else continue).leg
    expect send(edit exchange, "AF", "REFUSE {gives} {gets}") == "OK"
    refused.add((gives, gets))
  }
}

test "only the named slot of a pair turns a slot down, and only a match that gives it that ends" {
  var exchange = turnaround_exchange()
  play(edit exchange, """
    AF> PAIR A8 10 10 D9 11 11 1
    OK
    BA> OFFER A10 8 8
    OK
    BA> OFFER D11 9 9
    OK
    LH> OFFER E11 9 9
    OK
    AF> CONFIRM 1
    OK waiting
    AF> REFUSE D9 NONE
    OK
    AF> REFUSE A8 D11
    OK
    AF> REFUSE D9 a!b
    ERR bad_arguments
    KL> REFUSE D9 a!b
    ERR bad_arguments
    AF> REFUSE D9 D11 E11
    ERR bad_arguments
    KL> REFUSE D9 D11
    ERR not_your_slot
    KL> REFUSE D13 D11
    ERR no_such_offer
    AF> MATCHES
    OK 4
    1 AF A8 A10 10 confirmed
    1 BA A10 A8 8 waiting
    1 AF D9 D11 11 confirmed
    1 BA D11 D9 9 waiting
    AF> REFUSE D9 D11
    OK
    """)
  expect_match(edit exchange, [
    "2 AF A8 A10 10", "2 BA A10 A8 8", "2 AF D9 E11 11", "2 LH E11 D9 9",
  ])
}

test "a slot can be refused before it's offered, and until the refusing offer is withdrawn" {
  var exchange = turnaround_exchange()
  play(edit exchange, """
    AF> OFFER A8 10 10
    OK
    AF> REFUSE A8 A10
    OK
    BA> OFFER A10 8 8
    OK
    BA> WITHDRAW A10
    OK
    BA> OFFER A10 8 8
    OK
    AF> AMEND A8 9 11
    OK
    """)
  expect_match(edit exchange, [])
  play(edit exchange, """
    AF> WITHDRAW A8
    OK
    AF> OFFER A8 10 10
    OK
    """)
  expect_match(edit exchange, ["1 AF A8 A10 10", "1 BA A10 A8 8"])
}

test "refusing slots that a match doesn't give leaves it standing, and a traded slot refuses none" {
  play_turnarounds("""
    AF> OFFER A8 10 10
    OK
    BA> OFFER A10 12 12
    OK
    KL> OFFER A12 8 8
    OK
    BA> CONFIRM 1
    OK waiting
    AF> REFUSE A8 A12
    OK
    AF> REFUSE A8 A8
    OK
    AF> MATCHES
    OK 3
    1 KL A12 A8 8 waiting
    1 AF A8 A10 10 waiting
    1 BA A10 A12 12 confirmed
    KL> CONFIRM 1
    OK waiting
    AF> CONFIRM 1
    OK committed
    AF> REFUSE A10 A12
    ERR no_such_offer
    AF> REFUSE A8 A10
    ERR not_your_slot
    """)
}

test "the offers that a refusal by name frees get their turns, oldest first" {
  play_turnarounds("""
    BA> OFFER D11 9 10
    OK
    AF> OFFER D9 11 13
    OK
    LH> OFFER E10 11 11
    OK
    KL> OFFER D13 9 9
    OK
    AF> REFUSE D9 D11
    OK
    BA> MATCHES
    OK 2
    2 BA D11 E10 10 waiting
    2 LH E10 D11 11 waiting
    AF> MATCHES
    OK 2
    3 AF D9 D13 13 waiting
    3 KL D13 D9 9 waiting
    """)
}

test "withdrawing a pair by one slot forgets the other's refusals" {
  var exchange = turnaround_exchange()
  play(edit exchange, """
    AF> PAIR A8 10 10 D9 11 11 1
    OK
    AF> REFUSE A8 A10
    OK
    BA> PAIR A10 8 8 D11 9 9 1
    OK
    """)
  expect_match(edit exchange, [])
  play(edit exchange, """
    AF> WITHDRAW D9
    OK
    AF> PAIR A8 10 10 D9 11 11 1
    OK
    """)
  expect_match(edit exchange, [
    "1 AF A8 A10 10", "1 BA A10 A8 8", "1 AF D9 D11 11", "1 BA D11 D9 9",
  ])
}
