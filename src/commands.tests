import ./fixtures { example_airport }

// Handles a line as the server does, but without a network.
fn send(edit exchange: Exchange, carrier: Str, line: Str) -> Text {
  command = protocol.parse_command(line) catch reason { return "ERR {reason.name}" }
  run(edit exchange, carrier, command)
}

// Plays a dialogue whose lines are like "AF> OFFER A8 9 9", each followed by the lines of its
// reply.
fn play(edit exchange: Exchange, dialogue: Str) {
  var transcript = List<Text>()
  for line in dialogue.lines() {
    (carrier, some(request)) = line.cut_text("> ") else continue
    transcript.push("{line}\n{send(edit exchange, carrier, request)}")
  }

  expect transcript.join("\n") == dialogue
}

fn play_example(dialogue: Str) {
  var exchange = Exchange(example_airport())
  play(edit exchange, dialogue)
}

// ## Offers

test "a carrier posts, lists and withdraws its own offers" {
  play_example("""
    AF> OFFER D9 0 23
    OK
    AF> OFFER A8 09 10
    OK
    AF> OFFERS
    OK 2
    D9 0 23
    A8 9 10
    BA> OFFERS
    OK 0
    BA> WITHDRAW D9
    ERR not_your_slot
    AF> WITHDRAW D9
    OK
    AF> WITHDRAW D9
    ERR no_such_offer
    AF> OFFERS
    OK 1
    A8 9 10
    """)
}

test "a rejected line is told why, and changes nothing" {
  var exchange = Exchange(example_airport())
  expect send(edit exchange, "AF", "OFFER A8 9 9") == "OK"
  before = copy exchange
  for (line, reason) in [
    ("", "unknown_command"),
    ("offer D9 8 8", "unknown_command"),
    ("OFFER D9 8", "bad_arguments"),
    ("OFFER D9 8 8 8", "bad_arguments"),
    ("OFFER D9 8 7", "bad_arguments"),
    ("OFFER D9 8 24", "bad_arguments"),
    ("OFFER D9 -1 8", "bad_arguments"),
    ("OFFER D9 8 99999999999999999999", "bad_arguments"),
    ("OFFER Dé 8 8", "bad_arguments"),
    ("OFFER A9 8 8", "not_your_slot"),
    ("OFFER Z1 8 8", "not_your_slot"),
    ("OFFER A8 10 10", "already_offered"),
    ("OFFER D9 9 9", "same_hour"),
    ("WITHDRAW", "bad_arguments"),
  ] {
    expect send(edit exchange, "AF", line) == "ERR {reason}"
    expect exchange == before
  }
}

test "any bytes are either a command or rejected" (line: List<u8>) {
  _ = protocol.parse_command(line) catch reason {
    expect reason is :unknown_command | :bad_arguments
  }
}

// ## Matches

test "a match is shown only to the carriers that it names" {
  play_example("""
    AF> OFFER A8 9 9
    OK
    AF> MATCHES
    OK 0
    BA> OFFER A9 6 8
    OK
    AF> MATCHES
    OK 2
    1 BA A9 A8 8
    1 AF A8 A9 9
    KL> MATCHES
    OK 0
    """)
}

test "a takeoff slot isn't matched with a landing slot" {
  play_example("""
    AF> OFFER D9 8 8
    OK
    KL> OFFER B8 9 9
    OK
    AF> MATCHES
    OK 0
    """)
}

test "an offer is in one match at a time, and is matched again when its partner withdraws" {
  play_example("""
    AF> OFFER A8 9 9
    OK
    BA> OFFER A9 8 8
    OK
    KL> OFFER B8 9 9
    OK
    KL> MATCHES
    OK 0
    AF> WITHDRAW A8
    OK
    BA> MATCHES
    OK 2
    2 BA A9 B8 8
    2 KL B8 A9 9
    """)
}
