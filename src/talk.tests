// Connections to a server that's short of room or has lost its owner, on a simulated network.
import tasks
import server/mailbox
import server/scenarios { write_bytes }
import ./client { carriers, send, send_login, tokens_setting }
import ./fixtures
import ./owner { Requests }
import ./session { Session }

with scenarios

// The real server has room for as many as its file descriptors and memory allow.
const room = 128

fn small_server(has_owner: Bool) -> u8 {
  tokens = config.tokens_from_env("TOKENS") catch _ { never }
  var session = Session.open("data", fixtures.example_schedule(), is_new: true) catch _ { never }
  socket = net.listen("127.0.0.1", scenarios.port) catch _ { never }
  with Requests = mailbox.new() {
    if not has_owner { Requests.close() }
    tasks.cancel_when_with(
      edit session,
      () => serve(socket, tokens, max_connections: room),
      lent => if has_owner { owner.serve(edit lent) } else { _ = tasks.sleep(forever) },
    )
  }

  0
}

fn with_small_server(has_owner: Bool = true, scenario: fn()) {
  scenarios.run(() => small_server(has_owner), settings: [tokens_setting(carriers)], scenario)
}

test "a request that the owner doesn't answer gets an error, and ends the connection" {
  with_small_server(has_owner: false, () => {
    expect send_login("AF", "AF") == "OK AF"
    received = write_bytes("AF", "WITHDRAW A8\nOFFERS\n", 10s)
    expect received.bytes() == "ERR unavailable\n" and received.is_closed()
  })
}

test "a carrier that never closes its connections can't keep another from withdrawing" {
  with_small_server(() => {
    expect send_login("AF", "AF") == "OK AF"
    expect send("AF", "OFFER A8 9 9") == "OK"
    scenarios.close("AF")
    for number in 0..2 * room { _ = send_login("KL {number}", "KL") }

    expect send_login("AF", "AF") == "OK AF"
    expect send("AF", "WITHDRAW A8") == "OK"
  })
}

// How many connections a carrier can count on.
const share = 32

type Carrier = af | ba | kl
type Ending = hangs_up | hangs_up_in_a_line | hangs_up_unanswered | unknown_command | long_line

table Burst  | size: Int {
  one        | 1
  few        | 5
  full_share | share
  flood      | room + 1
}

data Step { carrier: Carrier, opens: Burst, ends: Burst, ending: Ending }

fn end(connection: Str, ending: Ending) {
  match ending {
    :hangs_up => {}
    :hangs_up_in_a_line => _ = write_bytes(connection, "SLO", 1ms)
    :hangs_up_unanswered => _ = write_bytes(connection, "SLOTS\n", 0s)
    :unknown_command => expect send(connection, "HELLO") == "ERR unknown_command"
    :long_line => expect send(connection, " ".repeat(2_000)) == "ERR line_too_long"
  }

  scenarios.close(connection)
}

test "however connections come and go, a carrier can have its share of them" (steps: [Step; 4]) {
  set_time_limit(120s)
  with_small_server(() => {
    var open = Map<Text, List<Text>>()
    for at, step in steps {
      carrier = step.carrier.name.upper_ascii()
      edit own = open.get_or_insert(carrier, [])
      for number in 0..step.opens.size {
        connection = "{carrier} {at}.{number}"
        is_admitted = send_login(connection, carrier) == "OK {carrier}"
        expect is_admitted or own.size >= share
        if is_admitted { own.push(connection) }
      }

      for connection in own.split_off(max(own.size - step.ends.size, 0)) {
        end(connection, step.ending)
      }

      scenarios.wait(1s)
    }

    // No room was made by dropping a connection that had been admitted.
    for _, own in open {
      for connection in own { expect send(connection, "OFFERS") == "OK 0" }
    }
  })
}

// What a flood's connections begin with, and then keep sending.
fn floods() -> List<(Text, Text)> {
  login = "LOGIN secret-token-of-KL\n"
  long_line = "x".repeat(2_000)
  [
    (login, "MATCHES\n"),
    ("{login}HELLO\n", "MATCHES\n"),
    ("{login}{long_line}", "x"),
    ("LOGIN wrong\n", "MATCHES\n"),
    ("MATCHES\n", "MATCHES\n"),
    ("GET / HTTP/1.1\r\n", "a: b\r\n"),
    (long_line, "x"),
    ("L", "O"),
    ("", ""),
  ]
}

// Goes on sending whatever the replies, and connects again whenever it's closed.
fn pester(opening: Str, more: Str) {
  while not tasks.is_canceled() {
    socket = net.connect("127.0.0.1", scenarios.port) catch _ { continue }
    _ = Net.write(socket, opening)
    while tasks.sleep(50ms) is :woke and Net.write(socket, more) is :sent {}
  }
}

test "whatever a flood sends, a carrier can sign in, and a client is told why it's closed" {
  set_time_limit(120s)
  ((opening, more), delay) = (each(floods()), each(0s, 400ms))
  with_small_server(() => {
    _ = tasks.cancel_when(
      () => tasks.map_index(8, i => {
        scenarios.wait(330ms * i)
        if delay > 0s { _ = write_bytes("AF {i}", "", delay) }
        expect send_login("AF {i}", "AF") == "OK AF"
        end("AF {i}", if i % 2 == 0 { :unknown_command } else { :long_line })
        expect send("stranger {i}", "LOGIN wrong") == "ERR bad_token"
      }),
      () => { _ = tasks.map_index(2 * room, _ => pester(opening, more)) },
    )
  })
}
