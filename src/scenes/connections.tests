// Signing in, and when a connection is closed.
import tasks
import server/scenarios { checkpoint, close, send_sigterm, wait, write_bytes }
import ../client { send, sign_in }
import ../main { with_sale_pending, with_server }

with scenarios

fn expect_closed_with(connection: Str, lines: [u8], reply: Str) {
  received = write_bytes(connection, lines, 1s)
  expect received.bytes() == reply
  expect received.is_closed()
}

test "a carrier sees only its own slots" {
  with_server(() => {
    expect send("AF", "SLOTS") == "OK 2\nA8 8 arrival T1\nD9 9 departure T1"
    expect send("BA", "SLOTS\r") == "OK 2\nA9 9 arrival T2\nB9 9 arrival T2"
  })
}

test "nothing runs without a valid token" {
  with_server(() => {
    expect_closed_with("stranger", "SLOTS\nSLOTS\n", "ERR login_required\n")
    expect_closed_with("guesser", "LOGIN AF\nSLOTS\n", "ERR bad_token\n")
    expect_closed_with("blank", "LOGIN \nSLOTS\n", "ERR bad_token\n")
  })
}

test "a connection can't become another carrier, or act for one" {
  with_sale_pending(() => {
    expect send("KL", "WITHDRAW A8") == "ERR not_your_slot"
    expect send("KL", "CONFIRM 1") == "ERR no_such_match"
    expect_closed_with("KL", "LOGIN secret-token-of-BA\nCONFIRM 1\n", "ERR unknown_command\n")
    expect send("AF", "MATCHES") == "OK 2\n1 BA A9 A8 8 waiting\n1 AF A8 A9 9 confirmed"
  })
}

test "a line that isn't a command closes the connection, but a bad argument doesn't" {
  with_server(() => {
    expect send("AF", "SLOTS BA") == "ERR bad_arguments"
    expect_closed_with("AF", "HELLO\nSLOTS\n", "ERR unknown_command\n")
    expect_closed_with("BA", [0xff, '\n'], "ERR unknown_command\n")
    expect_closed_with("KL", "SLOTS{" ".repeat(1_020)}\n", "ERR line_too_long\n")
  })
}

test "a carrier may be silent for longer than a stranger" {
  with_server(() => {
    expect not write_bytes("stranger", "", 1s).is_closed()
    wait(29m)
    expect write_bytes("stranger", "", 1s).is_closed()
    expect send("AF", "OFFERS") == "OK 0"
    wait(2m)
    expect write_bytes("BA", "", 1s).is_closed()
  })
}

test "a carrier's 33rd connection is refused until one of the others closes or times out" {
  with_server(() => {
    for number in 2..=32 { sign_in("AF {number}", "AF") }
    login = "LOGIN secret-token-of-AF\n"
    expect_closed_with("extra", "{login}OFFER A8 9 9\n", "ERR too_many_connections\n")
    expect tasks.map_index(31, i => send("AF {i + 2}", "OFFERS")).all(reply => reply == "OK 0")

    close("AF")
    replies = simulate(only: [], () => tasks.map_index(3, i => send("rival {i}", login.trim_end())))
    expect replies.sorted() == ["ERR too_many_connections", "ERR too_many_connections", "OK AF"]

    wait(31m)
    for number in 1..=32 { sign_in("AF again {number}", "AF") }
  })
}

test "a shutdown doesn't wait for an idle carrier" {
  with_server(() => {
    since = checkpoint()
    send_sigterm()
    expect since.exit_codes() == [0]
    expect checkpoint().at - since.at < 1_000
  })
}
