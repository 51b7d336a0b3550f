// Carriers compete for the connections of a small server, on a simulated network and clock.
import tasks
import server/mailbox
import server/scenarios { write_bytes }
import ./fixtures
import ./owner { Requests }

with scenarios

// The real server has room for as many as its file descriptors and memory allow.
const room = 128

const tokens_setting = "TOKENS=AF:secret-token-of-AF,BA:secret-token-of-BA,KL:secret-token-of-KL"

fn small_server() -> u8 {
  tokens = config.tokens_from_env("TOKENS") catch _ { never }
  airport = fixtures.example_airport() catch _ { never }
  with Requests = mailbox.new() {
    _ = tasks.cancel_when(
      () => listener.serve(
        "127.0.0.1",
        scenarios.port,
        listener.Options { ..options, max_connections: room },
        _ => {},
        connection => handle_connection(edit connection, tokens),
        send_goodbye,
      ),
      () => owner.serve(airport),
    )
  }

  0
}

fn with_small_server(scenario: fn()) {
  scenarios.run(small_server, settings: [tokens_setting], scenario)
}

fn send(connection: Str, line: Str) -> Text {
  write_bytes(connection, "{line}\n", 10s).bytes().utf8_lossy().trim_end()
}

fn log_in(connection: Str, carrier: Str) -> Text {
  send(connection, "LOGIN secret-token-of-{carrier}")
}

test "a carrier that never closes its connections can't keep another from withdrawing" {
  with_small_server(() => {
    expect log_in("AF", "AF") == "OK AF"
    expect send("AF", "OFFER A8 9 9") == "OK"
    scenarios.close("AF")
    for number in 0..2 * room { _ = log_in("KL {number}", "KL") }

    expect log_in("AF", "AF") == "OK AF"
    expect send("AF", "WITHDRAW A8") == "OK"
  })
}
