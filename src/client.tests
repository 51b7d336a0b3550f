// A carrier's side of the protocol, for the tests that run a server on a simulated network.
import server/scenarios { write_bytes }

// Those of example/schedule.json.
pub const carriers: List<Text> = ["AF", "BA", "KL"]

pub fn tokens_setting(names: [Text]) -> Text {
  "TOKENS={names.map(name => "{name}:secret-token-of-{name}").join(",")}"
}

// Sends a line on the named connection, which stays open, and returns the reply.
pub fn send(connection: Str, line: Str) -> Text {
  write_bytes(connection, "{line}\n", 10s).bytes().utf8_lossy().trim_end()
}

pub fn send_login(connection: Str, carrier: Str) -> Text {
  send(connection, "LOGIN secret-token-of-{carrier}")
}

pub fn sign_in(connection: Str, carrier: Str) {
  expect send_login(connection, carrier) == "OK {carrier}"
}
