// Handles each connection: it signs the carrier in, and then passes each command to the owner.
import net
import server/auth_throttle
import server/config
import server/listener
import server/slots
import ./lobby { Lobby }
import ./owner
import ./protocol
import ./rejection { Rejection }

const max_line_size = 1_024
const signed_in_idle_timeout = 30m  // Before that, the listener's own minute applies.

// The listener only limits an address, and carriers may all share a proxy's.
const connections_per_carrier = slots.Limit { name: "connections", max_per_key: 32 }

const options: listener.Options = listener.Options {
  files_per_connection: 0,
  request_read_timeout: 30s,
  first_byte_timeout_when_full: lobby.time_to_sign_in,
  accept_queue_timeout: forever,  // A carrier may be queued behind a flood.
}

pub fn serve(socket: net.Conn, tokens: config.Tokens, max_connections: Int? = none) {
  limited = listener.Options { ..options, max_connections }
  room = limited.effective_max_connections()

  // With as many files as README.md asks for, the carriers need two thirds of the room at most.
  reserved = min(connections_per_carrier.max_per_key * tokens.names().size, room / 3 * 2)
  with Lobby = lobby.Places(spare: room - reserved) {
    listener.serve_on(
      socket,
      limited,
      () => lobby.accept(socket),
      connection => {
        handle_connection(edit connection, tokens)
        lobby.see_out(connection.socket)
      },
      (client, reason) => {
        lobby.see_out(client.id())
        send_goodbye(client, reason)
      },
    )
  }
}

fn handle_connection(edit connection: listener.Connection, tokens: config.Tokens) {
  // A request is only ever made for the carrier that signed in on this connection.
  claim sign_in.calls.size <= 1
  claim before owner.ask(asker, _) {
    last sign_in(_, checked) returned some(signed_in)
      and signed_in == asker
      and identical(checked, tokens)
  }

  carrier = sign_in(edit connection, tokens) else return
  slots.try_run(connections_per_carrier, carrier, () => {
    Lobby.sign_in(connection.socket)
    connection.send("OK {carrier}\n")
    connection.idle_timeout = signed_in_idle_timeout
    while answer_line(edit connection, carrier) {}
  }) else connection.send("ERR too_many_connections\n")
}

// Answers one request. Returns false if the connection should be closed.
fn answer_line(edit connection: listener.Connection, carrier: Str) -> Bool {
  // The owner gets the command that's on the line, and gets it once.
  claim owner.ask.calls.size <= 1
  claim before owner.ask(_, command) {
    last listener.Connection.read_line returned line
      and protocol.parse_command(line) returns parsed
      and parsed == command
  }

  claim if succeeds { protocol.parse_command never returned _ or owner.ask called }

  // The carrier gets the owner's reply as it is, and nothing else.
  claim listener.Connection.send.calls.size <= 1
  claim after owner.ask(_, _) returned some(reply) {
    listener.Connection.send(bytes: "{reply}\n") called
  }

  // It's never told "OK" unless the owner said so.
  claim before listener.Connection.send(_, bytes) {
    owner.ask returned some(_) or bytes.starts_with("ERR ")
  }

  connection.mark_idle()  // A shutdown doesn't wait for a connection that is between requests.
  line = connection.read_line(max_line_size)
  command = protocol.parse_command(line) catch Rejection(reason) {
    connection.send("ERR {reason.name}\n")

    // The client may be speaking another protocol, so its later lines mustn't run as commands.
    return reason is not :unknown_command
  }

  connection.flush()
  reply = owner.ask(carrier, command) else {
    connection.send("ERR unavailable\n")
    return false
  }

  connection.send("{reply}\n")
  true
}

// Reads the first line, and returns the carrier that it signs in, or else sends why it doesn't.
fn sign_in(edit connection: listener.Connection, tokens: config.Tokens) -> Text? {
  // A carrier is signed in exactly when its token was found valid.
  claim if succeeds {
    match result {
      some(carrier) => any auth_throttle.verify_token_text(_, _, checked) returned outcome {
        outcome == :valid(carrier) and identical(checked, tokens)
      }
      none => auth_throttle.verify_token_text never returned :valid(_)
    }
  }

  // The token that's checked is the one that this connection sent.
  claim before auth_throttle.verify_token_text(_, token, _) {
    last listener.Connection.read_line returned line and protocol.parse_login(line) == token
  }

  connection.mark_idle()
  line = connection.read_line(max_line_size)
  token = protocol.parse_login(line) else {
    connection.send("ERR login_required\n")
    return none
  }

  match auth_throttle.verify_token_text(connection.socket, token, tokens) {
    :valid(carrier) => return carrier
    :invalid => connection.send("ERR bad_token\n")
    :try_later => connection.send("ERR unavailable\n")
  }

  none
}

// The listener calls this whenever a connection ends, unless handle_connection returned normally.
fn send_goodbye(socket: net.Conn, reason: listener.EndReason) {
  match reason {
    :full => _ = Net.write(socket, "ERR unavailable\n")
    :too_long => _ = Net.write(socket, "ERR line_too_long\n")
    :draining | :idle | :stopped(_) | :closed | :aborted => {}
  }
}
