// Handles one connection: it signs the carrier in, and then passes each command to the owner.
import net
import server/auth_throttle
import server/config
import server/listener
import ./owner
import ./protocol
import ./rejection { Rejection }

const max_line_size = 1_024
const signed_in_idle_timeout = 30m  // Before that, the listener's own minute applies.

pub const options: listener.Options = listener.Options {
  files_per_connection: 0,
  request_read_timeout: 30s,
}

pub fn handle_connection(edit connection: listener.Connection, tokens: config.Tokens) {
  carrier = sign_in(edit connection, tokens) else return
  connection.idle_timeout = signed_in_idle_timeout
  loop {
    connection.mark_idle()  // A shutdown doesn't wait for a connection that is between requests.
    line = connection.read_line(max_line_size)
    command = protocol.parse_command(line) catch Rejection(reason) {
      connection.send("ERR {reason.name}\n")

      // The client may be speaking another protocol, so its later lines mustn't run as commands.
      if reason is :unknown_command { return }
      continue
    }

    connection.flush()
    reply = owner.ask(carrier, command) else return connection.send("ERR unavailable\n")
    connection.send("{reply}\n")
  }
}

// Answers the first line. Returns the carrier's name, or none if the connection should be closed.
fn sign_in(edit connection: listener.Connection, tokens: config.Tokens) -> Text? {
  connection.mark_idle()
  line = connection.read_line(max_line_size)
  token = protocol.parse_login(line) else {
    connection.send("ERR login_required\n")
    return none
  }

  match auth_throttle.verify_token_text(connection.socket, token, tokens) {
    :valid(carrier) => {
      connection.send("OK {carrier}\n")
      return carrier
    }
    :invalid => connection.send("ERR bad_token\n")
    :try_later => connection.send("ERR unavailable\n")
  }

  none
}

// The listener calls this whenever a connection ends, unless handle_connection returned normally.
pub fn send_goodbye(socket: net.Conn, reason: listener.EndReason) {
  match reason {
    :full => _ = Net.write(socket, "ERR unavailable\n")
    :too_long => _ = Net.write(socket, "ERR line_too_long\n")
    :draining | :idle | :stopped(_) | :closed | :aborted => {}
  }
}
