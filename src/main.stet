// TOKENS=CARRIER:TOKEN,… slot-exchange --listen HOST:PORT --schedule FILE --data FOLDER [--new]
//
// An exchange where airlines swap their slots at one airport. README.md describes the protocol.

// A panic in the owner would end the server, and with it every open offer and pending match.
must only panic explicitly

import cli
import io
import net
import serving
import settings
import tasks
import server/config
import server/mailbox
import ./commands
import ./exchange { Exchange }
import ./owner { Requests }
import ./privacy  // It only has proofs.
import ./schedule { Schedule }
import ./session { Session }
import ./talk

data Options is cli.Cli {
  listen: net.Address,  // where carriers connect
  schedule: cli.File,   // the JSON file with the airport's limits and slots
  data: cli.File,       // the folder that keeps this session's trades
  new: Bool = false,    // begin a session, in a folder that holds none
}

// The only way to the exchange is from a connection, through the owner's mailbox.
claim never uses owner.ask except [talk.handle_connection]
claim never uses Requests except [owner.ask, owner.serve]
claim never uses Session.run except [owner.answer]
claim never uses commands.run except [Session.run]
claim never uses Exchange.post except [commands.run]
claim never uses Exchange.post_pair except [commands.run]
claim never uses Exchange.amend except [commands.run]
claim never uses Exchange.withdraw except [commands.run]
claim never uses Exchange.confirm except [commands.run]
claim never uses Exchange.refuse except [commands.run]
claim never uses Exchange.refuse_slot except [commands.run]

// The only file that's written is the session's.
claim never uses files except [
  files.read,
  io.Folder.open_or_create,
  io.Folder.open_to_edit,
  io.Folder.lock,
  session.save,
]

fn run_listener(address: net.Address, tokens: config.Tokens) {
  socket = net.listen(address.host, address.port)
  port = net.LocalPort.of_conn(socket) else address.port.number()
  Console.line("listening on {address.line_with_port(port)}")
  talk.serve(socket, tokens)
}

// One list of tokens may serve many schedules, so neither of these stops the server.
fn warn_of_stray_names(tokens: config.Tokens, schedule: Schedule) {
  holders = Set.of(schedule.slots.map((_, slot) => Text(slot.carrier)))
  for name in tokens.names() {
    if not holders.has(name) { Log.line("warning: {name} has a token but holds no slot") }
  }

  for name in holders {
    if not tokens.has(name) { Log.line("warning: {name} holds slots but has no token") }
  }
}

// The exit code is 2 for a bad option, token list or schedule, for a schedule that isn't the
// folder's, or for a folder that has no session, or with --new has one. It's 1 for any other
// failure.
fn main() {
  // Trading starts from the schedule's slots and limits.
  claim before owner.serve(session) {
    any settings.json_file<Schedule>(_, _) returned given { session.saved.schedule == given }
  }

  // Only --new asks for a new session.
  claim before Session.open(_, _, is_new) {
    last cli.read<Options> returned given and is_new == given.new
  }

  options = cli.read<Options>("slot-exchange")
  tokens = config.tokens_from_env("TOKENS")
  schedule = settings.json_file<Schedule>(options.schedule.path())
  var session = Session.open(options.data.path(), schedule, is_new: options.new)

  // From here on, a log that's closed or unread can't end the server or hold it up.
  _serving = serving.begin()
  warn_of_stray_names(tokens, schedule)
  owner.log_standing_trades(session.exchange)
  with Requests = mailbox.new() {
    tasks.cancel_when_with(edit session, () => run_listener(options.listen, tokens), owner.serve)
  }
}
