// The one task that holds the exchange's state. It finishes each command before it takes the next,
// so no carrier can see a command that's half done.
import server/mailbox
import ./airport { Airport }
import ./commands
import ./exchange { Exchange }
import ./protocol { Command }

pub data Request { carrier: Text, command: Command }

pub shared port Requests = mailbox.Mailbox<Request, Text>

// Answers requests until this task is canceled.
pub fn serve(airport: Airport) {
  var exchange = Exchange(airport)
  mailbox.serve(Requests, request => commands.run(edit exchange, request.carrier, request.command))
}

// Returns the owner's reply, or none if the server is stopping.
pub fn ask(carrier: Str, command: Command) -> Text? {
  mailbox.call(Requests, Request { carrier, command }) catch _ { none }
}
