// The one task that holds the exchange's state. It finishes each command before it takes the next,
// so no carrier can see a command that's half done.
import server/mailbox
import server/slots
import ./airport { Airport }
import ./commands
import ./exchange { Exchange }
import ./protocol { Command }
import ./view

const max_wait_for_turn = 30s

pub data Request { carrier: Text, command: Command }

pub shared port Requests = mailbox.Mailbox<Request, Text>

// Answers requests until this task is canceled.
pub fn serve(airport: Airport) {
  var exchange = Exchange(airport)
  mailbox.serve(Requests, request => answer(edit exchange, request))
}

// The log is the operator's record of the session's trades.
fn answer(edit exchange: Exchange, request: Request) -> Text {
  earlier_trades = exchange.trades.size
  reply = commands.run(edit exchange, request.carrier, request.command)
  for trade in exchange.trades[earlier_trades..] {
    legs = view.legs_of_trade(exchange, trade).map(commands.leg_line)
    Log.line("committed {legs.join(", ")}")
  }

  reply
}

// Returns the owner's reply, or none if the server is stopping or overloaded. A carrier has one
// request in the mailbox at a time, so it can't crowd out the others by opening more connections.
pub fn ask(carrier: Str, command: Command) -> Text? {
  slots.run_when_free(carrier, () => 1, max_wait_for_turn, () => {
    mailbox.call(Requests, Request { carrier, command })
  }) catch _ {
    none
  }
}
