// The one task that holds the exchange's state. It finishes each command before it takes the next,
// so no carrier can see a command that's half done.
import server/mailbox
import server/slots
import ./commands
import ./exchange { Exchange }
import ./protocol { Command }
import ./session { Session }
import ./view

const max_wait_for_turn = 30s

pub data Request { carrier: Text, command: Command }

pub shared port Requests = mailbox.Mailbox<Request, Text>

// Answers requests until this task is canceled.
pub fn serve(edit session: Session) {
  mailbox.serve(Requests, request => answer(edit session, request))
}

// Each commit is logged once it has been saved.
fn answer(edit session: Session, request: Request) -> Text {
  // A request is carried out once, for its own carrier, and gets that command's reply.
  claim before commands.run(_, carrier, command) {
    carrier == request.carrier and command == request.command
  }

  claim commands.run.calls.size == 1
  claim last commands.run returned reply and reply == result

  earlier_trades = session.exchange.trades.size
  reply = session.run(request.carrier, request.command)
  for legs in trade_lines(session.exchange, earlier_trades) { Log.line("committed {legs}") }
  reply
}

// A crash may have come between a commit's save and its line, so each run logs them all again.
pub fn log_standing_trades(exchange: Exchange) {
  for legs in trade_lines(exchange, 0) { Log.line("standing {legs}") }
}

// Words each trade after the earlier ones.
fn trade_lines(exchange: Exchange, earlier_trades: Size) -> List<Text> {
  proved require earlier_trades <= exchange.trades.size

  exchange.trades[earlier_trades..].map(trade => {
    view.legs_of_trade(exchange, trade).map(commands.leg_line).join(", ")
  })
}

// Returns the owner's reply, or none if the server is stopping or overloaded. A carrier has one
// request in the mailbox at a time, so it can't crowd out the others by opening more connections.
pub fn ask(carrier: Str, command: Command) -> Text? {
  claim before mailbox.call<Request, Text>(_, request, _) {
    request.carrier == carrier and request.command == command
  }

  claim mailbox.call.calls.size <= 1
  claim if result is some(reply) {
    any mailbox.call<Request, Text>(_, _, _) returned answer { answer == reply }
  }

  slots.run_when_free(carrier, () => 1, max_wait_for_turn, () => {
    mailbox.call(Requests, Request { carrier, command })
  }) catch _ {
    none
  }
}
