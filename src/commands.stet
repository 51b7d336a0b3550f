// Carries out a carrier's command, and words the reply.
import ./cycle { Leg }
import ./exchange { Exchange, Trade }
import ./protocol { Command }

pub fn run(edit exchange: Exchange, carrier: Str, command: Command) -> Text {
  apply(edit exchange, carrier, command) catch reason { "ERR {reason.name}" }
}

fn apply(edit exchange: Exchange, carrier: Str, command: Command) -> Text {
  match command {
    :list_slots => listing(slot_lines(exchange, carrier))
    :list_offers => listing(offer_lines(exchange, carrier))
    :list_matches => listing(match_lines(exchange, carrier))
    :list_trades => listing(trade_lines(exchange, carrier))
    :post(slot, window) => {
      exchange.post(carrier, slot, window)
      "OK"
    }
    :withdraw(slot) => {
      exchange.withdraw(carrier, slot)
      "OK"
    }
    :refuse(id) => {
      exchange.refuse(carrier, id)
      "OK"
    }
    :confirm(id) => match exchange.confirm(carrier, id) {
      :waiting => "OK waiting"
      :committed => "OK committed"
      :canceled(breach) => "OK canceled {breach}"
    }
  }
}

fn listing(lines: [Text]) -> Text {
  var reply = "OK {lines.size}"
  for line in lines { reply.add("\n{line}") }
  reply
}

fn slot_lines(exchange: Exchange, carrier: Str) -> List<Text> {
  var lines = List<Text>()
  for name, slot in exchange.airport.slots {
    if slot.carrier == carrier {
      lines.push("{name} {slot.hour} {slot.kind.name} {slot.terminal}")
    }
  }

  lines
}

fn offer_lines(exchange: Exchange, carrier: Str) -> List<Text> {
  var lines = List<Text>()
  for name, offer in exchange.offers {
    if exchange.holds(carrier, name) {
      lines.push("{name} {offer.window.first} {offer.window.last}")
    }
  }

  lines
}

// Has a line for each leg of each match that names the carrier.
fn match_lines(exchange: Exchange, carrier: Str) -> List<Text> {
  slots = exchange.airport.slots
  var lines = List<Text>()
  for id, pending in exchange.matches {
    if not exchange.is_party_to(carrier, pending.cycle) { continue }
    for leg in pending.cycle.legs() {
      answer = if pending.confirmed.has(leg.gives) { "confirmed" } else { "waiting" }
      lines.push("{id} {leg_text(exchange, slots[leg.gives].carrier, leg)} {answer}")
    }
  }

  lines
}

fn trade_lines(exchange: Exchange, carrier: Str) -> List<Text> {
  exchange.trades
    .filter(trade => exchange.is_party_to(carrier, trade.cycle))
    .flat_map(trade => describe_trade(exchange, trade))
}

// Has a line for each leg. A slot is only traded once, so its holder is still the one that got it.
pub fn describe_trade(exchange: Exchange, trade: Trade) -> List<Text> {
  trade.cycle.legs().map(leg => {
    "{trade.id} {leg_text(exchange, exchange.airport.slots[leg.gets].carrier, leg)}"
  })
}

fn leg_text(exchange: Exchange, carrier: Str, leg: Leg) -> Text {
  "{carrier} {leg.gives} {leg.gets} {exchange.airport.slots[leg.gets].hour}"
}
