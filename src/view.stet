// What a carrier may see of the exchange. A listing is worded from these rows alone.
import ./cycle { Leg }
import ./exchange { Exchange, has_pair_terms, has_terms, MatchId, Trade }
import ./offer { PairTerms, Window }
import ./slot { Hour, Name, Slot }

pub data OwnSlot { name: Name, slot: Slot }

pub type OwnOffer = single(slot: Name, window: Window) | pair(PairTerms)

// One leg of a match that names the carrier. The hour is that of the slot that's received.
pub data ShownLeg { id: MatchId, carrier: Name, gives: Name, gets: Name, hour: Hour }

pub data PendingLeg { leg: ShownLeg, is_confirmed: Bool }

pub fn slots(exchange: Exchange, carrier: Str) -> List<OwnSlot> {
  // A carrier is shown all of its own slots, and no others.
  claim every row: OwnSlot {
    result.has(row)
      == (exchange.airport.slots.get(row.name) == row.slot and row.slot.carrier == carrier)
  }

  exchange.airport.slots.filter_map((name, slot) => {
    if slot.carrier == carrier { OwnSlot { name, slot } } else { none }
  })
}

pub fn offers(exchange: Exchange, carrier: Str) -> List<OwnOffer> {
  // It's shown all of its own offers, and no others.
  claim every row: OwnOffer {
    result.has(row) == (is_open(exchange, row) and exchange.holds(carrier, first_slot(row)))
  }

  var rows = List<OwnOffer>()
  for slot, offer in exchange.offers {
    invariant every row: OwnOffer {
      rows.has(row)
        == (not _rest.has(first_slot(row))
          and is_open(exchange, row)
          and exchange.holds(carrier, first_slot(row)))
    }

    if not exchange.holds(carrier, slot) { continue }
    match offer.pair {
      none => rows.push(:single(slot, offer.window))
      some(pair) => if slot == pair.arrival { rows.push(:pair(pair.terms_in(exchange.offers))) }
    }
  }

  rows
}

pub fn matches(exchange: Exchange, carrier: Str) -> List<PendingLeg> {
  // It's shown every leg of the matches that name it, and no others.
  claim every row: PendingLeg {
    result.has(row) == (exchange.can_answer(carrier, row.leg.id) and is_pending(exchange, row))
  }

  var rows = List<PendingLeg>()
  for id, pending in exchange.matches {
    invariant every row: PendingLeg {
      rows.has(row)
        == (not _rest.has(row.leg.id)
          and exchange.can_answer(carrier, row.leg.id)
          and is_pending(exchange, row))
    }

    if exchange.holds_any(carrier, pending.swap) { rows.append(legs_of_match(exchange, id)) }
  }

  rows
}

pub fn trades(exchange: Exchange, carrier: Str) -> List<ShownLeg> {
  // It's shown every leg of the committed matches in which it got a slot, and no others.
  claim every row: ShownLeg {
    result.has(row) == any trade in exchange.trades {
      trade.swap.slots().any(name => exchange.holds(carrier, name))
        and is_traded(exchange, trade, row)
    }
  }

  var rows = List<ShownLeg>()
  for at, trade in exchange.trades {
    invariant every row: ShownLeg {
      rows.has(row) == any done in exchange.trades[..at] {
        done.swap.slots().any(name => exchange.holds(carrier, name))
          and is_traded(exchange, done, row)
      }
    }

    if exchange.holds_any(carrier, trade.swap) { rows.append(legs_of_trade(exchange, trade)) }
  }

  rows
}

fn legs_of_match(exchange: Exchange, id: MatchId) -> List<PendingLeg> {
  proved require exchange.matches.has(id)
  claim every row: PendingLeg {
    result.has(row) == (row.leg.id == id and is_pending(exchange, row))
  }

  (pending, held) = (exchange.matches[id], exchange.airport.slots)
  pending.swap.legs().map(leg => {
    Leg { gives, gets } = leg
    PendingLeg {
      leg: ShownLeg { id, carrier: held[gives].carrier, gives, gets, hour: held[gets].hour },
      is_confirmed: pending.confirmed.has(gives),
    }
  })
}

// A slot is only traded once, so its holder is still the one that got it.
pub fn legs_of_trade(exchange: Exchange, trade: Trade) -> List<ShownLeg> {
  proved require every name in trade.swap.slots() { exchange.airport.slots.has(name) }
  claim every row: ShownLeg { result.has(row) == is_traded(exchange, trade, row) }

  trade.swap.legs().map(leg => {
    Leg { gives, gets } = leg
    received = exchange.airport.slots[gets]
    ShownLeg { id: trade.id, carrier: received.carrier, gives, gets, hour: received.hour }
  })
}

// The row is true of an open offer.
spec fn is_open(exchange: Exchange, row: OwnOffer) -> Bool {
  match row {
    :single(slot, window) => has_terms(exchange.offers, slot, window, none)
    :pair(terms) => has_pair_terms(exchange.offers, terms)
  }
}

spec fn first_slot(row: OwnOffer) -> Name {
  match row {
    :single(slot, _) => slot
    :pair(terms) => terms.pair.arrival
  }
}

// The row is true of a pending match.
pub spec fn is_pending(exchange: Exchange, row: PendingLeg) -> Bool {
  exchange.matches.get(row.leg.id) is some(pending)
    and pending.swap.legs().has(Leg { gives: row.leg.gives, gets: row.leg.gets })
    and exchange.holds(row.leg.carrier, row.leg.gives)
    and exchange.airport.slots.get(row.leg.gets)?.hour == row.leg.hour
    and row.is_confirmed == pending.confirmed.has(row.leg.gives)
}

// The row is true of the trade.
pub spec fn is_traded(exchange: Exchange, trade: Trade, row: ShownLeg) -> Bool {
  row.id == trade.id
    and trade.swap.legs().has(Leg { gives: row.gives, gets: row.gets })
    and exchange.holds(row.carrier, row.gets)
    and exchange.airport.slots.get(row.gets)?.hour == row.hour
}
