// Carries out a carrier's command, and words the reply.
import ./airport
import ./exchange { Exchange, has_pair_terms, has_terms, is_amended, MatchId, moves_outside, Trade }
import ./limits { Breach }
import ./offer { PairTerms, Window }
import ./protocol { Command }
import ./rejection { Rejection }
import ./slot { Name }
import ./view { OwnOffer, OwnSlot, PendingLeg, ShownLeg }

pub fn run(edit exchange: Exchange, carrier: Str, command: Command) -> Text {
  // A command is only rejected for a true reason, and then nothing changes.
  claim if objection(old exchange, carrier, command) is some(reason) {
    result == "ERR {reason.name}" and identical(exchange, old exchange)
  } else {
    reports(result, old exchange, exchange, carrier, command)
  }

  // A listing has the rows that the carrier may see, and depends on nothing else.
  claim match command {
    :list_slots => result == list_slots(view.slots(old exchange, carrier))
    :list_offers => result == list_offers(view.offers(old exchange, carrier))
    :list_matches => result == list_matches(view.matches(old exchange, carrier))
    :list_trades => result == list_trades(view.trades(old exchange, carrier))
    :post(_, _) | :post_pair(_) | :amend(_, _) | :withdraw(_) => true
    :confirm(_) | :refuse(_) | :refuse_slot(_, _) => true
  }

  // **It only acts for this carrier.** Another's offer or slot only changes in a match that it had
  // confirmed, and nobody confirms for it.
  claim every name, slot in (old exchange).airport.slots {
    slot.carrier == carrier
      or (exchange.airport.slots.get(name) == slot
        and exchange.offers.get(name) == (old exchange).offers.get(name))
      or (command is :confirm(id) and has_confirmed(old exchange, id, name))
  }

  claim every id, pending in exchange.matches {
    every name in pending.confirmed {
      has_confirmed(old exchange, id, name)
        or (command == :confirm(id) and (old exchange).holds(carrier, name))
    }
  }

  // A match that doesn't name the carrier is left as it was.
  claim every id, pending in (old exchange).matches {
    (old exchange).can_answer(carrier, id) or exchange.matches.get(id) == pending
  }

  // **It does no more than was asked,** even to the carrier's own offers and matches. So an offer
  // that was withdrawn stays closed until its carrier posts it again.
  claim every name, offer in exchange.offers {
    has_terms((old exchange).offers, name, offer.window, offer.pair)
      or (command is :amend(slot, window)
        and is_amended((old exchange).offers, exchange.offers, slot, window))
      or match offer.pair {
        some(pair) => command is :post_pair(terms)
          and terms.pair == pair
          and has_pair_terms(exchange.offers, terms)
        none => command == :post(name, offer.window)
      }
  }

  claim every name, _ in (old exchange).offers {
    exchange.offers.has(name)
      or (command is :withdraw(slot) and (old exchange).are_one_offer(slot, name))
      or exchange.airport.traded.has(name)
  }

  claim every id, pending in (old exchange).matches {
    exchange.matches.get(id) == pending
      or command == :confirm(id)
      or command == :refuse(id)
      or (command is :refuse_slot(slot, unwanted) and pending.swap.gives(slot, unwanted))
      or (command is :withdraw(slot) and pending.swap.has(slot))
      or (command is :amend(slot, window)
        and moves_outside(exchange.airport, pending.swap, slot, window))
  }

  apply(edit exchange, carrier, command) catch reason { "ERR {reason.name}" }
}

// Why the command has to be rejected, or none if it has to be carried out.
pub spec fn objection(exchange: Exchange, carrier: Str, command: Command) -> Rejection? {
  match command {
    :list_slots | :list_offers | :list_matches | :list_trades => none
    :post(slot, window) => exchange.objection_to(carrier, slot, window)
    :post_pair(terms) => exchange.objection_to_pair(carrier, terms)
    :amend(slot, window) => exchange.objection_to_amending(carrier, slot, window)
    :withdraw(slot) | :refuse_slot(slot, _) if not exchange.holds(carrier, slot) => :not_your_slot
    :withdraw(slot) | :refuse_slot(slot, _) => if exchange.offers.has(slot) {
      none
    } else {
      :no_such_offer
    }
    :confirm(id) | :refuse(id) => if exchange.can_answer(carrier, id) {
      none
    } else {
      :no_such_match
    }
  }
}

// The command was carried out, and the reply says what came of it.
spec fn reports(
  reply: Str,
  before: Exchange,
  after: Exchange,
  carrier: Str,
  command: Command,
) -> Bool {
  match command {
    :list_slots | :list_offers | :list_matches | :list_trades => identical(after, before)
    :post(slot, window) => reply == "OK" and has_terms(after.offers, slot, window, none)
    :post_pair(terms) => reply == "OK" and has_pair_terms(after.offers, terms)
    :amend(slot, window) => reply == "OK"
      and is_amended(before.offers, after.offers, slot, window)
      and after.offers.keys() == before.offers.keys()
      and identical(after.airport, before.airport)
      and after.trades == before.trades
    :withdraw(slot) => reply == "OK"
      and every name, _ in after.offers { not before.are_one_offer(slot, name) }
    :refuse(id) => reply == "OK" and not after.matches.has(id)
    :refuse_slot(slot, unwanted) => reply == "OK"
      and after.offers.get(slot) is some(offer)
      and (offer.refused.has(unwanted) or not after.airport.slots.has(unwanted))
    :confirm(id) => reports_confirmation(reply, before, after, carrier, id)
  }
}

spec fn reports_confirmation(
  reply: Str,
  before: Exchange,
  after: Exchange,
  carrier: Str,
  id: MatchId,
) -> Bool {
  pending = before.matches.get(id) else return false
  is_unmoved = identical(after.airport, before.airport) and after.trades == before.trades
  if not before.waits_only_for(carrier, pending) {
    reply == "OK waiting" and is_unmoved and every name in pending.swap.slots() {
      if before.holds(carrier, name) { has_confirmed(after, id, name) }
    }
  } else if before.airport.has_room_for(pending.swap) {
    reply == "OK committed"
      and airport.is_swap(before.airport, after.airport, pending.swap)
      and after.trades == before.trades + [Trade { id, swap: pending.swap }]
  } else {
    (any breach: Breach {
      reply == "OK canceled {breach}" and before.airport.is_first_breach(pending.swap, breach)
    })
      and is_unmoved
      and not after.matches.has(id)
  }
}

spec fn has_confirmed(exchange: Exchange, id: MatchId, slot: Name) -> Bool {
  exchange.matches.get(id) is some(pending) and pending.confirmed.has(slot)
}

fn apply(edit exchange: Exchange, carrier: Str, command: Command) -> Text {
  match command {
    :list_slots => list_slots(view.slots(exchange, carrier))
    :list_offers => list_offers(view.offers(exchange, carrier))
    :list_matches => list_matches(view.matches(exchange, carrier))
    :list_trades => list_trades(view.trades(exchange, carrier))
    :post(slot, window) => {
      exchange.post(carrier, slot, window)
      "OK"
    }
    :post_pair(terms) => {
      exchange.post_pair(carrier, terms)
      "OK"
    }
    :amend(slot, window) => {
      exchange.amend(carrier, slot, window)
      "OK"
    }
    :withdraw(slot) => {
      exchange.withdraw(carrier, slot)
      "OK"
    }
    :refuse(id) => {
      exchange.refuse(carrier, id)
      "OK"
    }
    :refuse_slot(slot, unwanted) => {
      exchange.refuse_slot(carrier, slot, unwanted)
      "OK"
    }
    :confirm(id) => match exchange.confirm(carrier, id) {
      :waiting => "OK waiting"
      :committed => "OK committed"
      :canceled(breach) => "OK canceled {breach}"
    }
  }
}

fn list_slots(rows: [OwnSlot]) -> Text { listing(rows.map(slot_line)) }
fn list_offers(rows: [OwnOffer]) -> Text { listing(rows.map(offer_line)) }
fn list_matches(rows: [PendingLeg]) -> Text { listing(rows.map(match_line)) }
fn list_trades(rows: [ShownLeg]) -> Text { listing(rows.map(leg_line)) }

fn listing(lines: [Text]) -> Text {
  var reply = "OK {lines.size}"
  for line in lines { reply.add("\n{line}") }
  reply
}

fn slot_line(row: OwnSlot) -> Text {
  "{row.name} {row.slot.hour} {row.slot.kind.name} {row.slot.terminal}"
}

fn offer_line(row: OwnOffer) -> Text {
  match row {
    :single(slot, window) => slot_and_window(slot, window)
    :pair(PairTerms { pair, arrival_window, departure_window }) => {
      arrival = slot_and_window(pair.arrival, arrival_window)
      "{arrival} {slot_and_window(pair.departure, departure_window)} {pair.ground}"
    }
  }
}

fn slot_and_window(slot: Name, window: Window) -> Text { "{slot} {window.first} {window.last}" }

fn match_line(row: PendingLeg) -> Text {
  "{leg_line(row.leg)} {if row.is_confirmed { "confirmed" } else { "waiting" }}"
}

pub fn leg_line(leg: ShownLeg) -> Text {
  "{leg.id} {leg.carrier} {leg.gives} {leg.gets} {leg.hour}"
}
