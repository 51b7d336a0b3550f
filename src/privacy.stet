// Proves that a reply tells a carrier nothing beyond what NOTES.md lists. Nothing here runs.
// - It's about one reply. Which matches are proposed, and their ids, do depend on the others.
// - It says nothing of how long a reply takes.
import ./commands { objection }
import ./cycle { Leg }
import ./exchange { Exchange, has_terms, MatchId }
import ./limits { Breach }
import ./offer { PairTerms }
import ./protocol { Command }
import ./slot { Name }
import ./view { OwnOffer, OwnSlot, PendingLeg, ShownLeg }

// If a carrier's four listings are the same in two exchanges, so is the reply to any command of
// its own, however the other carriers' slots, offers, matches and trades differ. The one exception
// is a match's last confirmation, which has to tell whether the match fitted.
pub fn reply_hides_the_others(
  edit one: Exchange,
  edit other: Exchange,
  carrier: Str,
  command: Command,
) -> ProofOnly<Bool> fails nothing {
  claim result

  if view.slots(one, carrier) != view.slots(other, carrier)
      or view.offers(one, carrier) != view.offers(other, carrier)
      or view.matches(one, carrier) != view.matches(other, carrier)
      or view.trades(one, carrier) != view.trades(other, carrier) {
    return proof_only(true)
  }

  proof listings_decide(one, other, carrier, command)
  spec is_last = is_last_confirmation(one, carrier, command)
  reply = commands.run(edit one, carrier, command)
  other_reply = commands.run(edit other, carrier, command)
  proof_only(reply == other_reply or is_last)
}

// "OK canceled" names the hour of one of the match's slots, and the terminal of the flight that
// would have moved into it. So it never names the runway, or a terminal outside the match.
pub proof fn cancellation_names_one_leg(exchange: Exchange, id: MatchId, breach: Breach) {
  require exchange.matches.has(id)
  require exchange.airport.is_first_breach(exchange.matches[id].swap, breach)
  claim any leg in exchange.matches[id].swap.legs() {
    exchange.airport.slots.get(leg.gives) is some(given)
      and exchange.airport.slots.get(leg.gets)?.hour == breach.hour
      and breach.limit == :terminal(given.terminal, given.kind)
  }
}

spec fn is_last_confirmation(exchange: Exchange, carrier: Str, command: Command) -> Bool {
  command is :confirm(id)
    and exchange.can_answer(carrier, id)
    and exchange.waits_only_for(carrier, exchange.matches[id])
}

// ## A carrier's listings already show all that decides whether its command is accepted

proof fn listings_decide(one: Exchange, other: Exchange, carrier: Str, command: Command) {
  require view.slots(one, carrier) == view.slots(other, carrier)
  require view.offers(one, carrier) == view.offers(other, carrier)
  require view.matches(one, carrier) == view.matches(other, carrier)
  require view.trades(one, carrier) == view.trades(other, carrier)
  claim objection(one, carrier, command) == objection(other, carrier, command)
  claim is_last_confirmation(one, carrier, command) == is_last_confirmation(other, carrier, command)

  match command {
    :post(slot, _) | :withdraw(slot) | :refuse_slot(slot, _) => {
      slot_is_shown(one, other, carrier, slot)
      slot_is_shown(other, one, carrier, slot)
    }
    :amend(slot, _) => {
      slot_is_shown(one, other, carrier, slot)
      slot_is_shown(other, one, carrier, slot)
      if one.holds(carrier, slot)
          and one.offers.get(slot) is some(offer)
          and offer.pair is some(pair) {
        slot_is_shown(one, other, carrier, pair.arrival)
        slot_is_shown(one, other, carrier, pair.departure)
      }
    }
    :post_pair(PairTerms { pair, .. }) => {
      slot_is_shown(one, other, carrier, pair.arrival)
      slot_is_shown(other, one, carrier, pair.arrival)
      slot_is_shown(one, other, carrier, pair.departure)
      slot_is_shown(other, one, carrier, pair.departure)
    }
    :confirm(id) | :refuse(id) => {
      match_is_shown(one, other, carrier, id)
      match_is_shown(other, one, carrier, id)
    }
    :list_slots | :list_offers | :list_matches | :list_trades => {}
  }
}

proof fn slot_is_shown(one: Exchange, other: Exchange, carrier: Str, name: Name) {
  require view.slots(one, carrier) == view.slots(other, carrier)
  require view.offers(one, carrier) == view.offers(other, carrier)
  require view.trades(one, carrier) == view.trades(other, carrier)
  claim if one.holds(carrier, name) {
    other.airport.slots.get(name) == one.airport.slots.get(name)
      and (if one.offers.get(name) is some(offer) {
        has_terms(other.offers, name, offer.window, offer.pair)
      })
      and (other.airport.traded.has(name) or not one.airport.traded.has(name))
  }

  slot = one.airport.slots.get(name) else return
  if slot.carrier != carrier { return }
  prove view.slots(other, carrier).has(OwnSlot { name, slot })
  if one.offers.get(name) is some(offer) {
    own: OwnOffer = match offer.pair {
      some(pair) => :pair(pair.terms_in(one.offers))
      none => :single(name, offer.window)
    }

    prove view.offers(other, carrier).has(own)
  }

  if not one.airport.traded.has(name) { return }
  trade = one.trades.first_where(each => each.swap.has(name)) else never
  trade.swap.legs_have_its_slots()
  leg = trade.swap.legs().first_where(each => each.gets == name) else never
  row = ShownLeg {
    id: trade.id,
    carrier: slot.carrier,
    gives: leg.gives,
    gets: name,
    hour: slot.hour,
  }

  prove view.is_traded(one, trade, row)
  prove view.trades(other, carrier).has(row)
}

proof fn match_is_shown(one: Exchange, other: Exchange, carrier: Str, id: MatchId) {
  require view.matches(one, carrier) == view.matches(other, carrier)
  claim if one.can_answer(carrier, id) {
    other.can_answer(carrier, id)
      and (one.waits_only_for(carrier, one.matches[id])
        or not other.waits_only_for(carrier, other.matches[id]))
  }

  if not one.can_answer(carrier, id) { return }
  (pending, held) = (one.matches[id], one.airport.slots)
  pending.swap.legs_have_its_slots()
  legs = pending.swap.legs()
  awaited = legs.first_where(
    leg => not pending.confirmed.has(leg.gives) and not one.holds(carrier, leg.gives)
  )
  Leg { gives, gets } = (awaited else legs[0])
  row = PendingLeg {
    leg: ShownLeg { id, carrier: held[gives].carrier, gives, gets, hour: held[gets].hour },
    is_confirmed: pending.confirmed.has(gives),
  }

  prove view.matches(other, carrier).has(row)
  prove other.matches.has(id) and view.is_pending(other, row)
  other.matches[id].swap.legs_have_its_slots()
  prove other.matches[id].swap.slots().has(gives)
}
