// The open offers, pending matches and trades, and what always holds of them. The code that changes
// them is in exchange/, and none of it waits.
import ./airport { Airport }
import ./cycle { Cycle, Leg }
import ./limits { Breach }
import ./offer { Offer, Pair, PairTerms, Window }
import ./pair_search
import ./possible { has_whole_pairs, is_allowed, keeps_pairs, pair_of, suits_everyone }
import ./rejection { Rejection }
import ./search
import ./slot { Hour, Name, Slot }
import ./swap { are_apart, has_cycles_apart, Swap }

part exchange/offers, exchange/answers, exchange/matching, exchange/resuming
part exchange/terms, proofs/exchange

pub type MatchId = Int

// A swap that has been proposed to its carriers, and the slots whose holders have agreed to it.
pub data Match { swap: Swap, confirmed: Set<Name> = Set() }

// A match that was committed.
pub data Trade { id: MatchId, swap: Swap }

// What a confirmation led to.
pub type Outcome = waiting | committed | canceled(Breach)

pub type Exchange {
  pub readonly airport: Airport,
  pub readonly offers: Map<Name, Offer> = Map(),  // By the slot that's offered, oldest first.
  pub readonly matches: Map<MatchId, Match> = Map(),
  pub readonly trades: List<Trade> = [],
  pub readonly last_match_id: MatchId = 0,
}
  // Only a slot that has yet to be traded is on offer.
  claim every name, _ in @offers { @airport.slots.has(name) and not @airport.traded.has(name) }

  // A pair's two slots are on offer together, and agree on its ground time. They're one carrier's
  // arrival and departure.
  claim has_whole_pairs(@airport, @offers)

  // A match is made of open offers, and gives each of them a slot that it asks for, and hasn't
  // refused.
  claim every _, pending in @matches { suits_everyone(@airport, @offers, pending.swap) }

  // It has both slots of a pair or neither, and leaves each pair its ground time.
  claim every _, pending in @matches { keeps_pairs(@airport, @offers, pending.swap) }

  // Nobody trades with itself, or uses up a slot's one trade to stay in the same hour.
  claim every _, pending in @matches { has_different_parties(@airport, pending.swap) }

  // An offer is in one match at a time.
  claim every id, pending in @matches {
    every other_id, other in @matches { id == other_id or are_apart(pending.swap, other.swap) }
  }

  // An id is never used again, so a late answer to one match can't be taken for another's.
  claim every id, _ in @matches { id <= @last_match_id }
  claim every trade in @trades { trade.id <= @last_match_id and not @matches.has(trade.id) }
  claim every i, trade in @trades {
    every earlier in @trades[..i] { trade.id != earlier.id }
  }
  claim every method {
    @last_match_id >= old @last_match_id
      and every id, _ in @matches { (old @matches).has(id) or id > old @last_match_id }
  }

  // A match keeps its legs, so a carrier that confirms an id agrees to those that it was shown.
  claim every method {
    every id, pending in @matches {
      if (old @matches).get(id) is some(was) { pending.swap == was.swap }
    }
  }

  // A match fits the limits when it's proposed.
  claim every method {
    every id, pending in @matches {
      (old @matches).has(id) or @airport.has_room_for(pending.swap)
    }
  }

  // No possible match is left unmatched. That's so at the start, and each command keeps it so.
  claim every method {
    if (old self).is_settled() { @is_settled() }
  }

  // No slot is in two committed cycles, whether of one trade or of two.
  claim every trade in @trades {
    every name in trade.swap.slots() { @airport.traded.has(name) }
  }
  claim every trade in @trades { has_cycles_apart(trade.swap) }
  claim every i, trade in @trades {
    every earlier in @trades[..i] { are_apart(trade.swap, earlier.swap) }
  }

  // Only a trade marks a slot as traded.
  claim every name in @airport.traded {
    any trade in @trades { trade.swap.has(name) }
  }

  // The limits stay as the schedule set them.
  claim every method { airport.has_same_limits(old @airport, @airport) }

  // Nothing but confirming moves a slot, or records that a carrier has agreed.
  claim every method except [confirm, commit] {
    identical(@airport, old @airport) and @trades == old @trades
  }
  claim every method except [confirm] {
    every id, pending in @matches {
      pending.confirmed.is_empty() or (old @matches).get(id) == pending
    }
  }

  // Nothing but posting opens an offer, so a withdrawn one can't come back. And nothing else but
  // amending changes its terms.
  claim every method except [post, post_pair] {
    every name, _ in @offers { (old @offers).has(name) }
  }
  claim every method except [post, post_pair, amend] {
    every name, offer in @offers { has_terms(old @offers, name, offer.window, offer.pair) }
  }

pub fn Exchange.holds(self, carrier: Str, slot: Name) -> Bool {
  @airport.slots.get(slot) is some(held) and held.carrier == carrier
}

// A listing asks this of every match or trade, so it avoids the copy that `swap.slots()` makes.
pub fn Exchange.holds_any(self, carrier: Str, swap: Swap) -> Bool {
  claim result == swap.slots().any(name => @holds(carrier, name))

  match swap {
    :single(cycle) => cycle.slots.any(name => @holds(carrier, name))
    :paired(arrivals, departures) => arrivals.slots.any(name => @holds(carrier, name))
      or departures.slots.any(name => @holds(carrier, name))
  }
}
