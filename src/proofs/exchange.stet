// Why each command only has to search from a few offers, and leaves the other matches valid.
part of exchange

// A change only calls for a search from `starts` if it frees no other offer, changes no other's
// pair, and makes no new leg possible between two others.
proof fn stays_settled(before: Exchange, after: Exchange, starts: [Name]) {
  require every name, _ in after.offers {
    starts.has(name) or after.is_matched(name) or not before.is_matched(name)
  }

  require every name, offer in after.offers {
    starts.has(name)
      or (pair_of(before.offers, name) == offer.pair
        and before.airport.slots.get(name)?.hour == after.airport.slots.get(name)?.hour)
  }

  require every gives, _ in after.offers {
    every gets, _ in after.offers {
      if not starts.has(gives)
          and not starts.has(gets)
          and possible.can_move(after.airport, after.offers, gives, gets) {
        possible.can_move(before.airport, before.offers, gives, gets)
      }
    }
  }

  claim if before.is_settled() { after.is_settled_apart_from(starts) }

  prove every swap: Swap {
    if is_allowed(after.airport, after.offers, swap)
        and not swap.slots().any(name => starts.has(name)) {
      is_allowed(before.airport, before.offers, swap)
        and every name in swap.slots() { after.offers.has(name) }
    }
  } by {
    swap.legs_have_its_slots()
    prove every name in swap.slots() { after.offers.has(name) and not starts.has(name) }
    possible.still_keeps_pairs(after.airport, after.offers, before.airport, before.offers, swap)
    possible.legs_decide_swap(after.airport, after.offers, swap)
    prove every leg in swap.legs() {
      possible.can_move(before.airport, before.offers, leg.gives, leg.gets)
    }
  }
}

// The matches are still valid if a change leaves their own slots and offers alone.
proof fn stay_valid(
  before: Exchange,
  airport: Airport,
  offers: Map<Name, Offer>,
  matches: Map<MatchId, Match>,
) {
  require every id, pending in matches { before.matches.get(id)?.swap == pending.swap }
  require every _, pending in matches {
    every name in pending.swap.slots() {
      identical(offers.get(name), before.offers.get(name))
        and airport.slots.get(name) == before.airport.slots.get(name)
    }
  }

  claim every _, pending in matches { suits_everyone(airport, offers, pending.swap) }
  claim every _, pending in matches { keeps_pairs(airport, offers, pending.swap) }
  claim every _, pending in matches { has_different_parties(airport, pending.swap) }

  prove every _, pending in matches {
    suits_everyone(airport, offers, pending.swap) and keeps_pairs(airport, offers, pending.swap)
  } by {
    pending.swap.legs_have_its_slots()
    prove suits_everyone(before.airport, before.offers, pending.swap)
    possible.still_keeps_pairs(before.airport, before.offers, airport, offers, pending.swap)
  }

  prove every _, pending in matches { has_different_parties(airport, pending.swap) } by {
    parties_differ(airport, offers, pending.swap)
  }
}

proof fn parties_differ(airport: Airport, offers: Map<Name, Offer>, swap: Swap) {
  require suits_everyone(airport, offers, swap)
  claim has_different_parties(airport, swap)

  prove every cycle in swap.cycles() { suits_everyone(airport, offers, :single(cycle)) }
}

// A match has open offers, and both slots of a pair or neither.
proof fn Exchange.has_whole_offers(self) {
  claim every _, pending in @matches {
    every name in pending.swap.slots() { @offers.has(name) }
  }

  claim every _, pending in @matches {
    every _, offer in @offers {
      if offer.pair is some(pair) {
        pending.swap.has(pair.arrival) == pending.swap.has(pair.departure)
      }
    }
  }

  prove every _, pending in @matches {
    every name in pending.swap.slots() { @offers.has(name) }
  } by {
    pending.swap.legs_have_its_slots()
  }

  prove every _, pending in @matches {
    every _, offer in @offers {
      if offer.pair is some(pair) {
        pending.swap.has(pair.arrival) == pending.swap.has(pair.departure)
      }
    }
  } by {
    pending.swap.legs_have_its_slots()
    if offer.pair is some(pair) {
      prove pair_of(@offers, pair.arrival) == pair and pair_of(@offers, pair.departure) == pair
    }
  }
}

proof fn can_be_traded(exchange: Exchange, id: MatchId) {
  require exchange.matches.has(id)
  claim exchange.airport.can_trade(exchange.matches[id].swap)

  exchange.has_whole_offers()
  swap = exchange.matches[id].swap
  swap.legs_have_its_slots()
  prove every name in swap.slots() { not exchange.airport.traded.has(name) }
  match swap {
    :single(cycle) => possible.has_one_kind(exchange.airport, exchange.offers, cycle)
    :paired(arrivals, departures) =>
      possible.has_its_kinds(exchange.airport, exchange.offers, arrivals, departures)
  }
}

proof fn turns_around(before: Airport, after: Airport, offers: Map<Name, Offer>, swap: Swap) {
  require has_whole_pairs(before, offers) and airport.is_swap(before, after, swap)
  require suits_everyone(before, offers, swap) and keeps_pairs(before, offers, swap)
  claim every name, offer in offers {
    if offer.pair is some(pair) and swap.has(name) {
      has_turned_around(before, after, offers, swap, pair)
    }
  }

  prove every name, offer in offers {
    if offer.pair is some(pair) and swap.has(name) {
      has_turned_around(before, after, offers, swap, pair)
    }
  } by {
    pair = offer.pair else never
    prove pair_of(offers, name) == pair
    :paired(arrivals, departures) = swap else never
    prove possible.has_ground_time(before, arrivals, departures, pair)
    landing = Leg { gives: pair.arrival, gets: arrivals.next(pair.arrival) }
    takeoff = Leg { gives: pair.departure, gets: departures.next(pair.departure) }
    prove arrivals.legs().has(landing) and departures.legs().has(takeoff)
    prove swap.legs().has(landing) and swap.legs().has(takeoff)
  }
}

// Each leg's slot has refused the one that it gets, and nothing else has changed.
spec fn has_turned_down(before: Map<Name, Offer>, after: Map<Name, Offer>, legs: [Leg]) -> Bool {
  (every name: Name {
    after.has(name) == before.has(name)
      and (legs.any(leg => leg.gives == name) or identical(after.get(name), before.get(name)))
  })
    and every name, offer in before {
      has_terms(after, name, offer.window, offer.pair) and every other: Name {
        after[name].refused.has(other)
          == (offer.refused.has(other) or legs.has(Leg { gives: name, gets: other }))
      }
    }
}

// If the swap is allowed and has one of `starts`, one of its offers is in a match.
spec fn Exchange.has_seen_to(self, swap: Swap, starts: [Name]) -> Bool {
  if is_allowed(@airport, @offers, swap) and swap.slots().any(name => starts.has(name)) {
    any name in swap.slots() { @is_matched(name) }
  } else {
    true
  }
}

// Closing whole offers leaves the other pairs whole, if their slots stay as they were.
proof fn pairs_stay_whole(before: Exchange, airport: Airport, offers: Map<Name, Offer>) {
  require every name, offer in offers {
    pair_of(before.offers, name) == offer.pair
      and airport.slots.get(name) == before.airport.slots.get(name)
  }

  require every _, offer in offers {
    if offer.pair is some(pair) { offers.has(pair.arrival) and offers.has(pair.departure) }
  }

  claim has_whole_pairs(airport, offers)
}

// Which slots stay on offer when a pair is closed.
proof fn Exchange.pairs_are_apart(self, slot: Name) {
  claim every name, offer in @offers {
    if offer.pair is some(pair) {
      @offers.has(pair.arrival)
        and @offers.has(pair.departure)
        and @are_one_offer(slot, pair.arrival) == @are_one_offer(slot, name)
        and @are_one_offer(slot, pair.departure) == @are_one_offer(slot, name)
    }
  }
}

// A commit's trade accounts for every slot that it moved.
pub proof fn stays_after(start: Map<Name, Slot>, before: Exchange, after: Exchange, id: MatchId) {
  require is_after(start, before.trades, before.airport)
  claim if before.matches.get(id) is some(pending)
      and after.trades == before.trades + [Trade { id, swap: pending.swap }]
      and airport.is_swap(before.airport, after.airport, pending.swap) {
    is_after(start, after.trades, after.airport)
  }

  proposed = before.matches.get(id) else return
  swap = proposed.swap
  if after.trades != before.trades + [Trade { id, swap }]
      or not airport.is_swap(before.airport, after.airport, swap) {
    return
  }

  before.has_whole_offers()
  swap.legs_have_its_slots()
  prove every name: Name {
    if swap.has(name) {
      not before.airport.traded.has(name) and before.airport.slots.get(name) == start.get(name)
    }
  }

  prove every trade in before.trades { has_moved(start, after.airport.slots, trade.swap) }

  prove every name: Name {
    if swap.has(name) or before.airport.traded.has(name) { after.airport.traded.has(name) }
  }
}

// Ending one match, and changing only its slots and offers, leaves the other matches valid.
proof fn others_stay_valid(
  before: Exchange,
  id: MatchId,
  airport: Airport,
  offers: Map<Name, Offer>,
  matches: Map<MatchId, Match>,
) {
  require before.matches.has(id)
  require every other_id, pending in matches {
    other_id != id and before.matches.get(other_id)?.swap == pending.swap
  }

  require every name: Name {
    before.matches[id].swap.has(name)
      or (identical(offers.get(name), before.offers.get(name))
        and airport.slots.get(name) == before.airport.slots.get(name))
  }

  claim every _, pending in matches { suits_everyone(airport, offers, pending.swap) }
  claim every _, pending in matches { keeps_pairs(airport, offers, pending.swap) }
  claim every _, pending in matches { has_different_parties(airport, pending.swap) }

  stay_valid(before, airport, offers, matches)
}

// A commit closes both slots of a pair or neither.
proof fn commit_keeps_pairs_whole(
  before: Exchange,
  id: MatchId,
  airport: Airport,
  offers: Map<Name, Offer>,
) {
  require before.matches.has(id)
  require every name: Name {
    if before.matches[id].swap.has(name) {
      not offers.has(name)
    } else {
      identical(offers.get(name), before.offers.get(name))
        and airport.slots.get(name) == before.airport.slots.get(name)
    }
  }

  claim has_whole_pairs(airport, offers)

  before.has_whole_offers()
  swap = before.matches[id].swap
  prove every name, offer in offers {
    if offer.pair is some(pair) { offers.has(pair.arrival) and offers.has(pair.departure) }
  } by {
    pair = offer.pair else never
    prove not swap.has(name) and pair_of(before.offers, name) == pair and pair.has(name)
  }

  pairs_stay_whole(before, airport, offers)
}

proof fn refusal_keeps_pairs_whole(before: Exchange, offers: Map<Name, Offer>, legs: [Leg]) {
  require has_turned_down(before.offers, offers, legs)
  claim has_whole_pairs(before.airport, offers)

  prove every name, offer in offers { pair_of(before.offers, name) == offer.pair }
}

// A refusal leaves a match valid, unless that has one of the legs that were turned down.
proof fn refusal_keeps_matches_valid(
  before: Exchange,
  offers: Map<Name, Offer>,
  matches: Map<MatchId, Match>,
  legs: [Leg],
) {
  require has_turned_down(before.offers, offers, legs)
  require every id, pending in matches {
    before.matches.get(id)?.swap == pending.swap
      and every leg in pending.swap.legs() { not legs.has(leg) }
  }

  claim every _, pending in matches { suits_everyone(before.airport, offers, pending.swap) }
  claim every _, pending in matches { keeps_pairs(before.airport, offers, pending.swap) }

  prove every _, pending in matches { suits_everyone(before.airport, offers, pending.swap) } by {
    prove suits_everyone(before.airport, before.offers, pending.swap)
  }

  prove every _, pending in matches { keeps_pairs(before.airport, offers, pending.swap) } by {
    possible.still_keeps_pairs(before.airport, before.offers, before.airport, offers, pending.swap)
  }
}

// With a commit's trade, no slot is in two, and the slots in them are just those that are traded.
proof fn trades_stay_apart(
  before: Exchange,
  id: MatchId,
  swap: Swap,
  trades: [Trade],
  traded: Set<Name>,
) {
  require before.airport.can_trade(swap) and trades == before.trades + [Trade { id, swap }]
  require every name: Name {
    traded.has(name) == (before.airport.traded.has(name) or swap.has(name))
  }

  claim every trade in trades {
    every name in trade.swap.slots() { traded.has(name) }
  }

  claim every name in traded {
    any trade in trades { trade.swap.has(name) }
  }

  claim every trade in trades { has_cycles_apart(trade.swap) }
  claim every i, trade in trades {
    every earlier in trades[..i] { are_apart(trade.swap, earlier.swap) }
  }

  prove every name: Name { not (swap.has(name) and before.airport.traded.has(name)) }
}

proof fn amendment_keeps_pairs_whole(
  before: Exchange,
  offers: Map<Name, Offer>,
  slot: Name,
  window: Window,
) {
  require is_amended(before.offers, offers, slot, window)
  claim has_whole_pairs(before.airport, offers)
}

// An amendment leaves a match valid, unless that moves the slot's flight outside the new window.
proof fn amendment_keeps_matches_valid(
  before: Exchange,
  offers: Map<Name, Offer>,
  matches: Map<MatchId, Match>,
  slot: Name,
  window: Window,
) {
  require is_amended(before.offers, offers, slot, window)
  require every id, pending in matches {
    before.matches.get(id)?.swap == pending.swap
      and not moves_outside(before.airport, pending.swap, slot, window)
  }

  claim every _, pending in matches { suits_everyone(before.airport, offers, pending.swap) }
  claim every _, pending in matches { keeps_pairs(before.airport, offers, pending.swap) }

  prove every _, pending in matches { suits_everyone(before.airport, offers, pending.swap) } by {
    prove suits_everyone(before.airport, before.offers, pending.swap)
  }

  prove every _, pending in matches { keeps_pairs(before.airport, offers, pending.swap) } by {
    prove keeps_pairs(before.airport, before.offers, pending.swap)
  }
}
