// The requests that refuse or confirm a match, and the commit that the last confirmation makes.
part of exchange

// Returns the match, and the legs in which the carrier gives up a slot.
fn Exchange.match_naming(self, carrier: Str, id: MatchId) -> (Match, List<Leg>) {
  claim succeeds == @can_answer(carrier, id)
  claim if fails { fails :no_such_match }
  claim if succeeds {
    identical(@matches.get(id), result.0)
      and (every leg: Leg {
        result.1.has(leg) == (result.0.swap.legs().has(leg) and @holds(carrier, leg.gives))
      })
      and (every leg in result.1 {
        result.0.swap.has(leg.gives) and @offers.has(leg.gives) and @holds(carrier, leg.gives)
      })
      and every name in result.0.swap.slots() {
        @holds(carrier, name) == result.1.any(leg => leg.gives == name)
      }
  }

  pending = @matches.get(id) else fail Rejection.no_such_match
  proof pending.swap.legs_have_its_slots()
  own = pending.swap.legs().filter(leg => @holds(carrier, leg.gives))
  if own.is_empty() { fail Rejection.no_such_match }
  (pending, own)
}

// Cancels the match, and leaves its offers open. The carrier's slots won't be offered the same
// ones again, whether in this match or another.
pub fn Exchange.refuse(edit self, carrier: Str, id: MatchId) {
  // A carrier can back out of any match that names it, even one that it has confirmed.
  claim succeeds == (old self).can_answer(carrier, id)
  claim if succeeds {
    not @matches.has(id)
  } else {
    fails :no_such_match and identical(self, old self)
  }

  // Every other match stays as it was. Every offer stays open, and no other carrier's changes.
  claim every other_id, pending in old @matches {
    other_id == id or @matches.get(other_id) == pending
  }

  claim every name, offer in old @offers {
    @offers.get(name)?.window == offer.window
      and (@holds(carrier, name) or @offers.get(name) == offer)
  }

  // The carrier turns down the slots that it would have received, and no others.
  claim if succeeds and (old @matches).get(id) is some(pending) {
    every name, offer in old @offers {
      every other: Name {
        @offers[name].refused.has(other)
          == (offer.refused.has(other)
            or (@holds(carrier, name)
              and pending.swap.legs().has(Leg { gives: name, gets: other })))
      }
    }
  }

  (_, own) = @match_naming(carrier, id)
  freed = end_match(edit @matches, id)
  turn_down(edit @offers, own)
  prove every name, offer in old @offers { has_terms(@offers, name, offer.window, offer.pair) }
  proof others_stay_valid(old self, id, @airport, @offers, @matches)
  proof refusal_keeps_pairs_whole(old self, @offers, own)
  proof stays_settled(old self, self, freed)
  @propose_matches(freed)
}

// The offer of `slot` turns down `unwanted`. This needs no match's id, which other carriers can
// keep changing.
pub fn Exchange.refuse_slot(edit self, carrier: Str, slot: Name, unwanted: Name) {
  // A carrier can always do this for its own offer, and never for another's.
  claim succeeds == ((old self).holds(carrier, slot) and (old @offers).has(slot))
  claim if fails { identical(self, old self) }
  claim if fails Rejection(reason) {
    reason == if @holds(carrier, slot) { :no_such_offer } else { :not_your_slot }
  }

  // Just this one slot turns down just that one, even in a pair.
  claim if succeeds and @airport.slots.has(unwanted) {
    has_turned_down(old @offers, @offers, [Leg { gives: slot, gets: unwanted }])
  } else {
    identical(@offers, old @offers)
  }

  // A match is canceled if it would give the one for the other. Every other stays as it was, with
  // its confirmations.
  claim every id, pending in old @matches {
    if succeeds and pending.swap.gives(slot, unwanted) {
      not @matches.has(id)
    } else {
      @matches.get(id) == pending
    }
  }

  @check_own_offer(carrier, slot)

  // A session never gains a slot, so a name that was made up would only take up memory.
  if not @airport.slots.has(unwanted) { return }

  giving = @match_giving(slot, gets => gets == unwanted)
  freed = end_match(edit @matches, giving)
  refused: List<Leg> = [Leg { gives: slot, gets: unwanted }]
  turn_down(edit @offers, refused)
  prove every name, offer in old @offers { has_terms(@offers, name, offer.window, offer.pair) }
  proof refusal_keeps_pairs_whole(old self, @offers, refused)
  proof refusal_keeps_matches_valid(old self, @offers, @matches, refused)
  proof stays_settled(old self, self, freed)
  @propose_matches(freed)
}

fn turn_down(edit offers: Map<Name, Offer>, legs: [Leg]) {
  proved require every leg in legs { offers.has(leg.gives) }
  claim has_turned_down(old offers, offers, legs)

  for at, leg in legs {
    invariant has_turned_down(old offers, offers, legs[..at])

    offers[leg.gives].refused.add(leg.gets)
  }
}

// The last carrier to confirm commits the match. Confirming twice does no harm.
pub fn Exchange.confirm(edit self, carrier: Str, id: MatchId) -> Outcome {
  spec is_committed = succeeds and result is :committed

  // A carrier can confirm any match that names it, and no other.
  claim succeeds == (old self).can_answer(carrier, id)
  claim if fails { fails :no_such_match and identical(self, old self) }

  // The last confirmation commits a match that fits, and cancels one that doesn't.
  claim if succeeds and (old @matches).get(id) is some(pending) {
    is_last = (old self).waits_only_for(carrier, pending)
    match result {
      :waiting => not is_last
      :committed => is_last and (old @airport).has_room_for(pending.swap)
      :canceled(breach) => is_last and (old @airport).is_first_breach(pending.swap, breach)
    }
  }

  // An earlier one is recorded, and the last one ends the match.
  claim if succeeds and (old @matches).get(id) is some(was) {
    if result is :waiting {
      @matches.get(id) is some(pending) and every name in was.swap.slots() {
        pending.confirmed.has(name) == (was.confirmed.has(name) or @holds(carrier, name))
      }
    } else {
      not @matches.has(id)
    }
  }

  // Every other match stays as it was, and the only offers that close are those that were traded.
  claim every other_id, pending in old @matches {
    other_id == id or @matches.get(other_id) == pending
  }

  claim every name: Name {
    if is_committed and (old @matches)[id].swap.has(name) {
      not @offers.has(name) and @airport.traded.has(name)
    } else {
      @offers.get(name) == (old @offers).get(name)
        and @airport.traded.has(name) == (old @airport).traded.has(name)
    }
  }

  // **Consent.** A commit needs an open offer for every slot, and its holder's confirmation.
  claim if is_committed {
    (old @matches).get(id) is some(pending)
      and @trades == old @trades + [Trade { id, swap: pending.swap }]
      and airport.is_swap(old @airport, @airport, pending.swap)
      and every name in pending.swap.slots() {
        (old @offers).has(name) and (pending.confirmed.has(name) or (old self).holds(carrier, name))
      }
  } else {
    identical(@airport, old @airport) and @trades == old @trades
  }

  // Nobody is moved outside the window that they asked for, or to the wrong kind of slot.
  claim if is_committed and (old @matches).get(id) is some(pending) {
    every leg in pending.swap.legs() {
      (old @offers).get(leg.gives) is some(offer)
        and (old @airport).slots.get(leg.gives) is some(given)
        and @airport.slots.get(leg.gets) is some(received)
        and received.carrier == given.carrier
        and received.kind == given.kind
        and offer.window.first <= received.hour <= offer.window.last
    }
  }

  // **A pair moves whole.** If either of its slots is traded, the carrier gets an arrival and a
  // departure in their place, with its ground time between them.
  claim every name, offer in old @offers {
    if offer.pair is some(pair) and @airport.traded.has(name) {
      is_committed
        and has_turned_around(old @airport, @airport, old @offers, (old @matches)[id].swap, pair)
    }
  }

  // A carrier only confirms its own slots, and only in this match.
  claim every other_id, pending in @matches {
    every name in pending.confirmed {
      (old @matches).get(other_id) is some(was)
        and was.swap == pending.swap
        and (was.confirmed.has(name) or (other_id == id and (old self).holds(carrier, name)))
    }
  }

  (pending, own) = @match_naming(carrier, id)
  proof @has_whole_offers()
  if pending.swap.slots().all(name => @holds(carrier, name) or pending.confirmed.has(name)) {
    return @commit(id)
  }

  slots = own.map(leg => leg.gives)
  prove every name in pending.swap.slots() { slots.has(name) == @holds(carrier, name) }
  @matches[id].confirmed.extend(slots)
  proof stays_settled(old self, self, [])
  :waiting
}

// The match fitted the limits when it was proposed, but another may have taken its room since.
fn Exchange.commit(edit self, id: MatchId) -> Outcome {
  proved require @matches.has(id)
  claim if result is :committed {
    @trades == old @trades + [Trade { id, swap: (old @matches)[id].swap }]
      and airport.is_swap(old @airport, @airport, (old @matches)[id].swap)
  } else {
    identical(@airport, old @airport) and @trades == old @trades
  }

  claim match result {
    :waiting => false
    :committed => (old @airport).has_room_for((old @matches)[id].swap)
    :canceled(breach) => (old @airport).is_first_breach((old @matches)[id].swap, breach)
  }

  claim every name, offer in old @offers {
    if offer.pair is some(pair) and @airport.traded.has(name) {
      result is :committed
        and has_turned_around(old @airport, @airport, old @offers, (old @matches)[id].swap, pair)
    }
  }

  claim not @matches.has(id)
  claim every other_id, pending in old @matches {
    other_id == id or @matches.get(other_id) == pending
  }

  claim every name: Name {
    if result is :committed and (old @matches)[id].swap.has(name) {
      not @offers.has(name) and @airport.traded.has(name)
    } else {
      @offers.get(name) == (old @offers).get(name)
        and @airport.traded.has(name) == (old @airport).traded.has(name)
    }
  }

  swap = copy @matches[id].swap
  proof can_be_traded(self, id)
  proof @has_whole_offers()
  proof swap.legs_have_its_slots()
  freed = end_match(edit @matches, id)
  @airport.trade(swap) catch breach {
    proof stays_settled(old self, self, freed)
    @propose_matches(freed)
    return :canceled(breach)
  }

  @offers.retain((name, _) => not swap.has(name))
  spec traded = swap
  @trades.push(Trade { id, swap })
  proof commit_keeps_pairs_whole(old self, id, @airport, @offers)
  proof others_stay_valid(old self, id, @airport, @offers, @matches)
  proof trades_stay_apart(old self, id, traded, @trades, @airport.traded)
  proof turns_around(old @airport, @airport, old @offers, traded)

  prove every name in freed {
    @airport.slots.has(name)
      and @airport.slots.get(name)?.hour == (old @airport).slots.get(name)?.hour
  }

  // The flights that moved may have left room for others in their hours.
  hours = freed.map(name => @airport.slots[name].hour)
  starts = @offers.keys().filter(name => hours.has(@airport.slots[name].hour))
  prove every name in freed { hours.has((old @airport).slots[name].hour) }
  prove every hour: Hour {
    hours.has(hour) or airport.is_as_full(old @airport, @airport, hour)
  }

  proof stays_settled(old self, self, starts)
  @propose_matches(starts)
  :committed
}
