// Ends pending matches, and proposes new ones.
//
// Every request that ends a match takes the same three steps. It calls `end_match`, makes its own
// change to the offers, and calls `propose_matches` with the slots that it freed or changed. So
// they only differ in which match they end, and in that change.
part of exchange

// Returns the pending match that would give `slot` for one that `is_unwanted`. There's one at most,
// since an offer is in one match at a time.
fn Exchange.match_giving(self, slot: Name, is_unwanted: fn(Name) -> Bool) -> MatchId? {
  claim if result is some(id) { @matches.has(id) }
  claim every id, pending in @matches {
    (result == id) == any leg in pending.swap.legs() { leg.gives == slot and is_unwanted(leg.gets) }
  }

  id = try @match_with(slot)
  legs = @matches[id].swap.legs()
  if legs.any(leg => leg.gives == slot and is_unwanted(leg.gets)) { id } else { none }
}

fn Exchange.match_with(self, slot: Name) -> MatchId? {
  claim if result is some(id) { @matches.has(id) }
  claim every id, pending in @matches { (result == id) == pending.swap.has(slot) }

  for id, pending in @matches {
    if pending.swap.has(slot) { return id }
  }

  none
}

// Removes the match, if one is named, and returns the slots that this frees.
fn end_match(edit matches: Map<MatchId, Match>, ended: MatchId?) -> List<Name> {
  proved require ended is not some(id) or matches.has(id)
  claim every id: MatchId {
    if ended == id {
      not matches.has(id)
    } else {
      identical(matches.get(id), (old matches).get(id))
    }
  }

  claim if ended is some(id) {
    every name: Name { result.has(name) == (old matches)[id].swap.has(name) }
  }

  id = ended else return []
  freed = matches[id].swap.slots()
  matches.retain((other, _) => other != id)  // This keeps the order of MATCHES.
  freed
}

// Every command ends with no match left among the unmatched offers. So it only has to search from
// `starts`, as long as each match that it has made possible includes one of those slots.
fn Exchange.propose_matches(edit self, starts: [Name]) {
  claim every id, pending in old @matches { @matches.get(id) == pending }
  claim identical(@offers, old @offers)
  claim if (old self).is_settled_apart_from(starts) { @is_settled() }

  // Cycles of single offers have the fewest legs, so they come first.
  paired = @offers.filter_map((name, offer) => if offer.pair is none { none } else { copy name })
  prove every name: Name { paired.has(name) == (pair_of(@offers, name) is not none) }
  @propose_cycles(starts, paired)
  if not paired.is_empty() { @propose_with_pairs(starts) }
}

fn Exchange.propose_cycles(edit self, starts: [Name], paired: [Name]) {
  proved require every name: Name { paired.has(name) == (pair_of(@offers, name) is not none) }
  claim every id, pending in old @matches { @matches.get(id) == pending }
  claim identical(@offers, old @offers)
  claim every swap: Swap {
    if swap is :single(_) { @has_seen_to(swap, starts) }
  }

  var unavailable = @matched_slots()
  unavailable.extend(paired)
  cycles = search.find_cycles(@airport, @offers, unavailable, Set.of(starts))
  swaps = cycles.map(cycle => Swap.single(cycle))
  @propose(swaps)
  prove every name: Name {
    if search.is_used(unavailable, cycles, name) { paired.has(name) or @is_matched(name) }
  }

  prove every cycle: Cycle { @has_seen_to(:single(cycle), starts) }
}

fn Exchange.propose_with_pairs(edit self, starts: [Name]) {
  claim every id, pending in old @matches { @matches.get(id) == pending }
  claim identical(@offers, old @offers)
  claim every swap: Swap {
    if swap is :paired(_, _) { @has_seen_to(swap, starts) }
  }

  proof @has_whole_offers()
  @propose(pair_search.find_swaps(@airport, @offers, @matched_slots(), Set.of(starts)))
}

fn Exchange.matched_slots(self) -> Set<Name> {
  claim every name: Name { result.has(name) == @is_matched(name) }

  Set.of(@matches.values().flat_map(pending => pending.swap.slots()))
}

fn Exchange.propose(edit self, swaps: [Swap]) {
  proved require every swap in swaps { is_allowed(@airport, @offers, swap) }
  proved require every swap in swaps {
    every name in swap.slots() { not @is_matched(name) }
  }

  proved require every i, swap in swaps {
    every earlier in swaps[..i] { are_apart(swap, earlier) }
  }

  claim every id, pending in old @matches { @matches.get(id) == pending }
  claim identical(@offers, old @offers)
  claim every name: Name {
    if (old self).is_matched(name) or swaps.any(swap => swap.has(name)) { @is_matched(name) }
  }

  for at, swap in swaps {
    invariant every _, pending in @matches {
      every later in swaps[at..] { are_apart(later, pending.swap) }
    }

    invariant every name: Name {
      if (old self).is_matched(name) or swaps[..at].any(done => done.has(name)) {
        @is_matched(name)
      }
    }

    proof parties_differ(@airport, @offers, swap)
    @last_match_id += 1
    @matches[@last_match_id] = Match { swap }
  }
}
