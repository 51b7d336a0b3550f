// The open offers and pending matches, and the rules for changing them. Nothing here waits.
import ./airport { Airport }
import ./cycle { Cycle }
import ./offer { Offer, Window }
import ./rejection { Rejection }
import ./search
import ./slot { Name }

pub type MatchId = Int

// A cycle that has been proposed to its carriers.
pub data Match { cycle: Cycle }

pub type Exchange {
  pub readonly airport: Airport,
  pub readonly offers: Map<Name, Offer> = Map(),  // By the slot that's offered, oldest first.
  pub readonly matches: Map<MatchId, Match> = Map(),
  last_match_id: MatchId = 0,
}
  // Only a slot that has yet to be traded is on offer.
  claim every name, _ in @offers { @airport.slots.has(name) and not @airport.traded.has(name) }

  // A match is made of open offers, and gives each of them a slot that it asks for.
  claim every _, pending in @matches { suits_everyone(@airport, @offers, pending.cycle) }

  // An id is never used again, so a late answer to one match can't be taken for another's.
  claim every id, _ in @matches { id <= @last_match_id }

  // Nothing but posting opens an offer or changes its window, so a withdrawn one can't come back.
  claim every method except [post] {
    every name, offer in @offers { (old @offers).get(name)?.window == offer.window }
  }

fn suits_everyone(airport: Airport, offers: Map<Name, Offer>, cycle: Cycle) -> Bool {
  cycle.legs().all(leg => {
    offers.get(leg.gives) is some(offer)
      and airport.slots.get(leg.gives) is some(given)
      and airport.slots.get(leg.gets) is some(received)
      and offer.accepts(given, received)
  })
}

pub fn Exchange.new(take airport: Airport) -> Exchange { Exchange { airport } }

pub fn Exchange.holds(self, carrier: Str, slot: Name) -> Bool {
  @airport.slots.get(slot) is some(held) and held.carrier == carrier
}

// Returns the slot that the carrier holds in this cycle, or none if the cycle doesn't name it.
pub fn Exchange.slot_in(self, cycle: Cycle, carrier: Str) -> Name? {
  copy try cycle.slots.first_where(slot => @holds(carrier, slot))
}

// ## Offers

pub fn Exchange.post(edit self, carrier: Str, slot: Name, window: Window) {
  claim if fails { identical(self, old self) }
  claim if succeeds {
    (old self).holds(carrier, slot) and @offers.get(slot)?.window == window
  }

  claim every other: Name {
    other == slot or @offers.get(other) == (old @offers).get(other)
  }

  if not @holds(carrier, slot) { fail Rejection.not_your_slot }
  if @airport.traded.has(slot) { fail Rejection.already_traded }
  if @offers.has(slot) { fail Rejection.already_offered }
  if window.first == window.last == @airport.slots[slot].hour { fail Rejection.same_hour }

  @offers[slot] = Offer { window }
  @propose_matches([slot])
}

// This also cancels the match that the offer is in.
pub fn Exchange.withdraw(edit self, carrier: Str, slot: Name) {
  // A carrier can always withdraw its own offer, and never another's.
  claim succeeds == ((old self).holds(carrier, slot) and (old @offers).has(slot))
  claim if succeeds { not @offers.has(slot) } else { identical(self, old self) }

  if not @holds(carrier, slot) { fail Rejection.not_your_slot }
  if not @offers.has(slot) { fail Rejection.no_such_offer }

  canceled = @matches.values().filter(pending => pending.cycle.slots.has(slot))
  @matches.retain((_, pending) => not pending.cycle.slots.has(slot))
  @offers.retain((name, _) => name != slot)
  prove every _, pending in @matches { suits_everyone(@airport, old @offers, pending.cycle) }
  prove every _, pending in @matches {
    every leg in pending.cycle.legs() { @offers.get(leg.gives) == (old @offers).get(leg.gives) }
  }

  @propose_matches(canceled.flat_map(pending => pending.cycle.slots))
}

// ## Matches

// Every command ends with no cycle left among the unmatched offers. So it only has to search from
// `starts`, as long as each cycle that it has made possible includes one of those slots.
fn Exchange.propose_matches(edit self, starts: [Name]) {
  matched = Set.of(@matches.values().flat_map(pending => pending.cycle.slots))
  for cycle in search.find_cycles(@airport, @offers, matched, Set.of(starts)) {
    if not suits_everyone(@airport, @offers, cycle) { panic("the search found an unwanted cycle") }
    @last_match_id += 1
    @matches[@last_match_id] = Match { cycle }
  }
}
