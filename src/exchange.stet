// The open offers and pending matches, and the rules for changing them. Nothing here waits.
import ./airport { Airport }
import ./cycle { are_apart, Cycle, Leg }
import ./limits { Breach }
import ./offer { Offer, Pair, Window }
import ./possible { has_whole_pairs, is_possible, suits_everyone }
import ./rejection { Rejection }
import ./search
import ./slot { Hour, Name, Slot }

part proofs/exchange

pub type MatchId = Int

// A cycle that has been proposed to its carriers, and the slots whose holders have agreed to it.
pub data Match { cycle: Cycle, confirmed: Set<Name> = Set() }

// A match that was committed.
pub data Trade { id: MatchId, cycle: Cycle }

// What a confirmation led to.
pub type Outcome = waiting | committed | canceled(Breach)

pub type Exchange {
  pub readonly airport: Airport,
  pub readonly offers: Map<Name, Offer> = Map(),  // By the slot that's offered, oldest first.
  pub readonly matches: Map<MatchId, Match> = Map(),
  pub readonly trades: List<Trade> = [],
  pub readonly last_match_id: MatchId = 0,
}
  // Only a slot that has yet to be traded is on offer.
  claim every name, _ in @offers { @airport.slots.has(name) and not @airport.traded.has(name) }

  // A pair's two slots are on offer together, with the windows that were posted. They're one
  // carrier's arrival and departure.
  claim has_whole_pairs(@airport, @offers)

  // A match is made of open offers, and gives each of them a slot that it asks for, and hasn't
  // refused.
  claim every _, pending in @matches { suits_everyone(@airport, @offers, pending.cycle) }

  // Nobody trades with itself, or uses up a slot's one trade to stay in the same hour.
  claim every _, pending in @matches {
    every name in pending.cycle.slots {
      every other in pending.cycle.slots {
        name == other
          or (@airport.slots.get(name)?.carrier != @airport.slots.get(other)?.carrier
            and @airport.slots.get(name)?.hour != @airport.slots.get(other)?.hour)
      }
    }
  }

  // An offer is in one match at a time.
  claim every id, pending in @matches {
    every other_id, other in @matches { id == other_id or are_apart(pending.cycle, other.cycle) }
  }

  // An id is never used again, so a late answer to one match can't be taken for another's.
  claim every id, _ in @matches { id <= @last_match_id }
  claim every trade in @trades { trade.id <= @last_match_id }
  claim every method {
    @last_match_id >= old @last_match_id
      and every id, _ in @matches { (old @matches).has(id) or id > old @last_match_id }
  }

  // A match keeps its cycle, so a carrier that confirms an id agrees to the cycle that it was
  // shown.
  claim every method {
    every id, pending in @matches {
      if (old @matches).get(id) is some(was) { pending.cycle == was.cycle }
    }
  }

  // A match fits the limits when it's proposed.
  claim every method {
    every id, pending in @matches {
      (old @matches).has(id) or @airport.has_room_for(:single(pending.cycle))
    }
  }

  // No possible cycle is left unmatched. That's so at the start, and each command keeps it so.
  claim every method {
    if (old self).is_settled() { @is_settled() }
  }

  // No slot is in two committed cycles.
  claim every trade in @trades {
    every name in trade.cycle.slots { @airport.traded.has(name) }
  }
  claim every i, trade in @trades {
    every earlier in @trades[..i] {
      every name in trade.cycle.slots { not earlier.cycle.slots.has(name) }
    }
  }

  // Only a committed cycle marks a slot as traded.
  claim every name in @airport.traded {
    any trade in @trades { trade.cycle.slots.has(name) }
  }

  // The limits stay as the schedule set them.
  claim every method { airport.has_same_limits(old @airport, @airport) }

  // Nothing but confirming moves a slot, or records that a carrier has agreed.
  claim every method except [confirm, commit] {
    identical(@airport, old @airport) and @trades == old @trades
  }
  claim every method except [confirm] {
    every id, pending in @matches {
      pending.confirmed.is_empty() or (old @matches).get(id) == pending
    }
  }

  // Nothing but posting opens an offer or changes its terms, so a withdrawn one can't come back.
  claim every method except [post, post_pair] {
    every name, offer in @offers { has_terms(old @offers, name, offer.window, offer.pair) }
  }

pub fn Exchange.new(take airport: Airport) -> Exchange {
  proved require airport.traded.is_empty()
  claim identical(result.airport, old airport)
  claim result.is_settled()
  claim result.offers.is_empty() and result.matches.is_empty() and result.trades.is_empty()

  Exchange { airport }
}

// Takes up a session again, from the airport that it started with and the trades that it has made.
// New ids will be above `last_match_id`. Returns none if those trades couldn't have been made.
pub fn Exchange.resume(start: Airport, trades: [Trade], last_match_id: MatchId) -> Exchange? {
  proved require start.traded.is_empty()
  claim if result is some(resumed) {
    resumed.trades == trades
      and resumed.last_match_id == last_match_id
      and is_after(start.slots, trades, resumed.airport)
      and airport.has_same_limits(start, resumed.airport)
  }

  claim if result is some(resumed) {
    resumed.is_settled() and resumed.offers.is_empty() and resumed.matches.is_empty()
  }

  if trades.any(trade => trade.id > last_match_id) { return none }

  var now = copy start
  for at, trade in trades {
    invariant is_after(start.slots, trades[..at], now) and airport.has_same_limits(start, now)
    invariant every name: Name {
      now.traded.has(name) == any done in trades[..at] { done.cycle.slots.has(name) }
    }

    invariant every i, done in trades[..at] {
      every earlier in trades[..i] { are_apart(done.cycle, earlier.cycle) }
    }

    if not now.can_trade(:single(trade.cycle)) { return none }
    now.trade(:single(trade.cycle)) catch _ { return none }
  }

  Exchange { airport: now, trades, last_match_id }
}

// Every leg of every trade has moved its flight, and the other slots are as they were at the start.
pub spec fn is_after(start: Map<Name, Slot>, trades: [Trade], now: Airport) -> Bool {
  (every trade in trades { has_moved(start, now.slots, trade.cycle) }) and every name: Name {
    now.traded.has(name) or now.slots.get(name) == start.get(name)
  }
}

spec fn has_moved(start: Map<Name, Slot>, now: Map<Name, Slot>, cycle: Cycle) -> Bool {
  every leg in cycle.legs() {
    start.get(leg.gives) is some(given)
      and start.get(leg.gets) is some(received)
      and now.get(leg.gets) == Slot { ..received, carrier: given.carrier, terminal: given.terminal }
  }
}

pub fn Exchange.holds(self, carrier: Str, slot: Name) -> Bool {
  @airport.slots.get(slot) is some(held) and held.carrier == carrier
}

// Returns the leg in which the carrier gives up a slot that it holds, or none if there isn't one.
fn Exchange.leg_of(self, carrier: Str, cycle: Cycle) -> Leg? {
  legs = cycle.legs()
  copy try legs.first_where(leg => @holds(carrier, leg.gives))
}

pub fn Exchange.is_party_to(self, carrier: Str, cycle: Cycle) -> Bool {
  @leg_of(carrier, cycle) is not none
}

// A pending match has this id, and the carrier holds one of its slots.
pub spec fn Exchange.can_answer(self, carrier: Str, id: MatchId) -> Bool {
  @matches.get(id) is some(pending) and pending.cycle.slots.any(name => @holds(carrier, name))
}

// Every other carrier in the match has confirmed it.
pub spec fn Exchange.waits_only_for(self, carrier: Str, pending: Match) -> Bool {
  every name in pending.cycle.slots { pending.confirmed.has(name) or @holds(carrier, name) }
}

// Every possible cycle has an offer that's in a pending match.
pub spec fn Exchange.is_settled(self) -> Bool { @is_settled_apart_from([]) }

spec fn Exchange.is_settled_apart_from(self, starts: [Name]) -> Bool {
  every cycle: Cycle {
    if is_possible(@airport, @offers, cycle)
        and cycle.slots.all(name => @offers[name].pair is none) {
      any name in cycle.slots { starts.has(name) or @is_matched(name) }
    }
  }
}

spec fn Exchange.is_matched(self, name: Name) -> Bool {
  any _, pending in @matches { pending.cycle.slots.has(name) }
}

// ## Offers

// The slot is on offer with this window, and as a part of this pair or of none.
pub spec fn has_terms(offers: Map<Name, Offer>, slot: Name, window: Window, pair: Pair?) -> Bool {
  offers.get(slot) is some(offer) and offer.window == window and offer.pair == pair
}

// Why the offer has to be rejected, or none if it's valid.
pub spec fn Exchange.objection_to(self, carrier: Str, slot: Name, window: Window) -> Rejection? {
  held = @airport.slots.get(slot) else return :not_your_slot
  if held.carrier != carrier { return :not_your_slot }
  if @airport.traded.has(slot) { return :already_traded }
  if @offers.has(slot) { return :already_offered }
  if every hour in window.first..=window.last { hour == held.hour } { return :same_hour }
  none
}

pub fn Exchange.post(edit self, carrier: Str, slot: Name, window: Window) {
  // A valid offer is always accepted.
  claim succeeds == ((old self).objection_to(carrier, slot, window) is none)
  claim if fails Rejection(reason) { (old self).objection_to(carrier, slot, window) == reason }
  claim if fails { identical(self, old self) }
  claim if succeeds {
    (old self).holds(carrier, slot)
      and has_terms(@offers, slot, window, none)
      and @offers[slot].refused.is_empty()
  }

  claim every other: Name {
    other == slot or @offers.get(other) == (old @offers).get(other)
  }

  // A posting never cancels a match, or undoes a confirmation.
  claim every id, pending in old @matches { @matches.get(id) == pending }

  @check_offer(carrier, slot, window)
  @offers[slot] = Offer { window }
  proof stays_settled(old self, self, [slot])
  @propose_matches([slot])
}

fn Exchange.check_offer(self, carrier: Str, slot: Name, window: Window) {
  if not @holds(carrier, slot) { fail Rejection.not_your_slot }
  if @airport.traded.has(slot) { fail Rejection.already_traded }
  if @offers.has(slot) { fail Rejection.already_offered }
  if window.first == window.last == @airport.slots[slot].hour { fail Rejection.same_hour }
}

// Why the pair has to be rejected, or none if it's valid.
pub spec fn Exchange.objection_to_pair(self, carrier: Str, pair: Pair) -> Rejection? {
  if @objection_to(carrier, pair.arrival, pair.arrival_window) is some(reason) { return reason }
  if @objection_to(carrier, pair.departure, pair.departure_window) is some(reason) { return reason }
  (arrival, departure) = (@airport.slots[pair.arrival], @airport.slots[pair.departure])
  if arrival.kind != :arrival or departure.kind != :departure { return :wrong_kind }
  has_time = any lands in pair.arrival_window.first..=pair.arrival_window.last {
    any leaves in pair.departure_window.first..=pair.departure_window.last {
      lands != arrival.hour and leaves != departure.hour and leaves - lands >= pair.ground
    }
  }

  if has_time { none } else { :no_ground_time }
}

pub fn Exchange.post_pair(edit self, carrier: Str, pair: Pair) {
  // A valid pair is always accepted.
  claim succeeds == ((old self).objection_to_pair(carrier, pair) is none)
  claim if fails Rejection(reason) { (old self).objection_to_pair(carrier, pair) == reason }
  claim if fails { identical(self, old self) }
  claim if succeeds {
    has_terms(@offers, pair.arrival, pair.arrival_window, pair)
      and has_terms(@offers, pair.departure, pair.departure_window, pair)
      and @offers[pair.arrival].refused.is_empty()
      and @offers[pair.departure].refused.is_empty()
  }

  claim every other: Name {
    pair.has(other) or @offers.get(other) == (old @offers).get(other)
  }

  claim every id, pending in old @matches { @matches.get(id) == pending }

  @check_offer(carrier, pair.arrival, pair.arrival_window)
  @check_offer(carrier, pair.departure, pair.departure_window)
  (arrival, departure) = (@airport.slots[pair.arrival], @airport.slots[pair.departure])
  if arrival.kind != :arrival or departure.kind != :departure { fail Rejection.wrong_kind }
  if not pair.can_leave_ground_time(arrival.hour, departure.hour) { fail Rejection.no_ground_time }

  @offers[pair.arrival] = Offer { window: pair.arrival_window, pair }
  @offers[pair.departure] = Offer { window: pair.departure_window, pair }
  proof stays_settled(old self, self, [pair.arrival, pair.departure])
  @propose_matches([pair.arrival, pair.departure])
}

// The two slots are the same, or are offered as a pair.
pub spec fn Exchange.are_one_offer(self, slot: Name, other: Name) -> Bool {
  other == slot
    or (@offers.get(slot) is some(offer) and offer.pair is some(pair) and pair.has(other))
}

// Either slot of a pair withdraws both. This also cancels the match that the offer is in.
pub fn Exchange.withdraw(edit self, carrier: Str, slot: Name) {
  // A carrier can always withdraw its own offer, and never another's.
  claim succeeds == ((old self).holds(carrier, slot) and (old @offers).has(slot))
  claim if fails { identical(self, old self) }
  claim if fails Rejection(reason) {
    reason == if @holds(carrier, slot) { :no_such_offer } else { :not_your_slot }
  }

  // The whole offer closes. Every other stays as it was, and so does every match but this offer's.
  claim every other: Name {
    if succeeds and (old self).are_one_offer(slot, other) {
      not @offers.has(other)
    } else {
      @offers.get(other) == (old @offers).get(other)
    }
  }

  claim every id, pending in old @matches {
    if succeeds and pending.cycle.slots.has(slot) {
      not @matches.has(id)
    } else {
      @matches.get(id) == pending
    }
  }

  if not @holds(carrier, slot) { fail Rejection.not_your_slot }
  pair = copy (@offers.get(slot) else fail Rejection.no_such_offer).pair

  canceled = @matches.values().filter(pending => pending.cycle.slots.has(slot))
  @matches.retain((_, pending) => not pending.cycle.slots.has(slot))
  @offers.retain((name, _) => name != slot and not (pair is some(both) and both.has(name)))
  prove every _, pending in @matches { suits_everyone(@airport, old @offers, pending.cycle) }
  prove every _, pending in @matches {
    every leg in pending.cycle.legs() {
      identical(@offers.get(leg.gives), (old @offers).get(leg.gives))
    }
  }

  freed = canceled.flat_map(pending => pending.cycle.slots)
  proof stays_settled(old self, self, freed)
  @propose_matches(freed)
}

// ## Matches

// Returns the match, and the carrier's leg of it.
fn Exchange.match_naming(self, carrier: Str, id: MatchId) -> (Match, Leg) {
  pending = @matches.get(id) else fail Rejection.no_such_match
  (pending, @leg_of(carrier, pending.cycle) else fail Rejection.no_such_match)
}

// Cancels the match, and leaves its offers open. The carrier's offer won't be matched with the same
// slot again, whether in this cycle or another.
pub fn Exchange.refuse(edit self, carrier: Str, id: MatchId) {
  // A carrier can back out of any match that names it, even one that it has confirmed.
  claim succeeds == (old self).can_answer(carrier, id)
  claim if succeeds {
    not @matches.has(id)
  } else {
    fails :no_such_match and identical(self, old self)
  }

  // Every other match stays as it was. Every offer stays open, and no other carrier's changes.
  claim every other_id, pending in old @matches {
    other_id == id or @matches.get(other_id) == pending
  }

  claim every name, offer in old @offers {
    @offers.get(name)?.window == offer.window
      and (@holds(carrier, name) or @offers.get(name) == offer)
  }

  // The carrier turns down the slot that it would have received, and no other.
  claim if succeeds and (old @matches).get(id) is some(pending) {
    every name, offer in old @offers {
      every other: Name {
        @offers[name].refused.has(other)
          == (offer.refused.has(other)
            or (@holds(carrier, name)
              and pending.cycle.legs().has(Leg { gives: name, gets: other })))
      }
    }
  }

  (pending, leg) = @match_naming(carrier, id)
  @matches.retain((other_id, _) => other_id != id)
  @offers[leg.gives].refused.add(leg.gets)
  prove every name, offer in old @offers { @offers.get(name)?.window == offer.window }
  prove every _, other in @matches { suits_everyone(@airport, old @offers, other.cycle) }
  prove every _, other in @matches { not other.cycle.slots.has(leg.gives) }
  prove every _, other in @matches {
    every each in other.cycle.legs() {
      identical(@offers.get(each.gives), (old @offers).get(each.gives))
    }
  }

  proof stays_settled(old self, self, pending.cycle.slots)
  @propose_matches(pending.cycle.slots)
}

// The last carrier to confirm commits the match. Confirming twice does no harm.
pub fn Exchange.confirm(edit self, carrier: Str, id: MatchId) -> Outcome {
  spec is_committed = succeeds and result is :committed

  // A carrier can confirm any match that names it, and no other.
  claim succeeds == (old self).can_answer(carrier, id)
  claim if fails { fails :no_such_match and identical(self, old self) }

  // The last confirmation commits a cycle that fits, and cancels one that doesn't.
  claim if succeeds and (old @matches).get(id) is some(pending) {
    is_last = (old self).waits_only_for(carrier, pending)
    match result {
      :waiting => not is_last
      :committed => is_last and (old @airport).has_room_for(:single(pending.cycle))
      :canceled(breach) =>
        is_last and (old @airport).is_first_breach(:single(pending.cycle), breach)
    }
  }

  // An earlier one is recorded, and the last one ends the match.
  claim if succeeds and (old @matches).get(id) is some(was) {
    if result is :waiting {
      @matches.get(id) is some(pending) and every name in was.cycle.slots {
        pending.confirmed.has(name) == (was.confirmed.has(name) or @holds(carrier, name))
      }
    } else {
      not @matches.has(id)
    }
  }

  // Every other match stays as it was, and the only offers that close are those that were traded.
  claim every other_id, pending in old @matches {
    other_id == id or @matches.get(other_id) == pending
  }

  claim every name: Name {
    if is_committed and (old @matches)[id].cycle.slots.has(name) {
      not @offers.has(name) and @airport.traded.has(name)
    } else {
      @offers.get(name) == (old @offers).get(name)
        and @airport.traded.has(name) == (old @airport).traded.has(name)
    }
  }

  // **Consent.** A commit needs an open offer for every slot, and its holder's confirmation.
  claim if is_committed {
    (old @matches).get(id) is some(pending)
      and @trades == old @trades + [Trade { id, cycle: pending.cycle }]
      and airport.is_swap(old @airport, @airport, :single(pending.cycle))
      and every name in pending.cycle.slots {
        (old @offers).has(name) and (pending.confirmed.has(name) or (old self).holds(carrier, name))
      }
  } else {
    identical(@airport, old @airport) and @trades == old @trades
  }

  // Nobody is moved outside the window that they asked for, or to the wrong kind of slot.
  claim if is_committed and (old @matches).get(id) is some(pending) {
    every leg in pending.cycle.legs() {
      (old @offers).get(leg.gives) is some(offer)
        and (old @airport).slots.get(leg.gives) is some(given)
        and @airport.slots.get(leg.gets) is some(received)
        and received.carrier == given.carrier
        and received.kind == given.kind
        and offer.window.first <= received.hour <= offer.window.last
    }
  }

  // A carrier only confirms its own slot, and only in this match.
  claim every other_id, pending in @matches {
    every name in pending.confirmed {
      (old @matches).get(other_id) is some(was)
        and was.cycle == pending.cycle
        and (was.confirmed.has(name) or (other_id == id and (old self).holds(carrier, name)))
    }
  }

  (pending, leg) = @match_naming(carrier, id)
  if pending.cycle.slots.all(name => name == leg.gives or pending.confirmed.has(name)) {
    return @commit(id)
  }

  @matches[id].confirmed.add(leg.gives)
  proof stays_settled(old self, self, [])
  :waiting
}

// The match fitted the limits when it was proposed, but another may have taken its room since.
fn Exchange.commit(edit self, id: MatchId) -> Outcome {
  proved require @matches.has(id)
  claim if result is :committed {
    @trades == old @trades + [Trade { id, cycle: (old @matches)[id].cycle }]
      and airport.is_swap(old @airport, @airport, :single((old @matches)[id].cycle))
  } else {
    identical(@airport, old @airport) and @trades == old @trades
  }

  claim match result {
    :waiting => false
    :committed => (old @airport).has_room_for(:single((old @matches)[id].cycle))
    :canceled(breach) => (old @airport).is_first_breach(:single((old @matches)[id].cycle), breach)
  }

  claim not @matches.has(id)
  claim every other_id, pending in old @matches {
    other_id == id or @matches.get(other_id) == pending
  }

  claim every name: Name {
    if result is :committed and (old @matches)[id].cycle.slots.has(name) {
      not @offers.has(name) and @airport.traded.has(name)
    } else {
      @offers.get(name) == (old @offers).get(name)
        and @airport.traded.has(name) == (old @airport).traded.has(name)
    }
  }

  cycle = copy @matches[id].cycle
  @airport.trade(:single(cycle)) catch breach {
    @matches.retain((other_id, _) => other_id != id)
    proof stays_settled(old self, self, cycle.slots)
    @propose_matches(cycle.slots)
    return :canceled(breach)
  }

  @matches.retain((other_id, _) => other_id != id)
  @offers.retain((name, _) => not cycle.slots.has(name))
  @trades.push(Trade { id, cycle })
  prove every _, pending in @matches { suits_everyone(old @airport, old @offers, pending.cycle) }
  prove every _, pending in @matches {
    every leg in pending.cycle.legs() {
      not cycle.slots.has(leg.gives) and not cycle.slots.has(leg.gets)
    }
  }

  prove every _, pending in @matches {
    every leg in pending.cycle.legs() {
      identical(@offers.get(leg.gives), (old @offers).get(leg.gives))
        and @airport.slots.get(leg.gives) == (old @airport).slots.get(leg.gives)
        and @airport.slots.get(leg.gets) == (old @airport).slots.get(leg.gets)
    }
  }

  // The flights that moved may have left room for others in their hours.
  hours = cycle.slots.map(name => @airport.slots[name].hour)
  starts = @offers.keys().filter(name => hours.has(@airport.slots[name].hour))
  prove every name in cycle.slots { hours.has((old @airport).slots[name].hour) }
  prove every hour: Hour {
    hours.has(hour) or airport.is_as_full(old @airport, @airport, hour)
  }

  proof stays_settled(old self, self, starts)
  @propose_matches(starts)
  :committed
}

// Every command ends with no cycle left among the unmatched offers. So it only has to search from
// `starts`, as long as each cycle that it has made possible includes one of those slots.
fn Exchange.propose_matches(edit self, starts: [Name]) {
  claim every id, pending in old @matches { @matches.get(id) == pending }
  claim if (old self).is_settled_apart_from(starts) { @is_settled() }

  matched = Set.of(@matches.values().flat_map(pending => pending.cycle.slots))
  prove every _, pending in @matches {
    every name in pending.cycle.slots { matched.has(name) }
  }

  var unavailable = copy matched
  for name, offer in @offers {
    if offer.pair is not none { unavailable.add(name) }
  }

  cycles = search.find_cycles(@airport, @offers, unavailable, Set.of(starts))
  for at, cycle in cycles {
    invariant every _, pending in @matches {
      every later in cycles[at..] { are_apart(later, pending.cycle) }
    }

    invariant every name: Name {
      if search.is_used(matched, cycles[..at], name) { @is_matched(name) }
    }

    @last_match_id += 1
    @matches[@last_match_id] = Match { cycle }
  }
}
