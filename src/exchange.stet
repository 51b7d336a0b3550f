// The open offers and pending matches, and the rules for changing them. Nothing here waits.
import ./airport { Airport }
import ./cycle { Cycle, Leg }
import ./limits { Breach }
import ./offer { Offer, Pair, Window }
import ./pair_search
import ./possible { has_whole_pairs, is_allowed, keeps_pairs, pair_of, suits_everyone }
import ./rejection { Rejection }
import ./search
import ./slot { Hour, Name, Slot }
import ./swap { are_apart, Swap }

part proofs/exchange

pub type MatchId = Int

// A swap that has been proposed to its carriers, and the slots whose holders have agreed to it.
pub data Match { swap: Swap, confirmed: Set<Name> = Set() }

// A cycle that was committed. A match with pairs leaves two, one after the other, under its id.
pub data Trade { id: MatchId, cycle: Cycle }

// What a confirmation led to.
pub type Outcome = waiting | committed | canceled(Breach)

pub type Exchange {
  pub readonly airport: Airport,
  pub readonly offers: Map<Name, Offer> = Map(),  // By the slot that's offered, oldest first.
  pub readonly matches: Map<MatchId, Match> = Map(),
  pub readonly trades: List<Trade> = [],
  pub readonly last_match_id: MatchId = 0,
}
  // Only a slot that has yet to be traded is on offer.
  claim every name, _ in @offers { @airport.slots.has(name) and not @airport.traded.has(name) }

  // A pair's two slots are on offer together, and agree on its terms. They're one carrier's
  // arrival and departure.
  claim has_whole_pairs(@airport, @offers)

  // A match is made of open offers, and gives each of them a slot that it asks for, and hasn't
  // refused.
  claim every _, pending in @matches { suits_everyone(@airport, @offers, pending.swap) }

  // It has both slots of a pair or neither, and leaves each pair its ground time.
  claim every _, pending in @matches { keeps_pairs(@airport, @offers, pending.swap) }

  // Nobody trades with itself, or uses up a slot's one trade to stay in the same hour.
  claim every _, pending in @matches { has_different_parties(@airport, pending.swap) }

  // An offer is in one match at a time.
  claim every id, pending in @matches {
    every other_id, other in @matches { id == other_id or are_apart(pending.swap, other.swap) }
  }

  // An id is never used again, so a late answer to one match can't be taken for another's.
  claim every id, _ in @matches { id <= @last_match_id }
  claim every trade in @trades { trade.id <= @last_match_id and not @matches.has(trade.id) }
  claim every method {
    @last_match_id >= old @last_match_id
      and every id, _ in @matches { (old @matches).has(id) or id > old @last_match_id }
  }

  // A match keeps its legs, so a carrier that confirms an id agrees to those that it was shown.
  claim every method {
    every id, pending in @matches {
      if (old @matches).get(id) is some(was) { pending.swap == was.swap }
    }
  }

  // A match fits the limits when it's proposed.
  claim every method {
    every id, pending in @matches {
      (old @matches).has(id) or @airport.has_room_for(pending.swap)
    }
  }

  // No possible match is left unmatched. That's so at the start, and each command keeps it so.
  claim every method {
    if (old self).is_settled() { @is_settled() }
  }

  // No slot is in two committed cycles.
  claim every trade in @trades {
    every name in trade.cycle.slots { @airport.traded.has(name) }
  }
  claim every i, trade in @trades {
    every earlier in @trades[..i] {
      every name in trade.cycle.slots { not earlier.cycle.slots.has(name) }
    }
  }

  // Only a committed cycle marks a slot as traded.
  claim every name in @airport.traded {
    any trade in @trades { trade.cycle.slots.has(name) }
  }

  // The limits stay as the schedule set them.
  claim every method { airport.has_same_limits(old @airport, @airport) }

  // Nothing but confirming moves a slot, or records that a carrier has agreed.
  claim every method except [confirm, commit] {
    identical(@airport, old @airport) and @trades == old @trades
  }
  claim every method except [confirm] {
    every id, pending in @matches {
      pending.confirmed.is_empty() or (old @matches).get(id) == pending
    }
  }

  // Nothing but posting opens an offer, so a withdrawn one can't come back. And nothing else but
  // amending changes its terms.
  claim every method except [post, post_pair] {
    every name, _ in @offers { (old @offers).has(name) }
  }
  claim every method except [post, post_pair, amend] {
    every name, offer in @offers { has_terms(old @offers, name, offer.window, offer.pair) }
  }

// In each cycle, no two slots have the same carrier or the same hour.
spec fn has_different_parties(airport: Airport, swap: Swap) -> Bool {
  every cycle in swap.cycles() {
    every name in cycle.slots {
      every other in cycle.slots {
        name == other
          or (airport.slots.get(name)?.carrier != airport.slots.get(other)?.carrier
            and airport.slots.get(name)?.hour != airport.slots.get(other)?.hour)
      }
    }
  }
}

// Every start comes through here, with the airport that the session began with and the trades that
// it has made, if any. New ids will be above `last_match_id`. Returns none if those trades couldn't
// have been made.
pub fn Exchange.resume(start: Airport, trades: [Trade], last_match_id: MatchId) -> Exchange? {
  proved require start.traded.is_empty()
  claim if result is some(resumed) {
    resumed.trades == trades
      and resumed.last_match_id == last_match_id
      and is_after(start.slots, trades, resumed.airport)
      and airport.has_same_limits(start, resumed.airport)
  }

  claim if result is some(resumed) {
    resumed.is_settled() and resumed.offers.is_empty() and resumed.matches.is_empty()
  }

  // A new session always starts, from the airport as it is.
  claim if trades.is_empty() {
    result is some(resumed) and identical(resumed.airport, start)
  }

  if trades.any(trade => trade.id > last_match_id) { return none }

  var now = copy start
  for at, trade in trades {
    invariant is_after(start.slots, trades[..at], now) and airport.has_same_limits(start, now)
    invariant at > 0 or identical(now, start)
    invariant every name: Name {
      now.traded.has(name) == any done in trades[..at] { done.cycle.slots.has(name) }
    }

    invariant every i, done in trades[..at] {
      every earlier in trades[..i] { are_apart(:single(done.cycle), :single(earlier.cycle)) }
    }

    if not now.can_trade(:single(trade.cycle)) { return none }
    now.trade(:single(trade.cycle)) catch _ { return none }
  }

  Exchange { airport: now, trades, last_match_id }
}

// Every leg of every trade has moved its flight, and the other slots are as they were at the start.
pub spec fn is_after(start: Map<Name, Slot>, trades: [Trade], now: Airport) -> Bool {
  (every trade in trades { has_moved(start, now.slots, trade.cycle) }) and every name: Name {
    now.traded.has(name) or now.slots.get(name) == start.get(name)
  }
}

spec fn has_moved(start: Map<Name, Slot>, now: Map<Name, Slot>, cycle: Cycle) -> Bool {
  every leg in cycle.legs() {
    start.get(leg.gives) is some(given)
      and start.get(leg.gets) is some(received)
      and now.get(leg.gets) == Slot { ..received, carrier: given.carrier, terminal: given.terminal }
  }
}

pub fn Exchange.holds(self, carrier: Str, slot: Name) -> Bool {
  @airport.slots.get(slot) is some(held) and held.carrier == carrier
}

pub fn Exchange.holds_any(self, carrier: Str, slots: [Name]) -> Bool {
  slots.any(name => @holds(carrier, name))
}

// A pending match has this id, and the carrier holds one of its slots.
pub spec fn Exchange.can_answer(self, carrier: Str, id: MatchId) -> Bool {
  @matches.get(id) is some(pending) and pending.swap.slots().any(name => @holds(carrier, name))
}

// Every other carrier in the match has confirmed it.
pub spec fn Exchange.waits_only_for(self, carrier: Str, pending: Match) -> Bool {
  every name in pending.swap.slots() { pending.confirmed.has(name) or @holds(carrier, name) }
}

// Every possible match has an offer that's in a pending one.
pub spec fn Exchange.is_settled(self) -> Bool { @is_settled_apart_from([]) }

spec fn Exchange.is_settled_apart_from(self, starts: [Name]) -> Bool {
  every swap: Swap {
    if is_allowed(@airport, @offers, swap) {
      any name in swap.slots() { starts.has(name) or @is_matched(name) }
    }
  }
}

spec fn Exchange.is_matched(self, name: Name) -> Bool {
  any _, pending in @matches { pending.swap.has(name) }
}

// ## Offers

// The slot is on offer with this window, and as a part of this pair or of none.
pub spec fn has_terms(offers: Map<Name, Offer>, slot: Name, window: Window, pair: Pair?) -> Bool {
  offers.get(slot) is some(offer) and offer.window == window and offer.pair == pair
}

// Why the offer has to be rejected, or none if it's valid.
pub spec fn Exchange.objection_to(self, carrier: Str, slot: Name, window: Window) -> Rejection? {
  held = @airport.slots.get(slot) else return :not_your_slot
  if held.carrier != carrier { return :not_your_slot }
  if @airport.traded.has(slot) { return :already_traded }
  if @offers.has(slot) { return :already_offered }
  if every hour in window.first..=window.last { hour == held.hour } { return :same_hour }
  none
}

pub fn Exchange.post(edit self, carrier: Str, slot: Name, window: Window) {
  // A valid offer is always accepted.
  claim succeeds == ((old self).objection_to(carrier, slot, window) is none)
  claim if fails Rejection(reason) { (old self).objection_to(carrier, slot, window) == reason }
  claim if fails { identical(self, old self) }
  claim if succeeds {
    (old self).holds(carrier, slot)
      and has_terms(@offers, slot, window, none)
      and @offers[slot].refused.is_empty()
  }

  claim every other: Name {
    other == slot or @offers.get(other) == (old @offers).get(other)
  }

  // A posting never cancels a match, or undoes a confirmation.
  claim every id, pending in old @matches { @matches.get(id) == pending }

  @check_offer(carrier, slot, window)
  proof @has_whole_offers()
  @offers[slot] = Offer { window }
  proof stay_valid(old self, @airport, @offers, @matches)
  proof stays_settled(old self, self, [slot])
  @propose_matches([slot])
}

fn Exchange.check_offer(self, carrier: Str, slot: Name, window: Window) {
  if not @holds(carrier, slot) { fail Rejection.not_your_slot }
  if @airport.traded.has(slot) { fail Rejection.already_traded }
  if @offers.has(slot) { fail Rejection.already_offered }
  if window.first == window.last == @airport.slots[slot].hour { fail Rejection.same_hour }
}

// Why the pair has to be rejected, or none if it's valid.
pub spec fn Exchange.objection_to_pair(self, carrier: Str, pair: Pair) -> Rejection? {
  if @objection_to(carrier, pair.arrival, pair.arrival_window) is some(reason) { return reason }
  if @objection_to(carrier, pair.departure, pair.departure_window) is some(reason) { return reason }
  (arrival, departure) = (@airport.slots[pair.arrival], @airport.slots[pair.departure])
  if arrival.kind != :arrival or departure.kind != :departure { return :wrong_kind }
  if pair.allows_ground_time(arrival.hour, departure.hour) { none } else { :no_ground_time }
}

pub fn Exchange.post_pair(edit self, carrier: Str, pair: Pair) {
  // A valid pair is always accepted.
  claim succeeds == ((old self).objection_to_pair(carrier, pair) is none)
  claim if fails Rejection(reason) { (old self).objection_to_pair(carrier, pair) == reason }
  claim if fails { identical(self, old self) }
  claim if succeeds {
    has_terms(@offers, pair.arrival, pair.arrival_window, pair)
      and has_terms(@offers, pair.departure, pair.departure_window, pair)
      and @offers[pair.arrival].refused.is_empty()
      and @offers[pair.departure].refused.is_empty()
  }

  claim every other: Name {
    pair.has(other) or @offers.get(other) == (old @offers).get(other)
  }

  claim every id, pending in old @matches { @matches.get(id) == pending }

  @check_offer(carrier, pair.arrival, pair.arrival_window)
  @check_offer(carrier, pair.departure, pair.departure_window)
  (arrival, departure) = (@airport.slots[pair.arrival], @airport.slots[pair.departure])
  if arrival.kind != :arrival or departure.kind != :departure { fail Rejection.wrong_kind }
  if not pair.can_leave_ground_time(arrival.hour, departure.hour) { fail Rejection.no_ground_time }

  proof @has_whole_offers()
  @offers[pair.arrival] = Offer { window: pair.arrival_window, pair }
  @offers[pair.departure] = Offer { window: pair.departure_window, pair }
  proof stay_valid(old self, @airport, @offers, @matches)
  proof stays_settled(old self, self, [pair.arrival, pair.departure])
  @propose_matches([pair.arrival, pair.departure])
}

// Why the amendment has to be rejected, or none if it's valid.
pub spec fn Exchange.objection_to_amending(
  self,
  carrier: Str,
  slot: Name,
  window: Window,
) -> Rejection? {
  held = @airport.slots.get(slot) else return :not_your_slot
  if held.carrier != carrier { return :not_your_slot }
  offer = @offers.get(slot) else return :no_such_offer
  if every hour in window.first..=window.last { hour == held.hour } { return :same_hour }
  pair = try amended_pair(offer.pair, slot, window)
  (arrival, departure) = (@airport.slots[pair.arrival], @airport.slots[pair.departure])
  if pair.allows_ground_time(arrival.hour, departure.hour) { none } else { :no_ground_time }
}

// The same slots are on offer, with the same refusals and terms, but for this slot's window.
pub spec fn is_amended(
  before: Map<Name, Offer>,
  after: Map<Name, Offer>,
  slot: Name,
  window: Window,
) -> Bool {
  (every name: Name { after.has(name) == before.has(name) }) and every name, was in before {
    after.get(name) is some(now)
      and identical(now.refused, was.refused)
      and now.window == (if name == slot { window } else { was.window })
      and now.pair == amended_pair(was.pair, slot, window)
  }
}

// This doesn't call `Pair.with_window`, so that a slip there can't change the claims along with it.
spec fn amended_pair(pair: Pair?, slot: Name, window: Window) -> Pair? {
  was = try pair
  Pair {
    ..was,
    arrival_window: if slot == was.arrival { window } else { was.arrival_window },
    departure_window: if slot == was.departure { window } else { was.departure_window },
  }
}

// The swap would move the slot's flight to an hour outside the window.
pub spec fn moves_outside(airport: Airport, swap: Swap, slot: Name, window: Window) -> Bool {
  any leg in swap.legs() {
    leg.gives == slot
      and airport.slots.get(leg.gets) is some(received)
      and not (window.first <= received.hour <= window.last)
  }
}

// Replaces the window of an open offer. Its match stands, unless that would now move the slot's
// flight to an hour that the carrier doesn't ask for.
pub fn Exchange.amend(edit self, carrier: Str, slot: Name, window: Window) {
  // A valid amendment is always accepted.
  claim succeeds == ((old self).objection_to_amending(carrier, slot, window) is none)
  claim if fails Rejection(reason) {
    (old self).objection_to_amending(carrier, slot, window) == reason
  }

  claim if fails { identical(self, old self) }

  // **Every offer keeps its age and its refusals,** and only this one window changes.
  claim @offers.keys() == (old @offers).keys()
  claim if succeeds { is_amended(old @offers, @offers, slot, window) }

  // A match is canceled if it would move the slot's flight outside the new window. Every other
  // stays as it was, with its confirmations.
  claim every id, pending in old @matches {
    if succeeds and moves_outside(@airport, pending.swap, slot, window) {
      not @matches.has(id)
    } else {
      @matches.get(id) == pending
    }
  }

  @check_amendment(carrier, slot, window)

  proof @has_whole_offers()
  canceled = @match_outside(slot, window)
  freed: List<Name> = if canceled is some(id) { @matches[id].swap.slots() } else { [] }
  @matches.retain((id, _) => canceled != id)
  amended = set_window(edit @offers, slot, window)
  proof amendment_keeps_pairs_whole(old self, @offers, slot, window)
  proof amendment_keeps_matches_valid(old self, @offers, @matches, slot, window)

  prove every name: Name {
    freed.has(name) or @is_matched(name) or not (old self).is_matched(name)
  }

  starts = amended + freed
  proof stays_settled(old self, self, starts)
  @propose_matches(starts)
}

fn Exchange.check_amendment(self, carrier: Str, slot: Name, window: Window) {
  if not @holds(carrier, slot) { fail Rejection.not_your_slot }
  offer = @offers.get(slot) else fail Rejection.no_such_offer
  if window.first == window.last == @airport.slots[slot].hour { fail Rejection.same_hour }
  pair = offer.pair else return
  (arrival, departure) = (@airport.slots[pair.arrival], @airport.slots[pair.departure])
  if not pair.with_window(slot, window).can_leave_ground_time(arrival.hour, departure.hour) {
    fail Rejection.no_ground_time
  }
}

// Returns the pending match that would move the slot's flight outside the window, if there is one.
fn Exchange.match_outside(self, slot: Name, window: Window) -> MatchId? {
  claim if result is some(id) { @matches.has(id) }
  claim every id, pending in @matches {
    (result == id) == moves_outside(@airport, pending.swap, slot, window)
  }

  proof @has_whole_offers()
  prove every _, pending in @matches {
    pending.swap.has(slot) or not moves_outside(@airport, pending.swap, slot, window)
  } by {
    pending.swap.legs_have_its_slots()
  }

  for id, pending in @matches {
    invariant every done, was in @matches {
      _rest.has(done) or not moves_outside(@airport, was.swap, slot, window)
    }

    proof pending.swap.legs_have_its_slots()
    if not pending.swap.has(slot) { continue }
    own = pending.swap.legs().filter(leg => leg.gives == slot)
    if own.any(leg => not window.includes(@airport.slots[leg.gets].hour)) {
      prove moves_outside(@airport, pending.swap, slot, window)
      prove every other_id, other in @matches { other_id == id or not other.swap.has(slot) }
      return id
    }
  }

  none
}

// Returns the slots of the offer. Each is edited where it is, since its place is its age.
fn set_window(edit offers: Map<Name, Offer>, slot: Name, window: Window) -> List<Name> {
  proved require offers.has(slot)
  proved require every name, offer in offers {
    if offer.pair is some(pair) {
      pair.has(name)
        and pair.arrival != pair.departure
        and pair_of(offers, pair.arrival) == pair
        and pair_of(offers, pair.departure) == pair
    }
  }

  claim offers.keys() == (old offers).keys()
  claim is_amended(old offers, offers, slot, window)
  claim every name: Name {
    result.has(name) or identical(offers.get(name), (old offers).get(name))
  }

  offers[slot].window = window
  pair = (offers[slot].pair else return [slot]).with_window(slot, window)
  offers[pair.arrival].pair = pair
  offers[pair.departure].pair = pair
  [pair.arrival, pair.departure]
}

// The two slots are the same, or are offered as a pair.
pub spec fn Exchange.are_one_offer(self, slot: Name, other: Name) -> Bool {
  other == slot
    or (@offers.get(slot) is some(offer) and offer.pair is some(pair) and pair.has(other))
}

// Either slot of a pair withdraws both. This also cancels the match that the offer is in.
pub fn Exchange.withdraw(edit self, carrier: Str, slot: Name) {
  // A carrier can always withdraw its own offer, and never another's.
  claim succeeds == ((old self).holds(carrier, slot) and (old @offers).has(slot))
  claim if fails { identical(self, old self) }
  claim if fails Rejection(reason) {
    reason == if @holds(carrier, slot) { :no_such_offer } else { :not_your_slot }
  }

  // The whole offer closes. Every other stays as it was, and so does every match but this offer's.
  claim every other: Name {
    if succeeds and (old self).are_one_offer(slot, other) {
      not @offers.has(other)
    } else {
      @offers.get(other) == (old @offers).get(other)
    }
  }

  claim every id, pending in old @matches {
    if succeeds and pending.swap.has(slot) {
      not @matches.has(id)
    } else {
      @matches.get(id) == pending
    }
  }

  if not @holds(carrier, slot) { fail Rejection.not_your_slot }
  pair = copy (@offers.get(slot) else fail Rejection.no_such_offer).pair

  proof @has_whole_offers()
  proof @pairs_are_apart(slot)
  canceled = @matches.values().filter(pending => pending.swap.has(slot))
  @matches.retain((_, pending) => not pending.swap.has(slot))
  @offers.retain((name, _) => name != slot and not (pair is some(both) and both.has(name)))
  proof pairs_stay_whole(old self, @airport, @offers)
  proof stay_valid(old self, @airport, @offers, @matches)

  freed = canceled.flat_map(pending => pending.swap.slots())
  prove every pending in canceled {
    every name in pending.swap.slots() { freed.has(name) }
  }

  prove every id, pending in old @matches { @matches.get(id) == pending or canceled.has(pending) }
  prove every name: Name {
    freed.has(name) or @is_matched(name) or not (old self).is_matched(name)
  }

  proof stays_settled(old self, self, freed)
  @propose_matches(freed)
}

// ## Matches

// Returns the match, and the legs in which the carrier gives up a slot.
fn Exchange.match_naming(self, carrier: Str, id: MatchId) -> (Match, List<Leg>) {
  claim succeeds == @can_answer(carrier, id)
  claim if fails { fails :no_such_match }
  claim if succeeds {
    identical(@matches.get(id), result.0)
      and (every leg: Leg {
        result.1.has(leg) == (result.0.swap.legs().has(leg) and @holds(carrier, leg.gives))
      })
      and (every leg in result.1 {
        result.0.swap.has(leg.gives) and @offers.has(leg.gives) and @holds(carrier, leg.gives)
      })
      and every name in result.0.swap.slots() {
        @holds(carrier, name) == result.1.any(leg => leg.gives == name)
      }
  }

  pending = @matches.get(id) else fail Rejection.no_such_match
  proof pending.swap.legs_have_its_slots()
  own = pending.swap.legs().filter(leg => @holds(carrier, leg.gives))
  if own.is_empty() { fail Rejection.no_such_match }
  (pending, own)
}

// Cancels the match, and leaves its offers open. The carrier's slots won't be offered the same
// ones again, whether in this match or another.
pub fn Exchange.refuse(edit self, carrier: Str, id: MatchId) {
  // A carrier can back out of any match that names it, even one that it has confirmed.
  claim succeeds == (old self).can_answer(carrier, id)
  claim if succeeds {
    not @matches.has(id)
  } else {
    fails :no_such_match and identical(self, old self)
  }

  // Every other match stays as it was. Every offer stays open, and no other carrier's changes.
  claim every other_id, pending in old @matches {
    other_id == id or @matches.get(other_id) == pending
  }

  claim every name, offer in old @offers {
    @offers.get(name)?.window == offer.window
      and (@holds(carrier, name) or @offers.get(name) == offer)
  }

  // The carrier turns down the slots that it would have received, and no others.
  claim if succeeds and (old @matches).get(id) is some(pending) {
    every name, offer in old @offers {
      every other: Name {
        @offers[name].refused.has(other)
          == (offer.refused.has(other)
            or (@holds(carrier, name)
              and pending.swap.legs().has(Leg { gives: name, gets: other })))
      }
    }
  }

  (pending, own) = @match_naming(carrier, id)
  @matches.retain((other_id, _) => other_id != id)
  turn_down(edit @offers, own)
  prove every name, offer in old @offers { has_terms(@offers, name, offer.window, offer.pair) }
  proof others_stay_valid(old self, id, @airport, @offers, @matches)
  proof refusal_keeps_pairs_whole(old self, @offers, own)
  proof stays_settled(old self, self, pending.swap.slots())
  @propose_matches(pending.swap.slots())
}

// The offer of `slot` turns down `unwanted`. This needs no match's id, which other carriers can
// keep changing.
pub fn Exchange.refuse_slot(edit self, carrier: Str, slot: Name, unwanted: Name) {
  // A carrier can always do this for its own offer, and never for another's.
  claim succeeds == ((old self).holds(carrier, slot) and (old @offers).has(slot))
  claim if fails { identical(self, old self) }
  claim if fails Rejection(reason) {
    reason == if @holds(carrier, slot) { :no_such_offer } else { :not_your_slot }
  }

  // Just this one slot turns down just that one, even in a pair.
  claim if succeeds and @airport.slots.has(unwanted) {
    has_turned_down(old @offers, @offers, [Leg { gives: slot, gets: unwanted }])
  } else {
    identical(@offers, old @offers)
  }

  // A match is canceled if it would give the one for the other. Every other stays as it was, with
  // its confirmations.
  claim every id, pending in old @matches {
    if succeeds and pending.swap.gives(slot, unwanted) {
      not @matches.has(id)
    } else {
      @matches.get(id) == pending
    }
  }

  if not @holds(carrier, slot) { fail Rejection.not_your_slot }
  if not @offers.has(slot) { fail Rejection.no_such_offer }

  // A session never gains a slot, so a name that was made up would only take up memory.
  if not @airport.slots.has(unwanted) { return }

  canceled = @matches.values().filter(pending => pending.swap.gives(slot, unwanted))
  @matches.retain((_, pending) => not pending.swap.gives(slot, unwanted))
  refused: List<Leg> = [Leg { gives: slot, gets: unwanted }]
  turn_down(edit @offers, refused)
  prove every name, offer in old @offers { has_terms(@offers, name, offer.window, offer.pair) }
  proof refusal_keeps_pairs_whole(old self, @offers, refused)
  proof refusal_keeps_matches_valid(old self, @offers, @matches, refused)

  freed = canceled.flat_map(pending => pending.swap.slots())
  prove every pending in canceled {
    every name in pending.swap.slots() { freed.has(name) }
  }

  prove every id, pending in old @matches { @matches.get(id) == pending or canceled.has(pending) }
  prove every name: Name {
    freed.has(name) or @is_matched(name) or not (old self).is_matched(name)
  }

  proof stays_settled(old self, self, freed)
  @propose_matches(freed)
}

fn turn_down(edit offers: Map<Name, Offer>, legs: [Leg]) {
  proved require every leg in legs { offers.has(leg.gives) }
  claim has_turned_down(old offers, offers, legs)

  for at, leg in legs {
    invariant has_turned_down(old offers, offers, legs[..at])

    offers[leg.gives].refused.add(leg.gets)
  }
}

// The last carrier to confirm commits the match. Confirming twice does no harm.
pub fn Exchange.confirm(edit self, carrier: Str, id: MatchId) -> Outcome {
  spec is_committed = succeeds and result is :committed

  // A carrier can confirm any match that names it, and no other.
  claim succeeds == (old self).can_answer(carrier, id)
  claim if fails { fails :no_such_match and identical(self, old self) }

  // The last confirmation commits a match that fits, and cancels one that doesn't.
  claim if succeeds and (old @matches).get(id) is some(pending) {
    is_last = (old self).waits_only_for(carrier, pending)
    match result {
      :waiting => not is_last
      :committed => is_last and (old @airport).has_room_for(pending.swap)
      :canceled(breach) => is_last and (old @airport).is_first_breach(pending.swap, breach)
    }
  }

  // An earlier one is recorded, and the last one ends the match.
  claim if succeeds and (old @matches).get(id) is some(was) {
    if result is :waiting {
      @matches.get(id) is some(pending) and every name in was.swap.slots() {
        pending.confirmed.has(name) == (was.confirmed.has(name) or @holds(carrier, name))
      }
    } else {
      not @matches.has(id)
    }
  }

  // Every other match stays as it was, and the only offers that close are those that were traded.
  claim every other_id, pending in old @matches {
    other_id == id or @matches.get(other_id) == pending
  }

  claim every name: Name {
    if is_committed and (old @matches)[id].swap.has(name) {
      not @offers.has(name) and @airport.traded.has(name)
    } else {
      @offers.get(name) == (old @offers).get(name)
        and @airport.traded.has(name) == (old @airport).traded.has(name)
    }
  }

  // **Consent.** A commit needs an open offer for every slot, and its holder's confirmation.
  claim if is_committed {
    (old @matches).get(id) is some(pending)
      and @trades == old @trades + trades_of(id, pending.swap)
      and airport.is_swap(old @airport, @airport, pending.swap)
      and every name in pending.swap.slots() {
        (old @offers).has(name) and (pending.confirmed.has(name) or (old self).holds(carrier, name))
      }
  } else {
    identical(@airport, old @airport) and @trades == old @trades
  }

  // Nobody is moved outside the window that they asked for, or to the wrong kind of slot.
  claim if is_committed and (old @matches).get(id) is some(pending) {
    every leg in pending.swap.legs() {
      (old @offers).get(leg.gives) is some(offer)
        and (old @airport).slots.get(leg.gives) is some(given)
        and @airport.slots.get(leg.gets) is some(received)
        and received.carrier == given.carrier
        and received.kind == given.kind
        and offer.window.first <= received.hour <= offer.window.last
    }
  }

  // **A pair moves whole.** If either of its slots is traded, the carrier gets an arrival and a
  // departure in their place, with its ground time between them.
  claim every name, offer in old @offers {
    if offer.pair is some(pair) and @airport.traded.has(name) {
      is_committed and has_turned_around(old @airport, @airport, (old @matches)[id].swap, pair)
    }
  }

  // A carrier only confirms its own slots, and only in this match.
  claim every other_id, pending in @matches {
    every name in pending.confirmed {
      (old @matches).get(other_id) is some(was)
        and was.swap == pending.swap
        and (was.confirmed.has(name) or (other_id == id and (old self).holds(carrier, name)))
    }
  }

  (pending, own) = @match_naming(carrier, id)
  proof @has_whole_offers()
  if pending.swap.slots().all(name => @holds(carrier, name) or pending.confirmed.has(name)) {
    return @commit(id)
  }

  slots = own.map(leg => leg.gives)
  prove every name in pending.swap.slots() { slots.has(name) == @holds(carrier, name) }
  @matches[id].confirmed.extend(slots)
  proof stays_settled(old self, self, [])
  :waiting
}

// The swap has moved both of the pair's flights, to hours that it asked for.
spec fn has_turned_around(before: Airport, after: Airport, swap: Swap, pair: Pair) -> Bool {
  any landing in swap.legs() {
    any takeoff in swap.legs() {
      landing.gives == pair.arrival
        and takeoff.gives == pair.departure
        and after.slots.get(landing.gets) is some(arrival)
        and after.slots.get(takeoff.gets) is some(departure)
        and before.slots.get(pair.arrival)?.carrier == arrival.carrier
        and departure.carrier == arrival.carrier
        and pair.arrival_window.first <= arrival.hour <= pair.arrival_window.last
        and pair.departure_window.first <= departure.hour <= pair.departure_window.last
        and arrival.hour + pair.ground <= departure.hour
    }
  }
}

pub fn trades_of(id: MatchId, swap: Swap) -> List<Trade> {
  match swap {
    :single(cycle) => [Trade { id, cycle }]
    :paired(arrivals, departures) => [
      Trade { id, cycle: arrivals },
      Trade { id, cycle: departures },
    ]
  }
}

// The match fitted the limits when it was proposed, but another may have taken its room since.
fn Exchange.commit(edit self, id: MatchId) -> Outcome {
  proved require @matches.has(id)
  claim if result is :committed {
    @trades == old @trades + trades_of(id, (old @matches)[id].swap)
      and airport.is_swap(old @airport, @airport, (old @matches)[id].swap)
  } else {
    identical(@airport, old @airport) and @trades == old @trades
  }

  claim match result {
    :waiting => false
    :committed => (old @airport).has_room_for((old @matches)[id].swap)
    :canceled(breach) => (old @airport).is_first_breach((old @matches)[id].swap, breach)
  }

  claim every name, offer in old @offers {
    if offer.pair is some(pair) and @airport.traded.has(name) {
      result is :committed
        and has_turned_around(old @airport, @airport, (old @matches)[id].swap, pair)
    }
  }

  claim not @matches.has(id)
  claim every other_id, pending in old @matches {
    other_id == id or @matches.get(other_id) == pending
  }

  claim every name: Name {
    if result is :committed and (old @matches)[id].swap.has(name) {
      not @offers.has(name) and @airport.traded.has(name)
    } else {
      @offers.get(name) == (old @offers).get(name)
        and @airport.traded.has(name) == (old @airport).traded.has(name)
    }
  }

  swap = copy @matches[id].swap
  slots = swap.slots()
  proof can_be_traded(self, id)
  proof @has_whole_offers()
  proof swap.legs_have_its_slots()
  @airport.trade(swap) catch breach {
    @matches.retain((other_id, _) => other_id != id)
    proof stays_settled(old self, self, slots)
    @propose_matches(slots)
    return :canceled(breach)
  }

  @matches.retain((other_id, _) => other_id != id)
  @offers.retain((name, _) => not swap.has(name))
  @trades.append(trades_of(id, swap))
  proof commit_keeps_pairs_whole(old self, id, @airport, @offers)
  proof others_stay_valid(old self, id, @airport, @offers, @matches)
  proof trades_stay_apart(old self, id, swap, @trades, @airport.traded)
  proof turns_around(old @airport, @airport, old @offers, swap)

  prove every name in slots {
    @airport.slots.has(name)
      and @airport.slots.get(name)?.hour == (old @airport).slots.get(name)?.hour
  }

  // The flights that moved may have left room for others in their hours.
  hours = slots.map(name => @airport.slots[name].hour)
  starts = @offers.keys().filter(name => hours.has(@airport.slots[name].hour))
  prove every name in slots { hours.has((old @airport).slots[name].hour) }
  prove every hour: Hour {
    hours.has(hour) or airport.is_as_full(old @airport, @airport, hour)
  }

  proof stays_settled(old self, self, starts)
  @propose_matches(starts)
  :committed
}

// Every command ends with no match left among the unmatched offers. So it only has to search from
// `starts`, as long as each match that it has made possible includes one of those slots.
fn Exchange.propose_matches(edit self, starts: [Name]) {
  claim every id, pending in old @matches { @matches.get(id) == pending }
  claim identical(@offers, old @offers)
  claim if (old self).is_settled_apart_from(starts) { @is_settled() }

  // Cycles of single offers have the fewest legs, so they come first.
  paired = @offers.filter_map((name, offer) => if offer.pair is none { none } else { copy name })
  prove every name: Name { paired.has(name) == (pair_of(@offers, name) is not none) }
  @propose_cycles(starts, paired)
  if not paired.is_empty() { @propose_with_pairs(starts) }
}

fn Exchange.propose_cycles(edit self, starts: [Name], paired: [Name]) {
  proved require every name: Name { paired.has(name) == (pair_of(@offers, name) is not none) }
  claim every id, pending in old @matches { @matches.get(id) == pending }
  claim identical(@offers, old @offers)
  claim every swap: Swap {
    if swap is :single(_) { @has_seen_to(swap, starts) }
  }

  var unavailable = @matched_slots()
  unavailable.extend(paired)
  cycles = search.find_cycles(@airport, @offers, unavailable, Set.of(starts))
  swaps = cycles.map(cycle => Swap.single(cycle))
  @propose(swaps)
  prove every name: Name {
    if search.is_used(unavailable, cycles, name) { paired.has(name) or @is_matched(name) }
  }

  prove every cycle: Cycle { @has_seen_to(:single(cycle), starts) }
}

fn Exchange.propose_with_pairs(edit self, starts: [Name]) {
  claim every id, pending in old @matches { @matches.get(id) == pending }
  claim identical(@offers, old @offers)
  claim every swap: Swap {
    if swap is :paired(_, _) { @has_seen_to(swap, starts) }
  }

  proof @has_whole_offers()
  @propose(pair_search.find_swaps(@airport, @offers, @matched_slots(), Set.of(starts)))
}

fn Exchange.matched_slots(self) -> Set<Name> {
  claim every name: Name { result.has(name) == @is_matched(name) }

  Set.of(@matches.values().flat_map(pending => pending.swap.slots()))
}

fn Exchange.propose(edit self, swaps: [Swap]) {
  proved require every swap in swaps { is_allowed(@airport, @offers, swap) }
  proved require every swap in swaps {
    every name in swap.slots() { not @is_matched(name) }
  }

  proved require every i, swap in swaps {
    every earlier in swaps[..i] { are_apart(swap, earlier) }
  }

  claim every id, pending in old @matches { @matches.get(id) == pending }
  claim identical(@offers, old @offers)
  claim every name: Name {
    if (old self).is_matched(name) or swaps.any(swap => swap.has(name)) { @is_matched(name) }
  }

  for at, swap in swaps {
    invariant every _, pending in @matches {
      every later in swaps[at..] { are_apart(later, pending.swap) }
    }

    invariant every name: Name {
      if (old self).is_matched(name) or swaps[..at].any(done => done.has(name)) {
        @is_matched(name)
      }
    }

    proof parties_differ(@airport, @offers, swap)
    @last_match_id += 1
    @matches[@last_match_id] = Match { swap }
  }
}
