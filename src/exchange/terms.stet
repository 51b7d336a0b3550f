// The terms that the exchange's claims use. Nothing here runs, and it's kept apart from the code
// that it checks, so that one slip can't change both.
part of exchange

// ## The state

// In each cycle, no two slots have the same carrier or the same hour.
spec fn has_different_parties(airport: Airport, swap: Swap) -> Bool {
  every cycle in swap.cycles() {
    every name in cycle.slots {
      every other in cycle.slots {
        name == other
          or (airport.slots.get(name)?.carrier != airport.slots.get(other)?.carrier
            and airport.slots.get(name)?.hour != airport.slots.get(other)?.hour)
      }
    }
  }
}

// The slot is on offer with this window, and as a part of this pair or of none.
pub spec fn has_terms(offers: Map<Name, Offer>, slot: Name, window: Window, pair: Pair?) -> Bool {
  offers.get(slot) is some(offer) and offer.window == window and offer.pair == pair
}

pub spec fn has_pair_terms(offers: Map<Name, Offer>, terms: PairTerms) -> Bool {
  has_terms(offers, terms.pair.arrival, terms.arrival_window, terms.pair)
    and has_terms(offers, terms.pair.departure, terms.departure_window, terms.pair)
}

// The two slots are the same, or are offered as a pair.
pub spec fn Exchange.are_one_offer(self, slot: Name, other: Name) -> Bool {
  other == slot
    or (@offers.get(slot) is some(offer) and offer.pair is some(pair) and pair.has(other))
}

spec fn Exchange.is_matched(self, name: Name) -> Bool {
  any _, pending in @matches { pending.swap.has(name) }
}

// Every possible match has an offer that's in a pending one.
pub spec fn Exchange.is_settled(self) -> Bool { @is_settled_apart_from([]) }

spec fn Exchange.is_settled_apart_from(self, starts: [Name]) -> Bool {
  every swap: Swap {
    if is_allowed(@airport, @offers, swap) {
      any name in swap.slots() { starts.has(name) or @is_matched(name) }
    }
  }
}

// ## Why a request is rejected

// Why the offer has to be rejected, or none if it's valid.
pub spec fn Exchange.objection_to(self, carrier: Str, slot: Name, window: Window) -> Rejection? {
  held = @airport.slots.get(slot) else return :not_your_slot
  if held.carrier != carrier { return :not_your_slot }
  if @airport.traded.has(slot) { return :already_traded }
  if @offers.has(slot) { return :already_offered }
  if every hour in window.first..=window.last { hour == held.hour } { return :same_hour }
  none
}

// Why the pair has to be rejected, or none if it's valid.
pub spec fn Exchange.objection_to_pair(self, carrier: Str, terms: PairTerms) -> Rejection? {
  PairTerms { pair, arrival_window, departure_window } = terms
  if @objection_to(carrier, pair.arrival, arrival_window) is some(reason) { return reason }
  if @objection_to(carrier, pair.departure, departure_window) is some(reason) { return reason }
  (arrival, departure) = (@airport.slots[pair.arrival], @airport.slots[pair.departure])
  if arrival.kind != :arrival or departure.kind != :departure { return :wrong_kind }
  if terms.allows_ground_time(arrival.hour, departure.hour) { none } else { :no_ground_time }
}

// Why the amendment has to be rejected, or none if it's valid.
pub spec fn Exchange.objection_to_amending(
  self,
  carrier: Str,
  slot: Name,
  window: Window,
) -> Rejection? {
  held = @airport.slots.get(slot) else return :not_your_slot
  if held.carrier != carrier { return :not_your_slot }
  offer = @offers.get(slot) else return :no_such_offer
  if every hour in window.first..=window.last { hour == held.hour } { return :same_hour }
  pair = try offer.pair

  // This doesn't call `with_window`, so that a slip there can't change the claims along with it.
  terms = PairTerms {
    pair,
    arrival_window: if slot == pair.arrival { window } else { @offers[pair.arrival].window },
    departure_window: if slot == pair.departure { window } else { @offers[pair.departure].window },
  }

  (arrival, departure) = (@airport.slots[pair.arrival], @airport.slots[pair.departure])
  if terms.allows_ground_time(arrival.hour, departure.hour) { none } else { :no_ground_time }
}

// A pending match has this id, and the carrier holds one of its slots.
pub spec fn Exchange.can_answer(self, carrier: Str, id: MatchId) -> Bool {
  @matches.get(id) is some(pending) and pending.swap.slots().any(name => @holds(carrier, name))
}

// ## Amendments

// The same slots are on offer, with the same refusals and terms, but for this slot's window.
pub spec fn is_amended(
  before: Map<Name, Offer>,
  after: Map<Name, Offer>,
  slot: Name,
  window: Window,
) -> Bool {
  (every name: Name { after.has(name) == before.has(name) }) and every name, was in before {
    after.get(name) is some(now)
      and identical(now.refused, was.refused)
      and now.window == (if name == slot { window } else { was.window })
      and now.pair == was.pair
  }
}

// The swap would move the slot's flight to an hour outside the window.
pub spec fn moves_outside(airport: Airport, swap: Swap, slot: Name, window: Window) -> Bool {
  any leg in swap.legs() {
    leg.gives == slot
      and airport.slots.get(leg.gets) is some(received)
      and not (window.first <= received.hour <= window.last)
  }
}

// ## Commits

// Every other carrier in the match has confirmed it.
pub spec fn Exchange.waits_only_for(self, carrier: Str, pending: Match) -> Bool {
  every name in pending.swap.slots() { pending.confirmed.has(name) or @holds(carrier, name) }
}

// The swap has moved both of the pair's flights, to hours that it asked for.
spec fn has_turned_around(
  before: Airport,
  after: Airport,
  offers: Map<Name, Offer>,
  swap: Swap,
  pair: Pair,
) -> Bool {
  any landing in swap.legs() {
    any takeoff in swap.legs() {
      landing.gives == pair.arrival
        and takeoff.gives == pair.departure
        and after.slots.get(landing.gets) is some(arrival)
        and after.slots.get(takeoff.gets) is some(departure)
        and before.slots.get(pair.arrival)?.carrier == arrival.carrier
        and departure.carrier == arrival.carrier
        and asks_for(offers, pair.arrival, arrival.hour)
        and asks_for(offers, pair.departure, departure.hour)
        and arrival.hour + pair.ground <= departure.hour
    }
  }
}

spec fn asks_for(offers: Map<Name, Offer>, slot: Name, hour: Hour) -> Bool {
  offers.get(slot) is some(offer) and offer.window.first <= hour <= offer.window.last
}

// Every leg of every trade has moved its flight, and the other slots are as they were at the start.
pub spec fn is_after(start: Map<Name, Slot>, trades: [Trade], now: Airport) -> Bool {
  (every trade in trades { has_moved(start, now.slots, trade.swap) }) and every name: Name {
    now.traded.has(name) or now.slots.get(name) == start.get(name)
  }
}

spec fn has_moved(start: Map<Name, Slot>, now: Map<Name, Slot>, swap: Swap) -> Bool {
  every leg in swap.legs() {
    start.get(leg.gives) is some(given)
      and start.get(leg.gets) is some(received)
      and now.get(leg.gets) == Slot { ..received, carrier: given.carrier, terminal: given.terminal }
  }
}
