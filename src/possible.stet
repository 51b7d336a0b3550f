// Says which matches the exchange may propose. These are terms for claims, and nothing here runs.
import ./airport { Airport }
import ./cycle { Cycle }
import ./offer { Offer, Pair }
import ./slot { Name }
import ./swap { Swap }

pub spec fn is_allowed(airport: Airport, offers: Map<Name, Offer>, swap: Swap) -> Bool {
  suits_everyone(airport, offers, swap)
    and keeps_pairs(airport, offers, swap)
    and airport.has_room_for(swap)
}

// A cycle by itself has no pair. Two have at least one, and each has a leg in both cycles and gets
// its ground time.
pub spec fn keeps_pairs(airport: Airport, offers: Map<Name, Offer>, swap: Swap) -> Bool {
  match swap {
    :single(cycle) => every name in cycle.slots { pair_of(offers, name) is none }
    :paired(arrivals, departures) => (any name in arrivals.slots {
      pair_of(offers, name) is not none
    })
      and every name in swap.slots() {
        if pair_of(offers, name) is some(pair) {
          has_ground_time(airport, arrivals, departures, pair)
        }
      }
  }
}

pub spec fn pair_of(offers: Map<Name, Offer>, name: Name) -> Pair? { (try offers.get(name)).pair }

pub spec fn has_ground_time(
  airport: Airport,
  arrivals: Cycle,
  departures: Cycle,
  pair: Pair,
) -> Bool {
  new_hour(airport, arrivals, pair.arrival) is some(lands)
    and new_hour(airport, departures, pair.departure) is some(leaves)
    and leaves - lands >= pair.ground
}

// The hour that the cycle moves the slot's flight to, or none if it isn't in the cycle.
spec fn new_hour(airport: Airport, cycle: Cycle, name: Name) -> Int? {
  if not cycle.slots.has(name) { return none }
  (try airport.slots.get(cycle.next(name))).hour
}

// The cycle would be allowed, if all of its offers were single.
pub spec fn is_possible(airport: Airport, offers: Map<Name, Offer>, cycle: Cycle) -> Bool {
  suits_everyone(airport, offers, :single(cycle)) and airport.has_room_for(:single(cycle))
}

// Each pair is one carrier's arrival and departure, which are both on offer as that pair.
pub spec fn has_whole_pairs(airport: Airport, offers: Map<Name, Offer>) -> Bool {
  every name, offer in offers {
    if offer.pair is some(pair) { pair.has(name) and is_posted(airport, offers, pair) }
  }
}

spec fn is_posted(airport: Airport, offers: Map<Name, Offer>, pair: Pair) -> Bool {
  offers.get(pair.arrival) is some(landing)
    and offers.get(pair.departure) is some(takeoff)
    and landing.pair == pair
    and takeoff.pair == pair
    and airport.slots.get(pair.arrival) is some(arrival)
    and airport.slots.get(pair.departure) is some(departure)
    and arrival.kind == :arrival
    and departure.kind == :departure
    and arrival.carrier == departure.carrier
}

// Each slot of the swap is on offer, and the next is one that its offer asks for and hasn't
// refused.
pub spec fn suits_everyone(airport: Airport, offers: Map<Name, Offer>, swap: Swap) -> Bool {
  every leg in swap.legs() { wants(airport, offers, leg.gives, leg.gets) }
}

// This doesn't call `Offer.accepts`, so that a slip there can't change the claims along with it.
pub spec fn wants(airport: Airport, offers: Map<Name, Offer>, gives: Name, gets: Name) -> Bool {
  offers.get(gives) is some(offer)
    and airport.slots.get(gives) is some(given)
    and airport.slots.get(gets) is some(received)
    and offer.window.first <= received.hour <= offer.window.last
    and received.kind == given.kind
    and received.hour != given.hour
    and received.carrier != given.carrier
    and not offer.refused.has(gets)
}

pub spec fn can_move(airport: Airport, offers: Map<Name, Offer>, gives: Name, gets: Name) -> Bool {
  wants(airport, offers, gives, gets) and airport.has_room_for_leg(gives, gets)
}

// This is why the search can judge each leg by itself.
pub proof fn legs_decide(airport: Airport, offers: Map<Name, Offer>, cycle: Cycle) {
  claim is_possible(airport, offers, cycle)
    == every leg in cycle.legs() { can_move(airport, offers, leg.gives, leg.gets) }

  if suits_everyone(airport, offers, :single(cycle)) { airport.legs_decide_room(cycle) }
}

// A possible cycle that goes from `a` to `b` to `c`. For a cycle of two, `b` and `c` are the same.
pub spec fn is_ring(airport: Airport, offers: Map<Name, Offer>, a: Name, b: Name, c: Name) -> Bool {
  can_move(airport, offers, a, b)
    and (b == c or can_move(airport, offers, b, c))
    and can_move(airport, offers, c, a)
}

// A possible cycle is a ring, starting from any of its slots.
pub proof fn has_rings(airport: Airport, offers: Map<Name, Offer>, cycle: Cycle) {
  require is_possible(airport, offers, cycle)
  claim match cycle.slots {
    [a, b] => is_ring(airport, offers, a, b, b) and is_ring(airport, offers, b, a, a)
    [a, b, c] => is_ring(airport, offers, a, b, c)
      and is_ring(airport, offers, b, c, a)
      and is_ring(airport, offers, c, a, b)
    else => false
  }

  legs_decide(airport, offers, cycle)
}

// Each leg of a whole swap can be judged by itself too.
pub proof fn legs_decide_swap(airport: Airport, offers: Map<Name, Offer>, swap: Swap) {
  require has_whole_pairs(airport, offers) and keeps_pairs(airport, offers, swap)
  claim is_allowed(airport, offers, swap)
    == every leg in swap.legs() { can_move(airport, offers, leg.gives, leg.gets) }

  match swap {
    :single(cycle) => legs_decide(airport, offers, cycle)
    :paired(arrivals, departures) => {
      legs_decide(airport, offers, arrivals)
      legs_decide(airport, offers, departures)
      if suits_everyone(airport, offers, swap) {
        has_its_kinds(airport, offers, arrivals, departures)
        airport.cycles_decide_room(arrivals, departures)
      }
    }
  }
}

// A pair in both cycles makes the first one of arrivals, and the second one of departures.
pub proof fn has_its_kinds(
  airport: Airport,
  offers: Map<Name, Offer>,
  arrivals: Cycle,
  departures: Cycle,
) {
  require has_whole_pairs(airport, offers)
  require keeps_pairs(airport, offers, :paired(arrivals, departures))
  require suits_everyone(airport, offers, :paired(arrivals, departures))
  claim every name in arrivals.slots { airport.slots.get(name)?.kind == :arrival }
  claim every name in departures.slots { airport.slots.get(name)?.kind == :departure }

  name = arrivals.slots.first_where(each => pair_of(offers, each) is not none) else never
  pair = pair_of(offers, name) else never
  prove arrivals.slots.has(pair.arrival) and departures.slots.has(pair.departure)
  has_one_kind(airport, offers, arrivals)
  has_one_kind(airport, offers, departures)
}

pub proof fn has_one_kind(airport: Airport, offers: Map<Name, Offer>, cycle: Cycle) {
  require suits_everyone(airport, offers, :single(cycle))
  claim every name in cycle.slots {
    airport.slots.has(name)
      and airport.slots.get(name)?.kind == airport.slots.get(cycle.slots[0])?.kind
  }
}

// Whether a swap keeps its pairs only depends on its own slots' hours and pairs.
pub proof fn still_keeps_pairs(
  before: Airport,
  offers_before: Map<Name, Offer>,
  after: Airport,
  offers_after: Map<Name, Offer>,
  swap: Swap,
) {
  require keeps_pairs(before, offers_before, swap)
  require every name in swap.slots() {
    pair_of(offers_after, name) == pair_of(offers_before, name)
      and after.slots.get(name)?.hour == before.slots.get(name)?.hour
  }

  claim keeps_pairs(after, offers_after, swap)

  swap.legs_have_its_slots()
  if swap is :paired(arrivals, departures) {
    prove every name: Name {
      new_hour(after, arrivals, name) == new_hour(before, arrivals, name)
    }

    prove every name: Name {
      new_hour(after, departures, name) == new_hour(before, departures, name)
    }
  }
}
