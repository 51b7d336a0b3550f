// Looks for a match with pairs among the unmatched offers, which are known by their positions,
// oldest first.
//
// Every pair is in both cycles, so a match has one, two or three of them, and single offers fill
// the gaps between them. Trying each cycle of arrivals with each of departures would take far too
// long. So this only loops over two of the pairs, and finds the other offers in bit sets.
import bitset { BitSet }
import ./bits { first_in_all, select }
import ./graph { Graph, Route, Stops }
import ./slot { Hour, hours_per_day }

pub type Board {
  pub readonly arrivals: Graph,
  pub readonly departures: Graph,
  pub readonly grounds: List<Hour>,  // Each pair's ground time. It means nothing for other offers.

  // For each number from 0 to 23, the offers:
  arriving_by: List<BitSet>,       // whose own arrival is in that hour or earlier,
  leaving_from: List<BitSet>,      // whose own departure is in that hour or later,
  staying_at_least: List<BitSet>,  // whose own slots are that many hours apart or more,
  needing_at_most: List<BitSet>,   // and whose ground time is that many hours or less.
}

// A match, as two routes that lead from its newest pair back to it.
pub data Plan { pair: Size, arrivals: Route, departures: Route }

// The offers that a plan may use, besides its newest pair.
pub data Pool { singles: BitSet, pairs: BitSet }

pub fn Board.new(take arrivals: Graph, take departures: Graph, take grounds: List<Hour>) -> Board {
  (size, lands, leaves) = (grounds.size, arrivals.hours, departures.hours)
  arriving_by = levels(size, (offer, hour) => lands[offer] <= hour)
  leaving_from = levels(size, (offer, hour) => leaves[offer] >= hour)
  staying_at_least = levels(size, (offer, hours) => leaves[offer] - lands[offer] >= hours)
  needing_at_most = levels(size, (offer, hours) => grounds[offer] <= hours)
  Board {
    arrivals,
    departures,
    grounds,
    arriving_by,
    leaving_from,
    staying_at_least,
    needing_at_most,
  }
}

fn levels(size: Size, is_member: fn(Size, Int) -> Bool) -> List<BitSet> {
  List.filled_by(hours_per_day, level => select(size, offer => is_member(offer, level)))
}

// Returns the plan with the oldest offers, of those that have this many legs.
pub fn Board.best_plan(self, pair: Size, legs: Int, pool: Pool) -> Plan? {
  var best = @with_one_pair(pair, legs, pool.singles)
  for other in pool.pairs.list() {
    if not @arrivals.links(pair, other) or not @departures.links(pair, other) { continue }
    best = older(best, @with_two_pairs(pair, other, legs, pool.singles))
    if legs == 6 and @arrivals.targets[pair].has(other) {
      best = older(best, @with_three_in_step(pair, other, pool.pairs))
      best = older(best, @with_three_opposed(pair, other, pool.pairs))
    }
  }

  best
}

fn older(one: Plan?, other: Plan?) -> Plan? {
  if one is some(kept) and (other is not some(rival) or kept.ages() <= rival.ages()) {
    one
  } else {
    other
  }
}

fn Plan.ages(self) -> (Size, Size, Size, Size) {
  (@arrivals.first, @arrivals.last, @departures.first, @departures.last)
}

// How many single offers a pair's route passes through in each cycle.
data Detour { arrivals: Stops, departures: Stops }

fn Board.with_one_pair(self, pair: Size, legs: Int, singles: BitSet) -> Plan? {
  var best: Plan? = none
  for arrivals in 1..3 {
    departures = legs - 2 - arrivals
    if departures < 1 or departures > 2 { continue }
    routes = @routes(pair, pair, Detour { arrivals, departures }, singles) else continue
    best = older(best, Plan { pair, arrivals: routes.0, departures: routes.1 })
  }

  best
}

// A cycle of two pairs has room for one single offer, on the way out to the other pair or on the
// way back.
table Place | out: Stops | back: Stops {
  nowhere   | 0          | 0
  way_out   | 1          | 0
  way_back  | 0          | 1
}

fn Board.with_two_pairs(self, pair: Size, other: Size, legs: Int, singles: BitSet) -> Plan? {
  var best: Plan? = none
  for arrival in Place.all {
    for departure in Place.all {
      if 4 + arrival.out + arrival.back + departure.out + departure.back != legs { continue }
      out = @routes(
        pair,
        other,
        Detour { arrivals: arrival.out, departures: departure.out },
        singles,
      ) else continue
      back = @routes(
        other,
        pair,
        Detour { arrivals: arrival.back, departures: departure.back },
        singles,
      ) else continue
      best = older(best, Plan {
        pair,
        arrivals: Route { first: out.0.first, last: back.0.last },
        departures: Route { first: out.1.first, last: back.1.last },
      })
    }
  }

  best
}

// Returns a route in each cycle from one pair to the next, such that the former gets its ground
// time. The arrivals' is the oldest that can be used, and the departures' the oldest to go with it.
fn Board.routes(self, from: Size, to: Size, detour: Detour, singles: BitSet) -> (Route, Route)? {
  last_departure = if detour.departures == 0 { @departures.hours[to] } else { hours_per_day - 1 }
  var latest = last_departure - @grounds[from]
  while latest >= 0 {
    arrivals = try @arrivals.route(from, to, detour.arrivals, singles, @arriving_by[latest])
    lands = @arrivals.hours[arrivals.first]
    late_enough = @leaving_from[lands + @grounds[from]]
    if @departures.route(from, to, detour.departures, singles, late_enough) is some(departures) {
      return (arrivals, departures)
    }

    // No other arrival in this hour or a later one would do any better.
    latest = lands - 1
  }

  none
}

// Each pair gets both of the next one's slots.
fn Board.with_three_in_step(self, pair: Size, second: Size, pairs: BitSet) -> Plan? {
  if not @departures.targets[pair].has(second) or @stay(second, second) < @grounds[pair] {
    return none
  }

  third = try first_in_all([
    pairs,
    @arrivals.targets[second],
    @arrivals.sources[pair],
    @departures.targets[second],
    @departures.sources[pair],
    @staying_at_least[@grounds[second]],
    try @needing_at_most.get(@stay(pair, pair)),
  ])

  route = Route { first: second, last: third }
  Plan { pair, arrivals: route, departures: route }
}

// Each pair gets the next one's arrival, and the previous one's departure.
fn Board.with_three_opposed(self, pair: Size, second: Size, pairs: BitSet) -> Plan? {
  if not @departures.sources[pair].has(second) { return none }
  third = try first_in_all([
    pairs,
    @arrivals.targets[second],
    @arrivals.sources[pair],
    @departures.targets[pair],
    @departures.sources[second],
    try @leaving_from.get(@arrivals.hours[second] + @grounds[pair]),
    try @arriving_by.get(@departures.hours[pair] - @grounds[second]),
    try @needing_at_most.get(@stay(pair, second)),
  ])

  Plan {
    pair,
    arrivals: Route { first: second, last: third },
    departures: Route { first: third, last: second },
  }
}

// The hours on the ground for an aircraft that gets one offer's arrival and another's departure.
fn Board.stay(self, arrival: Size, departure: Size) -> Int {
  @departures.hours[departure] - @arrivals.hours[arrival]
}
