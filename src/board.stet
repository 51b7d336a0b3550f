// Looks for a match with pairs among the unmatched offers, which are known by their positions,
// oldest first.
//
// Every pair is in both cycles, so a match has one, two or three of them, and single offers fill
// the gaps between them. Trying each cycle of arrivals with each of departures would take far too
// long. So this only loops over two of the pairs, and finds the other offers in bit sets.
import bitset { BitSet }
import ./bits { first_in_all, select }
import ./graph { Graph, Reach, Route, Stops, Way }
import ./slot { Hour, hours_per_day }

part proofs/board

pub type Board {
  pub readonly arrivals: Graph,
  pub readonly departures: Graph,
  pub readonly pairs: BitSet,
  pub readonly grounds: List<Hour>,  // Each pair's ground time. It means nothing for other offers.
  singles: BitSet,

  // For each number from 0 to 23, the offers:
  arriving_by: List<BitSet>,       // whose own arrival is in that hour or earlier,
  leaving_from: List<BitSet>,      // whose own departure is in that hour or later,
  staying_at_least: List<BitSet>,  // whose own slots are that many hours apart or more,
  needing_at_most: List<BitSet>,   // and whose ground time is that many hours or less.
}
  claim @arrivals.hours.size == @grounds.size and @departures.hours.size == @grounds.size
  claim every at: Int {
    (@singles.has(at) or @pairs.has(at)) == (0 <= at < @grounds.size)
  }
  claim every at: Int { not (@singles.has(at) and @pairs.has(at)) }
  claim @arriving_by.size == hours_per_day and @leaving_from.size == hours_per_day
  claim @staying_at_least.size == hours_per_day and @needing_at_most.size == hours_per_day
  claim every level in 0..hours_per_day {
    every at in 0..@grounds.size {
      (lands, leaves) = (@arrivals.hours[at], @departures.hours[at])
      @arriving_by[level].has(at) == (lands <= level)
        and @leaving_from[level].has(at) == (leaves >= level)
        and @staying_at_least[level].has(at) == (leaves - lands >= level)
        and @needing_at_most[level].has(at) == (@grounds[at] <= level)
    }
  }

// A match, as two routes that lead from its newest pair back to it. In a cycle of two, the route's
// first and last offers are the same.
pub data Plan { pair: Size, arrivals: Route, departures: Route }

spec fn Plan.legs(self) -> Int { length(@arrivals) + length(@departures) }

pub spec fn Plan.has(self, offer: Int) -> Bool {
  offer == @pair or passes(@arrivals, offer) or passes(@departures, offer)
}

pub spec fn passes(route: Route, offer: Int) -> Bool { offer == route.first or offer == route.last }

spec fn Plan.avoids(self, taken: BitSet) -> Bool {
  not taken.has(@pair)
    and not (taken.has(@arrivals.first) or taken.has(@arrivals.last))
    and not (taken.has(@departures.first) or taken.has(@departures.last))
}

// The two plans share an offer.
pub spec fn Plan.meets(self, other: Plan) -> Bool {
  other.has(@pair)
    or other.has(@arrivals.first)
    or other.has(@arrivals.last)
    or other.has(@departures.first)
    or other.has(@departures.last)
}

// Both routes are cycles, and each pair is in both and gets its ground time.
pub spec fn Board.is_plan(self, plan: Plan) -> Bool {
  Plan { pair, arrivals, departures } = plan
  @pairs.has(pair)
    and is_cycle(@arrivals, pair, arrivals)
    and is_cycle(@departures, pair, departures)
    and @has_its_time(plan, pair)
    and @serves(plan, arrivals.first)
    and @serves(plan, arrivals.last)
    and @serves(plan, departures.first)
    and @serves(plan, departures.last)
}

pub fn Board.new(
  take arrivals: Graph,
  take departures: Graph,
  take pairs: BitSet,
  take grounds: List<Hour>,
) -> Board {
  proved require arrivals.hours.size == grounds.size and departures.hours.size == grounds.size
  proved require every at: Int {
    if pairs.has(at) { 0 <= at < grounds.size }
  }

  claim identical(result.arrivals, old arrivals) and identical(result.departures, old departures)
  claim identical(result.pairs, old pairs) and result.grounds == old grounds

  (size, lands, leaves) = (grounds.size, arrivals.hours, departures.hours)
  Board {
    singles: select(size, offer => not pairs.has(offer)),
    arriving_by: levels(size, (offer, hour) => lands[offer] <= hour),
    leaving_from: levels(size, (offer, hour) => leaves[offer] >= hour),
    staying_at_least: levels(size, (offer, hours) => leaves[offer] - lands[offer] >= hours),
    needing_at_most: levels(size, (offer, hours) => grounds[offer] <= hours),
    arrivals,
    departures,
    pairs,
    grounds,
  }
}

inline fn levels(size: Size, is_member: fn(Size, Int) -> Bool) -> List<BitSet> {
  List.filled_by(hours_per_day, level => select(size, offer => is_member(offer, level)))
}

// Takes plans whose newest pairs are among `leaders` until none is left. Those with the fewest legs
// come first, and then those of the earliest leaders.
pub fn Board.take_plans(self, leaders: [Size]) -> List<Plan> {
  proved require every pair in leaders { @pairs.has(pair) }
  claim every plan in result { @is_plan(plan) }
  claim every i, plan in result {
    every earlier in result[..i] { not plan.meets(earlier) }
  }

  claim every plan: Plan {
    if @is_plan(plan) and leaders.has(plan.pair) {
      any chosen in result { plan.meets(chosen) }
    }
  }

  var taken = BitSet.new(), plans = List<Plan>()
  for legs in 4..7 {
    invariant @are_taken(plans, taken)
    invariant every fewer in 4..legs {
      every pair in leaders { @has_no_plan(pair, fewer, taken) }
    }

    for at, pair in leaders {
      invariant @are_taken(plans, taken)
      invariant every fewer in 4..legs {
        every leader in leaders { @has_no_plan(leader, fewer, taken) }
      }

      invariant every done in leaders[..at] { @has_no_plan(done, legs, taken) }

      if taken.has(pair) { continue }
      plan = @best_plan(pair, legs, taken) else continue
      take_offers(edit taken, plan)
      plans.push(plan)
    }
  }

  prove every plan: Plan {
    if @is_plan(plan) and leaders.has(plan.pair) {
      @has_no_plan(plan.pair, plan.legs(), taken) and not plan.avoids(taken)
    }
  }

  plans
}

fn take_offers(edit taken: BitSet, plan: Plan) {
  claim every offer: Int {
    taken.has(offer) == ((old taken).has(offer) or plan.has(offer))
  }

  Plan { pair, arrivals, departures } = plan
  for offer in [pair, arrivals.first, arrivals.last, departures.first, departures.last] {
    taken.add(offer)
  }
}

// Returns the plan with the oldest offers, of those that have this newest pair and this many legs.
fn Board.best_plan(self, pair: Size, legs: Int, taken: BitSet) -> Plan? {
  proved require @pairs.has(pair) and not taken.has(pair) and 4 <= legs <= 6
  claim match result {
    some(plan) => @is_plan(plan) and plan.pair == pair and plan.avoids(taken)
    none => @has_no_plan(pair, legs, taken)
  }

  var singles = copy @singles
  singles.remove_all(taken)
  var pairs = taken.complement(pair)
  pairs.retain_all(@pairs)
  var linked = @arrivals.neighbors(pair)
  linked.retain_all(@departures.neighbors(pair))
  linked.retain_all(pairs)
  others = linked.list()

  best = older(@with_one_pair(pair, legs, singles), @with_two_pairs(pair, others, legs, singles))
  if legs == 6 { older(best, @with_three_pairs(pair, others, pairs)) } else { best }
}

spec fn Board.has_no_plan(self, pair: Int, legs: Int, taken: BitSet) -> Bool {
  every plan: Plan {
    not (@is_plan(plan) and plan.pair == pair and plan.legs() == legs and plan.avoids(taken))
  }
}

fn older(one: Plan?, other: Plan?) -> Plan? {
  claim result == one or result == other
  claim (result is none) == (one is none and other is none)

  if one is some(kept) and (other is not some(rival) or kept.ages() <= rival.ages()) {
    one
  } else {
    other
  }
}

fn Plan.ages(self) -> (Size, Size, Size, Size) {
  (@arrivals.first, @arrivals.last, @departures.first, @departures.last)
}

// How many single offers a pair's route passes through in each cycle.
data Detour { arrivals: Stops, departures: Stops }

fn Board.with_one_pair(self, pair: Size, legs: Int, singles: BitSet) -> Plan? {
  proved require @pairs.has(pair) and @singles.has_all(singles) and 4 <= legs <= 6
  claim match result {
    some(plan) => @is_candidate(plan, pair, legs, singles) and @second_pair(plan) is none
    none => every plan: Plan {
      not (@is_candidate(plan, pair, legs, singles) and @second_pair(plan) is none)
    }
  }

  var best: Plan? = none
  for arrivals in 1..3 {
    invariant match best {
      some(plan) => @is_candidate(plan, pair, legs, singles) and @second_pair(plan) is none
      none => every plan: Plan {
        not (@is_candidate(plan, pair, legs, singles)
          and @second_pair(plan) is none
          and length(plan.arrivals) <= arrivals)
      }
    }

    departures = legs - 2 - arrivals
    if departures < 1 or departures > 2 { continue }
    routes = @routes(pair, pair, Detour { arrivals, departures }, singles) else continue
    best = older(best, Plan { pair, arrivals: routes.arrivals, departures: routes.departures })
  }

  best
}

// A cycle of two pairs has room for one single offer, on the way out to the other pair or on the
// way back.
table Place | out: Stops | back: Stops {
  nowhere   | 0          | 0
  way_out   | 1          | 0
  way_back  | 0          | 1
}

data Reaches { arrivals: Reach, departures: Reach }

// Searching the single offers afresh for each of the `others` would take too long. So this first
// works out where they all lead from the pair.
fn Board.with_two_pairs(self, pair: Size, others: [Size], legs: Int, singles: BitSet) -> Plan? {
  proved require @pairs.has(pair) and @singles.has_all(singles)
  proved require every other in others { @pairs.has(other) and other < pair }
  claim @is_answer_with_two(pair, others, legs, singles, result)

  if others.is_empty() { return none }

  // The pairs take up four legs, so a single offer is only of use if there are more.
  usable = if legs > 4 { copy singles } else { BitSet.new() }
  reach = Reaches {
    arrivals: @arrivals.reach(pair, usable),
    departures: @departures.reach(pair, usable),
  }

  var best: Plan? = none
  for at, other in others {
    invariant @is_answer_with_two(pair, others[..at], legs, singles, best)

    plan = @with_other_pair(pair, other, legs, usable, reach) else continue
    best = older(best, plan)
  }

  best
}

fn Board.with_other_pair(
  self,
  pair: Size,
  other: Size,
  legs: Int,
  singles: BitSet,
  reach: Reaches,
) -> Plan? {
  proved require @pairs.has(pair)
    and @pairs.has(other)
    and other < pair
    and @singles.has_all(singles)
  proved require @are_reaches(pair, singles, reach)
  claim match result {
    some(plan) => @is_candidate(plan, pair, legs, singles) and @has_two_pairs(plan, other)
    none => every plan: Plan {
      not (@is_candidate(plan, pair, legs, singles) and @has_two_pairs(plan, other))
    }
  }

  out = @best_hours(pair, other, :out, reach)
  back = @best_hours(pair, other, :back, reach)
  prove @are_best_hours(pair, other, singles, out) and @are_best_hours(other, pair, singles, back)
  var best: Plan? = none
  for i, arrival in Place.all {
    invariant match best {
      some(plan) => @is_candidate(plan, pair, legs, singles) and @has_two_pairs(plan, other)
      none => every plan: Plan {
        not (@is_candidate(plan, pair, legs, singles)
          and @has_two_pairs(plan, other)
          and Int(place_in(plan.arrivals, other)) < i)
      }
    }

    for j, departure in Place.all {
      invariant match best {
        some(plan) => @is_candidate(plan, pair, legs, singles) and @has_two_pairs(plan, other)
        none => every plan: Plan {
          not (@is_candidate(plan, pair, legs, singles)
            and @has_two_pairs(plan, other)
            and 3 * Int(place_in(plan.arrivals, other)) + Int(place_in(plan.departures, other))
              < 3 * i + j)
        }
      }

      if 4 + arrival.out + arrival.back + departure.out + departure.back != legs { continue }

      // There may be millions of these, so only those that have a plan search the single offers.
      proof @splits_into_routes(pair, other, arrival, departure, singles)
      if not out.leave_time(arrival.out, departure.out, @grounds[pair]) { continue }
      if not back.leave_time(arrival.back, departure.back, @grounds[other]) { continue }
      best = older(best, @with_places(pair, other, arrival, departure, singles))
    }
  }

  best
}

// The earliest arrival and the latest departure that a pair could get on its way to another, with
// no stop and with one.
data BestHours { lands: [Size?; 2], leaves: [Size?; 2] }

fn Board.best_hours(self, pair: Size, other: Size, way: Way, reach: Reaches) -> BestHours {
  proved require pair < @grounds.size and other < @grounds.size
  claim every singles: BitSet {
    if @are_reaches(pair, singles, reach) {
      match way {
        :out => @are_best_hours(pair, other, singles, result)
        :back => @are_best_hours(other, pair, singles, result)
      }
    }
  }

  (from, to) = if way is :out { (pair, other) } else { (other, pair) }
  earliest = reach.arrivals.by_hour(way).find_where(reached => reached.has(other))
  latest = reach.departures.by_hour(way).find_last_where(reached => reached.has(other))
  BestHours {
    lands: [@arrivals.new_hour(from, to), earliest],
    leaves: [@departures.new_hour(from, to), latest],
  }
}

fn BestHours.leave_time(self, arrival_stops: Size, departure_stops: Size, ground: Hour) -> Bool {
  proved require arrival_stops < 2 and departure_stops < 2

  @lands[arrival_stops] is some(lands)
    and @leaves[departure_stops] is some(leaves)
    and lands + ground <= leaves
}

fn Board.with_places(
  self,
  pair: Size,
  other: Size,
  arrival: Place,
  departure: Place,
  singles: BitSet,
) -> Plan? {
  proved require @pairs.has(pair)
    and @pairs.has(other)
    and other < pair
    and @singles.has_all(singles)
  spec legs = 4 + arrival.out + arrival.back + departure.out + departure.back
  claim match result {
    some(plan) => @is_candidate(plan, pair, legs, singles) and @has_two_pairs(plan, other)
    none => every plan: Plan {
      not (@is_candidate(plan, pair, legs, singles)
        and @has_two_pairs(plan, other)
        and place_in(plan.arrivals, other) == arrival
        and place_in(plan.departures, other) == departure)
    }
  }

  way_out = Detour { arrivals: arrival.out, departures: departure.out }
  way_back = Detour { arrivals: arrival.back, departures: departure.back }
  proof @splits_into_routes(pair, other, arrival, departure, singles)
  out = try @routes(pair, other, way_out, singles)
  back = try @routes(other, pair, way_back, singles)
  Plan {
    pair,
    arrivals: Route { first: out.arrivals.first, last: back.arrivals.last },
    departures: Route { first: out.departures.first, last: back.departures.last },
  }
}

data Routes { arrivals: Route, departures: Route }

// Returns a route in each cycle from one pair to the next, such that the former gets its ground
// time. The arrivals' is the oldest that can be used, and the departures' the oldest to go with it.
fn Board.routes(self, from: Size, to: Size, detour: Detour, singles: BitSet) -> Routes? {
  proved require from < @grounds.size and to < @grounds.size
  claim match result {
    some(Routes { arrivals, departures }) =>
      @are_routes(from, to, detour, singles, arrivals, departures)
    none => every arrivals: Route, departures: Route {
      not @are_routes(from, to, detour, singles, arrivals, departures)
    }
  }

  last_departure = if detour.departures == 0 { @departures.hours[to] } else { hours_per_day - 1 }
  var latest = last_departure - @grounds[from]
  var dead_arrivals = BitSet.new(), dead_departures = BitSet.new()
  while latest >= 0 {
    invariant every arrivals: Route, departures: Route {
      if @are_routes(from, to, detour, singles, arrivals, departures) {
        @arrivals.hours[arrivals.first] <= latest
      }
    }

    arrivals = try @arrivals.route(
      from,
      to,
      detour.arrivals,
      singles,
      @arriving_by[latest],
      edit dead_arrivals,
    )
    lands = @arrivals.hours[arrivals.first]
    late_enough = @leaving_from[lands + @grounds[from]]
    if @departures.route(from, to, detour.departures, singles, late_enough, edit dead_departures)
        is some(departures) {
      return Routes { arrivals, departures }
    }

    // No other arrival in this hour or a later one would do any better.
    latest = lands - 1
  }

  none
}

fn Board.with_three_pairs(self, pair: Size, others: [Size], pairs: BitSet) -> Plan? {
  proved require @are_older_pairs(pairs, pair) and every other in others { pairs.has(other) }
  claim @is_answer_with_three(pair, others, pairs, result)

  var best: Plan? = none
  for at, second in others {
    invariant @is_answer_with_three(pair, others[..at], pairs, best)

    if not @arrivals.targets[pair].has(second) { continue }
    if @with_three_in_step(pair, second, pairs) is some(plan) { best = older(best, plan) }
    if @with_three_opposed(pair, second, pairs) is some(plan) { best = older(best, plan) }
  }

  best
}

// Each pair gets both of the next one's slots.
fn Board.with_three_in_step(self, pair: Size, second: Size, pairs: BitSet) -> Plan? {
  proved require @are_older_pairs(pairs, pair)
    and pairs.has(second)
    and @arrivals.leads(pair, second)
  claim match result {
    some(plan) => @has_three_pairs(plan, pair, second, pairs)
    none => every plan: Plan {
      not (@has_three_pairs(plan, pair, second, pairs) and plan.departures.first == second)
    }
  }

  if not @departures.targets[pair].has(second) or @stay(second, second) < @grounds[pair] {
    return none
  }

  third = try first_in_all([
    pairs,
    @arrivals.targets[second],
    @arrivals.sources[pair],
    @departures.targets[second],
    @departures.sources[pair],
    @staying_at_least[@grounds[second]],
    try @needing_at_most.get(@stay(pair, pair)),
  ])

  route = Route { first: second, last: third }
  Plan { pair, arrivals: route, departures: route }
}

// Each pair gets the next one's arrival, and the previous one's departure.
fn Board.with_three_opposed(self, pair: Size, second: Size, pairs: BitSet) -> Plan? {
  proved require @are_older_pairs(pairs, pair)
    and pairs.has(second)
    and @arrivals.leads(pair, second)
  claim match result {
    some(plan) => @has_three_pairs(plan, pair, second, pairs)
    none => every plan: Plan {
      not (@has_three_pairs(plan, pair, second, pairs) and plan.departures.last == second)
    }
  }

  if not @departures.sources[pair].has(second) { return none }
  third = try first_in_all([
    pairs,
    @arrivals.targets[second],
    @arrivals.sources[pair],
    @departures.targets[pair],
    @departures.sources[second],
    try @leaving_from.get(@arrivals.hours[second] + @grounds[pair]),
    try @arriving_by.get(@departures.hours[pair] - @grounds[second]),
    try @needing_at_most.get(@stay(pair, second)),
  ])

  Plan {
    pair,
    arrivals: Route { first: second, last: third },
    departures: Route { first: third, last: second },
  }
}

// The hours on the ground for an aircraft that gets one offer's arrival and another's departure.
fn Board.stay(self, arrival: Size, departure: Size) -> Int {
  proved require arrival < @grounds.size and departure < @grounds.size

  @departures.hours[departure] - @arrivals.hours[arrival]
}
