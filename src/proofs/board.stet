// The parts of a plan, and the shapes that the search divides plans into.
part of board

spec fn length(route: Route) -> Int {
  if route.first == route.last { 2 } else { 3 }
}

pub spec fn is_cycle(graph: Graph, pair: Int, route: Route) -> Bool {
  graph.leads(pair, route.first)
    and (route.first == route.last or graph.leads(route.first, route.last))
    and graph.leads(route.last, pair)
}

// The pair would get its ground time with one offer's arrival and another's departure.
spec fn Board.has_time(self, pair: Int, arrival: Int, departure: Int) -> Bool {
  0 <= pair < @grounds.size
    and 0 <= arrival < @grounds.size
    and 0 <= departure < @grounds.size
    and @departures.hours[departure] - @arrivals.hours[arrival] >= @grounds[pair]
}

// The offer whose slot this one gets, in a cycle that it's in.
pub spec fn after(pair: Int, route: Route, offer: Int) -> Int {
  if offer == pair { route.first } else if offer == route.last { pair } else { route.last }
}

// The pair is in both cycles, and gets its ground time.
pub spec fn Board.has_its_time(self, plan: Plan, offer: Int) -> Bool {
  Plan { pair, arrivals, departures } = plan
  (offer == pair or (passes(arrivals, offer) and passes(departures, offer)))
    and @has_time(offer, after(pair, arrivals, offer), after(pair, departures, offer))
}

spec fn Board.serves(self, plan: Plan, offer: Int) -> Bool {
  not @pairs.has(offer) or (offer < plan.pair and @has_its_time(plan, offer))
}

// A plan with this newest pair and this many legs, whose single offers are all in `singles`.
spec fn Board.is_candidate(self, plan: Plan, pair: Int, legs: Int, singles: BitSet) -> Bool {
  Plan { arrivals, departures, .. } = plan
  @is_plan(plan)
    and plan.pair == pair
    and plan.legs() == legs
    and (@pairs.has(arrivals.first) or singles.has(arrivals.first))
    and (@pairs.has(arrivals.last) or singles.has(arrivals.last))
    and (@pairs.has(departures.first) or singles.has(departures.first))
    and (@pairs.has(departures.last) or singles.has(departures.last))
}

// The next pair in the cycle of arrivals, or none if the plan has only one.
spec fn Board.second_pair(self, plan: Plan) -> Size? {
  Route { first, last } = plan.arrivals
  if @pairs.has(first) { first } else if @pairs.has(last) { last } else { none }
}

spec fn Board.has_two_pairs(self, plan: Plan, other: Int) -> Bool {
  Route { first, last } = plan.arrivals
  passes(plan.arrivals, other) and (first == last or not (@pairs.has(first) and @pairs.has(last)))
}

spec fn place_in(route: Route, other: Int) -> Place {
  if route.first != other { :way_out } else if route.last != other { :way_back } else { :nowhere }
}

// The two halves of a cycle of two pairs.
spec fn outward(route: Route, pair: Size, other: Size) -> Route {
  Route { first: route.first, last: if route.first == other { pair } else { route.first } }
}

spec fn homeward(route: Route, pair: Size, other: Size) -> Route {
  Route { first: if route.last == other { pair } else { route.last }, last: route.last }
}

spec fn Board.are_routes(
  self,
  from: Int,
  to: Int,
  detour: Detour,
  singles: BitSet,
  arrivals: Route,
  departures: Route,
) -> Bool {
  @arrivals.is_route(from, to, detour.arrivals, singles, arrivals)
    and @departures.is_route(from, to, detour.departures, singles, departures)
    and @has_time(from, arrivals.first, departures.first)
}

// A plan of two pairs is made of routes out to the other pair, and routes back.
proof fn Board.splits_into_routes(
  self,
  pair: Size,
  other: Size,
  arrival: Place,
  departure: Place,
  singles: BitSet,
) {
  require @pairs.has(pair) and @pairs.has(other) and other < pair and @singles.has_all(singles)

  spec legs = 4 + arrival.out + arrival.back + departure.out + departure.back
  spec way_out = Detour { arrivals: arrival.out, departures: departure.out }
  spec way_back = Detour { arrivals: arrival.back, departures: departure.back }
  claim every plan: Plan {
    if @is_candidate(plan, pair, legs, singles)
        and @has_two_pairs(plan, other)
        and place_in(plan.arrivals, other) == arrival
        and place_in(plan.departures, other) == departure {
      @are_routes(
        pair,
        other,
        way_out,
        singles,
        outward(plan.arrivals, pair, other),
        outward(plan.departures, pair, other),
      )
        and @are_routes(
          other,
          pair,
          way_back,
          singles,
          homeward(plan.arrivals, pair, other),
          homeward(plan.departures, pair, other),
        )
    }
  }
}

// It's a candidate whose only other pair is among `others`, or none if there's no such plan.
spec fn Board.is_answer_with_two(
  self,
  pair: Int,
  others: [Size],
  legs: Int,
  singles: BitSet,
  answer: Plan?,
) -> Bool {
  match answer {
    some(plan) => @is_candidate(plan, pair, legs, singles)
      and any other in others { @has_two_pairs(plan, other) }
    none => every other in others {
      every plan: Plan {
        not (@is_candidate(plan, pair, legs, singles) and @has_two_pairs(plan, other))
      }
    }
  }
}

spec fn Board.are_reaches(self, pair: Int, singles: BitSet, reach: Reaches) -> Bool {
  @arrivals.is_reach(pair, singles, reach.arrivals)
    and @departures.is_reach(pair, singles, reach.departures)
}

// The best hours leave time wherever there are routes that do.
spec fn Board.are_best_hours(self, from: Size, to: Size, singles: BitSet, best: BestHours) -> Bool {
  every detour: Detour, arrivals: Route, departures: Route {
    if detour.arrivals < 2
        and detour.departures < 2
        and @are_routes(from, to, detour, singles, arrivals, departures) {
      best.leave_time(detour.arrivals, detour.departures, @grounds[from])
    }
  }
}

spec fn Board.are_older_pairs(self, pairs: BitSet, pair: Int) -> Bool {
  @pairs.has(pair) and every offer: Int {
    if pairs.has(offer) { @pairs.has(offer) and offer < pair }
  }
}

spec fn Board.has_three_pairs(self, plan: Plan, pair: Int, second: Int, pairs: BitSet) -> Bool {
  @is_plan(plan)
    and plan.pair == pair
    and plan.arrivals.first == second
    and plan.arrivals.last != second
    and pairs.has(plan.arrivals.last)
}

// It's a plan of three pairs whose second is among `others`, or none if there's no such plan.
spec fn Board.is_answer_with_three(
  self,
  pair: Int,
  others: [Size],
  pairs: BitSet,
  answer: Plan?,
) -> Bool {
  match answer {
    some(plan) => any second in others { @has_three_pairs(plan, pair, second, pairs) }
    none => every second in others {
      every plan: Plan { not @has_three_pairs(plan, pair, second, pairs) }
    }
  }
}

// The plans share no offer, and `taken` has just their offers.
spec fn Board.are_taken(self, plans: [Plan], taken: BitSet) -> Bool {
  (every plan in plans { @is_plan(plan) })
    and (every i, plan in plans {
      every earlier in plans[..i] { not plan.meets(earlier) }
    })
    and every offer: Int {
      taken.has(offer) == any plan in plans { plan.has(offer) }
    }
}
