// Why the board's plans, which are made of positions, are just the matches that are allowed.
part of pair_search

// ## Entries

spec fn name_at(entries: [Entry], kind: Kind, at: Int) -> Name? {
  if 0 <= at < entries.size and entries[at].node(kind) is some(node) { node.name } else { none }
}

spec fn Entry.is_true(self, airport: Airport, offers: Map<Name, Offer>) -> Bool {
  (if @arrival is some(node) {
    node.describes(airport, offers) and node.slot.kind == :arrival
  })
    and (if @departure is some(node) {
      node.describes(airport, offers) and node.slot.kind == :departure
    })
    and match (@arrival, @departure) {
      (some(landing), some(takeoff)) => pair_of(offers, landing.name) is some(pair)
        and pair_of(offers, takeoff.name) == pair
        and pair.arrival == landing.name
        and pair.departure == takeoff.name
        and pair.ground == @ground
      (some(node), none) | (none, some(node)) => pair_of(offers, node.name) is none
      (none, none) => false
    }
}

// Each entry is true, and no slot is in two.
spec fn are_true(airport: Airport, offers: Map<Name, Offer>, entries: [Entry]) -> Bool {
  (every entry in entries { entry.is_true(airport, offers) })
    and are_distinct(entries)
    and entries.size <= 1 << 48
}

spec fn are_distinct(entries: [Entry]) -> Bool {
  every kind: Kind, other_kind: Kind, at: Int, other: Int {
    if name_at(entries, kind, at) is some(name) and name_at(entries, other_kind, other) == name {
      at == other and kind == other_kind
    }
  }
}

spec fn are_the_unmatched(offers: Map<Name, Offer>, matched: Set<Name>, entries: [Entry]) -> Bool {
  (every name, _ in offers {
    matched.has(name) or any at in 0..entries.size { is_at(entries, at, name) }
  }) and are_unmatched(matched, entries)
}

spec fn are_unmatched(matched: Set<Name>, entries: [Entry]) -> Bool {
  every at: Int, name: Name {
    if is_at(entries, at, name) { not matched.has(name) }
  }
}

spec fn is_at(entries: [Entry], at: Int, name: Name) -> Bool {
  name_at(entries, :arrival, at) == name or name_at(entries, :departure, at) == name
}

// The slot that an offer's entry is made for: a pair's arrival, or a single offer's own.
spec fn key_of(offers: Map<Name, Offer>, name: Name) -> Name {
  if pair_of(offers, name) is some(pair) { pair.arrival } else { name }
}

spec fn Entry.key(self) -> Name {
  if @arrival is some(node) {
    node.name
  } else if @departure is some(node) {
    node.name
  } else {
    "-"
  }
}

proof fn keys_decide(
  airport: Airport,
  offers: Map<Name, Offer>,
  matched: Set<Name>,
  entries: [Entry],
) {
  require has_whole_pairs(airport, offers) and splits_no_pair(offers, matched)
  require every entry in entries {
    entry.is_true(airport, offers) and not matched.has(entry.key())
  }

  require every i, entry in entries {
    every earlier in entries[..i] { entry.key() != earlier.key() }
  }

  require every name, _ in offers {
    matched.has(name)
      or key_of(offers, name) != name
      or any entry in entries { entry.key() == name }
  }

  claim are_distinct(entries) and are_the_unmatched(offers, matched, entries)
}

spec fn are_leaders(entries: [Entry], starts: Set<Name>, leaders: [Size]) -> Bool {
  (every pair in leaders { pair < entries.size and entries[pair].is_pair() })
    and every pair in 0..entries.size {
      every start in 0..entries.size {
        if entries[pair].is_pair()
            and entries[start].has_any(starts)
            and may_lead(entries, pair, start) {
          leaders.has(pair)
        }
      }
    }
}

// ## The board

spec fn has_leg(
  airport: Airport,
  offers: Map<Name, Offer>,
  entries: [Entry],
  kind: Kind,
  from: Int,
  to: Int,
) -> Bool {
  name_at(entries, kind, from) is some(gives)
    and name_at(entries, kind, to) is some(gets)
    and can_move(airport, offers, gives, gets)
}

proof fn nodes_decide(
  airport: Airport,
  offers: Map<Name, Offer>,
  entries: [Entry],
  kind: Kind,
  from: Int,
  to: Int,
) {
  require every entry in entries { entry.is_true(airport, offers) }
  claim has_leg(airport, offers, entries, kind, from, to)
    == (0 <= from < entries.size
      and 0 <= to < entries.size
      and entries[from].node(kind) is some(giver)
      and entries[to].node(kind) is some(next)
      and giver.can_move_to(next))
}

spec fn is_graph_of(
  airport: Airport,
  offers: Map<Name, Offer>,
  entries: [Entry],
  kind: Kind,
  graph: Graph,
) -> Bool {
  graph.hours.size == entries.size
    and (every at in 0..entries.size {
      if name_at(entries, kind, at) is some(name) {
        airport.slots.get(name)?.hour == graph.hours[at]
      }
    })
    and every from: Int, to: Int {
      graph.leads(from, to) == has_leg(airport, offers, entries, kind, from, to)
    }
}

spec fn is_board_of(
  airport: Airport,
  offers: Map<Name, Offer>,
  entries: [Entry],
  board: Board,
) -> Bool {
  is_graph_of(airport, offers, entries, :arrival, board.arrivals)
    and is_graph_of(airport, offers, entries, :departure, board.departures)
    and (every at: Int {
      board.pairs.has(at) == (0 <= at < entries.size and entries[at].is_pair())
    })
    and every at, entry in entries { board.grounds[at] == entry.ground }
}

// ## From a plan to a match

// The route goes round the cycle, from the pair.
spec fn follows(entries: [Entry], kind: Kind, pair: Int, route: Route, cycle: Cycle) -> Bool {
  name_at(entries, kind, pair) is some(own)
    and name_at(entries, kind, route.first) is some(first)
    and name_at(entries, kind, route.last) is some(last)
    and is_round(cycle, own, first, last)
}

spec fn is_round(cycle: Cycle, own: Name, first: Name, last: Name) -> Bool {
  (every name: Name {
    cycle.slots.has(name) == (name == own or name == first or name == last)
  })
    and own != first
    and own != last
    and cycle.next(own) == first
    and cycle.next(last) == own
    and (first == last or cycle.next(first) == last)
}

proof fn legs_of_round(
  airport: Airport,
  offers: Map<Name, Offer>,
  cycle: Cycle,
  own: Name,
  first: Name,
  last: Name,
) {
  require is_round(cycle, own, first, last)
  claim (every leg in cycle.legs() { can_move(airport, offers, leg.gives, leg.gets) })
    == possible.is_ring(airport, offers, own, first, last)
}

// The swap has the slots of the plan's offers, and no others.
spec fn is_made_of(entries: [Entry], plan: Plan, swap: Swap) -> Bool {
  (every name in swap.slots() {
    any at in 0..entries.size { is_at(entries, at, name) }
  })
    and (every at: Int {
      if plan.has(at) {
        any name in swap.slots() { is_at(entries, at, name) }
      }
    })
    and every at: Int, name: Name {
      if is_at(entries, at, name) { swap.has(name) == plan.has(at) }
    }
}

proof fn plan_makes_swap(
  entries: [Entry],
  board: Board,
  plan: Plan,
  arrivals: Cycle,
  departures: Cycle,
) {
  require are_distinct(entries) and board.is_plan(plan)
  require every at, entry in entries { board.pairs.has(at) == entry.is_pair() }
  require follows(entries, :arrival, plan.pair, plan.arrivals, arrivals)
  require follows(entries, :departure, plan.pair, plan.departures, departures)
  claim is_made_of(entries, plan, :paired(arrivals, departures))

  swap: Swap = :paired(arrivals, departures)
  prove every name: Name { swap.slots().has(name) == swap.has(name) }
}

proof fn plan_is_allowed(
  airport: Airport,
  offers: Map<Name, Offer>,
  entries: [Entry],
  board: Board,
  plan: Plan,
  arrivals: Cycle,
  departures: Cycle,
) {
  require has_whole_pairs(airport, offers) and are_true(airport, offers, entries)
  require is_board_of(airport, offers, entries, board) and board.is_plan(plan)
  require follows(entries, :arrival, plan.pair, plan.arrivals, arrivals)
  require follows(entries, :departure, plan.pair, plan.departures, departures)
  claim is_allowed(airport, offers, :paired(arrivals, departures))
  claim is_made_of(entries, plan, :paired(arrivals, departures))

  plan_makes_swap(entries, board, plan, arrivals, departures)
  route_decides(
    airport, offers, entries, :arrival, board.arrivals, plan.pair, plan.arrivals, arrivals,
  )
  route_decides(
    airport, offers, entries, :departure, board.departures, plan.pair, plan.departures, departures,
  )
  prove every name in Swap.paired(arrivals, departures).slots() {
    if pair_of(offers, name) is some(pair) {
      possible.has_ground_time(airport, arrivals, departures, pair)
    }
  } by {
    at = position(entries, name)
    prove is_at(entries, at, name) and plan.has(at) and entries[at].is_pair()
    pair = pair_of(offers, name) else never
    time_decides(airport, offers, entries, board, plan, arrivals, departures, at, pair)
  }

  possible.legs_decide_swap(airport, offers, :paired(arrivals, departures))
}

proof fn route_decides(
  airport: Airport,
  offers: Map<Name, Offer>,
  entries: [Entry],
  kind: Kind,
  graph: Graph,
  pair: Int,
  route: Route,
  cycle: Cycle,
) {
  require is_graph_of(airport, offers, entries, kind, graph) and are_distinct(entries)
  require follows(entries, kind, pair, route, cycle)
  claim is_cycle(graph, pair, route)
    == every leg in cycle.legs() { can_move(airport, offers, leg.gives, leg.gets) }

  own = name_at(entries, kind, pair) else never
  first = name_at(entries, kind, route.first) else never
  last = name_at(entries, kind, route.last) else never
  legs_of_round(airport, offers, cycle, own, first, last)
}

// The board and the match agree on whether a pair is in both cycles and has its ground time.
proof fn time_decides(
  airport: Airport,
  offers: Map<Name, Offer>,
  entries: [Entry],
  board: Board,
  plan: Plan,
  arrivals: Cycle,
  departures: Cycle,
  at: Int,
  pair: Pair,
) {
  require are_distinct(entries) and is_board_of(airport, offers, entries, board)
  require follows(entries, :arrival, plan.pair, plan.arrivals, arrivals)
  require follows(entries, :departure, plan.pair, plan.departures, departures)
  require name_at(entries, :arrival, at) == pair.arrival
    and name_at(entries, :departure, at) == pair.departure
    and entries[at].ground == pair.ground
  claim possible.has_ground_time(airport, arrivals, departures, pair)
    == board.has_its_time(plan, at)

  next_decides(entries, :arrival, plan.pair, plan.arrivals, arrivals, at, pair.arrival)
}

proof fn next_decides(
  entries: [Entry],
  kind: Kind,
  pair: Int,
  route: Route,
  cycle: Cycle,
  at: Int,
  name: Name,
) {
  require are_distinct(entries)
    and follows(entries, kind, pair, route, cycle)
    and name_at(entries, kind, at) == name
  claim cycle.slots.has(name) == (at == pair or passes(route, at))
  claim if cycle.slots.has(name) {
    name_at(entries, kind, after(pair, route, at)) == cycle.next(name)
  }
}

proof fn are_apart_too(entries: [Entry], matched: Set<Name>, plans: [Plan], swaps: [Swap]) {
  require are_unmatched(matched, entries)
  require swaps.size == plans.size
    and every i, swap in swaps { is_made_of(entries, plans[i], swap) }
  require every i, plan in plans {
    every earlier in plans[..i] { not plan.meets(earlier) }
  }

  claim every swap in swaps {
    every name in swap.slots() { not matched.has(name) }
  }

  claim every i, swap in swaps {
    every earlier in swaps[..i] { are_apart(swap, earlier) }
  }

  prove every i, swap in swaps {
    every j in 0..i { are_apart(swap, swaps[j]) }
  } by {
    prove not plans[i].meets(plans[j])
    prove every name in swap.slots() { swap.has(name) }
  }
}

// ## From a match to a plan

// The match is allowed, has a pair and one of `starts`, and has no offer that's in `matched`.
spec fn is_wanted(
  airport: Airport,
  offers: Map<Name, Offer>,
  matched: Set<Name>,
  starts: Set<Name>,
  swap: Swap,
) -> Bool {
  swap is :paired(_, _)
    and is_allowed(airport, offers, swap)
    and swap.slots().any(name => starts.has(name))
    and every name in swap.slots() { not matched.has(name) }
}

spec fn position(entries: [Entry], name: Name) -> Size {
  claim if entries.size <= 1 << 48 and any at in 0..entries.size { is_at(entries, at, name) } {
    is_at(entries, result, name)
  }

  at = entries.find_where(entry => entry.arrival?.name == name or entry.departure?.name == name)
  if at is some(found) and found <= 1 << 48 { found } else { 0 }
}

spec fn route_from(entries: [Entry], cycle: Cycle, name: Name) -> Route {
  Route {
    first: position(entries, cycle.next(name)),
    last: position(entries, cycle.previous(name)),
  }
}

// Each slot of the cycle has an entry, as a slot of this kind.
spec fn is_listed(entries: [Entry], kind: Kind, cycle: Cycle) -> Bool {
  every name in cycle.slots { name_at(entries, kind, position(entries, name)) == name }
}

proof fn has_route(entries: [Entry], kind: Kind, cycle: Cycle, at: Int, name: Name) {
  require is_listed(entries, kind, cycle)
    and cycle.slots.has(name)
    and name_at(entries, kind, at) == name
  claim follows(entries, kind, at, route_from(entries, cycle, name), cycle)
}

// The plan goes round both cycles from their newest pair.
spec fn is_plan_for(entries: [Entry], plan: Plan, arrivals: Cycle, departures: Cycle) -> Bool {
  plan.pair < entries.size
    and entries[plan.pair].is_pair()
    and follows(entries, :arrival, plan.pair, plan.arrivals, arrivals)
    and follows(entries, :departure, plan.pair, plan.departures, departures)
    and every at, entry in entries {
      if entry.is_pair() and plan.has(at) { at <= plan.pair }
    }
}

proof fn has_plan(
  airport: Airport,
  offers: Map<Name, Offer>,
  matched: Set<Name>,
  entries: [Entry],
  arrivals: Cycle,
  departures: Cycle,
) {
  require has_whole_pairs(airport, offers)
  require are_true(airport, offers, entries) and are_the_unmatched(offers, matched, entries)
  require is_allowed(airport, offers, :paired(arrivals, departures))
  require every name in Swap.paired(arrivals, departures).slots() { not matched.has(name) }
  claim any plan: Plan { is_plan_for(entries, plan, arrivals, departures) }

  possible.has_its_kinds(airport, offers, arrivals, departures)
  prove every name in arrivals.slots { offers.has(name) and not matched.has(name) }
  prove every name in departures.slots { offers.has(name) and not matched.has(name) }
  prove is_listed(entries, :arrival, arrivals) and is_listed(entries, :departure, departures)
  name = arrivals.slots
      .filter(each => pair_of(offers, each) is not none)
      .max_by(each => position(entries, each))
    else never
  pair = pair_of(offers, name) else never
  at = position(entries, name)
  prove name_at(entries, :arrival, at) == pair.arrival
    and name_at(entries, :departure, at) == pair.departure
  prove arrivals.slots.has(pair.arrival) and departures.slots.has(pair.departure)
  has_route(entries, :arrival, arrivals, at, pair.arrival)
  plan = Plan {
    pair: at,
    arrivals: route_from(entries, arrivals, pair.arrival),
    departures: route_from(entries, departures, pair.departure),
  }

  prove every other, entry in entries {
    if entry.is_pair() and plan.has(other) { other <= at }
  } by {
    pair_is_in_arrivals(airport, offers, entries, plan, arrivals, departures, other)
  }

  prove is_plan_for(entries, plan, arrivals, departures)
}

proof fn pair_is_in_arrivals(
  airport: Airport,
  offers: Map<Name, Offer>,
  entries: [Entry],
  plan: Plan,
  arrivals: Cycle,
  departures: Cycle,
  at: Int,
) {
  require are_true(airport, offers, entries)
    and keeps_pairs(airport, offers, :paired(arrivals, departures))
  require follows(entries, :arrival, plan.pair, plan.arrivals, arrivals)
  require follows(entries, :departure, plan.pair, plan.departures, departures)
  require 0 <= at < entries.size and entries[at].is_pair() and plan.has(at)
  claim name_at(entries, :arrival, at) is some(name)
    and arrivals.slots.has(name)
    and position(entries, name) == at
    and pair_of(offers, name) is some(pair)
    and possible.has_ground_time(airport, arrivals, departures, pair)

  landing = name_at(entries, :arrival, at) else never
  takeoff = name_at(entries, :departure, at) else never
  prove Swap.paired(arrivals, departures).slots().has(landing)
    or Swap.paired(arrivals, departures).slots().has(takeoff)
}

proof fn plan_has_leader(
  airport: Airport,
  offers: Map<Name, Offer>,
  starts: Set<Name>,
  entries: [Entry],
  leaders: [Size],
  plan: Plan,
  arrivals: Cycle,
  departures: Cycle,
) {
  require has_whole_pairs(airport, offers)
    and are_true(airport, offers, entries)
    and are_leaders(entries, starts, leaders)
  require is_allowed(airport, offers, :paired(arrivals, departures))
  require is_plan_for(entries, plan, arrivals, departures)
  require Swap.paired(arrivals, departures).slots().any(name => starts.has(name))
  claim leaders.has(plan.pair)

  possible.legs_decide_swap(airport, offers, :paired(arrivals, departures))
  if arrivals.slots.first_where(each => starts.has(each)) is some(name) {
    start_has_leader(airport, offers, starts, entries, leaders, plan, :arrival, arrivals, name)
  } else {
    name = departures.slots.first_where(each => starts.has(each)) else never
    start_has_leader(airport, offers, starts, entries, leaders, plan, :departure, departures, name)
  }
}

proof fn start_has_leader(
  airport: Airport,
  offers: Map<Name, Offer>,
  starts: Set<Name>,
  entries: [Entry],
  leaders: [Size],
  plan: Plan,
  kind: Kind,
  cycle: Cycle,
  name: Name,
) {
  spec route = if kind is :arrival { plan.arrivals } else { plan.departures }

  require every entry in entries { entry.is_true(airport, offers) }
  require are_leaders(entries, starts, leaders)
    and plan.pair < entries.size
    and entries[plan.pair].is_pair()
  require every at, entry in entries {
    if entry.is_pair() and plan.has(at) { at <= plan.pair }
  }

  require follows(entries, kind, plan.pair, route, cycle)
    and cycle.slots.has(name)
    and starts.has(name)
  require every leg in cycle.legs() { can_move(airport, offers, leg.gives, leg.gets) }

  claim leaders.has(plan.pair)

  own = name_at(entries, kind, plan.pair) else never
  first = name_at(entries, kind, route.first) else never
  last = name_at(entries, kind, route.last) else never
  legs_of_round(airport, offers, cycle, own, first, last)
  nodes_decide(airport, offers, entries, kind, plan.pair, route.first)
  nodes_decide(airport, offers, entries, kind, route.last, plan.pair)
}

proof fn has_leader(
  airport: Airport,
  offers: Map<Name, Offer>,
  matched: Set<Name>,
  starts: Set<Name>,
  entries: [Entry],
  leaders: [Size],
  swap: Swap,
) {
  require has_whole_pairs(airport, offers) and are_leaders(entries, starts, leaders)
  require are_true(airport, offers, entries) and are_the_unmatched(offers, matched, entries)
  require is_wanted(airport, offers, matched, starts, swap)
  claim swap is :paired(arrivals, departures) and any plan: Plan {
    is_plan_for(entries, plan, arrivals, departures) and leaders.has(plan.pair)
  }

  :paired(arrivals, departures) = swap else never
  has_plan(airport, offers, matched, entries, arrivals, departures)
  prove every plan: Plan {
    if is_plan_for(entries, plan, arrivals, departures) { leaders.has(plan.pair) }
  } by {
    plan_has_leader(airport, offers, starts, entries, leaders, plan, arrivals, departures)
  }
}

proof fn plan_is_on_board(
  airport: Airport,
  offers: Map<Name, Offer>,
  entries: [Entry],
  board: Board,
  plan: Plan,
  arrivals: Cycle,
  departures: Cycle,
) {
  require has_whole_pairs(airport, offers) and are_true(airport, offers, entries)
  require is_board_of(airport, offers, entries, board)
  require is_allowed(airport, offers, :paired(arrivals, departures))
  require is_plan_for(entries, plan, arrivals, departures)
  claim board.is_plan(plan) and is_made_of(entries, plan, :paired(arrivals, departures))

  possible.legs_decide_swap(airport, offers, :paired(arrivals, departures))
  route_decides(
    airport, offers, entries, :arrival, board.arrivals, plan.pair, plan.arrivals, arrivals,
  )
  route_decides(
    airport, offers, entries, :departure, board.departures, plan.pair, plan.departures, departures,
  )
  prove every at, entry in entries {
    if entry.is_pair() and plan.has(at) { board.has_its_time(plan, at) }
  } by {
    landing = name_at(entries, :arrival, at) else never
    pair = pair_of(offers, landing) else never
    pair_is_in_arrivals(airport, offers, entries, plan, arrivals, departures, at)
    time_decides(airport, offers, entries, board, plan, arrivals, departures, at, pair)
  }

  plan_makes_swap(entries, board, plan, arrivals, departures)
}

proof fn none_is_left(
  airport: Airport,
  offers: Map<Name, Offer>,
  matched: Set<Name>,
  starts: Set<Name>,
  entries: [Entry],
  leaders: [Size],
  board: Board,
  plans: [Plan],
  swaps: [Swap],
  swap: Swap,
) {
  require has_whole_pairs(airport, offers) and are_leaders(entries, starts, leaders)
  require are_true(airport, offers, entries) and are_the_unmatched(offers, matched, entries)
  require is_board_of(airport, offers, entries, board)
    and is_wanted(airport, offers, matched, starts, swap)
  require swaps.size == plans.size
    and every i, found in swaps { is_made_of(entries, plans[i], found) }
  require every plan: Plan {
    if board.is_plan(plan) and leaders.has(plan.pair) {
      any chosen in plans { plan.meets(chosen) }
    }
  }

  claim any name in swap.slots() {
    any found in swaps { found.has(name) }
  }

  :paired(arrivals, departures) = swap else never
  has_leader(airport, offers, matched, starts, entries, leaders, swap)
  prove every plan: Plan {
    if is_plan_for(entries, plan, arrivals, departures) and leaders.has(plan.pair) {
      any name in swap.slots() {
        any found in swaps { found.has(name) }
      }
    }
  } by {
    plan_is_on_board(airport, offers, entries, board, plan, arrivals, departures)
    i = plans.find_where(chosen => plan.meets(chosen)) else never
    swaps_meet(entries, plan, swap, plans[i], swaps[i])
  }
}

proof fn swaps_meet(entries: [Entry], plan: Plan, swap: Swap, other_plan: Plan, other: Swap) {
  require is_made_of(entries, plan, swap)
    and is_made_of(entries, other_plan, other)
    and plan.meets(other_plan)
  claim any name in swap.slots() { other.has(name) }
}
