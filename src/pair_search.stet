// Finds matches with pairs among the open offers. As in search.stet, each leg is judged by itself,
// which still works for two cycles, since no terminal's limit covers both kinds of flight.
import ./airport { Airport }
import ./bits { select }
import ./board { after, Board, is_cycle, passes, Plan }
import ./cycle { Cycle }
import ./graph { Graph, Route }
import ./node { Node, room_at_terminals }
import ./offer { Offer, Pair }
import ./possible { can_move, has_whole_pairs, is_allowed, keeps_pairs, pair_of }
import ./slot { Hour, Kind, Name }
import ./swap { are_apart, Swap }

part proofs/pair_search

// An offer that isn't in a match. A pair has both slots, and a single offer has one.
data Entry { arrival: Node?, departure: Node?, ground: Hour = 0 }

fn Entry.node(self, kind: Kind) -> Node? {
  if kind is :arrival { @arrival } else { @departure }
}

fn Entry.is_pair(self) -> Bool { @arrival is not none and @departure is not none }

// Takes matches in the order that NOTES.md gives, until none is left that has a slot in `starts`.
pub fn find_swaps(
  airport: Airport,
  offers: Map<Name, Offer>,
  matched: Set<Name>,
  starts: Set<Name>,
) -> List<Swap> {
  proved require every name, _ in offers { airport.slots.has(name) }
  proved require has_whole_pairs(airport, offers) and splits_no_pair(offers, matched)
  claim every swap in result { is_allowed(airport, offers, swap) }

  // The matches share no offer, and use none that's in `matched`.
  claim every swap in result {
    every name in swap.slots() { not matched.has(name) }
  }

  claim every i, swap in result {
    every earlier in result[..i] { are_apart(swap, earlier) }
  }

  // No possible match with a pair and one of `starts` is left with all of its offers free.
  claim every swap: Swap {
    if swap is :paired(_, _)
        and is_allowed(airport, offers, swap)
        and swap.slots().any(name => starts.has(name)) {
      any name in swap.slots() {
        matched.has(name) or any found in result { found.has(name) }
      }
    }
  }

  entries = unmatched_entries(airport, offers, matched)
  leaders = possible_leaders(entries, starts)
  prove every swap: Swap {
    if is_wanted(airport, offers, matched, starts, swap) { not leaders.is_empty() }
  } by {
    has_leader(airport, offers, matched, starts, entries, leaders, swap)
  }

  if leaders.is_empty() { return [] }

  board = board_of(airport, offers, entries)
  plans = board.take_plans(leaders)
  swaps = plans.map(plan => swap_of(airport, offers, entries, board, plan))
  proof are_apart_too(entries, matched, plans, swaps)
  prove every swap: Swap {
    if is_wanted(airport, offers, matched, starts, swap) {
      any name in swap.slots() {
        any found in swaps { found.has(name) }
      }
    }
  } by {
    none_is_left(airport, offers, matched, starts, entries, leaders, board, plans, swaps, swap)
  }

  swaps
}

pub spec fn splits_no_pair(offers: Map<Name, Offer>, matched: Set<Name>) -> Bool {
  every _, offer in offers {
    if offer.pair is some(pair) { matched.has(pair.arrival) == matched.has(pair.departure) }
  }
}

fn unmatched_entries(
  airport: Airport,
  offers: Map<Name, Offer>,
  matched: Set<Name>,
) -> List<Entry> {
  proved require every name, _ in offers { airport.slots.has(name) }
  proved require has_whole_pairs(airport, offers) and splits_no_pair(offers, matched)
  claim are_true(airport, offers, result) and are_the_unmatched(offers, matched, result)

  room = room_at_terminals(airport)
  var entries = List<Entry>()
  for name, offer in offers {
    invariant every entry in entries {
      entry.is_true(airport, offers) and not _rest.has(entry.key()) and not matched.has(entry.key())
    }

    invariant every i, entry in entries {
      every earlier in entries[..i] { entry.key() != earlier.key() }
    }

    invariant every done, _ in offers {
      _rest.has(done)
        or matched.has(done)
        or key_of(offers, done) != done
        or any entry in entries { entry.key() == done }
    }

    if matched.has(name) { continue }
    node = Node(airport, room, name, offer)
    match offer.pair {
      none => entries.push(match node.slot.kind {
        :arrival => Entry { arrival: node, departure: none }
        :departure => Entry { arrival: none, departure: node }
      })
      some(pair) => if name == pair.arrival {
        departure = Node(airport, room, pair.departure, offers[pair.departure])
        entries.push(Entry { arrival: node, departure, ground: pair.ground })
      }
    }
  }

  proof keys_decide(airport, offers, matched, entries)
  entries
}

// Returns the pairs that could be the newest in a match that has a slot in `starts`. In a cycle of
// two or three, any two offers are next to each other.
fn possible_leaders(entries: [Entry], starts: Set<Name>) -> List<Size> {
  claim are_leaders(entries, starts, result)

  started = select(entries.size, at => entries[at].has_any(starts)).list()
  var leaders = List<Size>()
  for at, entry in entries {
    invariant every done in 0..at {
      every start in started {
        if entries[done].is_pair() and may_lead(entries, done, start) { leaders.has(done) }
      }
    }

    if entry.is_pair() and started.any(start => may_lead(entries, at, start)) { leaders.push(at) }
  }

  leaders
}

fn Entry.has_any(self, names: Set<Name>) -> Bool {
  (@arrival is some(node) and names.has(node.name))
    or (@departure is some(node) and names.has(node.name))
}

fn may_lead(entries: [Entry], pair: Size, other: Size) -> Bool {
  proved require pair < entries.size and other < entries.size

  if other == pair { return true }
  if other > pair and entries[other].is_pair() { return false }
  are_linked(entries[pair].arrival, entries[other].arrival)
    or are_linked(entries[pair].departure, entries[other].departure)
}

fn are_linked(one: Node?, other: Node?) -> Bool {
  one is some(a) and other is some(b) and (a.can_move_to(b) or b.can_move_to(a))
}

fn board_of(airport: Airport, offers: Map<Name, Offer>, entries: [Entry]) -> Board {
  proved require are_true(airport, offers, entries)
  claim is_board_of(airport, offers, entries, result)

  Board(
    graph_of(airport, offers, entries, :arrival),
    graph_of(airport, offers, entries, :departure),
    select(entries.size, at => entries[at].is_pair()),
    entries.map(entry => entry.ground),
  )
}

fn graph_of(airport: Airport, offers: Map<Name, Offer>, entries: [Entry], kind: Kind) -> Graph {
  proved require are_true(airport, offers, entries)
  claim is_graph_of(airport, offers, entries, kind, result)

  nodes = entries.map(entry => entry.node(kind))
  prove every from: Int, to: Int {
    graph.can_move(nodes, from, to) == has_leg(airport, offers, entries, kind, from, to)
  }

  Graph(nodes)
}

fn swap_of(
  airport: Airport,
  offers: Map<Name, Offer>,
  entries: [Entry],
  board: Board,
  plan: Plan,
) -> Swap {
  proved require has_whole_pairs(airport, offers) and are_true(airport, offers, entries)
  proved require is_board_of(airport, offers, entries, board) and board.is_plan(plan)
  claim is_allowed(airport, offers, result) and is_made_of(entries, plan, result)

  arrivals = cycle_of(entries, :arrival, plan.pair, plan.arrivals)
  departures = cycle_of(entries, :departure, plan.pair, plan.departures)
  proof plan_is_allowed(airport, offers, entries, board, plan, arrivals, departures)
  :paired(arrivals, departures)
}

fn cycle_of(entries: [Entry], kind: Kind, pair: Size, route: Route) -> Cycle {
  proved require name_at(entries, kind, pair) is some(a)
    and name_at(entries, kind, route.first) is some(b)
    and name_at(entries, kind, route.last) is some(c)
    and a != b
    and a != c
    and (b != c or route.first == route.last)
  claim follows(entries, kind, pair, route, result)

  (own, first) = (slot_name(entries[pair], kind), slot_name(entries[route.first], kind))
  if route.first == route.last { return Cycle { slots: [own, first] } }
  Cycle { slots: [own, first, slot_name(entries[route.last], kind)] }
}

fn slot_name(entry: Entry, kind: Kind) -> Name {
  proved require entry.node(kind) is not none

  (entry.node(kind) else never).name
}
