// Finds matches with pairs among the open offers. As in search.stet, each leg is judged by itself,
// which still works for two cycles, since no terminal's limit covers both kinds of flight.
import bitset { BitSet }
import ./airport { Airport }
import ./bits { select }
import ./board { Board, Plan, Pool }
import ./cycle { Cycle }
import ./graph { Graph, Route }
import ./node { Node, room_at_terminals }
import ./offer { Offer }
import ./slot { Hour, Name }
import ./swap { Swap }

// An offer that isn't in a match. A pair has both slots, and a single offer has one.
data Entry { arrival: Node?, departure: Node?, ground: Hour = 0 }

// Takes matches in the order that NOTES.md gives, until none is left that has a slot in `starts`.
pub fn find_swaps(
  airport: Airport,
  offers: Map<Name, Offer>,
  matched: Set<Name>,
  starts: Set<Name>,
) -> List<Swap> {
  entries = unmatched_entries(airport, offers, matched)
  leaders = possible_leaders(entries, starts)
  if leaders.is_empty() { return [] }

  (arrivals, departures) =
    (entries.map(entry => entry.arrival), entries.map(entry => entry.departure))
  board = Board(Graph(arrivals), Graph(departures), entries.map(entry => entry.ground))
  var taken = BitSet.new(), swaps = List<Swap>()
  for legs in 4..7 {
    for pair in leaders {
      if taken.has(pair) { continue }
      plan = board.best_plan(pair, legs, pool_for(entries, taken, pair)) else continue
      for member in [
        pair,
        plan.arrivals.first,
        plan.arrivals.last,
        plan.departures.first,
        plan.departures.last,
      ] {
        taken.add(member)
      }

      swaps.push(
        :paired(
          cycle_of(arrivals, pair, plan.arrivals),
          cycle_of(departures, pair, plan.departures),
        )
      )
    }
  }

  swaps
}

fn unmatched_entries(
  airport: Airport,
  offers: Map<Name, Offer>,
  matched: Set<Name>,
) -> List<Entry> {
  room = room_at_terminals(airport)
  var entries = List<Entry>()
  for name, offer in offers {
    if matched.has(name) { continue }
    node = Node(airport, room, name, offer)
    match offer.pair {
      none => entries.push(match node.slot.kind {
        :arrival => Entry { arrival: node, departure: none }
        :departure => Entry { arrival: none, departure: node }
      })
      some(pair) => if name == pair.arrival {
        departure = Node(airport, room, pair.departure, offers[pair.departure])
        entries.push(Entry { arrival: node, departure, ground: pair.ground })
      }
    }
  }

  entries
}

fn Entry.is_pair(self) -> Bool { @arrival is not none and @departure is not none }

// Returns the pairs that could be the newest in a match that has a slot in `starts`. In a cycle of
// two or three, any two offers are next to each other.
fn possible_leaders(entries: [Entry], starts: Set<Name>) -> List<Size> {
  started = select(entries.size, at => {
    Entry { arrival, departure, .. } = entries[at]
    (arrival is some(node) and starts.has(node.name))
      or (departure is some(node) and starts.has(node.name))
  }).list()

  select(entries.size, at => {
    entries[at].is_pair() and started.any(start => {
      start == at
        or ((start < at or not entries[start].is_pair()) and entries[at].links(entries[start]))
    })
  }).list()
}

fn Entry.links(self, other: Entry) -> Bool {
  are_linked(@arrival, other.arrival) or are_linked(@departure, other.departure)
}

fn are_linked(one: Node?, other: Node?) -> Bool {
  one is some(a) and other is some(b) and (a.can_move_to(b) or b.can_move_to(a))
}

// A match is only looked for from its newest pair.
fn pool_for(entries: [Entry], taken: BitSet, pair: Size) -> Pool {
  Pool {
    singles: select(entries.size, at => not taken.has(at) and not entries[at].is_pair()),
    pairs: select(pair, at => not taken.has(at) and entries[at].is_pair()),
  }
}

fn cycle_of(nodes: [Node?], pair: Size, route: Route) -> Cycle {
  members: List<Size> = if route.first == route.last {
    [pair, route.first]
  } else {
    [pair, route.first, route.last]
  }

  Cycle { slots: members.map(member => copy (nodes[member] else never).name) }
}
