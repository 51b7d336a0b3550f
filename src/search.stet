// Finds cycles among the open offers. What it finds is only proposed, and `Airport.trade` decides.
//
// No offer accepts a slot in its own hour, so each slot in a cycle of two or three is in a
// different hour. In each of those hours one flight replaces another, which leaves the runway's
// count alone, and only needs room at the newcomer's terminal. So each leg can be judged by itself,
// and a cycle fits the limits exactly when all of its legs do.
import bitset { BitSet }
import ./airport { Airport }
import ./cycle { Cycle }
import ./offer { Offer }
import ./slot { hours_per_day, Kind, Name, Slot }

type HasRoom = [Bool; hours_per_day]

// An offer that isn't in a match. `has_room` says which hours have room for its flight.
type Node { name: read Name, slot: read Slot, offer: read Offer, has_room: HasRoom }

fn Node.can_move_to(self, other: Node) -> Bool {
  @offer.accepts(@slot, other.slot)
    and (@has_room[other.slot.hour] or other.slot.terminal == @slot.terminal)
    and not @offer.refused.has(other.name)
}

// Returns cycles that share no offer, and use none that's in `matched`. Each offer whose slot
// is in `starts` gets a turn, oldest first, and takes a cycle if there's one left for it.
pub fn find_cycles(
  airport: Airport,
  offers: Map<Name, Offer>,
  matched: Set<Name>,
  starts: Set<Name>,
) -> List<Cycle> {
  room = room_at_terminals(airport)
  var nodes = List<Node>()
  for name, offer in offers {
    if matched.has(name) { continue }
    slot = airport.slots[name]
    nodes.push(Node { name, slot, offer, has_room: room[(slot.terminal, slot.kind)] })
  }

  var search = Search {}, cycles = List<Cycle>()
  for start, node in nodes {
    if search.taken.has(start) or not starts.has(node.name) { continue }
    members = search.shortest_cycle(nodes, start) else continue
    for member in members { search.taken.add(member) }
    cycles.push(Cycle { slots: members.map(member => copy nodes[member].name) })
  }

  cycles
}

fn room_at_terminals(airport: Airport) -> Map<(Name, Kind), HasRoom> {
  var room = Map<(Name, Kind), HasRoom>()
  for count in airport.counts {
    :terminal(terminal, kind) = count.limit else continue
    edit has_room = room.get_or_insert((terminal, kind), [false; hours_per_day])
    has_room[count.hour] = count.used < count.allowed
  }

  room
}

// A node is known by its position. `targets` has the nodes that each one can move to. They're only
// worked out when needed, and kept as bits, so that many starts together don't take cubic time.
type Search { targets: Map<Size, BitSet> = Map(), taken: BitSet = BitSet.new() }

fn Search.targets_of(edit self, nodes: [Node], from: Size) -> edit BitSet {
  @targets.get_or_insert_by(
    from,
    () => positions_where(nodes, node => nodes[from].can_move_to(node)),
  )
}

// Prefers a cycle of two, and then the oldest offers.
fn Search.shortest_cycle(edit self, nodes: [Node], start: Size) -> List<Size>? {
  var seconds = copy @targets_of(nodes, start)
  var lasts = positions_where(nodes, node => node.can_move_to(nodes[start]))
  seconds.remove_all(@taken)
  lasts.remove_all(@taken)
  if lasts.is_empty() { return none }
  if first_shared(seconds, lasts) is some(second) { return [start, second] }

  for second in seconds.iter() {
    if first_shared(@targets_of(nodes, second), lasts) is some(third) {
      return [start, second, third]
    }
  }

  none
}

fn positions_where(nodes: [Node], test: fn(Node) -> Bool) -> BitSet {
  var positions = BitSet.new()
  for position, node in nodes {
    if test(node) { positions.add(position) }
  }

  positions
}

fn first_shared(a: BitSet, b: BitSet) -> Size? {
  if a.has_any(b) { a.iter().first_where(position => b.has(position)) } else { none }
}
