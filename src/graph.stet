// Which offers' flights can move to which others' slots, among the slots of one kind.
//
// An offer is known by its position, oldest first. One that has no slot of this kind has no legs.
import bitset { BitSet }
import ./bits { first_in_all, select }
import ./node { Node }
import ./slot { Hour, hours_per_day, Name, Slot }

pub type Graph {
  pub readonly hours: List<Hour>,      // Of each offer's own slot, or 0 if it has none.
  pub readonly targets: List<BitSet>,  // For each offer, those whose slots it can move to.
  pub readonly sources: List<BitSet>,  // And those that can move to its slot.
}

// A chain of legs from one offer to another. The former gets the slot of `first`, and `last` gets
// the latter's.
pub data Route { first: Size, last: Size }

// How many single offers a route passes through.
pub type Stops = Int where 0 <= it <= 2

// Trying every two nodes in turn would take too long when there are thousands, so this works on
// groups of them.
pub fn Graph.new(nodes: [Node?]) -> Graph {
  groups = Groups(nodes)
  Graph {
    hours: nodes.map(node => node?.slot.hour else 0),
    targets: nodes.map(node => if node is some(from) {
      groups.targets(from)
    } else {
      BitSet.new()
    }),
    sources: nodes.map(node => if node is some(to) { groups.sources(to) } else { BitSet.new() }),
  }
}

// Returns whether either offer can move to the other's slot, as any two in a cycle have to.
pub fn Graph.links(self, one: Size, other: Size) -> Bool {
  @targets[one].has(other) or @sources[one].has(other)
}

// Returns the route whose first offer is the oldest in `firsts`, and then whose last is oldest.
pub fn Graph.route(
  self,
  from: Size,
  to: Size,
  stops: Stops,
  singles: BitSet,
  firsts: BitSet,
) -> Route? {
  targets = @targets[from]
  if stops == 0 {
    return if targets.has(to) and firsts.has(to) { Route { first: to, last: from } } else { none }
  }

  if stops == 1 {
    stop = try first_in_all([singles, targets, @sources[to], firsts])
    return Route { first: stop, last: stop }
  }

  var candidates = copy singles
  candidates.retain_all(targets)
  candidates.retain_all(firsts)
  for first in candidates.list() {
    last = first_in_all([singles, @targets[first], @sources[to]]) else continue
    return Route { first, last }
  }

  none
}

type Groups {
  in_hour: List<BitSet>,
  wanting: List<BitSet>,    // For each hour, the offers that would take it.
  with_room: List<BitSet>,  // And those whose terminals have room in it.
  by_terminal: Map<Name, BitSet> = Map(),
  by_carrier: Map<Name, BitSet> = Map(),
  by_refused_slot: Map<Name, BitSet> = Map(),
  positions: Map<Name, Size> = Map(),
}

fn by_hour(nodes: [Node?], is_member: fn(Node, Hour) -> Bool) -> List<BitSet> {
  List.filled_by(hours_per_day, hour => {
    select(nodes.size, position => nodes[position] is some(node) and is_member(node, hour))
  })
}

fn wants_hour(node: Node, hour: Hour) -> Bool {
  node.offer.window.first <= hour <= node.offer.window.last and hour != node.slot.hour
}

fn Groups.new(nodes: [Node?]) -> Groups {
  var groups = Groups {
    in_hour: by_hour(nodes, (node, hour) => node.slot.hour == hour),
    wanting: by_hour(nodes, (node, hour) => wants_hour(node, hour)),
    with_room: by_hour(nodes, (node, hour) => node.has_room[hour]),
  }

  for position, entry in nodes {
    node = entry else continue
    join(edit groups.by_terminal, node.slot.terminal, position)
    join(edit groups.by_carrier, node.slot.carrier, position)
    for name in node.offer.refused { join(edit groups.by_refused_slot, name, position) }
    groups.positions[node.name] = position
  }

  groups
}

fn join(edit groups: Map<Name, BitSet>, name: Name, position: Size) {
  groups.get_or_insert(name, BitSet.new()).add(position)
}

fn Groups.targets(self, from: Node) -> BitSet {
  var wanted = BitSet.new(), with_room = BitSet.new()
  for hour in 0..hours_per_day {
    if not wants_hour(from, hour) { continue }
    wanted.add_all(@in_hour[hour])
    if from.has_room[hour] { with_room.add_all(@in_hour[hour]) }
  }

  var targets = @narrow(wanted, with_room, from.slot)
  for name in from.offer.refused {
    if @positions.get(name) is some(position) { targets.remove(position) }
  }

  targets
}

fn Groups.sources(self, to: Node) -> BitSet {
  var sources = @narrow(@wanting[to.slot.hour], @with_room[to.slot.hour], to.slot)
  if @by_refused_slot.get(to.name) is some(refusers) { sources.remove_all(refusers) }
  sources
}

// A leg is between two carriers, and only needs room if it's between two terminals.
fn Groups.narrow(self, others: BitSet, with_room: BitSet, slot: Slot) -> BitSet {
  var kept = copy with_room
  if @by_terminal.get(slot.terminal) is some(same) { kept.add_all(same) }
  kept.retain_all(others)
  if @by_carrier.get(slot.carrier) is some(own) { kept.remove_all(own) }
  kept
}
