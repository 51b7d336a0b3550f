// Which offers' flights can move to which others' slots, among the slots of one kind.
//
// An offer is known by its position, oldest first. One that has no slot of this kind has no legs.
import bitset { BitSet }
import ./bits { first_in_all, select }
import ./node { Node }
import ./slot { Hour, hours_per_day, Name, Slot }

part proofs/graph

pub type Graph {
  pub readonly hours: List<Hour>,      // Of each offer's own slot, or 0 if it has none.
  pub readonly targets: List<BitSet>,  // For each offer, those whose slots it can move to.
  pub readonly sources: List<BitSet>,  // And those that can move to its slot.
}
  claim @targets.size == @hours.size and @sources.size == @hours.size
  claim every from: Int, to: Int {
    (0 <= from < @targets.size and @targets[from].has(to))
      == (0 <= to < @sources.size and @sources[to].has(from))
  }

  claim every at, own in @targets { not own.has(at) }

pub spec fn Graph.leads(self, from: Int, to: Int) -> Bool {
  0 <= from < @targets.size and @targets[from].has(to)
}

// The graph has the nodes' hours, and exactly the legs that they allow.
pub spec fn Graph.describes(self, nodes: [Node?]) -> Bool {
  @hours.size == nodes.size
    and (every at, entry in nodes {
      if entry is some(node) { @hours[at] == node.slot.hour }
    })
    and every from: Int, to: Int { @leads(from, to) == can_move(nodes, from, to) }
}

pub spec fn can_move(nodes: [Node?], from: Int, to: Int) -> Bool {
  node_at(nodes, from) is some(giver)
    and node_at(nodes, to) is some(next)
    and giver.can_move_to(next)
}

pub spec fn node_at(nodes: [Node?], at: Int) -> Node? {
  if 0 <= at < nodes.size { nodes[at] } else { none }
}

pub spec fn are_of_one_kind(nodes: [Node?]) -> Bool {
  every one in nodes {
    every other in nodes {
      if one is some(a) and other is some(b) { a.slot.kind == b.slot.kind }
    }
  }
}

pub spec fn are_distinct(nodes: [Node?]) -> Bool {
  every i, one in nodes {
    every j, other in nodes {
      if one is some(a) and other is some(b) and a.name == b.name { i == j }
    }
  }
}

// A chain of legs from one offer to another. The former gets the slot of `first`, and `last` gets
// the latter's.
pub data Route { first: Size, last: Size }

// How many single offers a route passes through.
pub type Stops = Int where 0 <= it <= 2

// Trying every two nodes in turn would take too long when there are thousands, so this works on
// groups of them.
pub fn Graph.new(nodes: [Node?]) -> Graph {
  proved require are_distinct(nodes) and are_of_one_kind(nodes)
  claim result.describes(nodes)

  groups = Groups(nodes)
  Graph {
    hours: nodes.map(node => node?.slot.hour else 0),
    targets: nodes.map(node => if node is some(from) {
      groups.targets(nodes, from)
    } else {
      BitSet.new()
    }),
    sources: nodes.map(node => if node is some(to) {
      groups.sources(nodes, to)
    } else {
      BitSet.new()
    }),
  }
}

// Returns the offers that have a leg to or from this one, as all in a cycle with it have to.
pub fn Graph.neighbors(self, one: Size) -> BitSet {
  proved require one < @hours.size
  claim every other: Int {
    result.has(other) == (@leads(one, other) or @leads(other, one))
  }

  var neighbors = copy @targets[one]
  neighbors.add_all(@sources[one])
  neighbors
}

// Returns the hour that a leg moves its flight to, or none if there's no such leg.
pub fn Graph.new_hour(self, from: Size, to: Size) -> Size? {
  proved require from < @hours.size and to < @hours.size

  if @targets[from].has(to) { @hours[to] } else { none }
}

pub spec fn Graph.is_route(
  self,
  from: Int,
  to: Int,
  stops: Int,
  singles: BitSet,
  route: Route,
) -> Bool {
  Route { first, last } = route
  if stops == 0 { return first == to and last == from and @leads(from, to) }
  singles.has(first)
    and singles.has(last)
    and @leads(from, first)
    and (if stops == 1 { first == last } else { @leads(first, last) })
    and @leads(last, to)
}

// Returns the route whose first offer is the oldest in `firsts`, and then whose last is oldest.
// `dead_ends` keeps the offers that begin no route, so that a call with other `firsts` skips them.
pub fn Graph.route(
  self,
  from: Size,
  to: Size,
  stops: Stops,
  singles: BitSet,
  firsts: BitSet,
  edit dead_ends: BitSet,
) -> Route? {
  proved require from < @hours.size and to < @hours.size
  proved require @are_dead_ends(from, to, stops, singles, dead_ends)
  claim @are_dead_ends(from, to, stops, singles, dead_ends)
  claim match result {
    some(route) => @is_route(from, to, stops, singles, route) and firsts.has(route.first)
    none => every route: Route {
      not (@is_route(from, to, stops, singles, route) and firsts.has(route.first))
    }
  }

  targets = @targets[from]
  if stops == 0 {
    return if targets.has(to) and firsts.has(to) { Route { first: to, last: from } } else { none }
  }

  if stops == 1 {
    stop = try first_in_all([singles, targets, @sources[to], firsts])
    return Route { first: stop, last: stop }
  }

  var candidates = copy singles
  candidates.retain_all(targets)
  candidates.retain_all(firsts)
  candidates.remove_all(dead_ends)
  for first in candidates.list() {
    if first_in_all([singles, @targets[first], @sources[to]]) is some(last) {
      return Route { first, last }
    }

    dead_ends.add(first)
  }

  none
}

pub spec fn Graph.are_dead_ends(
  self,
  from: Int,
  to: Int,
  stops: Int,
  singles: BitSet,
  offers: BitSet,
) -> Bool {
  every route: Route {
    not (@is_route(from, to, stops, singles, route) and offers.has(route.first))
  }
}

// For each hour, the offers that one offer has a route out to, or back from, whose only stop is in
// that hour.
pub data Reach { out: List<BitSet>, back: List<BitSet> }

pub type Way = out | back

pub fn Reach.by_hour(self, way: Way) -> [BitSet] {
  if way is :out { @out } else { @back }
}

// The reach has every route from or to the offer whose one stop is in `singles`.
pub spec fn Graph.is_reach(self, offer: Int, singles: BitSet, reach: Reach) -> Bool {
  reach.out.size == hours_per_day
    and reach.back.size == hours_per_day
    and (every stop: Int, other: Int {
      if singles.has(stop) and @leads(offer, stop) and @leads(stop, other) {
        reach.out[@hours[stop]].has(other)
      }
    })
    and every stop: Int, other: Int {
      if singles.has(stop) and @leads(other, stop) and @leads(stop, offer) {
        reach.back[@hours[stop]].has(other)
      }
    }
}

pub fn Graph.reach(self, offer: Size, singles: BitSet) -> Reach {
  proved require offer < @hours.size
  claim @is_reach(offer, singles, result)

  Reach {
    out: @two_legs_away(@targets, offer, singles),
    back: @two_legs_away(@sources, offer, singles),
  }
}

fn Graph.two_legs_away(self, legs: [BitSet], offer: Size, singles: BitSet) -> List<BitSet> {
  proved require offer < legs.size and legs.size == @hours.size
  proved require every stop: Int {
    if legs[offer].has(stop) { 0 <= stop < legs.size }
  }

  claim result.size == hours_per_day and every stop: Int, other: Int {
    if singles.has(stop) and legs[offer].has(stop) and legs[stop].has(other) {
      result[@hours[stop]].has(other)
    }
  }

  var adjacent = copy singles, by_hour = List.filled(hours_per_day, BitSet.new())
  adjacent.retain_all(legs[offer])
  listed = adjacent.list()
  for at, stop in listed {
    invariant by_hour.size == hours_per_day and every done in listed[..at] {
      every other: Int {
        if legs[done].has(other) { by_hour[@hours[done]].has(other) }
      }
    }

    by_hour[@hours[stop]].add_all(legs[stop])
  }

  by_hour
}

// Sets of nodes, by their positions. Unlike the `Sieve` in search.stet, these give just the real
// legs, since the board combines whole sets of them and never looks at a node again.
type Groups {
  in_hour: List<BitSet>,
  wanting: List<BitSet>,    // For each hour, the offers that would take it.
  with_room: List<BitSet>,  // And those whose terminals have room in it.
  by_terminal: Map<Name, BitSet> = Map(),
  by_carrier: Map<Name, BitSet> = Map(),
  by_refused_slot: Map<Name, BitSet> = Map(),
  positions: Map<Name, Size> = Map(),
}

fn by_hour(nodes: [Node?], is_member: fn(Node, Hour) -> Bool) -> List<BitSet> {
  claim result.size == hours_per_day and every hour: Hour, at: Int {
    result[hour].has(at) == (node_at(nodes, at) is some(node) and is_member(node, hour))
  }

  List.filled_by(hours_per_day, hour => {
    select(nodes.size, position => nodes[position] is some(node) and is_member(node, hour))
  })
}

fn wants_hour(node: Node, hour: Hour) -> Bool {
  node.offer.window.first <= hour <= node.offer.window.last and hour != node.slot.hour
}

fn Groups.new(nodes: [Node?]) -> Groups {
  proved require are_distinct(nodes)
  claim result.has_hours(nodes) and result.has_names(nodes, nodes.size)

  var groups = Groups {
    in_hour: by_hour(nodes, (node, hour) => node.slot.hour == hour),
    wanting: by_hour(nodes, (node, hour) => wants_hour(node, hour)),
    with_room: by_hour(nodes, (node, hour) => node.has_room[hour]),
  }

  for position, entry in nodes {
    invariant groups.has_names(nodes, position) and groups.has_hours(nodes)

    node = entry else continue
    join(edit groups.by_terminal, node.slot.terminal, position)
    join(edit groups.by_carrier, node.slot.carrier, position)
    join_all(edit groups.by_refused_slot, node.offer.refused, position)
    groups.positions[node.name] = position
  }

  groups
}

fn join(edit groups: Map<Name, BitSet>, name: Name, position: Size) {
  claim every key: Name, at: Int {
    is_in(groups, key, at) == (is_in(old groups, key, at) or (key == name and at == position))
  }

  groups.get_or_insert(name, BitSet.new()).add(position)
}

fn join_all(edit groups: Map<Name, BitSet>, names: Set<Name>, position: Size) {
  claim every key: Name, at: Int {
    is_in(groups, key, at) == (is_in(old groups, key, at) or (names.has(key) and at == position))
  }

  for name in names {
    invariant every key: Name, at: Int {
      is_in(groups, key, at)
        == (is_in(old groups, key, at)
          or (names.has(key) and not _rest.has(key) and at == position))
    }

    join(edit groups, name, position)
  }
}

fn Groups.targets(self, nodes: [Node?], from: Node) -> BitSet {
  proved require @has_hours(nodes) and @has_names(nodes, nodes.size)
  proved require every entry in nodes {
    if entry is some(node) { node.slot.kind == from.slot.kind }
  }

  claim every at: Int {
    result.has(at) == (node_at(nodes, at) is some(to) and from.can_move_to(to))
  }

  var wanted = BitSet.new(), with_room = BitSet.new()
  for hour in 0..hours_per_day {
    invariant every at: Int {
      wanted.has(at)
        == (node_at(nodes, at) is some(to)
          and to.slot.hour < hour
          and wants_hour(from, to.slot.hour))
    }

    invariant every at: Int {
      with_room.has(at)
        == (wanted.has(at) and node_at(nodes, at) is some(to) and from.has_room[to.slot.hour])
    }

    if not wants_hour(from, hour) { continue }
    wanted.add_all(@in_hour[hour])
    if from.has_room[hour] { with_room.add_all(@in_hour[hour]) }
  }

  var targets = @narrow(wanted, with_room, from.slot)
  spec unrefused = targets
  for name in from.offer.refused {
    invariant every at: Int {
      targets.has(at)
        == (unrefused.has(at)
          and node_at(nodes, at) is some(to)
          and (_rest.has(to.name) or not from.offer.refused.has(to.name)))
    }

    if @positions.get(name) is some(position) { targets.remove(position) }
  }

  targets
}

fn Groups.sources(self, nodes: [Node?], to: Node) -> BitSet {
  proved require @has_hours(nodes) and @has_names(nodes, nodes.size)
  proved require every entry in nodes {
    if entry is some(node) { node.slot.kind == to.slot.kind }
  }

  claim every at: Int {
    result.has(at) == (node_at(nodes, at) is some(from) and from.can_move_to(to))
  }

  var sources = @narrow(@wanting[to.slot.hour], @with_room[to.slot.hour], to.slot)
  if @by_refused_slot.get(to.name) is some(refusers) { sources.remove_all(refusers) }
  sources
}

// A leg is between two carriers, and only needs room if it's between two terminals.
fn Groups.narrow(self, others: BitSet, with_room: BitSet, slot: Slot) -> BitSet {
  claim every at: Int {
    result.has(at)
      == (others.has(at)
        and (with_room.has(at) or is_in(@by_terminal, slot.terminal, at))
        and not is_in(@by_carrier, slot.carrier, at))
  }

  var kept = copy with_room
  if @by_terminal.get(slot.terminal) is some(same) { kept.add_all(same) }
  kept.retain_all(others)
  if @by_carrier.get(slot.carrier) is some(own) { kept.remove_all(own) }
  kept
}
