// Finds cycles among the open offers. What it finds is only proposed, and `Airport.trade` decides.
//
// No offer accepts a slot in its own hour, so each slot in a cycle of two or three is in a
// different hour. In each of those hours one flight replaces another, which leaves the runway's
// count alone, and only needs room at the newcomer's terminal. So each leg can be judged by itself,
// and a cycle fits the limits exactly when all of its legs do.
import bitset { BitSet }
import ./airport { Airport }
import ./cycle { Cycle }
import ./node { Node, room_at_terminals }
import ./offer { Offer }
import ./possible { can_move, is_possible, is_ring }
import ./slot { hours_per_day, Name }
import ./swap { are_apart }

part proofs/search

// Each offer whose slot is in `starts` gets a turn, oldest first, and takes a cycle if there's one
// left for it. The `unavailable` slots are left out: those that are in a match, or in a pair.
pub fn find_cycles(
  airport: Airport,
  offers: Map<Name, Offer>,
  unavailable: Set<Name>,
  starts: Set<Name>,
) -> List<Cycle> {
  proved require every name, _ in offers { airport.slots.has(name) }
  claim every cycle in result { is_possible(airport, offers, cycle) }

  // The cycles share no offer, and use none that's in `unavailable`.
  claim every cycle in result {
    every name in cycle.slots { not unavailable.has(name) }
  }

  claim every i, cycle in result {
    every earlier in result[..i] { are_apart(:single(cycle), :single(earlier)) }
  }

  // No possible cycle through one of `starts` is left with all of its offers free.
  claim every cycle: Cycle {
    if is_possible(airport, offers, cycle) and cycle.slots.any(name => starts.has(name)) {
      any name in cycle.slots { is_used(unavailable, result, name) }
    }
  }

  nodes = available_nodes(airport, offers, unavailable)
  var search = Search(nodes), cycles = List<Cycle>()
  for start, node in nodes {
    invariant every cycle in cycles {
      every position, other in nodes {
        search.taken.has(position) or not cycle.slots.has(other.name)
      }
    }

    invariant every i, cycle in cycles {
      every earlier in cycles[..i] { are_apart(:single(cycle), :single(earlier)) }
    }

    invariant every position, other in nodes {
      if search.taken.has(position) { is_used(unavailable, cycles, other.name) }
    }

    invariant every done in 0..start {
      if starts.has(nodes[done].name) {
        search.taken.has(done) or has_no_cycle(nodes, search.taken, done)
      }
    }

    if search.taken.has(start) or not starts.has(node.name) { continue }
    members = search.shortest_cycle(nodes, start) else continue
    cycle = Cycle { slots: members.map(member => copy nodes[member].name) }
    prove every position, other in nodes {
      members.has(position) or not cycle.slots.has(other.name)
    }

    prove every leg in cycle.legs() { can_move(airport, offers, leg.gives, leg.gets) }
    proof possible.legs_decide(airport, offers, cycle)
    search.take_all(members)
    cycles.push(cycle)
  }

  prove every a: Name, b: Name, c: Name {
    if starts.has(a) and is_ring(airport, offers, a, b, c) {
      is_used(unavailable, cycles, a)
        or is_used(unavailable, cycles, b)
        or is_used(unavailable, cycles, c)
    }
  }

  prove every cycle: Cycle {
    if is_possible(airport, offers, cycle) and cycle.slots.any(name => starts.has(name)) {
      any name in cycle.slots { is_used(unavailable, cycles, name) }
    }
  } by {
    possible.has_rings(airport, offers, cycle)
  }

  cycles
}

pub spec fn is_used(unavailable: Set<Name>, cycles: [Cycle], name: Name) -> Bool {
  unavailable.has(name) or any cycle in cycles { cycle.slots.has(name) }
}

fn available_nodes(
  airport: Airport,
  offers: Map<Name, Offer>,
  unavailable: Set<Name>,
) -> List<Node> {
  proved require every name, _ in offers { airport.slots.has(name) }
  claim every node in result { not unavailable.has(node.name) }
  claim every name, _ in offers {
    unavailable.has(name) or any node in result { node.name == name }
  }

  claim every node in result {
    every other in result {
      node.can_move_to(other) == can_move(airport, offers, node.name, other.name)
    }
  }

  claim every i, node in result {
    every earlier in result[..i] { node.name != earlier.name }
  }

  room = room_at_terminals(airport)
  var nodes = List<Node>()
  for name, offer in offers {
    invariant every node in nodes { not _rest.has(node.name) }
    invariant every node in nodes { node.describes(airport, offers) }
    invariant every done, _ in offers {
      _rest.has(done) or unavailable.has(done) or any node in nodes { node.name == done }
    }

    if unavailable.has(name) { continue }
    nodes.push(Node(airport, room, name, offer))
  }

  nodes
}

// Sets of nodes, by their positions. Trying every two nodes in turn would take too long when there
// are thousands, so these rule out most of them 64 at a time.
//
// The `Groups` in graph.stet are much like these, but give every leg exactly and in both
// directions, which takes 72 passes over the nodes. This search runs for each change to an offer,
// and usually needs few nodes' targets. So a sieve is built in one pass, and leaves refusals to
// `first_target`.
type Sieve {
  by_hour: [[BitSet; hours_per_day]; 2],  // For each Kind.
  by_terminal: Map<Name, BitSet> = Map(),
  by_carrier: Map<Name, BitSet> = Map(),
}

fn Sieve.new(nodes: [Node]) -> Sieve {
  claim result.is_valid(nodes)

  var sieve = Sieve { by_hour: [[BitSet.new(); hours_per_day]; 2] }
  for position, node in nodes {
    invariant every done in 0..position { sieve.sorts(done, nodes[done]) }
    invariant every carrier, group in sieve.by_carrier {
      every member, other in nodes {
        if group.has(member) { other.slot.carrier == carrier }
      }
    }

    sieve.by_hour[Int(node.slot.kind)][node.slot.hour].add(position)
    sieve.by_terminal.get_or_insert(node.slot.terminal, BitSet.new()).add(position)
    sieve.by_carrier.get_or_insert(node.slot.carrier, BitSet.new()).add(position)
  }

  sieve
}

// Includes every node that this one can move to, and others only if they were refused.
fn Sieve.likely_targets(self, nodes: [Node], node: Node) -> BitSet {
  proved require @is_valid(nodes)
  proved require @by_terminal.has(node.slot.terminal) and @by_carrier.has(node.slot.carrier)
  claim has_targets(result, nodes, node)

  var targets = BitSet.new(), in_full_hours = BitSet.new()
  for hour in node.offer.window.first..node.offer.window.last + 1 {
    invariant every position, other in nodes {
      if node.can_move_to(other) and other.slot.hour < hour {
        if node.has_room[other.slot.hour] {
          targets.has(position)
        } else {
          in_full_hours.has(position)
        }
      }
    }

    if hour == node.slot.hour { continue }
    edit group = if node.has_room[hour] { targets } else { in_full_hours }
    group.add_all(@by_hour[Int(node.slot.kind)][hour])
  }

  in_full_hours.retain_all(@by_terminal[node.slot.terminal])
  targets.add_all(in_full_hours)
  targets.remove_all(@by_carrier[node.slot.carrier])
  targets
}

// `targets` saves each node's likely targets for the later starts.
type Search { sieve: Sieve, targets: Map<Size, BitSet> = Map(), taken: BitSet = BitSet.new() }

fn Search.new(nodes: [Node]) -> Search { Search { sieve: Sieve(nodes) } }

fn Search.take_all(edit self, members: [Size]) {
  claim every position: Size {
    @taken.has(position) == ((old @taken).has(position) or members.has(position))
  }

  for member in members { @taken.add(member) }
}

// Prefers a cycle of two, and then the oldest offers.
fn Search.shortest_cycle(edit self, nodes: [Node], start: Size) -> List<Size>? {
  proved require start < nodes.size and not @taken.has(start)
  proved require @is_valid(nodes)
  claim @is_valid(nodes) and identical(@taken, old @taken)
  claim if result is none { has_no_cycle(nodes, @taken, start) }
  claim if result is some(members) { members.has(start) }
  claim if result is some(members) {
    2 <= members.size <= 3
      and (every member in members { member < nodes.size and not @taken.has(member) })
      and every i, member in members {
        nodes[member].can_move_to(nodes[members[if i + 1 < members.size { i + 1 } else { 0 }]])
      }
  }

  var seconds = List<Size>(), lasts = BitSet.new()
  for position, node in nodes {
    invariant every second in seconds {
      second < nodes.size and not @taken.has(second) and nodes[start].can_move_to(nodes[second])
    }

    invariant every last: Int {
      if lasts.has(last) {
        0 <= last < nodes.size and not @taken.has(last) and nodes[last].can_move_to(nodes[start])
      }
    }

    invariant every done in 0..position {
      if not @taken.has(done) and nodes[start].can_move_to(nodes[done]) { seconds.has(done) }
    }

    invariant every done in 0..position {
      if not @taken.has(done) and nodes[done].can_move_to(nodes[start]) { lasts.has(done) }
    }

    if @taken.has(position) { continue }
    if nodes[start].can_move_to(node) { seconds.push(position) }
    if node.can_move_to(nodes[start]) { lasts.add(position) }
  }

  if lasts.is_empty() { return none }
  if seconds.first_where(second => lasts.has(second)) is some(second) { return [start, second] }

  for at, second in seconds {
    invariant @is_valid(nodes)
    invariant every done in seconds[..at] {
      every last, node in nodes { not (lasts.has(last) and nodes[done].can_move_to(node)) }
    }

    if @first_target(nodes, second, lasts) is some(third) { return [start, second, third] }
  }

  none
}

// Returns the oldest node in `among` that the one at `from` can move to.
fn Search.first_target(edit self, nodes: [Node], from: Size, among: BitSet) -> Size? {
  proved require from < nodes.size and @is_valid(nodes)
  proved require every to: Size { to < nodes.size or not among.has(to) }
  claim @is_valid(nodes) and identical(@taken, old @taken)
  claim match result {
    some(to) => to < nodes.size and among.has(to) and nodes[from].can_move_to(nodes[to])
    none => every to, node in nodes { not (among.has(to) and nodes[from].can_move_to(node)) }
  }

  edit targets = @targets.get_or_insert_by(from, () => @sieve.likely_targets(nodes, nodes[from]))
  if not targets.has_any(among) { return none }
  var likely = copy targets
  likely.retain_all(among)
  for to in likely.list() {
    if nodes[from].can_move_to(nodes[to]) { return to }
    targets.remove(to)  // So that a refusal doesn't cost each later start again.
  }

  none
}
