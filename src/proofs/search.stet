// What the search's own data means, for its helpers' claims and its invariants.
part of search

spec fn Sieve.sorts(self, position: Int, node: Node) -> Bool {
  @by_hour[Int(node.slot.kind)][node.slot.hour].has(position)
    and @by_terminal.get(node.slot.terminal) is some(group)
    and group.has(position)
    and @by_carrier.has(node.slot.carrier)
}

spec fn Sieve.is_valid(self, nodes: [Node]) -> Bool {
  (every position, node in nodes { @sorts(position, node) })
    and every carrier, group in @by_carrier {
      every position, node in nodes {
        if group.has(position) { node.slot.carrier == carrier }
      }
    }
}

// The set has every node that `node` can move to.
spec fn has_targets(targets: BitSet, nodes: [Node], node: Node) -> Bool {
  every position, other in nodes {
    if node.can_move_to(other) { targets.has(position) }
  }
}

spec fn Search.is_valid(self, nodes: [Node]) -> Bool {
  @sieve.is_valid(nodes) and every position, targets in @targets {
    position < nodes.size and has_targets(targets, nodes, nodes[position])
  }
}

// No cycle goes from `start` through nodes that aren't taken. In one of two, `third` is `second`.
spec fn has_no_cycle(nodes: [Node], taken: BitSet, start: Int) -> Bool {
  0 <= start < nodes.size and every second in 0..nodes.size {
    every third in 0..nodes.size {
      taken.has(second)
        or taken.has(third)
        or not nodes[start].can_move_to(nodes[second])
        or not (second == third or nodes[second].can_move_to(nodes[third]))
        or not nodes[third].can_move_to(nodes[start])
    }
  }
}
