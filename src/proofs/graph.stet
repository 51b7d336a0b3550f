// What the groups mean, for the claims of the functions that build a graph.
part of graph

spec fn Groups.has_hours(self, nodes: [Node?]) -> Bool {
  @in_hour.size == hours_per_day
    and @wanting.size == hours_per_day
    and @with_room.size == hours_per_day
    and every hour: Hour, at: Int {
      @in_hour[hour].has(at) == (node_at(nodes, at) is some(node) and node.slot.hour == hour)
        and @wanting[hour].has(at) == (node_at(nodes, at) is some(node) and wants_hour(node, hour))
        and @with_room[hour].has(at) == (node_at(nodes, at) is some(node) and node.has_room[hour])
    }
}

// The maps have just the nodes before `done`.
spec fn Groups.has_names(self, nodes: [Node?], done: Int) -> Bool {
  every name: Name, at: Int {
    match if at < done { node_at(nodes, at) } else { none } {
      some(node) => is_in(@by_terminal, name, at) == (node.slot.terminal == name)
        and is_in(@by_carrier, name, at) == (node.slot.carrier == name)
        and is_in(@by_refused_slot, name, at) == node.offer.refused.has(name)
        and (@positions.get(name) is some(known) and known == at) == (node.name == name)
      none => not is_in(@by_terminal, name, at)
        and not is_in(@by_carrier, name, at)
        and not is_in(@by_refused_slot, name, at)
        and not (@positions.get(name) is some(known) and known == at)
    }
  }
}

spec fn is_in(groups: Map<Name, BitSet>, name: Name, at: Int) -> Bool {
  groups.get(name) is some(group) and group.has(at)
}
