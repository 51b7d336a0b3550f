// Lemmas about how a cycle changes the counts.
part of airport

spec fn Airport.are_moves_of(self, cycle: Cycle, moves: [Move]) -> Bool {
  moves.size == cycle.slots.size and every i, leg in cycle.legs() {
    @slots.get(leg.gives) is some(given)
      and @slots.get(leg.gets) is some(received)
      and moves[i]
        == Move { terminal: given.terminal, kind: given.kind, from: given.hour, to: received.hour }
  }
}

proof fn moves_give_gain(airport: Airport, cycle: Cycle, moves: [Move], count: Count) {
  require airport.are_moves_of(cycle, moves)
  claim airport.gain(cycle, count) == count.used_after(moves) - count.used

  legs = cycle.legs()
  if moves.size == 2 {
    prove moves == [moves[0], moves[1]] and legs == [legs[0], legs[1]]
  } else {
    prove moves == [moves[0], moves[1], moves[2]] and legs == [legs[0], legs[1], legs[2]]
  }
}

// If a cycle's slots are of one kind and in different hours, it fits exactly when each leg does.
pub proof fn Airport.legs_decide_room(self, cycle: Cycle) {
  require every leg in cycle.legs() {
    @slots.get(leg.gives) is some(given)
      and @slots.get(leg.gets) is some(received)
      and given.kind == received.kind
      and given.hour != received.hour
  }

  claim @has_room_for(:single(cycle))
    == every leg in cycle.legs() { @has_room_for_leg(leg.gives, leg.gets) }

  prove every count in @counts {
    @would_exceed(:single(cycle), count) == any leg in cycle.legs() { @overfills(leg, count) }
  } by {
    @one_leg_exceeds(cycle, count)
  }
}

spec fn Airport.overfills(self, leg: Leg, count: Count) -> Bool {
  @slots.get(leg.gives) is some(given)
    and @slots.get(leg.gets) is some(received)
    and given.terminal != received.terminal
    and count.hour == received.hour
    and count.limit == :terminal(given.terminal, given.kind)
    and count.used == count.allowed
}

proof fn Airport.one_leg_exceeds(self, cycle: Cycle, count: Count) {
  require every leg in cycle.legs() {
    @slots.get(leg.gives) is some(given)
      and @slots.get(leg.gets) is some(received)
      and given.kind == received.kind
      and given.hour != received.hour
  }

  require count.used == flights(@slots, count.hour, count.limit) and count.used <= count.allowed
  claim @would_exceed(:single(cycle), count) == any leg in cycle.legs() { @overfills(leg, count) }

  legs = cycle.legs()
  if legs.size == 2 {
    prove legs == [legs[0], legs[1]]
  } else {
    prove legs == [legs[0], legs[1], legs[2]]
  }
}

proof fn same_counts_are_as_full(before: Airport, after: Airport, hour: Hour) {
  require has_same_limits(before, after)
  require every i, count in before.counts { count.hour != hour or after.counts[i] == count }
  claim is_as_full(before, after, hour)
}

// Arrivals and departures only share the runway's count, which a cycle doesn't change.
pub proof fn Airport.cycles_decide_room(self, arrivals: Cycle, departures: Cycle) {
  require every name in arrivals.slots { @slots.get(name)?.kind == :arrival }
  require every name in departures.slots { @slots.get(name)?.kind == :departure }
  claim @has_room_for(:paired(arrivals, departures))
    == (@has_room_for(:single(arrivals)) and @has_room_for(:single(departures)))

  prove every count in @counts { @gain(arrivals, count) == 0 or @gain(departures, count) == 0 } by {
    @only_gains_own_kind(arrivals, :arrival, count)
    @only_gains_own_kind(departures, :departure, count)
  }
}

proof fn Airport.only_gains_own_kind(self, cycle: Cycle, kind: Kind, count: Count) {
  require every name in cycle.slots { @slots.get(name)?.kind == kind }
  claim @gain(cycle, count) == 0 or (count.limit is :terminal(_, limited) and limited == kind)

  legs = cycle.legs()
  if legs.size == 2 {
    prove legs == [legs[0], legs[1]]
  } else {
    prove legs == [legs[0], legs[1], legs[2]]
  }
}
