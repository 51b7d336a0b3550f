// Who holds each slot, and how full each hour is. Other modules can't write an Airport's fields.
import ./cycle { Cycle, Leg }
import ./limits { Breach, Count, Limit, Move }
import ./slot { Hour, Kind, Name, Slot }

part proofs/airport

// How many flights a limit allows in one hour.
pub data Allowance { hour: Hour, limit: Limit, allowed: Size }

pub type Airport {
  pub readonly slots: Map<Name, Slot>,
  pub readonly counts: List<Count>,
  pub readonly traded: Set<Name> = Set(),  // The slots of all the committed cycles.
}
  // Each count is the real number of flights, and is within its limit.
  claim every count in @counts { count.used == flights(@slots, count.hour, count.limit) }
  claim every count in @counts { count.used <= count.allowed }

  // Only its own slots are ever traded.
  claim every name in @traded { @slots.has(name) }

  // Trading never changes a limit.
  claim every method { has_same_limits(old self, self) }

  // A slot that has been traded stays with the carrier that got it.
  claim every method {
    every name in old @traded {
      @traded.has(name) and @slots.get(name) == (old @slots).get(name)
    }
  }

pub spec fn has_same_limits(before: Airport, after: Airport) -> Bool {
  after.counts.size == before.counts.size and every i, count in before.counts {
    after.counts[i] == Count { ..count, used: after.counts[i].used }
  }
}

pub spec fn flights(slots: Map<Name, Slot>, hour: Hour, limit: Limit) -> Int {
  slots.values().count(slot => is_counted(slot, hour, limit))
}

spec fn is_counted(slot: Slot, hour: Hour, limit: Limit) -> Bool {
  slot.hour == hour and (limit is :runway or limit == :terminal(slot.terminal, slot.kind))
}

// Fails with the first limit that the slots already break.
pub fn Airport.new(take slots: Map<Name, Slot>, allowances: [Allowance]) -> Airport {
  claim if succeeds {
    result.slots == old slots
      and result.traded.is_empty()
      and result.counts.size == allowances.size
      and every i, count in result.counts {
        allowances[i] == Allowance { hour: count.hour, limit: count.limit, allowed: count.allowed }
      }
  }

  claim succeeds == every allowance in allowances {
    flights(old slots, allowance.hour, allowance.limit) <= allowance.allowed
  }

  all_slots = slots.values()
  counts = allowances.map(allowance => {
    Allowance { hour, limit, allowed } = allowance
    used = all_slots.count(slot => slot.hour == hour and limit.covers(slot.terminal, slot.kind))
    Count { hour, limit, used, allowed }
  })

  if limits.first_breach(counts, []) is some(breach) { fail breach }
  Airport { slots, counts }
}

// Returns whether the cycle's slots are all of one kind, and have yet to be traded.
pub fn Airport.can_trade(self, cycle: Cycle) -> Bool {
  cycle.slots.all(name => @slots.has(name) and not @traded.has(name))
    and cycle.slots.all(name => @slots[name].kind == @slots[cycle.slots[0]].kind)
}

// Every flight of the cycle has moved to its next slot, and no other slot has changed.
pub spec fn is_swap(before: Airport, after: Airport, cycle: Cycle) -> Bool {
  (every leg in cycle.legs() {
    before.slots.get(leg.gives) is some(given)
      and before.slots.get(leg.gets) is some(received)
      and after.slots.get(leg.gets)
        == Slot { ..received, carrier: given.carrier, terminal: given.terminal }
  })
    and every other: Name {
      cycle.slots.has(other) or after.slots.get(other) == before.slots.get(other)
    }
}

// The count would be over its limit, with each flight of the cycle in its next slot.
spec fn Airport.would_exceed(self, cycle: Cycle, count: Count) -> Bool {
  leaving = cycle.legs().count(leg => {
    @slots.get(leg.gives) is some(given) and is_counted(given, count.hour, count.limit)
  })

  entering = cycle.legs().count(leg => {
    @slots.get(leg.gives) is some(given)
      and @slots.get(leg.gets) is some(received)
      and is_counted(Slot { ..given, hour: received.hour }, count.hour, count.limit)
  })

  flights(@slots, count.hour, count.limit) - leaving + entering > count.allowed
}

pub spec fn Airport.has_room_for(self, cycle: Cycle) -> Bool {
  every count in @counts { not @would_exceed(cycle, count) }
}

// The cycle would break this limit, and none in an earlier hour.
pub spec fn Airport.is_first_breach(self, cycle: Cycle, breach: Breach) -> Bool {
  (any count in @counts {
    count.hour == breach.hour and count.limit == breach.limit and @would_exceed(cycle, count)
  }) and every count in @counts { count.hour >= breach.hour or not @would_exceed(cycle, count) }
}

// The terminal could take one more flight of this kind in the hour.
pub spec fn Airport.has_place(self, terminal: Name, kind: Kind, hour: Hour) -> Bool {
  every count in @counts {
    if count.hour == hour and count.limit == :terminal(terminal, kind) {
      count.used < count.allowed
    }
  }
}

pub spec fn is_as_full(before: Airport, after: Airport, hour: Hour) -> Bool {
  every terminal: Name, kind: Kind {
    after.has_place(terminal, kind, hour) == before.has_place(terminal, kind, hour)
  }
}

// The flight replaces one from its own terminal, or else that terminal has a place for it.
pub spec fn Airport.has_room_for_leg(self, gives: Name, gets: Name) -> Bool {
  @slots.get(gives) is some(given)
    and @slots.get(gets) is some(received)
    and (given.terminal == received.terminal
      or @has_place(given.terminal, given.kind, received.hour))
}

// Moves each flight to the next slot of the cycle, or fails with the limit that this would break.
pub fn Airport.trade(edit self, cycle: Cycle) {
  proved require @can_trade(cycle)

  // **All or nothing.** Either every carrier gets its slot, or nothing changes.
  claim if fails { identical(self, old self) }
  claim if succeeds { is_swap(old self, self, cycle) }
  claim if succeeds {
    every name: Name {
      @traded.has(name) == ((old @traded).has(name) or cycle.slots.has(name))
    }
  }

  // No carrier ends up with more or fewer slots of a kind than it had.
  claim every carrier: Name, kind: Kind {
    held(@slots, carrier, kind) == held(old @slots, carrier, kind)
  }

  // A cycle is only refused if, counted afresh, some hour really would be over a limit.
  claim if (old self).propose(cycle) returns (slots, _) {
    fails == any count in old @counts { flights(slots, count.hour, count.limit) > count.allowed }
  }

  // Only the cycle's own hours get more or less full.
  claim every hour: Hour {
    cycle.slots.any(name => (old @slots)[name].hour == hour) or is_as_full(old self, self, hour)
  }

  claim succeeds == (old self).has_room_for(cycle)
  claim if fails Breach(breach) { (old self).is_first_breach(cycle, breach) }

  (slots, moves) = @propose(cycle)
  prove every count in @counts {
    @would_exceed(cycle, count) == (count.used_after(moves) > count.allowed)
  } by {
    moves_give_excess(self, cycle, moves, count)
  }

  if limits.first_breach(@counts, moves) is some(breach) { fail breach }
  @slots = slots
  @counts = @counts.map(count => Count { ..count, used: count.used_after(moves) })
  @traded.extend(cycle.slots)
  prove every i, count in old @counts {
    @counts[i] == count or cycle.slots.any(name => (old @slots)[name].hour == count.hour)
  }

  prove every hour: Hour {
    if not cycle.slots.any(name => (old @slots)[name].hour == hour) {
      is_as_full(old self, self, hour)
    }
  } by {
    same_counts_are_as_full(old self, self, hour)
  }
}

// Returns the slots as the cycle would leave them, and the moves that its flights would make.
fn Airport.propose(self, cycle: Cycle) -> (Map<Name, Slot>, List<Move>) {
  proved require @can_trade(cycle)

  claim every leg in cycle.legs() {
    result.0.get(leg.gets) == @slots[leg.gives].flight_in(@slots[leg.gets])
  }

  claim every other: Name {
    cycle.slots.has(other) or result.0.get(other) == @slots.get(other)
  }

  // The limit check works from the moves alone, and this says that it gets the real counts.
  claim every count in @counts {
    flights(result.0, count.hour, count.limit) == count.used_after(result.1)
  }

  claim @are_moves_of(cycle, result.1)

  claim every carrier: Name, kind: Kind {
    held(result.0, carrier, kind) == held(@slots, carrier, kind)
  }

  var slots = copy @slots
  moves: List<Move> = match cycle.slots {
    [a, b] => [@move(edit slots, a, b), @move(edit slots, b, a)]
    [a, b, c] => [@move(edit slots, a, b), @move(edit slots, b, c), @move(edit slots, c, a)]
    else => never
  }

  (slots, moves)
}

// Puts the flight that now has the slot `from` into the slot `to` of a draft.
fn Airport.move(self, edit draft: Map<Name, Slot>, from: Name, to: Name) -> Move {
  proved require @slots.has(from) and @slots.has(to)

  (given, received) = (@slots[from], @slots[to])
  draft[to] = given.flight_in(received)
  Move { terminal: given.terminal, kind: given.kind, from: given.hour, to: received.hour }
}

spec fn held(slots: Map<Name, Slot>, carrier: Name, kind: Kind) -> Int {
  slots.values().count(slot => slot.carrier == carrier and slot.kind == kind)
}
