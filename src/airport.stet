// Who holds each slot, and how full each hour is. Other modules can't write an Airport's fields.
import ./cycle { Cycle, Leg }
import ./limits { Breach, Count, Limit, Move }
import ./slot { Hour, Kind, Name, Slot }
import ./swap { Swap }

part proofs/airport

// How many flights a limit allows in one hour.
pub data Allowance { hour: Hour, limit: Limit, allowed: Size }

pub type Airport {
  pub readonly slots: Map<Name, Slot>,
  pub readonly counts: List<Count>,
  pub readonly traded: Set<Name> = Set(),  // The slots of all the committed cycles.
}
  // Each count is the real number of flights, and is within its limit.
  claim every count in @counts { count.used == flights(@slots, count.hour, count.limit) }
  claim every count in @counts { count.used <= count.allowed }

  // Only its own slots are ever traded.
  claim every name in @traded { @slots.has(name) }

  // Trading never changes a limit.
  claim every method { has_same_limits(old self, self) }

  // A slot that has been traded stays with the carrier that got it.
  claim every method {
    every name in old @traded {
      @traded.has(name) and @slots.get(name) == (old @slots).get(name)
    }
  }

pub spec fn has_same_limits(before: Airport, after: Airport) -> Bool {
  after.counts.size == before.counts.size and every i, count in before.counts {
    after.counts[i] == Count { ..count, used: after.counts[i].used }
  }
}

pub spec fn flights(slots: Map<Name, Slot>, hour: Hour, limit: Limit) -> Int {
  slots.values().count(slot => is_counted(slot, hour, limit))
}

spec fn is_counted(slot: Slot, hour: Hour, limit: Limit) -> Bool {
  slot.hour == hour and (limit is :runway or limit == :terminal(slot.terminal, slot.kind))
}

// Fails with the first limit that the slots already break.
pub fn Airport.new(take slots: Map<Name, Slot>, allowances: [Allowance]) -> Airport {
  claim if succeeds {
    result.slots == old slots
      and result.traded.is_empty()
      and result.counts.size == allowances.size
      and every i, count in result.counts {
        allowances[i] == Allowance { hour: count.hour, limit: count.limit, allowed: count.allowed }
      }
  }

  claim succeeds == every allowance in allowances {
    flights(old slots, allowance.hour, allowance.limit) <= allowance.allowed
  }

  all_slots = slots.values()
  counts = allowances.map(allowance => {
    Allowance { hour, limit, allowed } = allowance
    used = all_slots.count(slot => slot.hour == hour and limit.covers(slot.terminal, slot.kind))
    Count { hour, limit, used, allowed }
  })

  if limits.first_breach(counts, []) is some(breach) { fail breach }
  Airport { slots, counts }
}

// Returns whether the slots have yet to be traded, and each cycle's are all of its kind.
pub fn Airport.can_trade(self, swap: Swap) -> Bool {
  match swap {
    :single(cycle) => @can_trade_as(cycle, :arrival) or @can_trade_as(cycle, :departure)
    :paired(arrivals, departures) =>
      @can_trade_as(arrivals, :arrival) and @can_trade_as(departures, :departure)
  }
}

fn Airport.can_trade_as(self, cycle: Cycle, kind: Kind) -> Bool {
  cycle.slots.all(name => @slots.get(name)?.kind == kind and not @traded.has(name))
}

// Every flight of the swap has moved to its next slot, and no other slot has changed.
pub spec fn is_swap(before: Airport, after: Airport, swap: Swap) -> Bool {
  (every leg in swap.legs() {
    before.slots.get(leg.gives) is some(given)
      and before.slots.get(leg.gets) is some(received)
      and after.slots.get(leg.gets)
        == Slot { ..received, carrier: given.carrier, terminal: given.terminal }
  })
    and every other: Name {
      swap.has(other) or after.slots.get(other) == before.slots.get(other)
    }
}

// How many more flights the count would cover, with each flight of the cycle in its next slot.
spec fn Airport.gain(self, cycle: Cycle, count: Count) -> Int {
  leaving = cycle.legs().count(leg => {
    @slots.get(leg.gives) is some(given) and is_counted(given, count.hour, count.limit)
  })

  entering = cycle.legs().count(leg => {
    @slots.get(leg.gives) is some(given)
      and @slots.get(leg.gets) is some(received)
      and is_counted(Slot { ..given, hour: received.hour }, count.hour, count.limit)
  })

  entering - leaving
}

// The count would be over its limit, once all of the swap's flights had moved.
spec fn Airport.would_exceed(self, swap: Swap, count: Count) -> Bool {
  gain = match swap {
    :single(cycle) => @gain(cycle, count)
    :paired(arrivals, departures) => @gain(arrivals, count) + @gain(departures, count)
  }

  flights(@slots, count.hour, count.limit) + gain > count.allowed
}

pub spec fn Airport.has_room_for(self, swap: Swap) -> Bool {
  every count in @counts { not @would_exceed(swap, count) }
}

// The swap would break this limit, and none in an earlier hour.
pub spec fn Airport.is_first_breach(self, swap: Swap, breach: Breach) -> Bool {
  (any count in @counts {
    count.hour == breach.hour and count.limit == breach.limit and @would_exceed(swap, count)
  }) and every count in @counts { count.hour >= breach.hour or not @would_exceed(swap, count) }
}

// The terminal could take one more flight of this kind in the hour.
pub spec fn Airport.has_place(self, terminal: Name, kind: Kind, hour: Hour) -> Bool {
  every count in @counts {
    if count.hour == hour and count.limit == :terminal(terminal, kind) {
      count.used < count.allowed
    }
  }
}

pub spec fn is_as_full(before: Airport, after: Airport, hour: Hour) -> Bool {
  every terminal: Name, kind: Kind {
    after.has_place(terminal, kind, hour) == before.has_place(terminal, kind, hour)
  }
}

// The flight replaces one from its own terminal, or else that terminal has a place for it.
pub spec fn Airport.has_room_for_leg(self, gives: Name, gets: Name) -> Bool {
  @slots.get(gives) is some(given)
    and @slots.get(gets) is some(received)
    and (given.terminal == received.terminal
      or @has_place(given.terminal, given.kind, received.hour))
}

// Moves each flight to the next slot of its cycle, or fails with the limit that this would break.
pub fn Airport.trade(edit self, swap: Swap) {
  proved require @can_trade(swap)

  // **All or nothing.** Either every carrier gets its slots, or nothing changes.
  claim if fails { identical(self, old self) }
  claim if succeeds { is_swap(old self, self, swap) }
  claim if succeeds {
    every name: Name {
      @traded.has(name) == ((old @traded).has(name) or swap.has(name))
    }
  }

  // No carrier ends up with more or fewer slots of a kind than it had.
  claim every carrier: Name, kind: Kind {
    held(@slots, carrier, kind) == held(old @slots, carrier, kind)
  }

  // A swap is only refused if, counted afresh, some hour really would be over a limit.
  claim if (old self).propose(swap) returns (slots, _) {
    fails == any count in old @counts { flights(slots, count.hour, count.limit) > count.allowed }
  }

  // Only the swap's own hours get more or less full.
  claim every hour: Hour {
    swap.slots().any(name => (old @slots)[name].hour == hour) or is_as_full(old self, self, hour)
  }

  claim succeeds == (old self).has_room_for(swap)
  claim if fails Breach(breach) { (old self).is_first_breach(swap, breach) }

  prove every name in swap.slots() { @slots.has(name) }
  (slots, moves) = @propose(swap)
  if limits.first_breach(@counts, moves) is some(breach) { fail breach }
  @slots = slots
  @counts = @counts.map(count => Count { ..count, used: count.used_after(moves) })
  @traded.extend(swap.slots())
  prove every i, count in old @counts {
    @counts[i] == count or swap.slots().any(name => (old @slots)[name].hour == count.hour)
  }

  prove every hour: Hour {
    if not swap.slots().any(name => (old @slots)[name].hour == hour) {
      is_as_full(old self, self, hour)
    }
  } by {
    same_counts_are_as_full(old self, self, hour)
  }
}

// Returns the slots as the swap would leave them, and the moves that its flights would make.
fn Airport.propose(self, swap: Swap) -> (Map<Name, Slot>, List<Move>) {
  proved require @can_trade(swap)

  claim every leg in swap.legs() {
    result.0.get(leg.gets) == @slots[leg.gives].flight_in(@slots[leg.gets])
  }

  claim every other: Name { swap.has(other) or result.0.get(other) == @slots.get(other) }

  // The limit check works from the moves alone, and this says that it gets the real counts.
  claim every count in @counts {
    flights(result.0, count.hour, count.limit) == count.used_after(result.1)
      and @would_exceed(swap, count) == (count.used_after(result.1) > count.allowed)
  }

  claim every count in @counts {
    count.used_after(result.1) == count.used
      or swap.slots().any(name => @slots[name].hour == count.hour)
  }

  claim every carrier: Name, kind: Kind {
    held(result.0, carrier, kind) == held(@slots, carrier, kind)
  }

  var slots = copy @slots
  moves = match swap {
    :single(cycle) => @move_all(edit slots, cycle)
    :paired(arrivals, departures) =>
      @move_all(edit slots, arrivals) + @move_all(edit slots, departures)
  }

  (slots, moves)
}

// Moves each flight of the cycle, in a draft in which none of them has moved yet.
fn Airport.move_all(self, edit draft: Map<Name, Slot>, cycle: Cycle) -> List<Move> {
  proved require @can_trade(:single(cycle))
  proved require every name in cycle.slots { draft.get(name) == @slots.get(name) }

  claim every leg in cycle.legs() {
    draft.get(leg.gets) == @slots[leg.gives].flight_in(@slots[leg.gets])
  }

  claim every other: Name {
    cycle.slots.has(other) or draft.get(other) == (old draft).get(other)
  }

  claim every count in @counts { @gain(cycle, count) == count.used_after(result) - count.used } by {
    moves_give_gain(self, cycle, result, count)
  }

  claim @are_moves_of(cycle, result)
  claim every count in @counts {
    count.used_after(result) == count.used
      or cycle.slots.any(name => @slots[name].hour == count.hour)
  }

  claim every count in @counts {
    flights(draft, count.hour, count.limit) - flights(old draft, count.hour, count.limit)
      == count.used_after(result) - count.used
  }

  claim every carrier: Name, kind: Kind {
    held(draft, carrier, kind) == held(old draft, carrier, kind)
  }

  match cycle.slots {
    [a, b] => [@move(edit draft, a, b), @move(edit draft, b, a)]
    [a, b, c] => [@move(edit draft, a, b), @move(edit draft, b, c), @move(edit draft, c, a)]
    else => never
  }
}

// Puts the flight that now has the slot `from` into the slot `to` of a draft.
fn Airport.move(self, edit draft: Map<Name, Slot>, from: Name, to: Name) -> Move {
  proved require @slots.has(from) and @slots.has(to)

  (given, received) = (@slots[from], @slots[to])
  draft[to] = given.flight_in(received)
  Move { terminal: given.terminal, kind: given.kind, from: given.hour, to: received.hour }
}

spec fn held(slots: Map<Name, Slot>, carrier: Name, kind: Kind) -> Int {
  slots.values().count(slot => slot.carrier == carrier and slot.kind == kind)
}
