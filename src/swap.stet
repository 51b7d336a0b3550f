// All that one match moves.
import ./cycle { Cycle, Leg }
import ./slot { Name }

// A match with a pair in it has a cycle of each kind.
pub type Swap = single(Cycle) | paired(arrivals: Cycle, departures: Cycle)

pub fn Swap.cycles(self) -> List<Cycle> {
  match self {
    :single(cycle) => [cycle]
    :paired(arrivals, departures) => [arrivals, departures]
  }
}

pub fn Swap.legs(self) -> List<Leg> {
  match self {
    :single(cycle) => cycle.legs()
    :paired(arrivals, departures) => arrivals.legs() + departures.legs()
  }
}

pub fn Swap.slots(self) -> List<Name> {
  claim every name: Name { result.has(name) == @has(name) }

  match self {
    :single(cycle) => cycle.slots
    :paired(arrivals, departures) => arrivals.slots + departures.slots
  }
}

pub fn Swap.has(self, name: Name) -> Bool {
  match self {
    :single(cycle) => cycle.slots.has(name)
    :paired(arrivals, departures) => arrivals.slots.has(name) or departures.slots.has(name)
  }
}

// The holder of `slot` would give it up for `received`.
pub spec fn Swap.gives(self, slot: Name, received: Name) -> Bool {
  claim result == any leg in @legs() { leg.gives == slot and leg.gets == received }

  @legs().has(Leg { gives: slot, gets: received })
}

// No slot is in both.
pub spec fn are_apart(one: Swap, other: Swap) -> Bool {
  every name: Name { not (one.has(name) and other.has(name)) }
}

pub spec fn has_cycles_apart(swap: Swap) -> Bool {
  swap is not :paired(arrivals, departures) or are_apart(:single(arrivals), :single(departures))
}

pub proof fn Swap.legs_have_its_slots(self) {
  claim every name: Name { @slots().has(name) == @has(name) }
  claim every leg in @legs() { @has(leg.gives) and @has(leg.gets) }
  claim every name in @slots() {
    any leg in @legs() { leg.gives == name }
  }

  claim every name in @slots() {
    any leg in @legs() { leg.gets == name }
  }
}
