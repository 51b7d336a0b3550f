// A swap among two or three slots.
import ./slot { Name }

// The holder of each slot gives it up and gets the next one. The last holder gets the first.
pub data Cycle { slots: List<Name> }
  where (slots.size == 2 or slots.size == 3 and slots[2] != slots[0] and slots[2] != slots[1])
    and slots[0] != slots[1]

// One carrier's part in a cycle.
pub data Leg { gives: Name, gets: Name }

pub fn Cycle.legs(self) -> List<Leg> {
  // Each slot is given up once and received once.
  claim result.size == @slots.size
  claim every i, leg in result {
    leg.gives == @slots[i] and leg.gets == @slots[if i + 1 < @slots.size { i + 1 } else { 0 }]
  }

  (a, b) = (@slots[0], @slots[1])
  c = @slots.get(2) else return [Leg { gives: a, gets: b }, Leg { gives: b, gets: a }]
  [Leg { gives: a, gets: b }, Leg { gives: b, gets: c }, Leg { gives: c, gets: a }]
}

// The slot that this one's holder gets.
pub spec fn Cycle.next(self, name: Name) -> Name {
  if name == @slots[0] {
    @slots[1]
  } else if name == @slots[@slots.size - 1] {
    @slots[0]
  } else {
    @slots[2 % @slots.size]
  }
}

// The slot whose holder gets this one.
pub spec fn Cycle.previous(self, name: Name) -> Name {
  if name == @slots[0] {
    @slots[@slots.size - 1]
  } else if name == @slots[1] {
    @slots[0]
  } else {
    @slots[1]
  }
}
