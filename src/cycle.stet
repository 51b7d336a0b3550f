// A swap among two or three slots.
import ./slot { Name }

// The holder of each slot gives it up and gets the next one. The last holder gets the first.
pub data Cycle { slots: List<Name> }
  where (slots.size == 2 or slots.size == 3 and slots[2] != slots[0] and slots[2] != slots[1])
    and slots[0] != slots[1]

// One carrier's part in a cycle.
pub data Leg { gives: Name, gets: Name }

pub fn Cycle.legs(self) -> List<Leg> {
  (a, b) = (@slots[0], @slots[1])
  c = @slots.get(2) else return [Leg { gives: a, gets: b }, Leg { gives: b, gets: a }]
  [Leg { gives: a, gets: b }, Leg { gives: b, gets: c }, Leg { gives: c, gets: a }]
}
