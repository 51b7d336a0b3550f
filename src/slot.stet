// Slots, and the values that describe them. Each range is part of its type, so it's checked once,
// where it's read from a request or from the schedule.
import json { Json }

pub const hours_per_day = 24

pub type Hour = Int where 0 <= it < hours_per_day

// The name of a slot, a carrier or a terminal. It has to be one word of the protocol.
pub type Name = Text where is_name(it), "must be 1 to 32 letters, digits, hyphens or underscores"

fn is_name(text: Str) -> Bool {
  1 <= text.size <= 32 and text.bytes.all(c => c.is_letter() or c.is_digit() or c is '-' | '_')
}

pub type Kind = arrival | departure

// The right to land or take off once in an hour. The hour and the kind belong to the slot, while
// the carrier and the terminal belong to the flight that uses it.
pub data Slot { hour: Hour, kind: Kind, carrier: Name, terminal: Name }

pub Slot is Json

// Returns `other` as it would be if this slot's flight moved into it.
pub fn Slot.flight_in(self, other: Slot) -> Slot {
  Slot { ..other, carrier: @carrier, terminal: @terminal }
}
