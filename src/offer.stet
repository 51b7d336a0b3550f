// What a carrier asks for in return for one of its slots.
import ./slot { Hour, Slot }

// Both hours are included.
pub data Window { first: Hour, last: Hour } where first <= last

pub data Offer { window: Window }

// Returns whether the carrier that offers `given` would take `received` for it. A slot in the same
// hour would use up the one trade that each slot has, and move nothing.
pub fn Offer.accepts(self, given: Slot, received: Slot) -> Bool {
  @window.first <= received.hour <= @window.last
    and received.hour != given.hour
    and received.kind == given.kind
    and received.carrier != given.carrier
}
