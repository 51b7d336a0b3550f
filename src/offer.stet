// What a carrier asks for in return for one of its slots.
import ./slot { Hour, Name, Slot }

// Both hours are included.
pub data Window { first: Hour, last: Hour } where first <= last

// `refused` has the slots that the carrier was offered in return, and turned down.
pub data Offer { window: Window, refused: Set<Name> = Set() }

// Returns whether `received` is what this offer of `given` asks for. A slot in the same
// hour would use up the one trade that each slot has, and move nothing.
pub fn Offer.accepts(self, given: Slot, received: Slot) -> Bool {
  @window.first <= received.hour <= @window.last
    and received.hour != given.hour
    and received.kind == given.kind
    and received.carrier != given.carrier
}
