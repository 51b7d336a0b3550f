// Who holds each slot.
import ./slot { Name, Slot }

pub type Airport { pub readonly slots: Map<Name, Slot> }

pub fn Airport.new(take slots: Map<Name, Slot>) -> Airport { Airport { slots } }
