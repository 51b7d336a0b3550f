// Why a request was rejected. The client gets "ERR" and the case's name.
pub type Rejection =
  | unknown_command  // The line doesn't begin with a command.
  | bad_arguments    // There are too many or too few, or one is malformed or out of range.
  | not_your_slot    // Another carrier holds the slot, or there's no such slot.
  | already_traded   // The slot has been in a committed cycle.
  | already_offered  // The slot has an open offer.
  | same_hour        // The window has no hour but the slot's own.
  | wrong_kind       // A pair isn't an arrival and then a departure.
  | no_ground_time   // No hours that a pair could move to would leave its ground time.
  | no_such_offer    // The slot has no open offer.
  | no_such_match    // No pending match with that id names the carrier.
