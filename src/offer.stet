// What a carrier asks for in return for one of its slots.
import ./slot { Hour }

// Both hours are included.
pub data Window { first: Hour, last: Hour } where first <= last

pub data Offer { window: Window }
