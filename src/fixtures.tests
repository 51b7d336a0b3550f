import json
import ./airport { Airport }
import ./schedule { Schedule }

pub const example_json: Str = embed "../example/schedule.json"

// In the example, the runway is full in hour 9, and T1 has room for only one arrival then.
pub fn example_airport() -> Airport { json.decode<Schedule>(example_json).to_airport() }

// Lists who has each slot, and at which terminal, as in "A8:AF:T1 A9:BA:T2".
pub fn holders(airport: Airport, names: [Str]) -> Text {
  names.map(name => "{name}:{airport.slots[name].carrier}:{airport.slots[name].terminal}").join(" ")
}
