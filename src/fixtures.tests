import json
import ./airport { Airport, Allowance }
import ./schedule { Schedule }
import ./slot { hours_per_day, Name, Slot }

pub const example_json: Str = embed "../example/schedule.json"

// In the example, the runway is full in hour 9, and T1 has room for only one arrival then.
pub fn example_airport() -> Airport { json.decode<Schedule>(example_json).to_airport() }

// Lists who has each slot, and at which terminal, as in "A8:AF:T1 A9:BA:T2".
pub fn holders(airport: Airport, names: [Str]) -> Text {
  names.map(name => "{name}:{airport.slots[name].carrier}:{airport.slots[name].terminal}").join(" ")
}

// Each line begins like "a AF T1 8": an arrival slot, its carrier, its terminal and its hour. T1
// and T2 have room for one arrival an hour, and T0 for nine.
pub fn airport_of(lines: [Str]) -> Airport {
  var slots = Map<Name, Slot>()
  for line in lines {
    [name, carrier, terminal, hour, ..] = line.words().list() else never
    slots[name] = Slot { hour: hour.to_int() else never, kind: :arrival, carrier, terminal }
  }

  var allowances = List<Allowance>()
  for hour in 0..hours_per_day {
    for (terminal, allowed) in [("T0", 9), ("T1", 1), ("T2", 1)] {
      allowances.push(Allowance { hour, limit: :terminal(terminal, :arrival), allowed })
    }
  }

  Airport(slots, allowances)
}
