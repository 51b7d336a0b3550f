import json
import random
import ./airport { Airport, Allowance }
import ./exchange { Exchange }
import ./offer { Window }
import ./schedule { Schedule, TerminalLimits }
import ./slot { hours_per_day, Kind, Name, Slot }

pub const example_json: Str = embed "../example/schedule.json"

// In the example, the runway is full in hour 9, and T1 has room for only one arrival then.
pub fn example_schedule() -> Schedule { json.decode<Schedule>(example_json) }

pub fn example_airport() -> Airport { example_schedule().to_airport() }

// As the server begins a session.
pub fn new_exchange(airport: Airport) -> Exchange { Exchange.resume(airport, [], 0) else never }

// Lists who has each slot, and at which terminal, as in "A8:AF:T1 A9:BA:T2".
pub fn holders(airport: Airport, names: [Str]) -> Text {
  names.map(name => "{name}:{airport.slots[name].carrier}:{airport.slots[name].terminal}").join(" ")
}

// Each line begins like "a AF T1 8": an arrival slot, its carrier, its terminal and its hour. T1
// and T2 have room for one arrival an hour, and T0 for nine.
pub fn airport_of(lines: [Str]) -> Airport {
  var slots = Map<Name, Slot>()
  for line in lines {
    [name, carrier, terminal, hour, ..] = line.words().list() else never
    slots[name] = Slot { hour: hour.to_int() else never, kind: :arrival, carrier, terminal }
  }

  var allowances = List<Allowance>()
  for hour in 0..hours_per_day {
    for (terminal, allowed) in [("T0", 9), ("T1", 1), ("T2", 1)] {
      allowances.push(Allowance { hour, limit: :terminal(terminal, :arrival), allowed })
    }
  }

  Airport(slots, allowances)
}

pub const carriers: List<Name> = ["AF", "BA", "KL", "LH"]
const busy_hours = 4

// Has 20 slots in the day's first hours. The runway is full, and a terminal has at most one place
// to spare in an hour.
pub fn crowded_schedule(edit rng: random.Rng) -> Schedule { crowded(edit rng, 20, 4) }

// The same, but with 28 slots, about half of which are departures.
pub fn crowded_turnarounds(edit rng: random.Rng) -> Schedule { crowded(edit rng, 28, 2) }

fn crowded(edit rng: random.Rng, size: Int, slots_per_departure: Int) -> Schedule {
  var slots = Map<Name, Slot>()
  for number in 0..size {
    slots["S{number}"] = Slot {
      hour: rng.below(busy_hours),
      kind: if rng.below(slots_per_departure) == 0 { :departure } else { :arrival },
      carrier: carriers[rng.below(carriers.size)],
      terminal: "T{1 + rng.below(2)}",
    }
  }

  tight_schedule(slots, busy_hours, edit rng)
}

// Leaves each terminal a place to spare in about half of the day's first `hours`.
pub fn tight_schedule(slots: Map<Name, Slot>, hours: Int, edit rng: random.Rng) -> Schedule {
  no_room = TerminalLimits { arrivals: [0; hours_per_day], departures: [0; hours_per_day] }
  var schedule = Schedule {
    runway: [0; hours_per_day],
    terminals: Map.of_pairs([("T1", no_room), ("T2", no_room)]),
    slots,
  }

  for _, slot in slots {
    schedule.runway[slot.hour] += 1
    edit limits = schedule.terminals[slot.terminal]
    match slot.kind {
      :arrival => limits.arrivals[slot.hour] += 1
      :departure => limits.departures[slot.hour] += 1
    }
  }

  for _, edit limits in schedule.terminals {
    for hour in 0..hours {
      limits.arrivals[hour] += rng.below(2)
      limits.departures[hour] += rng.below(2)
    }
  }

  schedule
}

pub fn random_window(edit rng: random.Rng) -> Window {
  first = rng.below(busy_hours)
  Window { first, last: first + rng.below(2) }
}

// Counts the slots afresh, and returns the first of the schedule's limits that they're over.
pub fn first_excess(schedule: Schedule, slots: Map<Name, Slot>) -> Text? {
  for hour in 0..hours_per_day {
    if slots.count((_, slot) => slot.hour == hour) > schedule.runway[hour] {
      return "{hour} runway"
    }

    for terminal, limits in schedule.terminals {
      for (kind, allowed) in [
        (Kind.arrival, limits.arrivals),
        (Kind.departure, limits.departures),
      ] {
        used = slots.count(
          (_, slot) => slot.hour == hour and slot.terminal == terminal and slot.kind == kind
        )
        if used > allowed[hour] { return "{hour} {terminal} {kind.name}" }
      }
    }
  }

  none
}

const turnarounds_json: Str = embed "../example/turnarounds.json"

// A slot's number is its hour, and those that begin with A are arrivals. T1 has room for only one
// departure in hour 11.
pub fn turnaround_schedule() -> Schedule { json.decode<Schedule>(turnarounds_json) }

// Moves the flights as the operator would, from lines like `committed "1 BA A9 A8 8, 1 AF …"`.
pub fn replay(schedule: Schedule, log: [Text]) -> Map<Name, Slot> {
  var slots = copy schedule.slots
  for line in log {
    ("committed" | "standing", some(legs)) = line.cut(' ') else continue
    for leg in legs.trim_chars(`"`).split_text(", ") {
      [_, carrier, gives, gets, hour] = leg.words().list() else panic("not a leg: {leg}")
      hour_now = hour.to_int() else panic("not an hour: {hour}")
      slots[gets] = Slot { ..schedule.slots[gives], carrier, hour: hour_now }
    }
  }

  slots
}
