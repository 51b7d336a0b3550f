// The operator's file, which says how the trading session starts. README.md describes it.
import json { Json }
import settings
import ./airport { Airport, Allowance }
import ./slot { hours_per_day, Name, Slot }

pub type Hourly = [Size; hours_per_day]

pub data TerminalLimits { arrivals: Hourly, departures: Hourly }

pub data Schedule is Json {
  runway: Hourly,
  terminals: Map<Name, TerminalLimits>,
  slots: Map<Name, Slot>,
}

pub fn Schedule.to_airport(self) -> Airport fails settings.Invalid {
  // No limit would cover a flight at a terminal that isn't listed.
  for name, slot in @slots {
    if not @terminals.has(slot.terminal) {
      fail settings.invalid(
        "--schedule",
        "slot {name} is at terminal {slot.terminal}, which has no limits",
      )
    }
  }

  Airport(@slots, @allowances()) catch breach {
    fail settings.invalid("--schedule", "its slots are already over a limit, at hour {breach}")
  }
}

// Within an hour, this is the order in which broken limits are reported.
fn Schedule.allowances(self) -> List<Allowance> {
  var all = List<Allowance>()
  for hour in 0..hours_per_day {
    all.push(Allowance { hour, limit: :runway, allowed: @runway[hour] })
    for name, terminal in @terminals {
      all.push(Allowance {
        hour,
        limit: :terminal(name, :arrival),
        allowed: terminal.arrivals[hour],
      })

      all.push(Allowance {
        hour,
        limit: :terminal(name, :departure),
        allowed: terminal.departures[hour],
      })
    }
  }

  all
}
