// The operator's file, which says how the trading session starts. README.md describes it.
import json { Json }
import settings
import ./airport { Airport, Allowance, flights, has_same_limits }
import ./limits { Limit }
import ./slot { Hour, hours_per_day, Name, Slot }

pub type Hourly = [Size; hours_per_day]

pub data TerminalLimits { arrivals: Hourly, departures: Hourly }

pub data Schedule is Json {
  runway: Hourly,
  terminals: Map<Name, TerminalLimits>,
  slots: Map<Name, Slot>,
}

// In every hour, the slots are within the runway's limit and both of each terminal's.
pub spec fn Schedule.has_room_for(self, slots: Map<Name, Slot>) -> Bool {
  every hour in 0..hours_per_day {
    flights(slots, hour, :runway) <= @runway[hour] and every name, terminal in @terminals {
      flights(slots, hour, :terminal(name, :arrival)) <= terminal.arrivals[hour]
        and flights(slots, hour, :terminal(name, :departure)) <= terminal.departures[hour]
    }
  }
}

// How many flights the limit allows in the hour, or none if its terminal isn't listed.
pub spec fn Schedule.allowed(self, hour: Hour, limit: Limit) -> Size? {
  match limit {
    :runway => @runway[hour]
    :terminal(name, :arrival) => (try @terminals.get(name)).arrivals[hour]
    :terminal(name, :departure) => (try @terminals.get(name)).departures[hour]
  }
}

// The airport has a count for each of the schedule's limits in each hour, and for no other.
pub spec fn Schedule.sets_limits_of(self, airport: Airport) -> Bool {
  (every count in airport.counts { @allowed(count.hour, count.limit) == count.allowed })
    and every hour: Hour, limit: Limit {
      if @allowed(hour, limit) is not none {
        any count in airport.counts { count.hour == hour and count.limit == limit }
      }
    }
}

// However much has been traded since the start, no hour is over a limit that the operator wrote.
pub proof fn limits_hold_after_trading(schedule: Schedule, start: Airport, now: Airport) {
  require schedule.sets_limits_of(start) and has_same_limits(start, now)
  claim schedule.has_room_for(now.slots)
}

pub fn Schedule.to_airport(self) -> Airport fails settings.Invalid {
  claim if succeeds {
    result.slots == @slots and result.traded.is_empty() and @sets_limits_of(result)
  }

  // A schedule is only refused for a terminal that isn't listed, or a limit that's already broken.
  claim succeeds
    == ((every _, slot in @slots { @terminals.has(slot.terminal) }) and @has_room_for(@slots))

  // No limit would cover a flight at a terminal that isn't listed.
  for name, slot in @slots {
    if not @terminals.has(slot.terminal) {
      fail settings.invalid(
        "--schedule",
        "slot {name} is at terminal {slot.terminal}, which has no limits",
      )
    }
  }

  Airport(@slots, @allowances()) catch breach {
    fail settings.invalid("--schedule", "its slots are already over a limit, at hour {breach}")
  }
}

// Within an hour, this is the order in which broken limits are reported.
fn Schedule.allowances(self) -> List<Allowance> {
  claim every each in result { @allowed(each.hour, each.limit) == each.allowed }
  claim every hour: Hour, limit: Limit {
    if @allowed(hour, limit) is some(allowed) { result.has(Allowance { hour, limit, allowed }) }
  }

  var all = List<Allowance>()
  for hour in 0..hours_per_day {
    all.push(Allowance { hour, limit: :runway, allowed: @runway[hour] })
    for name, terminal in @terminals {
      invariant every each in all { @allowed(each.hour, each.limit) == each.allowed }

      invariant every limit: Limit {
        if not (limit is :terminal(other, _) and _rest.has(other))
            and @allowed(hour, limit) is some(allowed) {
          all.has(Allowance { hour, limit, allowed })
        }
      }

      all.push(Allowance {
        hour,
        limit: :terminal(name, :arrival),
        allowed: terminal.arrivals[hour],
      })

      all.push(Allowance {
        hour,
        limit: :terminal(name, :departure),
        allowed: terminal.departures[hour],
      })
    }
  }

  all
}
