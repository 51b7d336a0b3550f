// Runs the built server on real sockets, with 6,000 slots, which is over twice as many as the
// busiest airport has in a day.
import net
import random
import settings
import ./support/rig {
  as_carrier, ask, carrier_count, check, check_holdings, confirm_everything, flights, post_all,
  Schedule, Slot, slot_count, Terminal, trade_and_restart, with_server,
}

const terminal_count = 4

// Spreads arrivals over the first `hours` of the day. A terminal has two places to spare in each.
fn make_schedule(hours: Int) -> Schedule {
  var rng = random.new(1), slots = Map<Text, Slot>(), terminals = Map<Text, Terminal>()
  for number in 0..slot_count {
    slots["S{number}"] = Slot {
      hour: number % hours,
      kind: "arrival",
      carrier: "C{rng.below(carrier_count)}",
      terminal: "T{rng.below(terminal_count)}",
    }
  }

  for number in 0..terminal_count {
    terminals["T{number}"] = Terminal {
      arrivals: List.filled_by(24, hour => flights(slots, "T{number}", "arrival", hour) + 2),
      departures: List.filled(24, 0),
    }
  }

  Schedule { runway: List.filled(24, slot_count / hours), terminals, slots }
}

fn offers_of_every_slot(schedule: Schedule, window: fn(Int) -> Text) -> List<(Text, Text)> {
  schedule.slots.map((name, slot) => (slot.carrier, "OFFER {name} {window(slot.hour)}"))
}

// ## Sessions

// Every slot is offered for one in the next third of the day, which makes only cycles of three.
// Then the server is started again.
fn busy_day(port: net.Port) {
  schedule = make_schedule(24)
  postings = offers_of_every_slot(schedule, hour => {
    first = (hour / 8 + 1) % 3 * 8
    "{first} {first + 7}"
  })

  commits = trade_and_restart(port, "busy_day", schedule, postings)
  check(commits > slot_count / 4, "most slots were traded")
}

// The search's worst case: millions of legs that only close in cycles of four, and then a commit,
// after which it starts again from half of the offers.
fn ring_of_four(port: net.Port) {
  schedule = make_schedule(4)
  with_server(port, "ring_of_four", schedule, () => {
    post_all(port, offers_of_every_slot(schedule, hour => "{(hour + 1) % 4} {(hour + 1) % 4}"))
    check(confirm_everything(port) == 0, "nothing was matched")
    as_carrier(port, schedule.slots["S1"].carrier, connection => {
      // The first amendment cancels the match, and the second finds one again.
      for line in ["WITHDRAW S1", "OFFER S1 0 0", "AMEND S1 2 2", "AMEND S1 0 0"] {
        check(ask(edit connection, line) == "OK", line)
      }
    })

    check(confirm_everything(port) == 1, "one cycle was committed")
    check_holdings(port, schedule)
  })
}

fn main() {
  port = settings.port("PORT") else panic("PORT isn't set")
  busy_day(port)
  ring_of_four(port)
}
