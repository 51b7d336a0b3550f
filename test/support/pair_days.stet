// Sessions in which pairs are traded.
import net
import random
import ./rig {
  as_carrier, ask, carrier_count, check, confirm_everything, post_all, Schedule, Slot, slot_count,
  Terminal, trade_and_restart, with_server,
}

// A schedule whose limits are never reached, and the lines that offer its slots.
type Day { slots: Map<Text, Slot> = Map(), postings: List<(Text, Text)> = [] }

fn Day.add_slot(edit self, carrier: Str, kind: Str, hour: Int) -> Text {
  name = "S{@slots.size}"
  @slots[name] = Slot { hour, kind, carrier, terminal: "T0" }
  name
}

fn Day.add_single(edit self, carrier: Str, kind: Str, hour: Int, window: Str) {
  slot = @add_slot(carrier, kind, hour)
  @postings.push((carrier, "OFFER {slot} {window}"))
}

// The aircraft now stays for an hour.
fn Day.add_pair(edit self, carrier: Str, lands: Int, windows: (Str, Str), ground: Int) {
  arrival = @add_slot(carrier, "arrival", lands)
  departure = @add_slot(carrier, "departure", lands + 1)
  @postings.push((carrier, "PAIR {arrival} {windows.0} {departure} {windows.1} {ground}"))
}

// Adds slots that aren't offered, until there are `size` in all.
fn Day.schedule(edit self, size: Int) -> Schedule {
  while @slots.size < size { _ = @add_slot("C0", "arrival", @slots.size % 24) }
  limits = List.filled(24, size)
  terminals: Map<Text, Terminal> =
    Map.of_pairs([("T0", Terminal { arrivals: limits, departures: limits })])
  Schedule { runway: limits, terminals, slots: @slots }
}

// Returns how long the reply took.
fn time_request(port: net.Port, carrier: Str, line: Str, reply: Str = "OK") -> Duration {
  as_carrier(port, carrier, connection => {
    started = Clock.monotonic()
    check(ask(edit connection, line) == reply, "{line} got {reply}")
    Clock.monotonic() - started
  })
}

// Every aircraft asks to move by an hour or two. Then the server is started again.
pub fn busy_day_of_pairs(port: net.Port) {
  var rng = random.new(2), day = Day {}
  for number in 0..slot_count / 2 {
    lands = 5 + rng.below(15)
    first = if rng.below(2) == 0 { lands + 1 } else { lands - 2 }
    day.add_pair(
      "C{number % carrier_count}",
      lands,
      ("{first} {first + 1}", "{first + 1} {first + 2}"),
      1,
    )
  }

  commits = trade_and_restart(port, "busy_day_of_pairs", day.schedule(slot_count), day.postings)
  check(commits > slot_count / 8, "most pairs were traded")
}

pub data RequestTimes { offer: Duration = 0s, commit: Duration = 0s, amendment: Duration = 0s }

// The worst case for pairs. Each takes any hours, so nearly any two or three make both cycles, but
// they all ask for more ground time than they have, and no single offer has any to spare. Then two
// more offers make a cycle, and both the first of them and its commit have to rule out every match
// again, as does an amendment of the oldest pair. Returns how long those three requests took.
pub fn short_of_ground_time(port: net.Port, pairs: Int, singles: Int, size: Int) -> RequestTimes {
  var day = Day {}
  for number in 0..singles {
    (kind, hour) = if number % 2 == 0 {
      ("arrival", 23 - number / 2 % 10)
    } else {
      ("departure", 0)
    }

    day.add_single("C0", kind, hour, "0 23")
  }

  for number in 0..pairs {
    day.add_pair("C{1 + number % 59}", 1 + number % 12, ("0 23", "0 23"), 2)
  }

  (one, other) = (day.add_slot("C1", "arrival", 5), day.add_slot("C2", "arrival", 6))

  var times = RequestTimes {}
  with_server(port, "short_of_ground_time_{pairs}", day.schedule(size), () => {
    post_all(port, day.postings[..singles])
    post_all(port, day.postings[singles..])
    times.offer = time_request(port, "C1", "OFFER {one} 6 6")
    _ = time_request(port, "C2", "OFFER {other} 5 5")
    _ = time_request(port, "C1", "CONFIRM 1", "OK waiting")
    times.commit = time_request(port, "C2", "CONFIRM 1", "OK committed")
    times.amendment = time_request(port, "C1", "AMEND S{singles} 0 22")
    check(confirm_everything(port) == 0, "no pair was matched")
  })

  Console.print("With {pairs} pairs: {times}")
  times
}

// The slowest request that the owner has accepted.
pub const accepted_time = 3.6s

// Every aircraft asks to leave later, so no departures make a cycle, though any two pairs' arrivals
// make one with any of the single offers. Returns how long the slowest request took.
pub fn all_leaving_later(port: net.Port) -> Duration {
  var day = Day {}
  pairs = 2_985
  for number in 0..pairs {
    lands = 5 + number % 16
    day.add_pair("C{number % 59}", lands, ("0 23", "{lands + 2} 23"), 0)
  }

  for hour in reverse 0..24 { day.add_single("C59", "arrival", hour, "0 23") }
  day.postings.push(("C59", "AMEND S{day.slots.size - 1} 0 23"))

  var slowest = 0s
  with_server(port, "all_leaving_later", day.schedule(slot_count), () => {
    for (carrier, line) in day.postings {
      slowest = max(slowest, time_request(port, carrier, line))
    }

    check(confirm_everything(port) == 0, "nothing was matched")
  })

  Console.print("With every aircraft leaving later, the slowest request took {slowest}.")
  slowest
}

// Draws a day on which the flights of one kind take any hour, and those of
// the other only move one way, so they make no cycle. The last offer is next to nearly every pair,
// and has to rule out every match again. Returns how long it took.
pub fn one_way_day(port: net.Port, seed: Int) -> Duration {
  var rng = random.new(seed), day = Day {}
  (free, one_way) = if rng.below(2) == 0 {
    ("arrival", "departure")
  } else {
    ("departure", "arrival")
  }

  (is_later, singles) = (rng.below(2) == 0, [40, 400, 3_000][rng.below(3)])
  is_latest_oldest = rng.below(2) == 0
  for number in 0..singles {
    hour = if is_latest_oldest { 22 - number / 2 % 22 } else { 1 + rng.below(22) }
    kind = if number % 2 == 0 { free } else { one_way }
    day.add_single("C59", kind, hour, window_from(hour, kind == free, is_later))
  }

  for number in 0..(slot_count - singles) / 2 - 1 {
    lands = 3 + rng.below(17)
    landing = window_from(lands, free == "arrival", is_later)
    takeoff = window_from(lands + 1, free == "departure", is_later)
    day.add_pair("C{number % 59}", lands, (landing, takeoff), rng.below(3))
  }

  last = day.add_slot("C59", free, 0)
  var time = 0s
  with_server(port, "one_way_day_{seed}", day.schedule(slot_count), () => {
    post_all(port, day.postings[..singles])
    post_all(port, day.postings[singles..])
    time = time_request(port, "C59", "OFFER {last} 0 23")
    check(confirm_everything(port) == 0, "nothing was matched")
  })

  Console.print("On day {seed}, with {singles} single offers, an offer took {time}.")
  time
}

fn window_from(hour: Int, is_free: Bool, is_later: Bool) -> Text {
  if is_free { "0 23" } else if is_later { "{hour + 1} 23" } else { "0 {hour - 1}" }
}
