// What a carrier asks for in return for one of its slots.
import ./slot { Hour, Name, Slot }

// Both hours are included.
pub data Window { first: Hour, last: Hour } where first <= last

pub fn Window.includes(self, hour: Hour) -> Bool { @first <= hour <= @last }

// One offer of an aircraft's two slots. Its new departure has to be at least `ground` hours after
// its new arrival.
pub data Pair {
  arrival: Name,
  arrival_window: Window,
  departure: Name,
  departure_window: Window,
  ground: Hour,
}

// What's asked for one slot. `refused` has the slots that the carrier was offered in return, and
// turned down. Each slot of a pair has an Offer of its own.
pub data Offer { window: Window, refused: Set<Name> = Set(), pair: Pair? = none }

pub fn Pair.has(self, slot: Name) -> Bool { slot == @arrival or slot == @departure }

// Returns the pair with a new window for one of its slots.
pub fn Pair.with_window(self, slot: Name, window: Window) -> Pair {
  if slot == @arrival {
    Pair { ..self, arrival_window: window }
  } else {
    Pair { ..self, departure_window: window }
  }
}

// Some two hours in the windows, apart from the slots' own, leave the ground time.
pub spec fn Pair.allows_ground_time(self, arrival_hour: Hour, departure_hour: Hour) -> Bool {
  any lands in @arrival_window.first..=@arrival_window.last {
    any leaves in @departure_window.first..=@departure_window.last {
      lands != arrival_hour and leaves != departure_hour and @has_time_between(lands, leaves)
    }
  }
}

spec fn Pair.has_time_between(self, lands: Int, leaves: Int) -> Bool { leaves - lands >= @ground }

pub fn Pair.can_leave_ground_time(self, arrival_hour: Hour, departure_hour: Hour) -> Bool {
  claim result == @allows_ground_time(arrival_hour, departure_hour)

  (landing, takeoff) = (@arrival_window, @departure_window)
  earliest: Int = if landing.first == arrival_hour { landing.first + 1 } else { landing.first }
  latest: Int = if takeoff.last == departure_hour { takeoff.last - 1 } else { takeoff.last }
  prove @has_time_between(earliest, latest) == (latest - earliest >= @ground)
  earliest <= landing.last and latest >= takeoff.first and latest - earliest >= @ground
}

// Returns whether `received` is what this offer of `given` asks for. A slot in the same
// hour would use up the one trade that each slot has, and move nothing.
pub fn Offer.accepts(self, given: Slot, received: Slot) -> Bool {
  @window.first <= received.hour <= @window.last
    and received.hour != given.hour
    and received.kind == given.kind
    and received.carrier != given.carrier
}
