// What a carrier asks for in return for one of its slots.
import ./slot { Hour, Name, Slot }

// Both hours are included.
pub data Window { first: Hour, last: Hour } where first <= last

pub fn Window.includes(self, hour: Hour) -> Bool { @first <= hour <= @last }

// An aircraft's two slots, which are traded together. Its new departure has to be at least `ground`
// hours after its new arrival.
pub data Pair { arrival: Name, departure: Name, ground: Hour }

// What's asked for one slot. `refused` has the slots that the carrier was offered in return, and
// turned down. Each slot of a pair has an Offer of its own.
pub data Offer { window: Window, refused: Set<Name> = Set(), pair: Pair? = none }

pub fn Pair.has(self, slot: Name) -> Bool { slot == @arrival or slot == @departure }

// A pair with its windows, as PAIR gives it and OFFERS shows it. This isn't stored, since each
// window is kept in its slot's Offer.
pub data PairTerms { pair: Pair, arrival_window: Window, departure_window: Window }

pub fn Pair.terms_in(self, offers: Map<Name, Offer>) -> PairTerms {
  proved require offers.has(@arrival) and offers.has(@departure)

  PairTerms {
    pair: self,
    arrival_window: offers[@arrival].window,
    departure_window: offers[@departure].window,
  }
}

// Returns the terms with a new window for one of the slots.
pub fn PairTerms.with_window(self, slot: Name, window: Window) -> PairTerms {
  if slot == @pair.arrival {
    PairTerms { ..self, arrival_window: window }
  } else {
    PairTerms { ..self, departure_window: window }
  }
}

// Some two hours in the windows, apart from the slots' own, leave the ground time.
pub spec fn PairTerms.allows_ground_time(self, arrival_hour: Hour, departure_hour: Hour) -> Bool {
  any lands in @arrival_window.first..=@arrival_window.last {
    any leaves in @departure_window.first..=@departure_window.last {
      lands != arrival_hour and leaves != departure_hour and @pair.has_time_between(lands, leaves)
    }
  }
}

spec fn Pair.has_time_between(self, lands: Int, leaves: Int) -> Bool { leaves - lands >= @ground }

pub fn PairTerms.can_leave_ground_time(self, arrival_hour: Hour, departure_hour: Hour) -> Bool {
  claim result == @allows_ground_time(arrival_hour, departure_hour)

  (landing, takeoff) = (@arrival_window, @departure_window)
  earliest: Int = if landing.first == arrival_hour { landing.first + 1 } else { landing.first }
  latest: Int = if takeoff.last == departure_hour { takeoff.last - 1 } else { takeoff.last }
  prove @pair.has_time_between(earliest, latest) == (latest - earliest >= @pair.ground)
  earliest <= landing.last and latest >= takeoff.first and latest - earliest >= @pair.ground
}

// Returns whether `received` is what this offer of `given` asks for. A slot in the same
// hour would use up the one trade that each slot has, and move nothing.
pub fn Offer.accepts(self, given: Slot, received: Slot) -> Bool {
  @window.first <= received.hour <= @window.last
    and received.hour != given.hour
    and received.kind == given.kind
    and received.carrier != given.carrier
}
