// The open offers, and the rules for changing them. Nothing here waits.
import ./airport { Airport }
import ./offer { Offer, Window }
import ./rejection { Rejection }
import ./slot { Name }

pub type Exchange {
  pub readonly airport: Airport,
  pub readonly offers: Map<Name, Offer> = Map(),  // By the slot that's offered, oldest first.
}
  // Only a slot that has yet to be traded is on offer.
  claim every name, _ in @offers { @airport.slots.has(name) and not @airport.traded.has(name) }

  // Nothing but posting opens an offer or changes its window, so a withdrawn one can't come back.
  claim every method except [post] {
    every name, offer in @offers { (old @offers).get(name)?.window == offer.window }
  }

pub fn Exchange.new(take airport: Airport) -> Exchange { Exchange { airport } }

pub fn Exchange.holds(self, carrier: Str, slot: Name) -> Bool {
  @airport.slots.get(slot) is some(held) and held.carrier == carrier
}

pub fn Exchange.post(edit self, carrier: Str, slot: Name, window: Window) {
  claim if fails { identical(self, old self) }
  claim if succeeds {
    (old self).holds(carrier, slot) and @offers.get(slot)?.window == window
  }

  claim every other: Name {
    other == slot or @offers.get(other) == (old @offers).get(other)
  }

  if not @holds(carrier, slot) { fail Rejection.not_your_slot }
  if @airport.traded.has(slot) { fail Rejection.already_traded }
  if @offers.has(slot) { fail Rejection.already_offered }
  if window.first == window.last == @airport.slots[slot].hour { fail Rejection.same_hour }

  @offers[slot] = Offer { window }
}

pub fn Exchange.withdraw(edit self, carrier: Str, slot: Name) {
  // A carrier can always withdraw its own offer, and never another's.
  claim succeeds == ((old self).holds(carrier, slot) and (old @offers).has(slot))
  claim if succeeds { not @offers.has(slot) } else { identical(self, old self) }

  if not @holds(carrier, slot) { fail Rejection.not_your_slot }
  if not @offers.has(slot) { fail Rejection.no_such_offer }

  @offers.retain((name, _) => name != slot)
}
