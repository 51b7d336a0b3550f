// The requests that open, amend and close an offer.
part of exchange

pub fn Exchange.post(edit self, carrier: Str, slot: Name, window: Window) {
  // A valid offer is always accepted.
  claim succeeds == ((old self).objection_to(carrier, slot, window) is none)
  claim if fails Rejection(reason) { (old self).objection_to(carrier, slot, window) == reason }
  claim if fails { identical(self, old self) }
  claim if succeeds {
    (old self).holds(carrier, slot)
      and has_terms(@offers, slot, window, none)
      and @offers[slot].refused.is_empty()
  }

  claim every other: Name {
    other == slot or @offers.get(other) == (old @offers).get(other)
  }

  // A posting never cancels a match, or undoes a confirmation.
  claim every id, pending in old @matches { @matches.get(id) == pending }

  @check_new_offer(carrier, slot, window)
  proof @has_whole_offers()
  @offers[slot] = Offer { window }
  proof stay_valid(old self, @airport, @offers, @matches)
  proof stays_settled(old self, self, [slot])
  @propose_matches([slot])
}

pub fn Exchange.post_pair(edit self, carrier: Str, terms: PairTerms) {
  // A valid pair is always accepted.
  claim succeeds == ((old self).objection_to_pair(carrier, terms) is none)
  claim if fails Rejection(reason) { (old self).objection_to_pair(carrier, terms) == reason }
  claim if fails { identical(self, old self) }
  claim if succeeds {
    has_pair_terms(@offers, terms)
      and @offers[terms.pair.arrival].refused.is_empty()
      and @offers[terms.pair.departure].refused.is_empty()
  }

  claim every other: Name {
    terms.pair.has(other) or @offers.get(other) == (old @offers).get(other)
  }

  claim every id, pending in old @matches { @matches.get(id) == pending }

  PairTerms { pair, arrival_window, departure_window } = terms
  @check_new_offer(carrier, pair.arrival, arrival_window)
  @check_new_offer(carrier, pair.departure, departure_window)
  (arrival, departure) = (@airport.slots[pair.arrival], @airport.slots[pair.departure])
  if arrival.kind != :arrival or departure.kind != :departure { fail Rejection.wrong_kind }
  @check_ground_time(terms)

  proof @has_whole_offers()
  @offers[pair.arrival] = Offer { window: arrival_window, pair }
  @offers[pair.departure] = Offer { window: departure_window, pair }
  proof stay_valid(old self, @airport, @offers, @matches)
  proof stays_settled(old self, self, [pair.arrival, pair.departure])
  @propose_matches([pair.arrival, pair.departure])
}

// Replaces the window of an open offer. Its match stands, unless that would now move the slot's
// flight to an hour that the carrier doesn't ask for.
pub fn Exchange.amend(edit self, carrier: Str, slot: Name, window: Window) {
  // A valid amendment is always accepted.
  claim succeeds == ((old self).objection_to_amending(carrier, slot, window) is none)
  claim if fails Rejection(reason) {
    (old self).objection_to_amending(carrier, slot, window) == reason
  }

  claim if fails { identical(self, old self) }

  // **Every offer keeps its age and its refusals,** and only this one window changes.
  claim @offers.keys() == (old @offers).keys()
  claim if succeeds { is_amended(old @offers, @offers, slot, window) }

  // A match is canceled if it would move the slot's flight outside the new window. Every other
  // stays as it was, with its confirmations.
  claim every id, pending in old @matches {
    if succeeds and moves_outside(@airport, pending.swap, slot, window) {
      not @matches.has(id)
    } else {
      @matches.get(id) == pending
    }
  }

  @check_own_offer(carrier, slot)
  @check_window(slot, window)
  if @offers[slot].pair is some(pair) {
    @check_ground_time(pair.terms_in(@offers).with_window(slot, window))
  }

  proof @has_whole_offers()
  outside = @match_giving(slot, gets => {
    @airport.slots.get(gets) is some(received) and not window.includes(received.hour)
  })

  freed = end_match(edit @matches, outside)
  @offers[slot].window = window  // It stays where it is, since its place is its age.
  proof amendment_keeps_pairs_whole(old self, @offers, slot, window)
  proof amendment_keeps_matches_valid(old self, @offers, @matches, slot, window)

  starts = freed + [slot]
  proof stays_settled(old self, self, starts)
  @propose_matches(starts)
}

// Either slot of a pair withdraws both. This also cancels the match that the offer is in.
pub fn Exchange.withdraw(edit self, carrier: Str, slot: Name) {
  // A carrier can always withdraw its own offer, and never another's.
  claim succeeds == ((old self).holds(carrier, slot) and (old @offers).has(slot))
  claim if fails { identical(self, old self) }
  claim if fails Rejection(reason) {
    reason == if @holds(carrier, slot) { :no_such_offer } else { :not_your_slot }
  }

  // The whole offer closes. Every other stays as it was, and so does every match but this offer's.
  claim every other: Name {
    if succeeds and (old self).are_one_offer(slot, other) {
      not @offers.has(other)
    } else {
      @offers.get(other) == (old @offers).get(other)
    }
  }

  claim every id, pending in old @matches {
    if succeeds and pending.swap.has(slot) {
      not @matches.has(id)
    } else {
      @matches.get(id) == pending
    }
  }

  @check_own_offer(carrier, slot)

  proof @has_whole_offers()
  proof @pairs_are_apart(slot)
  (pair, own) = (copy @offers[slot].pair, @match_with(slot))
  freed = end_match(edit @matches, own)
  @offers.retain((name, _) => name != slot and not (pair is some(both) and both.has(name)))
  proof pairs_stay_whole(old self, @airport, @offers)
  proof stay_valid(old self, @airport, @offers, @matches)
  proof stays_settled(old self, self, freed)
  @propose_matches(freed)
}

// ## Checks

fn Exchange.check_new_offer(self, carrier: Str, slot: Name, window: Window) {
  if not @holds(carrier, slot) { fail Rejection.not_your_slot }
  if @airport.traded.has(slot) { fail Rejection.already_traded }
  if @offers.has(slot) { fail Rejection.already_offered }
  @check_window(slot, window)
}

fn Exchange.check_own_offer(self, carrier: Str, slot: Name) {
  if not @holds(carrier, slot) { fail Rejection.not_your_slot }
  if not @offers.has(slot) { fail Rejection.no_such_offer }
}

fn Exchange.check_window(self, slot: Name, window: Window) {
  proved require @airport.slots.has(slot)

  if window.first == window.last == @airport.slots[slot].hour { fail Rejection.same_hour }
}

fn Exchange.check_ground_time(self, terms: PairTerms) {
  proved require @airport.slots.has(terms.pair.arrival) and @airport.slots.has(terms.pair.departure)

  (arrival, departure) = (@airport.slots[terms.pair.arrival], @airport.slots[terms.pair.departure])
  if not terms.can_leave_ground_time(arrival.hour, departure.hour) { fail Rejection.no_ground_time }
}
