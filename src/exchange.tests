// Compares the exchange with a slow model, in many small and crowded airports. The model recounts
// whole schedules and tries every cycle, and calls none of the exchange's rules.
import random
import ./fixtures { crowded_schedule, random_window }
import ./schedule { Schedule }
import ./slot { Kind, Slot }

type Model {
  schedule: Schedule,  // Its slots change as cycles are committed.
  windows: Map<Name, Window> = Map(),
  refusals: Set<(Name, Name)> = Set(),
  traded: Set<Name> = Set(),
  pending: Map<MatchId, List<Name>> = Map(),
  confirmations: Set<(MatchId, Name)> = Set(),
}

fn next_in(cycle: [Name], position: Size) -> Name { cycle[(position + 1) % cycle.size] }

fn Model.slots_after(self, cycle: [Name]) -> Map<Name, Slot> {
  var slots = copy @schedule.slots
  for i, name in cycle {
    slots[next_in(cycle, i)].carrier = @schedule.slots[name].carrier
    slots[next_in(cycle, i)].terminal = @schedule.slots[name].terminal
  }

  slots
}

fn Model.is_wanted(self, cycle: [Name]) -> Bool {
  for i, name in cycle {
    window = @windows.get(name) else return false
    (given, received) = (@schedule.slots[name], @schedule.slots[next_in(cycle, i)])
    if received.hour < window.first or received.hour > window.last { return false }
    if received.hour == given.hour or received.kind != given.kind { return false }
    if @refusals.has((name, next_in(cycle, i))) { return false }
  }

  Set.of(cycle.map(name => @schedule.slots[name].carrier)).size == cycle.size
}

fn Model.breach(self, cycle: [Name]) -> Text? {
  fixtures.first_excess(@schedule, @slots_after(cycle))
}

fn Model.is_possible(self, cycle: [Name]) -> Bool { @is_wanted(cycle) and @breach(cycle) is none }

fn Model.is_matched(self, name: Name) -> Bool { @pending.any((_, cycle) => cycle.has(name)) }

fn Model.holder(self, name: Name) -> Name { @schedule.slots[name].carrier }

// Each of these takes a step in the model, and returns the result that the exchange should give.

fn Model.post(edit self, carrier: Str, name: Name, window: Window) -> Text {
  if @holder(name) != carrier { return "not_your_slot" }
  if @traded.has(name) { return "already_traded" }
  if @windows.has(name) { return "already_offered" }
  hour = @schedule.slots[name].hour
  if window.first == hour and window.last == hour { return "same_hour" }
  @windows[name] = window
  "ok"
}

fn Model.withdraw(edit self, carrier: Str, name: Name) -> Text {
  if @holder(name) != carrier { return "not_your_slot" }
  if @windows.swap_remove(name) is none { return "no_such_offer" }
  @refusals.retain(refusal => refusal.0 != name)
  @pending.retain((_, cycle) => not cycle.has(name))
  "ok"
}

fn Model.refuse(edit self, carrier: Str, id: MatchId) -> Text {
  cycle = copy @pending.get(id) else return "no_such_match"
  position = cycle.find_where(name => @holder(name) == carrier) else return "no_such_match"
  @refusals.add((cycle[position], next_in(cycle, position)))
  @pending.swap_remove(id)
  "ok"
}

fn Model.confirm(edit self, carrier: Str, id: MatchId) -> Text {
  cycle = copy @pending.get(id) else return "no_such_match"
  if not cycle.any(name => @holder(name) == carrier) { return "no_such_match" }
  @confirmations.add((id, carrier))
  if not cycle.all(name => @confirmations.has((id, @holder(name)))) { return "waiting" }

  @pending.swap_remove(id)
  if @breach(cycle) is some(breach) { return "canceled {breach}" }
  @schedule.slots = @slots_after(cycle)
  @traded.extend(cycle)
  for name in cycle { @windows.swap_remove(name) }
  "committed"
}

// The exchange may choose among cycles, so the model accepts any new match that's possible and
// shares no offer. But it expects none to be left over.
fn Model.check(edit self, exchange: Exchange) {
  for id, proposed in exchange.matches {
    if @pending.has(id) { continue }
    cycle = proposed.cycle.slots
    expect @is_possible(cycle) and not cycle.any(name => @is_matched(name))
    @pending[id] = cycle
  }

  expect Map.of(exchange.matches.entry_list(), entry => (entry.key, entry.value.cycle.slots))
    == @pending
  expect Map.of(exchange.offers.entry_list(), entry => (entry.key, entry.value.window)) == @windows
  expect exchange.airport.slots == @schedule.slots

  unmatched = @windows.keys().filter(name => not @is_matched(name))
  for a in unmatched {
    for b in unmatched {
      expect not @is_possible([a, b])
      for c in unmatched { expect not @is_possible([a, b, c]) }
    }
  }
}

fn result_of(action: fn() fails Rejection) -> Text {
  action() catch reason { return reason.name }
  "ok"
}

// Takes a step in both, and returns its result. Most steps are by the right carrier.
fn take_step(
  edit exchange: Exchange,
  edit model: Model,
  edit rng: random.Rng,
  action: Int,
) -> Text {
  names = model.schedule.slots.keys()
  id = rng.choice(model.pending.keys()) else 0
  name = rng.choice(
    if action >= 5 and model.pending.get(id) is some(cycle) { cycle } else { names }
  ) else never
  carrier = model.holder(if rng.below(10) == 0 { rng.choice(names) else never } else { name })
  window = random_window(edit rng)
  (actual, expected) = match action {
    0..=3 =>
      (result_of(() => exchange.post(carrier, name, window)), model.post(carrier, name, window))
    4 => (result_of(() => exchange.withdraw(carrier, name)), model.withdraw(carrier, name))
    5 => (result_of(() => exchange.refuse(carrier, id)), model.refuse(carrier, id))
    else => (confirmation(edit exchange, carrier, id), model.confirm(carrier, id))
  }

  expect actual == expected
  actual
}

fn confirmation(edit exchange: Exchange, carrier: Str, id: MatchId) -> Text {
  outcome = exchange.confirm(carrier, id) catch reason { return reason.name }
  match outcome {
    :waiting => "waiting"
    :committed => "committed"
    :canceled(breach) => "canceled {breach}"
  }
}

test "the exchange agrees with a model, and leaves no possible cycle unmatched" {
  set_time_limit(120s)
  var pairs = 0, triples = 0, cancellations = 0
  for seed in 0..300 {
    var rng = random.new(seed)
    var model = Model { schedule: crowded_schedule(edit rng) }
    var exchange = Exchange(model.schedule.to_airport())
    for step in 0..80 {
      // Each run begins with posts, so that several matches compete for the same room.
      action = if step < 40 { 0 } else { 3 + rng.below(9) }
      if take_step(edit exchange, edit model, edit rng, action).starts_with("canceled") {
        cancellations += 1
      }

      model.check(exchange)
    }

    pairs += exchange.trades.count(trade => trade.cycle.slots.size == 2)
    triples += exchange.trades.count(trade => trade.cycle.slots.size == 3)
  }

  // The runs have to reach the cases that matter.
  expect pairs > 100 and triples > 20 and cancellations > 5
}
