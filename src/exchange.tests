// Compares the exchange with a slow model, in many small and crowded airports. The model recounts
// whole schedules and tries every cycle, and calls none of the exchange's rules.
import random
import ./commands
import ./fixtures { carriers, crowded_schedule, random_window }
import ./protocol
import ./schedule { Schedule }
import ./slot { Kind, Slot }

type Model {
  schedule: Schedule,                  // Its slots change as cycles are committed.
  windows: Map<Name, Window> = Map(),  // Oldest first.
  refusals: Set<(Name, Name)> = Set(),
  traded: Set<Name> = Set(),
  pending: Map<MatchId, List<Name>> = Map(),
  confirmations: Set<(MatchId, Name)> = Set(),
  receipts: Map<Name, List<Text>> = Map(),  // Each carrier's lines of TRADES.
}

fn next_in(cycle: [Name], position: Size) -> Name { cycle[(position + 1) % cycle.size] }

fn Model.slots_after(self, cycle: [Name]) -> Map<Name, Slot> {
  var slots = copy @schedule.slots
  for i, name in cycle {
    slots[next_in(cycle, i)].carrier = @schedule.slots[name].carrier
    slots[next_in(cycle, i)].terminal = @schedule.slots[name].terminal
  }

  slots
}

fn Model.is_wanted(self, cycle: [Name]) -> Bool {
  for i, name in cycle {
    window = @windows.get(name) else return false
    (given, received) = (@schedule.slots[name], @schedule.slots[next_in(cycle, i)])
    if received.hour < window.first or received.hour > window.last { return false }
    if received.hour == given.hour or received.kind != given.kind { return false }
    if @refusals.has((name, next_in(cycle, i))) { return false }
  }

  Set.of(cycle.map(name => @schedule.slots[name].carrier)).size == cycle.size
}

fn Model.breach(self, cycle: [Name]) -> Text? {
  fixtures.first_excess(@schedule, @slots_after(cycle))
}

fn Model.is_possible(self, cycle: [Name]) -> Bool { @is_wanted(cycle) and @breach(cycle) is none }

fn Model.is_matched(self, name: Name) -> Bool { @pending.any((_, cycle) => cycle.has(name)) }

fn Model.holder(self, name: Name) -> Name { @schedule.slots[name].carrier }

// A cycle of two if there is one, and then the one with the oldest offers.
fn Model.best_cycle(self, start: Name) -> List<Name>? {
  unmatched = @windows.keys().filter(name => not @is_matched(name))
  for second in unmatched {
    if @is_possible([start, second]) { return [start, second] }
  }

  for second in unmatched {
    for third in unmatched {
      if @is_possible([start, second, third]) { return [start, second, third] }
    }
  }

  none
}

fn Model.leg_lines(self, id: MatchId, cycle: [Name]) -> List<Text> {
  List.filled_by(cycle.size, i => {
    gets = next_in(cycle, i)
    "{id} {@holder(cycle[i])} {cycle[i]} {gets} {@schedule.slots[gets].hour}"
  })
}

// The lines of SLOTS, OFFERS, MATCHES and TRADES.
fn Model.listings(self, carrier: Name) -> List<List<Text>> {
  var slots = List<Text>(), offers = List<Text>(), matches = List<Text>()
  for name, slot in @schedule.slots {
    if slot.carrier != carrier { continue }
    slots.push("{name} {slot.hour} {slot.kind.name} {slot.terminal}")
  }

  for name, window in @windows {
    if @holder(name) == carrier { offers.push("{name} {window.first} {window.last}") }
  }

  for id in @pending.keys().sorted() {
    cycle = @pending[id]
    if not cycle.any(name => @holder(name) == carrier) { continue }
    for i, line in @leg_lines(id, cycle) {
      answer = if @confirmations.has((id, @holder(cycle[i]))) { "confirmed" } else { "waiting" }
      matches.push("{line} {answer}")
    }
  }

  [slots, offers, matches, @receipts.get(carrier) else []]
}

// Each of these takes a step in the model, and returns the result that the exchange should give.

fn Model.post(edit self, carrier: Str, name: Name, window: Window) -> Text {
  if @holder(name) != carrier { return "not_your_slot" }
  if @traded.has(name) { return "already_traded" }
  if @windows.has(name) { return "already_offered" }
  hour = @schedule.slots[name].hour
  if window.first == hour and window.last == hour { return "same_hour" }
  @windows[name] = window
  "ok"
}

fn Model.withdraw(edit self, carrier: Str, name: Name) -> Text {
  if @holder(name) != carrier { return "not_your_slot" }
  if not @windows.has(name) { return "no_such_offer" }
  @windows.retain((other, _) => other != name)
  @refusals.retain(refusal => refusal.0 != name)
  @pending.retain((_, cycle) => not cycle.has(name))
  "ok"
}

fn Model.refuse(edit self, carrier: Str, id: MatchId) -> Text {
  cycle = copy @pending.get(id) else return "no_such_match"
  position = cycle.find_where(name => @holder(name) == carrier) else return "no_such_match"
  @refusals.add((cycle[position], next_in(cycle, position)))
  @pending.swap_remove(id)
  "ok"
}

fn Model.confirm(edit self, carrier: Str, id: MatchId) -> Text {
  cycle = copy @pending.get(id) else return "no_such_match"
  if not cycle.any(name => @holder(name) == carrier) { return "no_such_match" }
  @confirmations.add((id, carrier))
  if not cycle.all(name => @confirmations.has((id, @holder(name)))) { return "waiting" }

  @pending.swap_remove(id)
  if @breach(cycle) is some(breach) { return "canceled {breach}" }
  lines = @leg_lines(id, cycle)
  for name in cycle { @receipts.get_or_insert(@holder(name), []).extend(lines) }
  @schedule.slots = @slots_after(cycle)
  @traded.extend(cycle)
  @windows.retain((name, _) => not cycle.has(name))
  "committed"
}

// Only the slots and the trades outlast a restart.
fn Model.restart(edit self) {
  self = Model { schedule: @schedule, traded: @traded, receipts: @receipts }
}

// The exchange may choose which offers to search from. But each new match has to be the best cycle
// for its first offer, and none may be left over.
fn Model.check(edit self, exchange: Exchange) {
  for id, proposed in exchange.matches {
    if @pending.has(id) { continue }
    cycle = proposed.swap.slots()
    expect @is_possible(cycle) and not cycle.any(name => @is_matched(name))
    expect @best_cycle(cycle[0]) == cycle
    @pending[id] = cycle
  }

  expect Map.of(exchange.matches.entry_list(), entry => (entry.key, entry.value.swap.slots()))
    == @pending
  expect Map.of(exchange.offers.entry_list(), entry => (entry.key, entry.value.window)) == @windows
  expect exchange.airport.slots == @schedule.slots

  unmatched = @windows.keys().filter(name => not @is_matched(name))
  for a in unmatched {
    for b in unmatched {
      expect not @is_possible([a, b])
      for c in unmatched { expect not @is_possible([a, b, c]) }
    }
  }
}

fn Model.check_listings(self, edit exchange: Exchange) {
  for carrier in carriers {
    replies = [protocol.Command.list_slots, :list_offers, :list_matches, :list_trades].map(
      command => commands.run(edit exchange, carrier, command)
    )
    expect replies == @listings(carrier).map(lines => (["OK {lines.size}"] + lines).join("\n"))
  }
}

fn result_of(action: fn() fails Rejection) -> Text {
  action() catch reason { return reason.name }
  "ok"
}

// Takes a step in both, and returns its result. Most steps are by the right carrier.
fn take_step(
  edit exchange: Exchange,
  edit model: Model,
  edit rng: random.Rng,
  action: Int,
) -> Text {
  names = model.schedule.slots.keys()
  id = rng.choice(model.pending.keys()) else 0
  name = rng.choice(
    if action >= 5 and model.pending.get(id) is some(cycle) { cycle } else { names }
  ) else never
  carrier = model.holder(if rng.below(10) == 0 { rng.choice(names) else never } else { name })
  window = random_window(edit rng)
  (actual, expected) = match action {
    0..=3 =>
      (result_of(() => exchange.post(carrier, name, window)), model.post(carrier, name, window))
    4 => (result_of(() => exchange.withdraw(carrier, name)), model.withdraw(carrier, name))
    5 => (result_of(() => exchange.refuse(carrier, id)), model.refuse(carrier, id))
    else => (confirmation(edit exchange, carrier, id), model.confirm(carrier, id))
  }

  expect actual == expected
  actual
}

fn confirmation(edit exchange: Exchange, carrier: Str, id: MatchId) -> Text {
  outcome = exchange.confirm(carrier, id) catch reason { return reason.name }
  match outcome {
    :waiting => "waiting"
    :committed => "committed"
    :canceled(breach) => "canceled {breach}"
  }
}

// How often the sessions reached the cases that matter.
type Tally { pairs: Int = 0, triples: Int = 0, cancellations: Int = 0 }

fn check_run(edit exchange: Exchange, edit model: Model, edit rng: random.Rng, edit tally: Tally) {
  for step in 0..80 {
    // Each run begins with posts, so that several matches compete for the same room.
    action = if step < 40 { 0 } else { 3 + rng.below(9) }
    if take_step(edit exchange, edit model, edit rng, action).starts_with("canceled") {
      tally.cancellations += 1
    }

    model.check(exchange)
    model.check_listings(edit exchange)
  }
}

fn check_session(seed: Int, edit tally: Tally, restarts: Int = 0) {
  var rng = random.new(seed)
  var model = Model { schedule: crowded_schedule(edit rng) }
  start = model.schedule.to_airport()
  var exchange = Exchange(start)
  check_run(edit exchange, edit model, edit rng, edit tally)
  for _ in 0..restarts {
    exchange = Exchange.resume(start, exchange.trades, exchange.last_match_id)
      else panic("its own trades were refused")
    model.restart()
    check_run(edit exchange, edit model, edit rng, edit tally)
  }

  tally.pairs += exchange.trades.count(trade => trade.cycle.slots.size == 2)
  tally.triples += exchange.trades.count(trade => trade.cycle.slots.size == 3)
}

test "the exchange agrees with a model, and leaves no possible cycle unmatched" {
  set_time_limit(120s)
  var tally = Tally {}
  for seed in 0..300 { check_session(seed, edit tally) }
  expect tally.pairs > 100 and tally.triples > 20 and tally.cancellations > 5
}

// The seeds above never change, so this is the test that `stet test --for` can take further.
test "the exchange agrees with the model in any session, through restarts" (seed: Int) {
  set_time_limit(120s)
  var tally = Tally {}
  check_session(seed, edit tally, restarts: 2)
}

fn resume_example(cycles: [List<Name>], last_match_id: MatchId = 2) -> Exchange? {
  trades = List.filled_by(cycles.size, i => Trade { id: i + 1, cycle: Cycle { slots: cycles[i] } })
  Exchange.resume(fixtures.example_airport(), trades, last_match_id)
}

test "a session isn't resumed from trades that couldn't have been made" {
  expect resume_example([["A8", "A9"]]) is not none
  expect resume_example([["A8", "A9"]], last_match_id: 0) is none
  expect resume_example([["A8", "Z1"]]) is none
  expect resume_example([["A8", "D9"]]) is none
  expect resume_example([["A8", "A9"], ["A8", "A10"]]) is none
  expect resume_example([["A8", "A9"], ["B8", "B9"]]) is none  // T1 has one place in hour 9.
}
