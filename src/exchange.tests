// Compares the exchange with a slow model, in many small and crowded airports. The model recounts
// whole schedules and tries every cycle, and calls none of the exchange's rules.
import random
import ./commands
import ./fixtures { carriers, crowded_schedule, new_exchange, random_window }
import ./protocol { Command }
import ./schedule { Schedule }
import ./slot { Kind, Slot }

// A match's cycles, arrivals first.
type Cycles = List<List<Name>>

type Model {
  schedule: Schedule,                  // Its slots change as matches are committed.
  windows: Map<Name, Window> = Map(),  // Oldest first.
  pairs: List<Pair> = [],              // Oldest first.
  refusals: Set<(Name, Name)> = Set(),
  traded: Set<Name> = Set(),
  pending: Map<MatchId, Cycles> = Map(),
  confirmations: Set<(MatchId, Name)> = Set(),
  receipts: Map<Name, List<Text>> = Map(),  // Each carrier's lines of TRADES.
}

fn next_in(cycle: [Name], position: Size) -> Name { cycle[(position + 1) % cycle.size] }

// Each slot that's given, and the one that's received for it.
fn legs_in(cycles: [List<Name>]) -> List<(Name, Name)> {
  cycles.flat_map(cycle => List.filled_by(cycle.size, i => (cycle[i], next_in(cycle, i))))
}

fn is_in(cycles: [List<Name>], name: Name) -> Bool { cycles.any(cycle => cycle.has(name)) }

fn Model.slots_after(self, cycles: [List<Name>]) -> Map<Name, Slot> {
  var slots = copy @schedule.slots
  for (gives, gets) in legs_in(cycles) {
    slots[gets].carrier = @schedule.slots[gives].carrier
    slots[gets].terminal = @schedule.slots[gives].terminal
  }

  slots
}

fn Model.is_wanted(self, cycle: [Name]) -> Bool {
  for i, name in cycle {
    window = @windows.get(name) else return false
    (given, received) = (@schedule.slots[name], @schedule.slots[next_in(cycle, i)])
    if received.hour < window.first or received.hour > window.last { return false }
    if received.hour == given.hour or received.kind != given.kind { return false }
    if @refusals.has((name, next_in(cycle, i))) { return false }
  }

  Set.of(cycle.map(name => @schedule.slots[name].carrier)).size == cycle.size
}

fn Model.breach(self, cycles: [List<Name>]) -> Text? {
  fixtures.first_excess(@schedule, @slots_after(cycles))
}

fn Model.pair_with(self, name: Name) -> Pair? {
  copy try @pairs.first_where(pair => pair.arrival == name or pair.departure == name)
}

// As a match by itself.
fn Model.is_possible(self, cycle: [Name]) -> Bool {
  @is_wanted(cycle) and cycle.all(name => @pair_with(name) is none) and @breach([cycle]) is none
}

fn Model.is_matched(self, name: Name) -> Bool { @pending.any((_, cycles) => is_in(cycles, name)) }

fn Model.unmatched(self) -> List<Name> { @windows.keys().filter(name => not @is_matched(name)) }

fn Model.holder(self, name: Name) -> Name { @schedule.slots[name].carrier }

// A cycle of two if there is one, and then the one with the oldest offers.
fn Model.best_cycle(self, start: Name) -> List<Name>? {
  unmatched = @unmatched()
  for second in unmatched {
    if @is_possible([start, second]) { return [start, second] }
  }

  for second in unmatched {
    for third in unmatched {
      if @is_possible([start, second, third]) { return [start, second, third] }
    }
  }

  none
}

// Every cycle that its carriers want, written from this slot.
fn Model.wanted_cycles(self, start: Name) -> List<List<Name>> {
  var cycles = List<List<Name>>()
  unmatched = @unmatched().filter(name => @schedule.slots[name].kind == @schedule.slots[start].kind)
  for second in unmatched {
    if @is_wanted([start, second]) { cycles.push([start, second]) }
    for third in unmatched {
      if @is_wanted([start, second, third]) { cycles.push([start, second, third]) }
    }
  }

  cycles
}

fn Model.serves(self, pair: Pair, cycles: Cycles) -> Bool {
  legs = legs_in(cycles)
  (_, arrival) = legs.first_where(leg => leg.0 == pair.arrival) else return false
  (_, departure) = legs.first_where(leg => leg.0 == pair.departure) else return false
  @schedule.slots[departure].hour >= @schedule.slots[arrival].hour + pair.ground
}

// Every possible match with pairs, written from its newest pair.
fn Model.matches_with_pairs(self) -> List<Cycles> {
  var found = List<Cycles>()
  for newest in @pairs.filter(pair => not @is_matched(pair.arrival)) {
    departure_cycles = @wanted_cycles(newest.departure)
    for arrivals in @wanted_cycles(newest.arrival) {
      for departures in departure_cycles {
        cycles: Cycles = [arrivals, departures]
        pairs = @pairs.filter(pair => is_in(cycles, pair.arrival) or is_in(cycles, pair.departure))
        if pairs.last() == newest
            and pairs.all(pair => @serves(pair, cycles))
            and @breach(cycles) is none {
          found.push(cycles)
        }
      }
    }
  }

  found
}

// The order of preference, as NOTES.md gives it.
fn Model.rank(self, cycles: Cycles) -> List<Int> {
  (arrivals, departures) = (cycles[0], cycles[1])
  deciders: List<Name> = [
    arrivals[0],
    arrivals[1],
    arrivals[arrivals.size - 1],
    departures[1],
    departures[departures.size - 1],
  ]
  ages: List<Int> = deciders.map(name => Int(@windows.keys().find(name) else never))
  [arrivals.size + departures.size] + ages
}

// As in "PQs PsQ", for two pairs with a single offer in each cycle.
fn Model.shape(self, cycles: Cycles) -> Text {
  pairs = cycles[0].filter_map(name => @pair_with(name))
  cycles
    .map(
      cycle => cycle
        .map(name => {
          if @pair_with(name) is some(pair) {
            ["P", "Q", "R"][pairs.find(pair) else never]
          } else {
            "s"
          }
        })
        .join("")
    )
    .join(" ")
}

fn Model.holders(self, cycles: Cycles) -> List<Name> { legs_in(cycles).map(leg => @holder(leg.0)) }

fn Model.leg_lines(self, id: MatchId, cycles: Cycles) -> List<Text> {
  legs_in(cycles)
    .map(((gives, gets)) => "{id} {@holder(gives)} {gives} {gets} {@schedule.slots[gets].hour}")
}

// The lines of SLOTS, OFFERS, MATCHES and TRADES.
fn Model.listings(self, carrier: Name) -> List<List<Text>> {
  var slots = List<Text>(), offers = List<Text>(), matches = List<Text>()
  for name, slot in @schedule.slots {
    if slot.carrier != carrier { continue }
    slots.push("{name} {slot.hour} {slot.kind.name} {slot.terminal}")
  }

  for name, window in @windows {
    if @holder(name) != carrier { continue }
    words = "{name} {window.first} {window.last}"
    match @pair_with(name) {
      some(pair) if pair.departure == name => offers[offers.size - 1].add(" {words} {pair.ground}")
      else => offers.push(words)
    }
  }

  for id in @pending.keys().sorted() {
    holders = @holders(@pending[id])
    if not holders.has(carrier) { continue }
    for i, line in @leg_lines(id, @pending[id]) {
      answer = if @confirmations.has((id, holders[i])) { "confirmed" } else { "waiting" }
      matches.push("{line} {answer}")
    }
  }

  [slots, offers, matches, @receipts.get(carrier) else []]
}

// Carries out a request in the model, and returns the reply that the exchange should give.
fn Model.run(edit self, carrier: Str, command: Command) -> Text {
  match command {
    :post(name, window) => @post(carrier, name, window)
    :post_pair(terms) => @post_pair(carrier, terms)
    :amend(name, window) => @amend(carrier, name, window)
    :withdraw(name) => @withdraw(carrier, name)
    :refuse(id) => @refuse(carrier, id)
    :refuse_slot(mine, theirs) => @refuse_slot(carrier, mine, theirs)
    :confirm(id) => @confirm(carrier, id)
    :list_slots | :list_offers | :list_matches | :list_trades => panic("see `check_listings`")
  }
}

fn Model.post(edit self, carrier: Str, name: Name, window: Window) -> Text {
  if @objection(carrier, name, window) is some(reason) { return reason }
  @windows[name] = window
  "OK"
}

fn Model.objection(self, carrier: Str, name: Name, window: Window) -> Text? {
  if @holder(name) != carrier { return "ERR not_your_slot" }
  if @traded.has(name) { return "ERR already_traded" }
  if @windows.has(name) { return "ERR already_offered" }
  if @new_hours(name, window).is_empty() { "ERR same_hour" } else { none }
}

fn Model.new_hours(self, name: Name, window: Window) -> List<Int> {
  List
    .filled_by(24, hour => Int(hour))
    .filter(hour => window.first <= hour <= window.last and hour != @schedule.slots[name].hour)
}

fn Model.post_pair(edit self, carrier: Str, terms: PairTerms) -> Text {
  PairTerms { pair, arrival_window, departure_window } = terms
  Pair { arrival, departure, .. } = pair
  if @objection(carrier, arrival, arrival_window) is some(reason) { return reason }
  if @objection(carrier, departure, departure_window) is some(reason) { return reason }
  if (@schedule.slots[arrival].kind, @schedule.slots[departure].kind)
      != (Kind.arrival, Kind.departure) {
    return "ERR wrong_kind"
  }

  if not @leaves_ground_time(pair, arrival_window, departure_window) { return "ERR no_ground_time" }
  @windows[arrival] = arrival_window
  @windows[departure] = departure_window
  @pairs.push(pair)
  "OK"
}

fn Model.leaves_ground_time(self, pair: Pair, landing: Window, takeoff: Window) -> Bool {
  landings = @new_hours(pair.arrival, landing)
  takeoffs = @new_hours(pair.departure, takeoff)
  landings.any(lands => takeoffs.any(leaves => leaves >= lands + pair.ground))
}

fn Model.amend(edit self, carrier: Str, name: Name, window: Window) -> Text {
  if @holder(name) != carrier { return "ERR not_your_slot" }
  if not @windows.has(name) { return "ERR no_such_offer" }
  if @new_hours(name, window).is_empty() { return "ERR same_hour" }

  var windows = copy @windows
  windows[name] = window
  for pair in @pairs {
    if not @leaves_ground_time(pair, windows[pair.arrival], windows[pair.departure]) {
      return "ERR no_ground_time"
    }
  }

  @windows = windows

  // Nobody may be traded to a slot outside its window.
  @pending = @pending.filter((_, cycles) => cycles.all(cycle => @is_wanted(cycle)))
  "OK"
}

fn Model.close(edit self, names: [Name]) {
  @windows.retain((name, _) => not names.has(name))
  @pairs.retain(pair => not names.has(pair.arrival))
  @refusals.retain(refusal => not names.has(refusal.0))
}

fn Model.withdraw(edit self, carrier: Str, name: Name) -> Text {
  if @holder(name) != carrier { return "ERR not_your_slot" }
  if not @windows.has(name) { return "ERR no_such_offer" }
  names: List<Name> = if @pair_with(name) is some(pair) {
    [pair.arrival, pair.departure]
  } else {
    [name]
  }

  @close(names)
  @pending.retain((_, cycles) => not is_in(cycles, name))
  "OK"
}

fn Model.refuse(edit self, carrier: Str, id: MatchId) -> Text {
  cycles = copy @pending.get(id) else return "ERR no_such_match"
  own = legs_in(cycles).filter(leg => @holder(leg.0) == carrier)
  if own.is_empty() { return "ERR no_such_match" }
  @refusals.extend(own)
  @pending.swap_remove(id)
  "OK"
}

fn Model.refuse_slot(edit self, carrier: Str, mine: Name, theirs: Name) -> Text {
  if @holder(mine) != carrier { return "ERR not_your_slot" }
  if not @windows.has(mine) { return "ERR no_such_offer" }
  @refusals.add((mine, theirs))
  @pending.retain((_, cycles) => not legs_in(cycles).has((mine, theirs)))
  "OK"
}

fn Model.confirm(edit self, carrier: Str, id: MatchId) -> Text {
  cycles = copy @pending.get(id) else return "ERR no_such_match"
  holders = Set.of(@holders(cycles))
  if not holders.has(carrier) { return "ERR no_such_match" }
  @confirmations.add((id, carrier))
  if not holders.all(holder => @confirmations.has((id, holder))) { return "OK waiting" }

  @pending.swap_remove(id)
  if @breach(cycles) is some(breach) { return "OK canceled {breach}" }
  lines = @leg_lines(id, cycles)
  for holder in holders { @receipts.get_or_insert(holder, []).extend(lines) }
  @schedule.slots = @slots_after(cycles)
  names = cycles.flat_map(cycle => cycle)
  @traded.extend(names)
  @close(names)
  "OK committed"
}

// Only the slots and the trades outlast a restart.
fn Model.restart(edit self) {
  self = Model { schedule: @schedule, traded: @traded, receipts: @receipts }
}

fn cycles_of(pending: Match) -> Cycles { pending.swap.cycles().map(cycle => cycle.slots) }

// The exchange may choose which single offers to search from. But each new cycle of them has to be
// the best for its first offer, and each match with pairs the best of all. None may be left over.
fn Model.check(edit self, exchange: Exchange, edit tally: Tally) {
  for id, proposed in exchange.matches {
    if @pending.has(id) { continue }
    cycles = cycles_of(proposed)
    if cycles is [cycle] {
      expect @is_possible(cycle) and not cycle.any(name => @is_matched(name))
      expect @best_cycle(cycle[0]) == cycle
    } else {
      expect @unmatched().all(name => @best_cycle(name) is none)
      expect @matches_with_pairs().min_by(each => @rank(each)) == cycles
      tally.shapes.add(@shape(cycles))
    }

    @pending[id] = cycles
  }

  expect Map.of(exchange.matches.entry_list(), entry => (entry.key, cycles_of(entry.value)))
    == @pending
  expect Map.of(exchange.offers.entry_list(), entry => (entry.key, entry.value.window)) == @windows
  expect exchange.offers.keys() == @windows.keys()
  expect exchange.airport.slots == @schedule.slots

  expect @unmatched().all(name => @best_cycle(name) is none)
  expect @matches_with_pairs() == []
}

fn Model.check_listings(self, edit exchange: Exchange) {
  for carrier in carriers {
    replies = [Command.list_slots, :list_offers, :list_matches, :list_trades].map(
      command => commands.run(edit exchange, carrier, command)
    )
    expect replies == @listings(carrier).map(lines => (["OK {lines.size}"] + lines).join("\n"))
  }
}

// ## Random requests

// How often the sessions reached the cases that matter.
type Tally {
  twos: Int = 0,
  threes: Int = 0,
  cancellations: Int = 0,
  refusals_by_name: Int = 0,      // Those that ended a match.
  shapes: Set<Text> = Set(),      // Of the matches with pairs.
  amendments: Set<Text> = Set(),  // What came of them, as in "pair kept its match".
}

// An exchange and a model that get the same requests.
type Trial {
  exchange: Exchange,
  model: Model,
  rng: random.Rng,
  pair_share: Int,  // The percentage of random postings that are pairs.
}

fn Trial.new(schedule: Schedule, take rng: random.Rng, pair_share: Int) -> Trial {
  Trial {
    exchange: new_exchange(schedule.to_airport()),
    model: Model { schedule },
    rng,
    pair_share,
  }
}

// Makes the request of both, and compares their replies, their states and their listings.
fn Trial.ask(edit self, carrier: Str, command: Command, edit tally: Tally) -> Text {
  (was_pending, last_id) = (@model.pending.values(), @exchange.last_match_id)
  reply = @model.run(carrier, command)
  expect commands.run(edit @exchange, carrier, command) == reply

  if reply.starts_with("OK canceled") { tally.cancellations += 1 }
  if command is :refuse_slot(_, _) {
    tally.refusals_by_name += was_pending.size - @model.pending.size
  }

  if command is :amend(name, _) {
    was_matched = was_pending.any(cycles => is_in(cycles, name))
    outcome = if reply == "OK" { @check_amendment(name, was_matched, last_id) } else { reply }
    kind = if @model.pair_with(name) is none { "single" } else { "pair" }
    tally.amendments.add("{kind} {outcome}")
  }

  @model.check(@exchange, edit tally)
  @model.check_listings(edit @exchange)
  reply
}

// A cycle that's found for an amended offer has to begin with it. Returns what came of the offer.
fn Trial.check_amendment(self, name: Name, was_matched: Bool, last_id: MatchId) -> Text {
  if was_matched {
    return if @model.is_matched(name) { "kept its match" } else { "lost its match" }
  }

  proposed = @exchange.matches.filter((id, _) => id > last_id).values()
  expect proposed.all(each => cycles_of(each) is not [cycle] or cycle[0] == name)
  if proposed.is_empty() { "found no match" } else { "found a match" }
}

// How likely each kind of request is: at the opening of a run, once trading is under way, and among
// planted matches, which are few, and would otherwise seldom last until they're confirmed.
table Action  | opening: Size | trading: Size | planted: Size {
  post        | 18            | 1             | 1
  amend       | 1             | 1             | 1
  refuse_slot | 1             | 1             | 1
  withdraw    | 0             | 1             | 2
  refuse      | 0             | 1             | 2
  confirm     | 0             | 9             | 30
}

// Takes `steps` random actions. Each of the `stressed` ones also comes before about half of those.
fn Trial.play(
  edit self,
  steps: Int,
  weight: fn(Action) -> Size,
  stressed: [Action],
  edit tally: Tally,
) {
  choices = Action.all.flat_map(action => List.filled(weight(action), action))
  for _ in 0..steps {
    for action in stressed {
      if @rng.below(2) == 0 { @act(action, edit tally) }
    }

    @act(@rng.choice(choices) else never, edit tally)
  }
}

// Most requests are made by the carrier that holds the slot that they're about.
fn Trial.act(edit self, action: Action, edit tally: Tally) {
  (slot, command) = match action {
    :post => if @rng.below(100) < @pair_share { @draw_pair() } else { @draw_offer() }
    :amend => @draw_amendment()
    :refuse_slot => @draw_refusal_by_name()
    :withdraw => @draw_withdrawal()
    :refuse => @draw_answer(id => :refuse(id))
    :confirm => @draw_answer(id => :confirm(id))
  }

  held = if @rng.below(10) == 0 { @any_slot() } else { slot }
  _ = @ask(@model.holder(held), command, edit tally)
}

fn Trial.any_slot(edit self) -> Name { @rng.choice(@model.schedule.slots.keys()) else never }

// Each of these draws a request, and returns it after the slot that it's about.

fn Trial.draw_offer(edit self) -> (Name, Command) {
  name = @any_slot()
  (name, :post(name, random_window(edit @rng)))
}

// Most of these are one carrier's arrival and departure.
fn Trial.draw_pair(edit self) -> (Name, Command) {
  carrier = @rng.choice(carriers) else never
  [arrival, departure] = Kind.all.map(kind => {
    own = @model.schedule.slots.filter((name, slot) => {
      (slot.carrier == carrier and slot.kind == kind and not @model.windows.has(name))
        or @rng.below(200) == 0
    })

    @rng.choice(own.keys()) else "S0"
  }) else never

  terms = PairTerms {
    pair: Pair { arrival, departure, ground: @rng.below(5) / 2 },
    arrival_window: Window { first: @rng.below(2), last: 1 + @rng.below(3) },
    departure_window: Window { first: @rng.below(3), last: 2 + @rng.below(2) },
  }

  (arrival, :post_pair(terms))
}

// Most of these are of an open offer. The window is near the present one.
fn Trial.draw_amendment(edit self) -> (Name, Command) {
  other = @any_slot()
  name = if @rng.below(10) == 0 { other } else { @rng.choice(@model.windows.keys()) else other }
  first = ((@model.windows.get(name)?.first else 0) + @rng.below(4) - 2).clamp(0, 23)
  (name, :amend(name, Window { first, last: min(first + @rng.below(3), 23) }))
}

// Half of these name a leg of a pending match, if there is one.
fn Trial.draw_refusal_by_name(edit self) -> (Name, Command) {
  other = @any_slot()
  legs = @model.pending.values().flat_map(cycles => legs_in(cycles))
  (gives, gets) = @rng.choice(legs) else (other, other)
  mine = if @rng.below(4) == 0 { other } else { gives }
  perhaps_unknown: Name = "S{@rng.below(@model.schedule.slots.size + 2)}"
  (mine, :refuse_slot(mine, if @rng.below(3) == 0 { perhaps_unknown } else { gets }))
}

fn Trial.draw_withdrawal(edit self) -> (Name, Command) {
  name = @any_slot()
  (name, :withdraw(name))
}

fn Trial.draw_answer(edit self, answer: fn(MatchId) -> Command) -> (Name, Command) {
  id = @rng.choice(@model.pending.keys()) else return (@any_slot(), answer(0))
  (@rng.choice(@model.pending[id].flat_map(cycle => cycle)) else never, answer(id))
}

// ## Sessions in a crowded airport

fn check_session(
  seed: Int,
  edit tally: Tally,
  restarts: Int = 0,
  pair_share: Int = 0,
  stressed: [Action] = [],
) {
  var rng = random.new(seed)
  schedule = if pair_share == 0 {
    crowded_schedule(edit rng)
  } else {
    fixtures.crowded_turnarounds(edit rng)
  }

  var trial = Trial(schedule, rng, pair_share)
  for run in 0..=restarts {
    if run > 0 { trial.restart(schedule) }

    // Each run opens with postings, so that several matches compete for the same room.
    trial.play(50, action => action.opening, stressed, edit tally)
    trial.play(60, action => action.trading, stressed, edit tally)
  }

  cycles = trial.exchange.trades.flat_map(trade => trade.swap.cycles())
  tally.twos += cycles.count(cycle => cycle.slots.size == 2)
  tally.threes += cycles.count(cycle => cycle.slots.size == 3)
}

fn Trial.restart(edit self, schedule: Schedule) {
  @exchange = Exchange.resume(schedule.to_airport(), @exchange.trades, @exchange.last_match_id)
    else panic("its own trades were refused")
  @model.restart()
}

test "the exchange agrees with a model, and leaves no possible cycle unmatched" {
  set_time_limit(120s)
  var tally = Tally {}
  for seed in 0..300 { check_session(seed, edit tally) }

  expect tally.twos > 100 and tally.threes > 20 and tally.cancellations > 5
  expect tally.refusals_by_name > 100
}

// The seeds above never change, so this is the test that `stet test --for` can take further.
test "the exchange agrees with the model in any session, through restarts" (seed: Int) {
  set_time_limit(120s)
  var tally = Tally {}
  check_session(seed, edit tally, restarts: 2)
}

test "with pairs, the exchange agrees with the model in any session, through restarts" (seed: Int) {
  set_time_limit(120s)
  var tally = Tally {}
  check_session(seed, edit tally, restarts: 1, pair_share: 10 + seed.floor_mod(90))
}

test "with amendments, the exchange agrees with the model in any session" (seed: Int) {
  set_time_limit(120s)
  var tally = Tally {}
  check_session(seed, edit tally, pair_share: seed.floor_mod(4) * 25, stressed: [:amend])
}

// ## Matches that are planted
//
// Random offers seldom make a match of six legs. So these sessions have three that were made to
// fit, or to miss by an hour or a place, and that compete for the same offers.

type Planting { slots: Map<Name, Slot> = Map(), postings: List<(Name, Command)> = [] }

// Adds a slot for each carrier, and returns it with the hour of the next.
fn Planting.add_cycle(
  edit self,
  kind: Kind,
  holders: [Name],
  hours: [Hour],
  edit rng: random.Rng,
) -> Map<Name, (Name, Hour)> {
  var order = copy holders, times = copy hours, legs = Map<Name, (Name, Hour)>()
  rng.shuffle(edit order)
  rng.shuffle(edit times)
  for i, carrier in order {
    name: Name = "S{@slots.size}"
    @slots[name] = Slot {
      hour: times[i],
      kind,
      carrier,
      terminal: if rng.below(6) == 0 { "T2" } else { "T1" },
    }

    legs[carrier] = (name, times[(i + 1) % order.size])
  }

  legs
}

fn window_around(hour: Hour, edit rng: random.Rng) -> Window {
  Window { first: max(hour - rng.below(5) / 3, 0), last: min(hour + rng.below(5) / 3, 23) }
}

fn Planting.add_match(edit self, landings: [Hour], takeoffs: [Hour], edit rng: random.Rng) {
  var holders = copy carriers
  rng.shuffle(edit holders)
  paired = holders[..1 + rng.below(3)]
  arrivals = @add_cycle(:arrival, holders[..max(paired.size, 2 + rng.below(2))], landings, edit rng)
  departures =
    @add_cycle(:departure, holders[..max(paired.size, 2 + rng.below(2))], takeoffs, edit rng)
  for carrier, (name, hour) in arrivals {
    if not paired.has(carrier) {
      @postings.push((carrier, :post(name, window_around(hour, edit rng))))
    }
  }

  for carrier, (name, hour) in departures {
    if not paired.has(carrier) {
      @postings.push((carrier, :post(name, window_around(hour, edit rng))))
    }
  }

  for carrier in paired {
    ((arrival, lands), (departure, leaves)) = (arrivals[carrier], departures[carrier])
    terms = PairTerms {
      pair: Pair {
        arrival,
        departure,
        ground: (leaves - lands + [1, 0, 0, 0, -1, -2][rng.below(6)]).clamp(0, 23),
      },
      arrival_window: window_around(lands, edit rng),
      departure_window: window_around(leaves, edit rng),
    }

    @postings.push((carrier, :post_pair(terms)))
  }
}

fn check_planted_session(seed: Int, edit tally: Tally, stressed: [Action] = []) {
  var rng = random.new(seed), planting = Planting {}
  landings: List<Hour> = if rng.below(2) == 0 { [0, 1, 2, 3] } else { [18, 19, 20, 21] }
  takeoffs: List<Hour> = [20, 21, 22, 23]
  var first_draws = copy rng
  for _ in 0..3 { planting.add_match(landings, takeoffs, edit rng) }

  // A twin of the first match needs the same places, so that one of them may be canceled.
  if rng.below(4) == 0 { planting.add_match(landings, takeoffs, edit first_draws) }
  rng.shuffle(edit planting.postings)

  schedule = fixtures.tight_schedule(planting.slots, 24, edit rng)
  var trial = Trial(schedule, rng, pair_share: 0)
  for (carrier, posting) in planting.postings {
    reply = trial.ask(carrier, posting, edit tally)
    expect reply == "OK" or posting is :post_pair(_)  // A pair may have been made to miss.
  }

  trial.play(32, action => action.planted, stressed, edit tally)
}

test "the exchange agrees with the model on matches of every shape" {
  set_time_limit(120s)
  var tally = Tally {}
  for seed in 0..500 { check_planted_session(seed, edit tally) }

  // There are four shapes with one pair, nine with two and two with three.
  expect tally.shapes.size == 15 and tally.cancellations > 0
}

test "the exchange agrees with the model on any planted matches" (seed: Int) {
  set_time_limit(120s)
  var tally = Tally {}
  check_planted_session(seed, edit tally)
}

test "the exchange agrees with the model on each thing that can come of an amendment" {
  set_time_limit(120s)
  var tally = Tally {}
  for seed in 0..200 { check_planted_session(seed, edit tally, stressed: [:amend]) }

  for outcome in [
    "kept its match", "lost its match", "found a match", "found no match", "ERR same_hour",
    "ERR not_your_slot",
  ] {
    expect tally.amendments.has("single {outcome}") and tally.amendments.has("pair {outcome}")
  }

  expect tally.amendments.has("single ERR no_such_offer")
    and tally.amendments.has("pair ERR no_ground_time")
}

test "the exchange agrees with the model when slots are refused by name" (seed: Int, amends: Bool) {
  set_time_limit(120s)
  var tally = Tally {}
  stressed: List<Action> = if amends { [:amend, :refuse_slot] } else { [:refuse_slot] }
  check_planted_session(seed, edit tally, stressed)
}

// ## Restarts

fn resume_example(cycles: [List<Name>], last_match_id: MatchId = 2) -> Exchange? {
  trades =
    List.filled_by(cycles.size, i => Trade { id: i + 1, swap: :single(Cycle { slots: cycles[i] }) })
  Exchange.resume(fixtures.example_airport(), trades, last_match_id)
}

test "a session isn't resumed from trades that couldn't have been made" {
  expect resume_example([["A8", "A9"]]) is not none
  expect resume_example([["A8", "A9"]], last_match_id: 0) is none
  expect resume_example([["A8", "Z1"]]) is none
  expect resume_example([["A8", "D9"]]) is none
  expect resume_example([["A8", "A9"], ["A8", "A10"]]) is none
  expect resume_example([["A8", "A9"], ["B8", "B9"]]) is none  // T1 has one place in hour 9.
}
