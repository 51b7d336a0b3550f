// Carriers trade through the mailbox at the same time, in simulations that reorder their tasks.
import concurrency_check { Call, Timing }
import random
import sim
import system { FakeDisk }
import tasks
import ./exchange { Exchange }
import ./fixtures { carriers, crowded_schedule, first_excess, new_exchange, random_window }
import ./offer
import ./schedule { Schedule }
import ./slot { Name, Slot }

with Fs, Disk, FileInfo, FileControl = FakeDisk.new()

fn random_slot_of(schedule: Schedule, carrier: Str, edit rng: random.Rng) -> Name {
  own = schedule.slots.filter((_, slot) => slot.carrier == carrier).keys()
  rng.choice(own) else "S0"
}

// The example has few enough slots that these often collide.
fn random_request() -> Request {
  (carrier, slot, hour) = sim.one_of([("AF", "A8", 9), ("BA", "A9", 8), ("KL", "B8", 9)])
  command: Command = match Sim.below(9) {
    0..=2 => :post(slot, offer.Window { first: hour, last: hour })
    3 => :withdraw(slot)
    4 | 5 => :confirm(1 + Sim.below(2))
    6 => :list_offers
    7 => :amend(slot, offer.Window { first: sim.one_of([hour, 10]), last: 10 })
    else => :list_matches
  }

  Request { carrier, command }
}

// The check takes equal states for one, and `==` ignores a Map's order. But the age of the offers
// decides which are matched, so it's kept in a list too.
type Sequential { exchange: Exchange, oldest_first: List<Name> = [] }

fn Sequential.gives_same_reply(edit self, call: Call<Request, Text>) -> Bool {
  reply = commands.run(edit @exchange, call.request.carrier, call.request.command)
  @oldest_first = @exchange.offers.keys()
  call.result == reply
}

test "concurrent postings, amendments, withdrawals and confirmations match some sequential order" {
  var session = Session.open("data", fixtures.example_schedule(), is_new: true)
  timing = Timing { gaps: [0s, 1ms], cancel_one_in: 10, cancel_within: 1ms }
  with Requests = mailbox.new() {
    calls = simulate(
      only: [],
      () => tasks.cancel_when_with(
        edit session,
        () => concurrency_check.merge(tasks.map_index(4, _ => List.filled_by(6, _ => {
          concurrency_check.call_or_unknown(random_request(), timing, request => {
            ask(request.carrier, request.command)
          })
        }))),
        serve,
      ),
    )

    // A call only goes unanswered if its caller gave up.
    expect calls.any(call => call.result is not none)
    violation = concurrency_check.find_violation(
      Sequential { exchange: new_exchange(fixtures.example_airport()) },
      calls,
      (model, call) => model.gives_same_reply(call),
    )
    expect violation is none
  }
}

// Lets `always` see the owner's slots, which are in that task's own variables. They're recounted
// after each request, since nothing else can change them.
shared port Tower = View { inspect, is_in_order }

type View { schedule: Schedule, was_in_order: Bool = true }

fn View.inspect(edit self, slots: Map<Name, Slot>) {
  @was_in_order =
    first_excess(@schedule, slots) is none and holdings(slots) == holdings(@schedule.slots)
}

fn View.is_in_order(self) -> Bool { @was_in_order }

fn holdings(slots: Map<Name, Slot>) -> List<(Name, Name, Text)> {
  slots.values().map(slot => (slot.carrier, slot.terminal, Text(slot.kind.name))).sorted()
}

// Posts offers, confirms most of the matches that it sees, and sometimes backs out.
fn trade_as(carrier: Str, schedule: Schedule, seed: Int) {
  var rng = random.new(seed)
  for _ in 0..6 {
    _ = ask(carrier, :post(random_slot_of(schedule, carrier, edit rng), random_window(edit rng)))
    matches = ask(carrier, :list_matches) else panic("the owner didn't answer")
    id = matches.lines().last()?.words().first()?.to_int() else continue
    _ = ask(carrier, match rng.below(8) {
      0 => :refuse(id)
      1 => :withdraw(random_slot_of(schedule, carrier, edit rng))
      else => :confirm(id)
    })
  }
}

// Does what `serve` does, and shows the slots after each request.
fn serve_in_view(schedule: Schedule) {
  var session = Session.open("data", schedule, is_new: true) catch _ { never }
  mailbox.serve(Requests, request => {
    reply = answer(edit session, request)
    Tower.inspect(session.exchange.airport.slots)
    reply
  })
}

test "at every step of trading, the hourly limits hold and every flight has a slot" {
  simulate(only: [], () => {
    var rng = random.new(Sim.below(1_000_000))
    schedule = crowded_schedule(edit rng)
    with Requests = mailbox.new(), Tower = View { schedule } {
      always(
        () => Tower.is_in_order(),
        () => tasks.cancel_when(
          () => {
            _ = tasks.map(carriers, carrier => trade_as(carrier, schedule, Sim.below(1_000_000)))
          },
          () => serve_in_view(schedule),
        ),
      )
    }
  })
}

test "the log has each commit once, and is enough to write the next schedule" (seed: Int) {
  var rng = random.new(seed)
  schedule = crowded_schedule(edit rng)
  var session = Session.open("data", schedule, is_new: true)
  for name, slot in schedule.slots {
    command: Command = :post(name, random_window(edit rng))
    _ = answer(edit session, Request { carrier: slot.carrier, command })
  }

  var commits = 0
  while rng.choice(session.exchange.matches.keys()) is some(id) {
    carrier = rng.choice(carriers) else never
    if answer(edit session, Request { carrier, command: :confirm(id) }) == "OK committed" {
      commits += 1
    }

    expect Log.line.calls.size == commits
  }

  expect fixtures.replay(schedule, Log.line.calls.map(call => "{call.args.s}"))
    == session.exchange.airport.slots
}
