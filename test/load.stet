// Runs the built server on real sockets, with 6,000 slots, which is over twice as many as the
// busiest airport has in a day.
import exec
import io
import json
import net
import random
import settings
import tasks
import server/listener

const slot_count = 6_000
const carrier_count = 60
const terminal_count = 4

data Slot is json.Json { hour: Int, kind: Text, carrier: Text, terminal: Text }
data Terminal is json.Json { arrivals: List<Int>, departures: List<Int> }

data Schedule is json.Json {
  runway: List<Int>,
  terminals: Map<Text, Terminal>,
  slots: Map<Text, Slot>,
}

fn check(holds: Bool, what: Str) {
  if not holds { panic("expected that {what}") }
}

fn arrivals(slots: Map<Text, Slot>, terminal: Str, hour: Int) -> Int {
  slots.count((_, slot) => slot.terminal == terminal and slot.hour == hour)
}

// Spreads arrivals over the first `hours` of the day. A terminal has two places to spare in each.
fn make_schedule(hours: Int) -> Schedule {
  var rng = random.new(1), slots = Map<Text, Slot>(), terminals = Map<Text, Terminal>()
  for number in 0..slot_count {
    slots["S{number}"] = Slot {
      hour: number % hours,
      kind: "arrival",
      carrier: "C{rng.below(carrier_count)}",
      terminal: "T{rng.below(terminal_count)}",
    }
  }

  for number in 0..terminal_count {
    terminals["T{number}"] = Terminal {
      arrivals: List.filled_by(24, hour => arrivals(slots, "T{number}", hour) + 2),
      departures: List.filled(24, 0),
    }
  }

  Schedule { runway: List.filled(24, slot_count / hours), terminals, slots }
}

fn token(carrier: Str) -> Text { "secret-test-token-{carrier}" }

fn with_server<E>(port: net.Port, folder: Str, schedule: Schedule, work: fn() fails E) {
  io.save("schedule.json", json.encode(schedule))
  program = Env.get("PROGRAM") else panic("PROGRAM isn't set")
  tokens = List.filled_by(carrier_count, i => "C{i}:{token("C{i}")}").join(",")
  command = exec.any_program(program, [
    "--listen",
    "127.0.0.1:{port}",
    "--schedule",
    "schedule.json",
    "--data",
    folder,
  ])
  :started(server) = exec.start(command, exec.Start {
    output: :pipe,
    env: [exec.Variable { name: "TOKENS", value: tokens }],
  }) else panic("the server didn't start")

  check(Exec.stream(server, :output)?.next() is not none, "the server would listen")
  work()
  check(exec.stop(server, :term, 10s) is :exited(0), "the server would stop cleanly")
}

// ## A carrier's side of the protocol

fn ask(edit connection: listener.Connection, line: Str) -> Text {
  connection.send("{line}\n")
  connection.read_line(1_024).utf8_lossy()
}

// Returns the words of each line.
fn list(edit connection: listener.Connection, command: Str) -> List<List<Text>> {
  count = ask(edit connection, command).trim_prefix("OK ").to_int() else panic("not a listing")
  List.filled_by(
    count,
    _ => connection.read_line(1_024).utf8_lossy().words().map(word => Text(word)),
  )
}

fn as_carrier<T: Owned, E>(
  port: net.Port,
  carrier: Str,
  work: fn(edit listener.Connection) -> T fails E,
) -> T {
  socket = net.connect("127.0.0.1", port)
  var connection = listener.wrap_outgoing(socket.id(), 60s)
  check(ask(edit connection, "LOGIN {token(carrier)}") == "OK {carrier}", "{carrier} could sign in")
  work(edit connection)
}

// Has all the carriers work at once, and returns their results.
fn as_everyone<T: Owned, E>(
  port: net.Port,
  work: concurrent fn(edit listener.Connection, Str) -> T fails E,
) -> List<T> {
  tasks.map_index(
    carrier_count,
    i => as_carrier(port, "C{i}", connection => work(edit connection, "C{i}")),
  )
}

fn offer_everything(port: net.Port, schedule: Schedule, window: concurrent fn(Int) -> Text) {
  _ = as_everyone(port, (connection, carrier) => {
    for name, slot in schedule.slots {
      if slot.carrier != carrier { continue }
      check(
        ask(edit connection, "OFFER {name} {window(slot.hour)}") == "OK",
        "{name} could be offered",
      )
    }
  })
}

// Confirms matches until there are none left, and returns how many were committed.
fn confirm_everything(port: net.Port) -> Int {
  var commits = 0
  loop {
    replies = as_everyone(port, (connection, carrier) => {
      own_legs = list(edit connection, "MATCHES").filter(leg => leg[1] == carrier)
      own_legs.map(leg => ask(edit connection, "CONFIRM {leg[0]}"))
    }).flat_map(each_reply => each_reply)

    if replies.is_empty() { return commits }
    commits += replies.count(reply => reply == "OK committed")
  }
}

fn check_holdings(port: net.Port, schedule: Schedule) {
  var slots = Map<Text, Slot>()
  for i, lines in as_everyone(port, (connection, _) => list(edit connection, "SLOTS")) {
    check(
      lines.size == schedule.slots.count((_, slot) => slot.carrier == "C{i}"),
      "C{i} kept its share",
    )
    for line in lines {
      hour = line[1].to_int() else panic("not an hour")
      slots[line[0]] = Slot { hour, kind: line[2], carrier: "C{i}", terminal: line[3] }
    }
  }

  check(slots.size == slot_count, "each slot has one holder")
  for name, terminal in schedule.terminals {
    for hour, allowed in terminal.arrivals {
      check(arrivals(slots, name, hour) <= allowed, "{name} is within its limit in hour {hour}")
    }
  }
}

fn holdings_and_trades(port: net.Port) -> List<List<List<Text>>> {
  as_everyone(port, (connection, _) => {
    list(edit connection, "SLOTS") + list(edit connection, "TRADES")
  })
}

// ## Sessions

// Every slot is offered for one in the next third of the day, which makes only cycles of three.
// Then the server is started again.
fn busy_day(port: net.Port) {
  schedule = make_schedule(24)
  var listings = List<List<List<Text>>>()
  with_server(port, "busy_day", schedule, () => {
    offer_everything(port, schedule, hour => {
      first = (hour / 8 + 1) % 3 * 8
      "{first} {first + 7}"
    })

    check(confirm_everything(port) > slot_count / 4, "most slots were traded")
    check_holdings(port, schedule)
    listings = holdings_and_trades(port)
  })

  with_server(port, "busy_day", schedule, () => {
    check(holdings_and_trades(port) == listings, "a restart changed no slot or trade")
  })
}

// The search's worst case: millions of legs that only close in cycles of four, and then a commit,
// after which it starts again from half of the offers.
fn ring_of_four(port: net.Port) {
  schedule = make_schedule(4)
  with_server(port, "ring_of_four", schedule, () => {
    offer_everything(port, schedule, hour => "{(hour + 1) % 4} {(hour + 1) % 4}")
    check(confirm_everything(port) == 0, "nothing was matched")
    as_carrier(port, schedule.slots["S1"].carrier, connection => {
      for line in ["WITHDRAW S1", "OFFER S1 0 0"] {
        check(ask(edit connection, line) == "OK", line)
      }
    })

    check(confirm_everything(port) == 1, "one cycle was committed")
    check_holdings(port, schedule)
  })
}

fn main() {
  port = settings.port("PORT") else panic("PORT isn't set")
  busy_day(port)
  ring_of_four(port)
}
