// Starts the built server, and plays its carriers on real sockets.
import exec
import io
import json
import net
import tasks
import server/listener

pub const slot_count = 6_000
pub const carrier_count = 60

pub data Slot is json.Json { hour: Int, kind: Text, carrier: Text, terminal: Text }
pub data Terminal is json.Json { arrivals: List<Int>, departures: List<Int> }

pub data Schedule is json.Json {
  runway: List<Int>,
  terminals: Map<Text, Terminal>,
  slots: Map<Text, Slot>,
}

pub fn check(holds: Bool, what: Str) {
  if not holds { panic("expected that {what}") }
}

pub fn flights(slots: Map<Text, Slot>, terminal: Str, kind: Str, hour: Int) -> Int {
  slots.count((_, slot) => slot.terminal == terminal and slot.kind == kind and slot.hour == hour)
}

pub fn token(carrier: Str) -> Text { "secret-test-token-{carrier}" }

pub fn with_server<E>(
  port: net.Port,
  folder: Str,
  schedule: Schedule,
  is_new: Bool = true,
  carriers: Size = carrier_count,
  max_files: Int? = none,
  work: fn() fails E,
) {
  io.save("schedule.json", json.encode(schedule))
  program = Env.get("PROGRAM") else panic("PROGRAM isn't set")
  tokens = List.filled_by(carriers, i => "C{i}:{token("C{i}")}").join(",")
  var arguments: List<Text> = [
    "--listen",
    "127.0.0.1:{port}",
    "--schedule",
    "schedule.json",
    "--data",
    folder,
  ]
  if is_new { arguments.push("--new") }
  command = exec.any_program(program, arguments)
  :started(server) = exec.start(command, exec.Start {
    output: :pipe,
    error: :pipe,  // This is never read, which mustn't hold up a restart or a commit.
    env: [exec.Variable { name: "TOKENS", value: tokens }],
    limits: if max_files is some(most) {
      [exec.ResourceLimit { resource: :files, soft: most, hard: most }]
    } else {
      []
    },
  }) else panic("the server didn't start")

  check(Exec.stream(server, :output)?.next() is not none, "the server would listen")
  work()
  check(exec.stop(server, :term, 10s) is :exited(0), "the server would stop cleanly")
}

// ## A carrier's side of the protocol

pub fn ask(edit connection: listener.Connection, line: Str) -> Text {
  connection.send("{line}\n")
  connection.read_line(1_024).utf8_lossy()
}

// Returns the words of each line.
fn list(edit connection: listener.Connection, command: Str) -> List<List<Text>> {
  count = ask(edit connection, command).trim_prefix("OK ").to_int() else panic("not a listing")
  List.filled_by(
    count,
    _ => connection.read_line(1_024).utf8_lossy().words().map(word => Text(word)),
  )
}

pub fn as_carrier<T: Owned, E>(
  port: net.Port,
  carrier: Str,
  work: fn(edit listener.Connection) -> T fails E,
) -> T {
  socket = net.connect("127.0.0.1", port)
  var connection = listener.wrap_outgoing(socket.id(), 60s)
  check(ask(edit connection, "LOGIN {token(carrier)}") == "OK {carrier}", "{carrier} could sign in")
  work(edit connection)
}

// Has all the carriers work at once, and returns their results.
pub fn as_everyone<T: Owned, E>(
  port: net.Port,
  work: concurrent fn(edit listener.Connection, Str) -> T fails E,
) -> List<T> {
  tasks.map_index(
    carrier_count,
    i => as_carrier(port, "C{i}", connection => work(edit connection, "C{i}")),
  )
}

// Each posting is a carrier and its line.
pub fn post_all(port: net.Port, postings: [(Text, Text)]) {
  _ = as_everyone(port, (connection, carrier) => {
    for (poster, line) in postings {
      if poster == carrier { check(ask(edit connection, line) == "OK", line) }
    }
  })
}

// Confirms matches until there are none left, and returns how many were committed.
pub fn confirm_everything(port: net.Port) -> Int {
  var commits = 0
  loop {
    replies = as_everyone(port, (connection, carrier) => {
      own_legs = list(edit connection, "MATCHES").filter(leg => leg[1] == carrier)
      own_legs.map(leg => ask(edit connection, "CONFIRM {leg[0]}"))
    }).flat_map(each_reply => each_reply)

    if replies.is_empty() { return commits }
    commits += replies.count(reply => reply == "OK committed")
  }
}

pub fn check_holdings(port: net.Port, schedule: Schedule) {
  var slots = Map<Text, Slot>()
  for i, lines in as_everyone(port, (connection, _) => list(edit connection, "SLOTS")) {
    check(
      lines.size == schedule.slots.count((_, slot) => slot.carrier == "C{i}"),
      "C{i} kept its share",
    )
    for line in lines {
      hour = line[1].to_int() else panic("not an hour")
      slots[line[0]] = Slot { hour, kind: line[2], carrier: "C{i}", terminal: line[3] }
    }
  }

  check(slots.size == slot_count, "each slot has one holder")
  for name, terminal in schedule.terminals {
    for (kind, limits) in [("arrival", terminal.arrivals), ("departure", terminal.departures)] {
      for hour, allowed in limits {
        check(
          flights(slots, name, kind, hour) <= allowed,
          "{name} is within its {kind} limit in hour {hour}",
        )
      }
    }
  }
}

fn holdings_and_trades(port: net.Port) -> List<List<List<Text>>> {
  as_everyone(port, (connection, _) => {
    list(edit connection, "SLOTS") + list(edit connection, "TRADES")
  })
}

// Makes the postings in a new session, confirms every match, and checks the holdings, which a
// restart then mustn't change. Returns how many matches were committed.
pub fn trade_and_restart(
  port: net.Port,
  folder: Str,
  schedule: Schedule,
  postings: [(Text, Text)],
) -> Int {
  var commits = 0, listings = List<List<List<Text>>>()
  with_server(port, folder, schedule, () => {
    post_all(port, postings)
    commits = confirm_everything(port)
    check_holdings(port, schedule)
    listings = holdings_and_trades(port)
  })

  with_server(port, folder, schedule, is_new: false, () => {
    check(holdings_and_trades(port) == listings, "a restart changed no slot or trade")
  })

  commits
}
