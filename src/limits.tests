fn runway(hour: Hour, used: Size, allowed: Size) -> Count {
  Count { hour, limit: :runway, used, allowed }
}

fn terminal(hour: Hour, name: Name, kind: Kind, used: Size, allowed: Size) -> Count {
  Count { hour, limit: :terminal(name, kind), used, allowed }
}

fn arrival(name: Name, from: Hour, to: Hour) -> Move {
  Move { terminal: name, kind: :arrival, from, to }
}

fn verdict(counts: [Count], moves: [Move]) -> Text {
  if first_breach(counts, moves) is some(breach) { "{breach}" } else { "none" }
}

test "an hour may be filled to its limit, but not past it" {
  counts = [runway(8, 2, 2), runway(9, 1, 2)]
  expect verdict(counts, []) == "none"
  expect verdict(counts, [arrival("T1", 8, 9)]) == "none"
  expect verdict(counts, [arrival("T1", 8, 9), arrival("T2", 8, 9)]) == "9 runway"
}

test "only the counts after the last move matter" {
  counts = [runway(8, 1, 1), runway(9, 1, 1)]
  expect verdict(counts, [arrival("T1", 8, 9)]) == "9 runway"
  expect verdict(counts, [arrival("T1", 8, 9), arrival("T2", 9, 8)]) == "none"
  expect verdict(counts, [arrival("T1", 8, 8)]) == "none"
}

test "a terminal's limit counts only its own flights, of its own kind" {
  counts = [terminal(9, "T1", :arrival, 1, 1), terminal(9, "T2", :departure, 1, 1)]
  expect verdict(counts, [arrival("T2", 8, 9)]) == "none"
  expect verdict(counts, [arrival("T1", 8, 9), arrival("T2", 9, 8)]) == "9 T1 arrival"
  expect verdict(counts, [arrival("T1", 8, 9), arrival("T1", 9, 8)]) == "none"
  expect verdict(counts, [Move { terminal: "T2", kind: :departure, from: 8, to: 9 }])
    == "9 T2 departure"
}

test "the earliest hour is reported, and then the first limit that's listed" {
  counts = [runway(23, 0, 0), runway(0, 0, 0), terminal(0, "T1", :arrival, 0, 0)]
  moves = [arrival("T1", 8, 23), arrival("T1", 8, 0)]
  expect verdict(counts, moves) == "0 runway"
  expect verdict(counts.reversed(), moves) == "0 T1 arrival"
}

expect verdict([], [arrival("T1", 8, 9)]) == "none"
expect verdict([runway(8, 3, 2)], []) == "8 runway"
