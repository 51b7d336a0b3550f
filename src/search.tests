import ./fixtures { airport_of }
import ./offer { Window }

// Each line is a slot for `airport_of`, and then its offer's window.
fn cycles_among(lines: [Str], unavailable: [Name] = [], starts: [Name] = []) -> List<Text> {
  var offers = Map<Name, Offer>()
  for line in lines {
    [_, first, last] = line.words().filter_map(word => word.to_int()) else never
    offers[line.cut(' ').0] = Offer { window: Window { first, last } }
  }

  start_set = if starts.is_empty() { Set.of(offers.keys()) } else { Set.of(starts) }
  cycles = find_cycles(airport_of(lines), offers, Set.of(unavailable), start_set)
  cycles.map(cycle => cycle.slots.join(" "))
}

test "cycles of two and three are found, but not of four" {
  expect cycles_among(["a AF T0 8 9 9", "b BA T0 9 8 8"]) == ["a b"]
  expect cycles_among(["a AF T0 8 9 9", "c KL T0 10 8 8", "b BA T0 9 10 10"]) == ["a b c"]
  expect cycles_among(["a AF T0 8 9 9", "b BA T0 9 10 10", "c KL T0 10 11 11", "d LH T0 11 8 8"])
    == []
  expect cycles_among([]) == []
}

test "a cycle never has a carrier or an hour twice" {
  expect cycles_among(["a AF T0 8 9 9", "b AF T0 9 8 8"]) == []
  expect cycles_among(["a AF T0 8 9 9", "b BA T0 9 10 10", "c AF T0 10 8 8"]) == []
  expect cycles_among(["a AF T0 8 0 23", "b BA T0 8 0 23"]) == []
}

test "a cycle of two is preferred, and then the oldest offer" {
  offers = ["a AF T0 8 9 9", "b BA T0 9 10 10", "c KL T0 10 8 8", "d LH T0 9 8 8", "e IB T0 9 8 8"]
  expect cycles_among(offers) == ["a d"]
  expect cycles_among(offers, unavailable: ["d"]) == ["a e"]
  expect cycles_among(offers, unavailable: ["d", "e"]) == ["a b c"]
  expect cycles_among(offers, starts: ["c", "e"]) == ["c a b"]
}

test "a flight only moves to a full terminal hour in place of one from the same terminal" {
  expect cycles_among(["a AF T1 8 9 9", "b BA T2 9 8 8", "c KL T1 9 23 23"]) == []
  expect cycles_among(["a AF T1 8 9 9", "b BA T2 9 8 8", "c KL T1 9 8 8"]) == ["a c"]
}
