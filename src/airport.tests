import ./fixtures { example_airport, holders }
import ./limits { Breach }

test "two flights swap hours, and each keeps its terminal" {
  var airport = example_airport()
  airport.trade(Cycle { slots: ["A8", "A9"] })
  expect holders(airport, ["A8", "A9", "B8"]) == "A8:BA:T2 A9:AF:T1 B8:KL:T1"
  expect airport.counts.filter(count => count.hour == 9).map(count => count.used) == [3, 1, 1, 1, 0]
}

test "in a cycle of three, each flight moves to the next slot" {
  var airport = example_airport()
  airport.trade(Cycle { slots: ["A8", "A9", "A10"] })
  expect holders(airport, ["A8", "A9", "A10"]) == "A8:KL:T1 A9:AF:T1 A10:BA:T2"
}

test "a cycle that would overfill a terminal moves nothing" {
  var airport = example_airport()
  airport.trade(Cycle { slots: ["A8", "A9"] })
  before = copy airport
  expect airport.trade(Cycle { slots: ["A10", "B8", "B9"] }) fails Breach {
    hour: 9,
    limit: :terminal("T1", :arrival),
  }

  expect airport == before
}

test "only untraded slots of one kind can be traded" {
  var airport = example_airport()
  airport.trade(Cycle { slots: ["A8", "A9"] })
  expect airport.can_trade(Cycle { slots: ["B8", "B9"] })
  expect not airport.can_trade(Cycle { slots: ["B8", each("A9", "D9", "missing")] })
}
