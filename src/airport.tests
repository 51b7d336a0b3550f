import ./fixtures { example_airport, holders }
import ./limits { Breach }

test "two flights swap hours, and each keeps its terminal" {
  var airport = example_airport()
  airport.trade(:single(Cycle { slots: ["A8", "A9"] }))
  expect holders(airport, ["A8", "A9", "B8"]) == "A8:BA:T2 A9:AF:T1 B8:KL:T1"
  expect airport.counts.filter(count => count.hour == 9).map(count => count.used) == [3, 1, 1, 1, 0]
}

test "in a cycle of three, each flight moves to the next slot" {
  var airport = example_airport()
  airport.trade(:single(Cycle { slots: ["A8", "A9", "A10"] }))
  expect holders(airport, ["A8", "A9", "A10"]) == "A8:KL:T1 A9:AF:T1 A10:BA:T2"
}

test "a cycle that would overfill a terminal moves nothing" {
  var airport = example_airport()
  airport.trade(:single(Cycle { slots: ["A8", "A9"] }))
  before = copy airport
  expect airport.trade(:single(Cycle { slots: ["A10", "B8", "B9"] })) fails Breach {
    hour: 9,
    limit: :terminal("T1", :arrival),
  }

  expect airport == before
}

test "only untraded slots of one kind can be traded" {
  var airport = example_airport()
  airport.trade(:single(Cycle { slots: ["A8", "A9"] }))
  expect airport.can_trade(:single(Cycle { slots: ["B8", "B9"] }))
  expect not airport.can_trade(:single(Cycle { slots: ["B8", each("A9", "D9", "missing")] }))
}

fn two_cycles(arrivals: [Name], departures: [Name]) -> Swap {
  :paired(Cycle { slots: arrivals }, Cycle { slots: departures })
}

test "a cycle of arrivals and one of departures move together" {
  var airport = fixtures.turnaround_schedule().to_airport()
  expect not airport.can_trade(two_cycles(["D9", "D11"], ["A8", "A10"]))
  airport.trade(two_cycles(["A8", "A10"], ["D9", "D11", "D13"]))
  expect holders(airport, ["A8", "A10", "D9", "D11", "D13"])
    == "A8:BA:T2 A10:AF:T1 D9:KL:T1 D11:AF:T1 D13:BA:T2"
  expect airport.traded.size == 5
}

test "if either cycle would break a limit, neither moves, and the earliest hour is named" {
  (full_hour, breach) = each(
    (0, Breach { hour: 11, limit: :terminal("T1", :departure) }),
    (10, Breach { hour: 10, limit: :terminal("T1", :arrival) }),
  )

  var schedule = fixtures.turnaround_schedule()
  schedule.terminals["T1"].departures[11] = 0
  schedule.terminals["T1"].arrivals[full_hour] = 0
  var airport = schedule.to_airport()
  expect airport.trade(two_cycles(["A8", "A10"], ["D9", "D11"])) fails Breach {
    hour: breach.hour,
    limit: breach.limit,
  }

  expect airport == schedule.to_airport()
}
