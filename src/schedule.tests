import ./fixtures { example_airport, example_json }

// Returns why the example is refused once `from` has been replaced with `to` in it.
fn problem_after_edit(from: Str, to: Str) -> Text {
  schedule = json.decode_strict<Schedule>(example_json.replace(from, to)) catch e { return "{e}" }
  _ = schedule.to_airport() catch e { return "{e}" }
  "none"
}

test "every hour gets a count for the runway, and two for each terminal" {
  counts = example_airport().counts
  expect counts.size == 24 * 5
  at_nine = counts.filter(count => count.hour == 9)
  expect at_nine.map(count => (count.limit, count.used, count.allowed)) == [
    (:runway, 3, 3),
    (:terminal("T1", :arrival), 0, 1),
    (:terminal("T1", :departure), 1, 2),
    (:terminal("T2", :arrival), 2, 2),
    (:terminal("T2", :departure), 0, 2),
  ]
}

test "a schedule that already breaks a limit is refused" {
  expect problem_after_edit(`"hour": 10`, `"hour": 9`).contains(`at hour "9 runway"`)
  expect problem_after_edit(`"hour": 10`, `"hour": 8`).contains(`at hour "8 T1 arrival"`)
}

test "a malformed schedule is refused" {
  expect problem_after_edit(`"terminal": "T2"`, `"terminal": "T3"`).contains("has no limits")
  expect problem_after_edit(`"hour": 10`, `"hour": 24`).contains("must be 0 to 23")
  expect problem_after_edit(`"A10"`, `"A 10"`).contains("must be 1 to 32 letters")
  expect problem_after_edit("4, 0]", "4]").contains("runway")
  expect problem_after_edit("4, 0]", "4, -1]").contains("runway[23]")
}
