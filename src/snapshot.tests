import ./fixtures

fn example() -> Snapshot {
  saved = SavedCycle { id: 1, cycle: Cycle { slots: ["A9", "A8"] } }
  Snapshot { schedule: fixtures.example_schedule(), cycles: [saved], highest_id: 1 }
}

test "a snapshot reads back, with its slots in the same order" (snapshot: Snapshot) {
  decoded = decode(encode(snapshot)) else panic("it couldn't be read")
  expect decoded == snapshot and decoded.schedule.slots.keys() == snapshot.schedule.slots.keys()
}

test "a file that's cut short, or has any bit changed, isn't read" {
  contents = encode(example()).into_bytes()
  for at in 0..contents.size {
    expect decode(contents[..at]) is none
    for bit in 0..8 {
      var damaged = copy contents
      damaged[at] ^= u8(1 << bit)
      expect decode(damaged) is none
    }
  }
}

const file_with_pairs: Str = embed "testdata/session-before-new"

test "a trade with pairs is read as one, and is written as earlier programs wrote it" {
  found = decode(file_with_pairs) else panic("it couldn't be read")
  [trade] = found.trades() else panic("it isn't one trade")
  var rebuilt = Snapshot { ..found, cycles: [] }
  rebuilt.add(trade)
  expect encode(rebuilt) == file_with_pairs
}
