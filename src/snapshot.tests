import ./cycle { Cycle }
import ./fixtures

fn example() -> Snapshot {
  trade = Trade { id: 1, cycle: Cycle { slots: ["A9", "A8"] } }
  Snapshot { schedule: fixtures.example_schedule(), trades: [trade], highest_id: 1 }
}

test "a snapshot reads back, with its slots in the same order" (snapshot: Snapshot) {
  decoded = decode(encode(snapshot)) else panic("it couldn't be read")
  expect decoded == snapshot and decoded.schedule.slots.keys() == snapshot.schedule.slots.keys()
}

test "a file that's cut short, or has any bit changed, isn't read" {
  contents = encode(example()).into_bytes()
  for at in 0..contents.size {
    expect decode(contents[..at]) is none
    for bit in 0..8 {
      var damaged = copy contents
      damaged[at] ^= u8(1 << bit)
      expect decode(damaged) is none
    }
  }
}
