import ./offer { Pair, Window }
import ./slot { Slot }

// Reads a slot and its window from words like "a8 9 10". A name's number is its hour, and those
// that begin with "a" are arrivals.
fn slot_of(carrier: Name, words: [Str]) -> (Name, Slot, Window) {
  [first, last] = words[1..3].filter_map(word => word.to_int()) else never
  hour = words[0][1..].cut('-').0.to_int() else never
  slot = Slot {
    hour,
    kind: if words[0].starts_with("a") { :arrival } else { :departure },
    carrier,
    terminal: "T1",
  }

  (words[0], slot, Window { first, last })
}

// Each line is a carrier, and then the values of its OFFER or PAIR. There are no limits.
fn swaps_among(lines: [Str], matched: [Name] = []) -> List<Text> {
  var slots = Map<Name, Slot>(), offers = Map<Name, Offer>()
  for line in lines {
    words = line.words().list()
    halves =
      words[1..].chunks(3).filter(half => half.size == 3).map(half => slot_of(words[0], half))
    pair: Pair? = if halves is [(arrival, _, _), (departure, _, _)] {
      Pair { arrival, departure, ground: words[7].to_int() else never }
    } else {
      none
    }

    for (name, slot, window) in halves {
      slots[name] = slot
      offers[name] = Offer { window, pair }
    }
  }

  swaps = find_swaps(Airport(slots, []), offers, Set.of(matched), Set.of(offers.keys()))
  swaps.map(swap => swap.cycles().map(cycle => cycle.slots.join(" ")).join(", "))
}

test "a pair takes the oldest arrival that some departure leaves time for" {
  offers = ["AF a1 2 9 d2 3 9 2", "BA a8 1 1", "BA a4 1 1", "BA a3 1 1", "KL d5 2 2", "KL d9 2 2"]
  expect swaps_among(offers) == ["a1 a4, d2 d9"]
  expect swaps_among(offers, matched: ["d9"]) == ["a1 a3, d2 d5"]
  expect swaps_among(offers, matched: ["d9", "a3"]) == []
}

test "fewer legs come before older offers" {
  offers = [
    "BA a3 4 4", "KL a4 1 1", "BA d6 7 7", "KL d7 2 2", "AF a1 3 3 d2 6 6 0", "LH a3-2 1 1",
    "LH d6-2 2 2",
  ]
  expect swaps_among(offers) == ["a1 a3-2, d2 d6-2"]
  expect swaps_among(offers, matched: ["a3-2"]) == ["a1 a3 a4, d2 d6-2"]
  expect swaps_among(offers, matched: ["a3-2", "d6-2"]) == ["a1 a3 a4, d2 d6 d7"]
}

test "a pair and two single offers are ranked by age alone" {
  (newest, pair, arrival, departure) =
    ("AF a1 3 3 d2 4 4 1", "BA a3 1 1 d4 2 2 1", "KL a3-2 1 1", "KL d4-2 2 2")
  expect swaps_among([pair, arrival, departure, newest]) == ["a1 a3, d2 d4"]
  expect swaps_among([arrival, departure, pair, newest]) == ["a1 a3-2, d2 d4-2"]
}

test "two pairs each need their own ground time from the single offers between them" {
  singles = ["KL a5 1 1", "LH d6 2 2"]
  expect swaps_among(singles + ["BA a3 5 5 d4 6 6 1", "AF a1 3 3 d2 4 4 1"])
    == ["a1 a3 a5, d2 d4 d6"]
  expect swaps_among(singles + ["BA a3 5 5 d4 6 6 2", "AF a1 3 3 d2 4 4 1"]) == []
  expect swaps_among(singles + ["BA a3 5 5 d4 6 6 1", "AF a1 3 3 d2 4 4 2"]) == []
}

test "three pairs' cycles may run in opposite directions" {
  (af, ba, kl) = each((8, 5, 5), (9, 5, 5), (8, 6, 5), (8, 5, 6))
  swaps =
    swaps_among(["AF a1 2 2 d8 10 10 {af}", "BA a2 3 3 d6 8 8 {ba}", "KL a3 1 1 d10 6 6 {kl}"])
  expect swaps.join("") == if af + ba + kl == 18 { "a3 a1 a2, d10 d6 d8" } else { "" }
}
