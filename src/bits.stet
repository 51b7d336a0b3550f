// What the search for pairs needs of bit sets, beyond their own methods.
import bitset { BitSet }

// Returns the set of the numbers below `size` that pass the test.
pub fn select(size: Size, is_member: fn(Size) -> Bool) -> BitSet {
  claim every n: Int { result.has(n) == (0 <= n < size and is_member(n)) }

  var set = BitSet.new()
  for number in 0..size {
    if is_member(number) { set.add(number) }
  }

  set
}

// Returns the least number that's in all of the sets. It copies none, since it's called millions
// of times.
pub fn first_in_all<n>(sets: [read BitSet; n]) -> Size? {
  require n > 0
  claim match result {
    some(number) => every set in sets { set.has(number) }
    none => every number: Int {
      any set in sets { not set.has(number) }
    }
  }

  var rows = [words_of(sets[0]); n]
  for k in 1..n {
    invariant every done in 0..k {
      every number: Int { sets[done].has(number) == has_number(rows[done], number) }
    }

    rows[k] = words_of(sets[k])
  }

  for at, first in rows[0] {
    invariant every number in 0..64 * at {
      any row in rows { not has_number(row, number) }
    }

    var word = first
    for k, row in rows {
      invariant every bit in 0..64 {
        has_bit(word, bit)
          == (has_bit(first, bit) and every done in rows[..k] { has_number(done, 64 * at + bit) })
      }

      word &= try row.get(at)
    }

    if word != 0 { return 64 * at + word.trailing_zeros() }
  }

  none
}

fn words_of(set: BitSet) -> [u64] {
  claim every number: Int { set.has(number) == has_number(result, number) }

  set.key()
}

spec fn has_number(words: [u64], number: Int) -> Bool {
  0 <= number and number / 64 < words.size and has_bit(words[number / 64], number % 64)
}
