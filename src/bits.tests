test "the first number in all of the sets is the least that they share" (lists: [List<u8>; 3]) {
  sets = lists.map(numbers => select(256, n => numbers.any(number => number == n)))
  shared = lists[0].filter(number => lists[1].has(number) and lists[2].has(number))
  expect first_in_all([sets[0], sets[1], sets[2]]) == shared.map(number => Int(number)).min()
}

test "sets of different lengths may meet in any word, or in none" {
  shared = each(0, 63, 64, 200)
  expect first_in_all([BitSet.of([1, shared, 300]), BitSet.of([2, shared])]) == shared
  expect first_in_all([BitSet.of([shared, 300]), BitSet.of([shared + 1])]) is none
}
