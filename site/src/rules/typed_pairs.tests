import ./wording

fn read(typed: Str) -> List<Int> { read_pairs(typed, Chart.standard(25)) }

test "either dash will do, and the pairs may be in any order, spaced out or repeated" {
  expect read(each("3, 21-23", "21–23,3", " 3 ,\u{a0}21 - 23 ", "3-3, 21-22, 22–23, 3"))
    == [3, 21, 22, 23]
}

test "one mistake refuses them all" {
  expect read(
    each("", " ", "two", "3 4", "3,", "3,,4", "-3", "3-", "+3", "1-2-3", "2.5")
  ) fails TypingError.unreadable
  expect read("1, 5-4") fails TypingError.backward(5, 4)
  expect read("0-2") fails TypingError.outside(0)
  expect read("2, 26") fails TypingError.outside(26)
  expect read("1-99999999999") fails TypingError.outside(99999999999)
}

type Pair = Int where 1 <= it <= 25

test "pairs read back as the page writes them" (first: Pair, others: List<Pair>) {
  pairs = Set.of((others + [first]).map(pair => Int(pair))).keys().sorted()
  expect read(wording.ranges(pairs)) == pairs
}
