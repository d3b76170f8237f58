// Reads pairs as they're typed, such as "3, 21-25".
import unicode
import ./chart { Chart }
import ./order { is_rising }

pub type TypingError = unreadable | backward(first: Int, last: Int) | outside(pair: Int)

// Returns the pairs in order, with each just once.
pub fn read_pairs(typed: Str, chart: Chart) -> List<Int> {
  claim if succeeds {
    is_rising(result) and every pair in result { chart.has_pair(pair) }
  }

  ranges = typed.replace("–", "-").split(',').list().map(part => read_range(part, chart))
  var pairs = List<Int>()
  for pair in 1..=chart.pair_count {
    if ranges.any(((first, last)) => first <= pair <= last) { pairs.push(pair) }
  }

  pairs
}

fn read_range(typed: Str, chart: Chart) -> (Int, Int) {
  (from, to) = typed.cut('-')
  (first, last) = (read_number(from), read_number(to else from))
  if first > last { fail TypingError.backward(first, last) }
  if not chart.has_pair(first) { fail TypingError.outside(first) }
  if not chart.has_pair(last) { fail TypingError.outside(last) }
  (first, last)
}

fn read_number(typed: Str) -> Int {
  unicode.trim(typed).parse_digits(10) else fail TypingError.unreadable
}
