import ./shorthand { log_of }
import ./wire { ring_of, tip_of }

// Returns each pattern that's found in a 100-pair cable, and how many of its wires are untested.
fn found(taps: Str) -> List<(Pattern, Int)> {
  findings = diagnose(Chart.standard(100), Survey.of(log_of(taps)))
  findings.map(finding => (finding.pattern, Int(finding.unchecked.size)))
}

test "a sound cable has no findings" { expect found(each("", "1-100")) == [] }

test "a reversal is suspected after one wire, and confirmed by the other" {
  expect found("3t>3r") == [(:reversed(3), 1)]
  expect found("3t>3r 3r>3t") == [(:reversed(3), 0)]
}

test "a wire on a neighbor is a swap, until its mate shows that it's a split" {
  expect found("4r>3r") == [(:swapped(3, 4), 3)]
  expect found("3>4 4>3") == [(:swapped(3, 4), 0)]
  expect found("4r>3r 4t") == [(:split(ring_of(3), ring_of(4)), 2)]
  expect found("3t 3r>4t 4t>3r 4r") == [(:split(ring_of(3), tip_of(4)), 0)]
}

test "a suspicion is dropped when a tone disproves it" {
  expect found("3t>3r 3r>x") == [(:stray(tip_of(3), ring_of(3)), 0), (:open(ring_of(3)), 0)]
  expect found("3>9 9>x") == [(:misplaced(3, 9, false), 0), (:dead(9, 9), 0)]
  expect found("3>9 14>3") == [(:misplaced(3, 9, false), 0), (:misplaced(14, 3, false), 0)]
}

test "a pair can be both misplaced and reversed" {
  expect found("3t>9r 3r>9t") == [(:misplaced(3, 9, true), 0)]
}

test "silent pairs are gathered into runs, but never across an untested wire" {
  expect found("5-7>x 8t>x 9>x") == [(:dead(5, 7), 0), (:open(tip_of(8)), 0), (:dead(9, 9), 0)]
}

test "two tones on one wire are a cross" {
  expect found("3 9r>3t") == [(:crossed([tip_of(3), ring_of(9)], tip_of(3)), 0)]
}
