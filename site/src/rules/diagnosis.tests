import ./chart { Bundle }
import ./shorthand { findings_of, job_of }
import ./wire { Outcome, ring_of, tip_of, wire_in }

// Returns each pattern that's found in a 100-pair cable, and how many of its wires are untested.
fn found(taps: Str) -> List<(Pattern, Int)> {
  findings_of(job_of(100, taps)).map(finding => (finding.pattern, Int(finding.unchecked.size)))
}

test "a sound cable has no findings" { expect found(each("", "1-100")) == [] }

test "a reversal is suspected after one wire, and confirmed by the other" {
  expect found("3t>3r") == [(:reversed(3), 1)]
  expect found("3t>3r 3r>3t") == [(:reversed(3), 0)]
}

test "a wire on a neighbor is a swap, until its mate shows that it's a split" {
  expect found("4r>3r") == [(:swapped(3, 4), 3)]
  expect found("3>4 4>3") == [(:swapped(3, 4), 0)]
  expect found("4r>3r 4t") == [(:split(ring_of(3), ring_of(4), []), 2)]
  expect found("3t 3r>4t 4t>3r 4r") == [(:split(ring_of(3), tip_of(4), []), 0)]
}

test "a suspicion is dropped when a tone disproves it" {
  expect found("3t>3r 3r>x") == [(:stray(tip_of(3), ring_of(3)), 0), (:open(ring_of(3)), 0)]
  expect found("3>9 9>x") == [(:misplaced(3, 9, false), 0), (:dead(9, 9), 0)]
  expect found("3>9 14>3") == [(:misplaced(3, 9, false), 0), (:misplaced(14, 3, false), 0)]
}

test "a pair can be both misplaced and reversed" {
  expect found("3t>9r 3r>9t") == [(:misplaced(3, 9, true), 0)]
}

test "silent pairs are gathered into runs, but never across an untested wire" {
  expect found("5-7>x 8t>x 9>x") == [(:dead(5, 7), 0), (:open(tip_of(8)), 0), (:dead(9, 9), 0)]
}

test "two tones on one wire are a cross" {
  expect found("3 9r>3t") == [(:crossed([tip_of(3), ring_of(9)], tip_of(3)), 0)]
}

fn pairs_run(first: Int, last: Int, shift: Shift) -> Run {
  Run { first: tip_of(first), last: ring_of(last), shift }
}

fn bundle(number: Int) -> Bundle { Chart.standard(100).bundles()[number - 1] }

test "a run is shifted by a pair, and the pair that it displaces wraps round or is silent" {
  expect found("8-12>9-13") == [(:shifted(pairs_run(8, 12, :pair_up), :unknown), 0)]
  expect found("8-12>9-13 13>x") == [(:shifted(pairs_run(8, 12, :pair_up), :silent), 0)]
  expect found("9-13>8-12 8>13") == [(:shifted(pairs_run(9, 13, :pair_down), :wrapped), 0)]
}

test "a run is shifted by a single wire" {
  run = Run { first: ring_of(3), last: ring_of(4), shift: :wire_up }
  expect found("3t 3r>4t 4t>4r 4r>5t 5t>3r") == [(:shifted(run, :wrapped), 0)]
}

test "a run is suspected across untested wires, but not across a good one" {
  expect found("8>9 12t>13t") == [(:shifted(pairs_run(8, 12, :pair_up), :unknown), 7)]
  expect found("8>9 12t>13t 10t") == [(:swapped(8, 9), 2), (:swapped(12, 13), 3)]
}

test "neighboring swaps and reversals aren't taken for runs" {
  expect found("3>4 4>3 5>6 6>5") == [(:swapped(3, 4), 0), (:swapped(5, 6), 0)]
  expect found("3t>3r 4t>4r") == [(:reversed(3), 1), (:reversed(4), 1)]
}

test "the same colors in another bundle suggest that the bundles are swapped" {
  expect found("30t>55t") == [(:bundles_swapped(bundle(2), bundle(3)), 99)]
  expect found("26-50>51-75 51-75>26-50") == [(:bundles_swapped(bundle(2), bundle(3)), 0)]
  expect found("30>55 55>30 31t") == [(:swapped(30, 55), 0)]
}

test "three bundles can be joined in a circle" {
  expect found("1-25>26-50 26-50>51-75 51-75>1-25") == [
    (:bundle_misplaced(bundle(1), bundle(2)), 0),
    (:bundle_misplaced(bundle(3), bundle(1)), 0),
    (:bundle_misplaced(bundle(2), bundle(3)), 0),
  ]
}

test "a small fault inside a wide one is reported as well" {
  expect found("26-50>51-75 51-75>26-50 30r>x")
    == [(:bundles_swapped(bundle(2), bundle(3)), 0), (:open(ring_of(30)), 0)]
  expect found("8-12>9-13 10t>11r 10r>11t")
    == [(:shifted(pairs_run(8, 12, :pair_up), :unknown), 0), (:misplaced(10, 11, true), 0)]
}

test "bundles aren't exchanged whole if a pair in either is good" {
  expect found("1-21>26-46 26-46>1-21 22-25 47-50")
    == List.filled_by(21, i => (Pattern.swapped(i + 1, i + 26), 0))
  expect found("1-24>26-49 26-49>1-24 {each(25, 50)}")
    == List.filled_by(24, i => (Pattern.swapped(i + 1, i + 26), 0))
}

test "one wire that's logged in place, perhaps by a slip, doesn't break up swapped bundles" {
  expect found("1-24>26-49 26-49>1-24 25t") == [(:bundles_swapped(bundle(1), bundle(2)), 3)]
}

test "a run keeps its own small faults when a longer break parts it from the next" {
  expect found("1>2 2>x 3-5>4-6 6-18>x 19-22>20-23")[0]
    == (:shifted(pairs_run(1, 5, :pair_up), :silent), 0)
  expect found("1-5>2-6 6-8>x 9-12>10-13")[0] == (:shifted(pairs_run(1, 12, :pair_up), :unknown), 0)
}

test "the longest run that fits is named, though a shorter one would explain more wires" {
  expect found("1-5>2-6 6>x 7t>8t")
    == [(:shifted(pairs_run(1, 7, :pair_up), :unknown), 1), (:dead(6, 6), 0)]
}

test "a split beside another waits for its own sound wire" {
  expect found("3r>4t 4t>3r 4r>5t 5t>4r 5r") == [
    (:split(ring_of(3), tip_of(4), [ring_of(4)]), 1),
    (:split(ring_of(4), tip_of(5), [tip_of(4)]), 0),
  ]
}

test "wires that may be part of a swap aren't called a split" {
  taps = each("3>4 4>3", "3t>4r 3r>4t 4t>3r 4r>3t", "3>4 4t>3t 4r>x", "3t>4t 4t>3t 3r>x 4r>x")
  expect not found(taps).any(((pattern, _)) => pattern is :split(_, _, _))
}

type RunLength = Int where 3 <= it <= 8
type Silence = Int where 1 <= it <= 20
type SplitCount = Int where 1 <= it <= 4

// A section of a cable. In `splits`, each pair has exchanged a wire with the next. The bits of
// `sides` say which, and the first pair's other wire may be silent.
type Section =
  | sound
  | silent(pairs: Silence)
  | run(pairs: RunLength, shift: Shift, then_silent: Silence)
  | splits(count: SplitCount, sides: u8, starts_silent: Bool)

// A cable that's laid out a section at a time. `joints` has the outcome of each wire, by its slot.
data Laid { joints: List<Outcome> = [], runs: List<Run> = [], splits: List<(Wire, Wire)> = [] }

fn Laid.add_silence(edit self, pairs: Int) { @joints.grow_by(pairs * 2, :silent) }

fn Laid.add_sound(edit self, pairs: Int) {
  for _ in 0..pairs * 2 { @joints.push(:heard(wire_in(@joints.size))) }
}

fn Laid.add(edit self, section: Section) {
  start = Int(@joints.size)
  match section {
    :sound => @add_sound(1)
    :silent(pairs) => @add_silence(pairs)
    :run(pairs, shift, then_silent) => {
      @add_silence(pairs + then_silent)
      (first, last) = (start + max(0, -shift.slots), start + pairs * 2 - 1 - max(0, shift.slots))
      for slot in first..=last { @joints[slot] = :heard(wire_in(slot + shift.slots)) }
      @runs.push(Run { first: wire_in(first), last: wire_in(last), shift })
    }
    :splits(count, sides, starts_silent) => {
      @add_sound(count + 1)
      var free = wire_in(start + sides % 2)
      if starts_silent { @joints[free.mate().slot()] = :silent }
      for i in 1..=count {
        taken = wire_in(start + i * 2 + (sides >> i) % 2)
        @joints[free.slot()] = :heard(taken)
        @joints[taken.slot()] = :heard(free)
        @splits.push((free, taken))
        free = taken.mate()
      }
    }
  }
}

test "every run and every split is named, whatever lies beside it" (sections: List<Section>) {
  var laid = Laid {}
  for section in [Section.sound] + sections[..min(sections.size, 8)] { laid.add(section) }
  var job = job_of(laid.joints.size / 2, "")
  for slot, outcome in laid.joints { expect job.record(:tone(wire_in(slot), outcome)) }
  patterns = findings_of(job).map(finding => finding.pattern)

  // Two runs with little between them may be named as one.
  named = patterns.filter_map(pattern => if pattern is :shifted(run, _) { run } else { none })
  for run in laid.runs {
    expect named.count(it => it.shift == run.shift and it.has(run.first) and it.has(run.last)) == 1
  }

  for run in named {
    expect laid.runs.any(it => it.first == run.first) and laid.runs.any(it => it.last == run.last)
  }

  splits = patterns.filter_map(pattern => if pattern is :split(one, other, _) {
    (one, other)
  } else {
    none
  })

  expect splits == laid.splits
  expect not patterns.any(pattern => pattern is :stray(_, _) | :misplaced(_, _, _) | :swapped(_, _))
}
