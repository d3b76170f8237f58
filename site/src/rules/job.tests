import ./chart { ChartError }
import ./color { standard_rings, standard_tips }
import ./shorthand { job_of, job_without, log_of, orange_first }
import ./tangle { Drift, Start, pairs_in, tangled_job }

test "a tone outside the cable is refused" {
  var job = job_of(25, "")
  expect not job.record(log_of(each("26t", "25t>26t", "0r>x"))[0])
}

test "nothing is logged by the numbers of another chart" {
  var job = job_of(25, "1>x")
  job.record_tone(tip_of(2), :silent, orange_first(25))
  job.record_resplice([1], orange_first(25), is_typed: each(false, true))
  expect job.log == log_of("1>x")
}

// Marks typed pairs, and returns whether that was logged.
fn mark(edit job: Job, pairs: [Int]) -> Bool {
  size = job.log.size
  job.record_resplice(pairs, copy job.chart, is_typed: true)
  job.log.size > size
}

test "typed pairs are refused if theirs are the only tones against another pair that's been toned" {
  var job = job_without(25, "{each("3", "3t", "3r")} 9r>3t 10t>3r", each([], [3]))
  expect job.cleared_by([9, 10]) == [3] and not mark(edit job, [9, 10])
  expect mark(edit job, [10]) and not mark(edit job, [9])
  expect mark(edit job, [3, 9])
}

test "a pair that would be left untested is no reason to refuse, and isn't named in a refusal" {
  var job = job_without(25, "4t 9r>3t 10t>3r 11t>4r", each([], [3]))
  expect job.cleared_by([9, 10, 11]) == [4] and not mark(edit job, [9, 10, 11])
  expect mark(edit job, [9, 10]) and Survey.of(job.log).status_by_tones(3) == :untested
}

test "half of a swap can be typed, though it can't be marked as a repair" {
  var job = job_of(25, "3>4 4>3")
  job.record_resplice([3], copy job.chart)
  expect job.log == log_of("3>4 4>3")
  expect mark(edit job, [3])
  survey = Survey.of(job.log)
  expect survey.tested_count() == 2 and [3, 4].all(pair => survey.status(pair) == :faulty)
}

test "any pairs can be marked, along with those that they'd clear, and no other pair gains" (
  start: Start,
  drifts: List<Drift>,
  ranges: List<(u8, u8)>,
) {
  var job = tangled_job(start, drifts)
  before = Survey.of(job.log)
  typed = pairs_in(ranges, job)
  cleared = job.cleared_by(typed)
  expect mark(edit job, typed) == cleared.is_empty()
  expect cleared.all(pair => before.status(pair) == :faulty)
  expect mark(edit job, typed + cleared)
  after = Survey.of(job.log)
  for pair in 1..=job.chart.pair_count {
    if (typed + cleared).has(pair) {
      expect not after.is_tested(tip_of(pair)) and not after.is_tested(ring_of(pair))
    } else if after.status(pair) != before.status(pair) {
      expect (before.status(pair), after.status(pair)) == (:faulty, :untested)
    }
  }
}

test "a pair serves one line" {
  var job = job_of(25, "")
  expect job.add_line(4, "Mill")
  expect not job.add_line(each(4, 26), "School")
}

test "the log follows its colors when the chart is put in another order" {
  var job = job_of(50, "1t>3r 27r>x")
  job.set_chart(orange_first(50))
  expect job.log == log_of("27t>28r 1r>x")
}

test "a cable of one bundle can be reordered, though that changes its binder's code" {
  var job = job_of(25, "1 8")
  job.set_chart(orange_first(25))
  expect job.log == log_of("2 8")
}

test "a resplice follows its colors too, so the tones before it stay forgotten" {
  var job = job_of(50, "1-2")
  expect job.record(:respliced([1]))
  job.set_chart(orange_first(50))
  expect job.log == log_of("27 26") + [Entry.respliced([27])]
}

test "a tone isn't moved under another binder when its own bundle goes" {
  var job = job_of(50, "3")
  expect job.set_chart(orange_first(25)) fails Stranded.logged(3)
}

test "the whole log of one bundle goes under the binder that's given, if it fits there" {
  var job = job_of(25, "1t>3r 4r>x")
  expect job.record(:respliced([2, 5]))
  larger = Chart.standard(54)
  binders = larger.bundles().map(bundle => bundle.binder)
  expect binders.map(binder => job.fits_under(binder, larger)) == [true, true, false]
  expect job.set_chart(larger) fails BinderUnknown {}
  expect job.set_chart(larger, binder: binders[2]) fails Stranded.logged(5)
  job.set_chart(larger, binder: binders[1])
  expect job.log == log_of("26t>28r 29r>x") + [Entry.respliced([27, 30])]
}

test "a chart can't leave out a pair that's logged or in service" {
  var job = job_of(50, "3t>30t")
  expect job.set_chart(Chart.standard(25)) fails Stranded.logged(30)
  expect job.add_line(40, "Mill")
  expect job.set_chart(Chart.standard(30)) fails Stranded.in_service(40)
}

test "a renamed color keeps its wires" {
  var job = job_of(25, "4")
  slate = standard_rings[4]
  expect job.redefine_color(slate, Color { ..slate, name: "red" }) fails ChartError.repeated_name
  job.redefine_color(slate, Color { ..slate, name: "Gray" })
  expect job.chart.marking_of(5).pair.ring.name == "Gray" and job.log == log_of("4")
}

// Returns the colors that can't be renamed.
fn held_names(job: Job) -> Text {
  var held = List<Text>()
  for color in job.chart.tips + job.chart.rings {
    var tried = copy job
    tried.redefine_color(color, Color { ..color, name: "Pink" }) catch _ { held.push(color.name) }
  }

  held.join(" ")
}

test "a color keeps its name if it's on a pair that the log names, or on that pair's binder" {
  expect held_names(job_of(50, "")) == ""
  expect held_names(job_of(25, "7t>13t")) == "Red Black Orange Green"
  expect held_names(job_of(50, "7t>13t")) == "White Red Black Blue Orange Green"
  expect held_names(job_of(50, "50r>x")) == "White Violet Orange Slate"

  var job = job_of(25, "")
  expect job.add_line(1, "Mill") and job.record(:respliced([7, 25]))
  expect held_names(job) == "Red Violet Orange Slate"
}

test "a logged color's capitals and spacing can change" {
  var job = job_of(25, "")
  saved_before = Color { ..standard_rings[0], name: "Sky  Blue" }
  job.redefine_color(standard_rings[0], saved_before)
  job.record_tone(tip_of(1), :silent, copy job.chart)
  name = each("Sky Blue", "SKY BLUE", " sky   blue")
  job.redefine_color(saved_before, Color { ..saved_before, name })
  expect job.chart.rings[0].name == name
}

test "a logged color can't take a name that another could have beside it" {
  var job = job_of(25, "")
  logged = Color { ..standard_rings[0], name: "Skyblue" }
  other = Color { ..standard_rings[1], name: "Sky Blue" }
  job.redefine_color(standard_rings[0], logged)
  job.redefine_color(standard_rings[1], other)
  job.record_tone(tip_of(1), :silent, copy job.chart)
  job.redefine_color(other, Color { ..other, name: "Pink" })
  expect job.redefine_color(logged, Color { ..logged, name: other.name }) fails NameInLog {
    pair: 1,
  }
}

test "a job reads back as it was saved, unless it's been damaged" {
  var job = job_of(50, "1 2t>x 3>30")
  expect job.add_line(4, "Mill") and job.record(:respliced([3, 30]))
  saved = json.encode(job)
  expect json.try_decode<Job>(saved) == job
  expect json.try_decode<Job>(saved.replace(`"pair_count":50`, `"pair_count":25`)) is none
  expect json.try_decode<Job>(saved.replace("Orange", "Blue")) is none
}

test "a write-off is refused whole, and only a written-off pair is restored" {
  var job = job_without(6, "", [3])
  expect job.write_off([2, 7], "Open") fails WriteOffError.outside(7)
  expect job.write_off([2, 3, 4], "Open") fails WriteOffError.already(3)
  expect job.write_off([2], each("", " \u{a0}\t")) fails WriteOffError.no_reason
  job.restore(2)
  expect job == job_without(6, "", [3])
}

test "write-offs and restores meet the rules on colors, size and binders as tones do" {
  var job = job_without(25, "", [1, 20])
  job.restore(20)
  expect held_names(job) == "White Yellow Blue Slate"
  expect job.set_chart(Chart.standard(12)) fails Stranded.logged(20)
  job.set_chart(orange_first(25))
  expect job.log == [Entry.written_off([2, 20], "Open"), Entry.restored(20)]

  larger = orange_first(50)
  expect job.set_chart(larger) fails BinderUnknown {}
  job.set_chart(larger, binder: larger.bundle_of(26).binder)
  expect job.log == [Entry.written_off([27, 45], "Open"), Entry.restored(45)]
  expect json.try_decode<Job>(json.encode(job)) == job
}

test "lines move together or not at all, and each only to a good spare of its own" {
  var job = job_without(9, "1-4 5t 6>x", [4])
  expect job.add_line(3, "School") and job.add_line(6, "Mill") and job.add_line(7, "Farm")
  before = copy job
  (to, status) = each(
    (1, Status.good),
    (3, Status.good),
    (4, Status.written_off),
    (5, Status.half),
    (6, Status.faulty),
    (10, Status.untested),
  )
  first = Move { from: 6, to: 1 }
  expect job.move_lines([first, Move { from: 7, to }]) fails MoveError.not_spare(to, status)
  expect job.move_lines([first, Move { from: 6, to: 2 }]) fails MoveError.no_line(6)
  expect job.move_lines([first, Move { from: 8, to: 2 }]) fails MoveError.no_line(8)
  expect job == before
}

test "a move keeps its numbers, and holds the cable's size until its line is removed" {
  var job = job_of(25, "1 3")
  expect job.add_line(20, "Mill")
  job.move_lines([Move { from: 20, to: 3 }])
  job.set_chart(orange_first(25))
  expect job.lines.keys() == [3] and job.first_pair_of(3) == 20
  expect json.try_decode<Job>(json.encode(job)) == job
  expect job.set_chart(Chart.standard(12)) fails Stranded.moved_from(20)
  job.remove_line(3)
  job.set_chart(Chart.standard(12))
  expect job.add_line(3, "School") and job.first_pair_of(3) == 3
}

test "a refusal names every line whose move is upset, by either of its numbers, and no other" {
  var job = job_of(25, "1-10")
  for (line, from, to) in [("Ash", 3, 1), ("Birch", 4, 5), ("Cedar", 7, 8)] {
    expect job.add_line(from, line)
    job.move_lines([Move { from, to }])
  }

  expect job.set_chart(orange_first(25)) fails MovesUpset { subscribers: ["Ash", "Cedar"] }

  // There's no binder to ask for when none would do, and the log's own refusal comes first.
  expect job.set_chart(orange_first(50)) fails MovesUpset { .. }
  expect job.set_chart(orange_first(9)) fails Stranded.logged(10)
}

test "the binder that keeps a move's numbers needn't be the first" {
  pink = Color { ..standard_tips[0], name: "Pink" }
  var job = Job(Chart([pink] + standard_tips[1..] + [standard_tips[0]], standard_rings, 30))
  for entry in log_of("27") { expect job.record(entry) }
  expect job.add_line(26, "Mill")
  job.move_lines([Move { from: 26, to: 27 }])
  standard = Chart.standard(30)
  expect job.set_chart(standard) fails BinderUnknown {}
  expect job.set_chart(standard, binder: standard.bundle_of(1).binder) fails MovesUpset { .. }
  job.set_chart(standard, binder: standard.bundle_of(26).binder)
  expect job.log == log_of("27")
}
