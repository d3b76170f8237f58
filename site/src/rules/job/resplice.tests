import ../shorthand { findings_of, job_of, job_without, log_of }
import ../tangle { Drift, Start, pairs_in, tangled_job }
import ../wording

// Returns the pairs that marking each repair would take in.
fn taken_in(taps: Str, written_off: [Int] = []) -> List<Text> {
  job = job_without(25, taps, written_off)
  (findings, survey) = (findings_of(job), Survey.of(job.log))
  findings.map(finding => wording.ranges(Resplice.of(finding, findings, survey).pairs))
}

test "repairs go together if a chain of shared pairs links them, and otherwise alone" {
  expect taken_in("3>4 4>3 5t>x") == ["3–4", "5"]
  expect taken_in("3>9 9>14 14>x 20t>x") == ["3, 9, 14", "3, 9, 14", "3, 9, 14", "20"]
}

test "a resplice forgets the tones of just the repairs that it takes in" (
  start: Start,
  drifts: List<Drift>,
  choice: u8,
) {
  var job = tangled_job(start, drifts)
  findings = findings_of(job)
  if findings.is_empty() { return }
  marked = findings[choice % findings.size]
  asked = Resplice.of(marked, findings, Survey.of(job.log))
  job.mark_repair(asked.pairs)
  survey = Survey.of(job.log)
  for finding in findings {
    was_asked = finding == marked or asked.findings.has(finding)
    expect finding.seen.all(seen => survey.is_tested(seen.sent) != was_asked)
  }
}

test "a written-off pair is taken in only if a tone that would be forgotten arrived on it" {
  expect taken_in("3>9 9>14 14>x", written_off: [9, 14]) == ["3, 9, 14"]
  expect taken_in("3>9 9>14 14>20 20>x", written_off: [9, 14])
    == ["3, 9, 14, 20", "14, 20", "14, 20"]
  expect taken_in("3>9 9-12>x", written_off: [9, 10, 11, 12]) == ["3, 9"]
}

test "any repair can be marked, whatever is written off" (
  start: Start,
  drifts: List<Drift>,
  ranges: List<(u8, u8)>,
  choice: u8,
) {
  var job = tangled_job(start, drifts)
  job.write_off(pairs_in(ranges, job), "Open")
  (findings, survey) = (findings_of(job), Survey.of(job.log))
  if findings.is_empty() { return }
  pairs = Resplice.of(findings[choice % findings.size], findings, survey).pairs
  job.mark_repair(pairs)
  expect job.log.last() == Entry.respliced(pairs)
}

// Marks typed pairs, and returns whether that was logged.
fn mark(edit job: Job, pairs: [Int]) -> Bool {
  job.mark_typed(pairs) catch _ { return false }
  true
}

test "typed pairs are refused if theirs are the only tones against another pair that's been toned" {
  var job = job_without(25, "{each("3", "3t", "3r")} 9r>3t 10t>3r", each([], [3]))
  expect job.cleared_by([9, 10]) == [3] and not mark(edit job, [9, 10])
  expect mark(edit job, [10]) and not mark(edit job, [9])
  expect mark(edit job, [3, 9])
}

test "a pair that would be left untested is no reason to refuse, and isn't named in a refusal" {
  var job = job_without(25, "4t 9r>3t 10t>3r 11t>4r", each([], [3]))
  expect job.cleared_by([9, 10, 11]) == [4] and not mark(edit job, [9, 10, 11])
  expect mark(edit job, [9, 10]) and Survey.of(job.log).status_by_tones(3) == :untested
}

test "half of a swap can be typed, though it can't be marked as a repair" {
  var job = job_of(25, "3>4 4>3")
  expect job.mark_repair([3]) fails MarkRefused {}
  expect job.log == log_of("3>4 4>3")
  expect mark(edit job, [3])
  survey = Survey.of(job.log)
  expect survey.tested_count() == 2 and [3, 4].all(pair => survey.status(pair) == :faulty)
}

test "any pairs can be marked, along with those that they'd clear, and no other pair gains" (
  start: Start,
  drifts: List<Drift>,
  ranges: List<(u8, u8)>,
) {
  var job = tangled_job(start, drifts)
  before = Survey.of(job.log)
  typed = pairs_in(ranges, job)
  cleared = job.cleared_by(typed)
  expect mark(edit job, typed) == cleared.is_empty()
  expect cleared.all(pair => before.status(pair) == :faulty)
  expect mark(edit job, typed + cleared)
  after = Survey.of(job.log)
  for pair in 1..=job.chart.pair_count {
    if (typed + cleared).has(pair) {
      expect not after.is_tested(tip_of(pair)) and not after.is_tested(ring_of(pair))
    } else if after.status(pair) != before.status(pair) {
      expect (before.status(pair), after.status(pair)) == (:faulty, :untested)
    }
  }
}
