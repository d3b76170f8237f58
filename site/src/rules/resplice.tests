import ./shorthand { findings_of, job_without }
import ./survey { Entry, Survey }
import ./tangle { Drift, Start, pairs_in, tangled_job }
import ./wording

// Returns the pairs that marking each repair would take in.
fn taken_in(taps: Str, written_off: [Int] = []) -> List<Text> {
  job = job_without(25, taps, written_off)
  (findings, survey) = (findings_of(job), Survey.of(job.log))
  findings.map(finding => wording.ranges(Resplice.of(finding, findings, survey).pairs))
}

test "repairs go together if a chain of shared pairs links them, and otherwise alone" {
  expect taken_in("3>4 4>3 5t>x") == ["3–4", "5"]
  expect taken_in("3>9 9>14 14>x 20t>x") == ["3, 9, 14", "3, 9, 14", "3, 9, 14", "20"]
}

test "a resplice forgets the tones of just the repairs that it takes in" (
  start: Start,
  drifts: List<Drift>,
  choice: u8,
) {
  var job = tangled_job(start, drifts)
  findings = findings_of(job)
  if findings.is_empty() { return }
  marked = findings[choice % findings.size]
  asked = Resplice.of(marked, findings, Survey.of(job.log))
  job.record_resplice(asked.pairs, copy job.chart)
  survey = Survey.of(job.log)
  for finding in findings {
    was_asked = finding == marked or asked.findings.has(finding)
    expect finding.seen.all(seen => survey.is_tested(seen.sent) != was_asked)
  }
}

test "a written-off pair is taken in only if a tone that would be forgotten arrived on it" {
  expect taken_in("3>9 9>14 14>x", written_off: [9, 14]) == ["3, 9, 14"]
  expect taken_in("3>9 9>14 14>20 20>x", written_off: [9, 14])
    == ["3, 9, 14, 20", "14, 20", "14, 20"]
  expect taken_in("3>9 9-12>x", written_off: [9, 10, 11, 12]) == ["3, 9"]
}

test "any repair can be marked, whatever is written off" (
  start: Start,
  drifts: List<Drift>,
  ranges: List<(u8, u8)>,
  choice: u8,
) {
  var job = tangled_job(start, drifts)
  job.write_off(pairs_in(ranges, job), "Open")
  (findings, survey) = (findings_of(job), Survey.of(job.log))
  if findings.is_empty() { return }
  pairs = Resplice.of(findings[choice % findings.size], findings, survey).pairs
  job.record_resplice(pairs, copy job.chart)
  expect job.log.last() == Entry.respliced(pairs)
}
