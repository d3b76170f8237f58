import ./diagnosis { diagnose }
import ./shorthand { job_of }
import ./survey { Survey }
import ./tangle { Start, Stretch, tangled_job }
import ./wording

// Returns the pairs that marking each repair would take in.
fn taken_in(taps: Str) -> List<Text> {
  job = job_of(25, taps)
  findings = diagnose(job.chart, Survey.of(job.log))
  findings.map(finding => wording.ranges(Resplice.of(finding, findings).pairs))
}

test "repairs go together if a chain of shared pairs links them, and otherwise alone" {
  expect taken_in("3>4 4>3 5t>x") == ["3–4", "5"]
  expect taken_in("3>9 9>14 14>x 20t>x") == ["3, 9, 14", "3, 9, 14", "3, 9, 14", "20"]
}

test "a resplice forgets the tones of just the repairs that it takes in" (
  start: Start,
  stretches: List<Stretch>,
  choice: u8,
) {
  var job = tangled_job(start, stretches)
  findings = diagnose(job.chart, Survey.of(job.log))
  if findings.is_empty() { return }
  marked = findings[choice % findings.size]
  asked = Resplice.of(marked, findings)
  job.record_resplice(asked.pairs, copy job.chart)
  survey = Survey.of(job.log)
  for finding in findings {
    was_asked = finding == marked or asked.findings.has(finding)
    expect finding.seen.all(seen => survey.is_tested(seen.sent) != was_asked)
  }
}
