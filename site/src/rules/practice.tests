import ./advice { advise }
import ./shorthand { findings_of }
import ./survey { Survey }

// Follows the advice until only the wires of suspected patterns are left.
fn test_cable(edit job: Job, seed: u32) {
  loop {
    next = advise(job, Survey.of(job.log), findings_of(job)) else return
    if next.reason == :only_suspected { return }
    _ = job.record(:tone(next.wire, probe(seed, job.log, next.wire)))
  }
}

test "the advice uncovers just the hidden faults, and resplicing them makes every pair good" {
  seed = u32(each(0..12))
  var job = new_job(seed)
  test_cable(edit job, seed)
  findings = findings_of(job)
  expect findings.map(finding => finding.pattern) == hidden_faults(seed)
  expect job.log.size < 110

  for finding in findings { expect job.record(:respliced(finding.pairs())) }
  test_cable(edit job, seed)
  survey = Survey.of(job.log)
  for pair in 1..=100 { expect survey.status(pair) == :good }
}

test "marking one pair of a hidden fault mends all of it" {
  expect probe(0, [], tip_of(90)) == :heard(tip_of(65))
  expect probe(0, [Entry.respliced([51])], tip_of(90)) == :heard(tip_of(90))
}
