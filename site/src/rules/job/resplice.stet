// Marking pairs as respliced, which forgets the tones that were sent on them. That mustn't clear
// some other pair, which nobody has mended. `mark_repair` and `mark_typed` each have a rule for
// that.
part of job

pub data MarkRefused {}

// A repair is marked whole, so this is refused if it would forget a tone that arrived on some other
// pair. `Resplice.of` gives the pairs to mark.
pub fn Job.mark_repair(edit self, pairs: [Int]) {
  claim succeeds
    == (is_self_contained(pairs, old @log) and every pair in pairs { @chart.has_pair(pair) })
  claim if fails { @log == old @log } else { is_marked(pairs, old @log, @log) }

  // The harm to rule out is that work on these pairs clears another, which nobody has mended.
  claim every pair: Int {
    if not pairs.has(pair) {
      has_passed(@log, pair) == has_passed(old @log, pair)
        and has_failed(@log, pair) == has_failed(old @log, pair)
    }
  }

  if not is_self_contained(pairs, @log) { fail MarkRefused {} }
  if not @record(:respliced(pairs)) { fail MarkRefused {} }
}

// Typed pairs may be part of a repair, so this is refused only if another pair would be cleared.
pub fn Job.mark_typed(edit self, pairs: [Int]) {
  spec clears_none = every pair: Int { not is_cleared_by(pairs, old @log, pair) }
  claim succeeds == (clears_none and every pair in pairs { @chart.has_pair(pair) })
  claim if fails { @log == old @log } else { is_marked(pairs, old @log, @log) }

  // The harm to rule out is the same, but a faulty pair may be left with both wires untested.
  claim every pair: Int {
    if not pairs.has(pair) {
      has_passed(@log, pair) == has_passed(old @log, pair)
        and (has_failed(@log, pair) == has_failed(old @log, pair)
          or (has_failed(old @log, pair) and has_no_tone(@log, pair)))
    }
  }

  if not @cleared_by(pairs).is_empty() { fail MarkRefused {} }
  if not @record(:respliced(pairs)) { fail MarkRefused {} }
}

// The log has gained just the resplice. None of those pairs stays good on its old tones, no other
// wire's tone is lost, and no write-off changes.
spec fn is_marked(pairs: [Int], before: [Entry], after: [Entry]) -> Bool {
  after == before + [Entry.respliced(pairs)]
    and (every wire: Wire {
      last_outcome(after, wire)
        == if pairs.has(wire.pair) { none } else { last_outcome(before, wire) }
    })
    and every pair: Int { last_reason(after, pair) == last_reason(before, pair) }
}

// Whether every tone that was sent on these pairs, and heard, arrived on one of them.
fn is_self_contained(pairs: [Int], log: [Entry]) -> Bool {
  claim result == every sent: Wire {
    if pairs.has(sent.pair) and last_outcome(log, sent) is some(:heard(onto)) {
      pairs.has(onto.pair)
    }
  }

  survey = Survey.of(log)
  pairs.all(
    pair => [tip_of(pair), ring_of(pair)].all(
      sent => pairs.has(survey.arrival(sent)?.pair else pair)
    )
  )
}

// What the log would say if these pairs were respliced now.
pub fn Job.survey_after(self, pairs: [Int]) -> Survey {
  claim every wire: Wire {
    result.outcome(wire) == if pairs.has(wire.pair) { none } else { last_outcome(@log, wire) }
  }

  Survey.of(@log + [Entry.respliced(pairs)])
}

// Returns the other pairs that a resplice of these would clear, though nobody has mended them.
pub fn Job.cleared_by(self, pairs: [Int]) -> List<Int> {
  claim every pair: Int { result.has(pair) == is_cleared_by(pairs, @log, pair) }

  // The harm to rule out is that a splicer is refused for a pair that would have to pass anyway.
  claim every pair in result { @survey_after(pairs).status_by_tones(pair) is :good | :half }

  (before, after) = (Survey.of(@log), @survey_after(pairs))
  var cleared = List<Int>()
  for pair in 1..=@chart.pair_count {
    invariant every done: Int {
      cleared.has(done) == (1 <= done < pair and is_cleared_by(pairs, @log, done))
    }

    if pairs.has(pair) { continue }
    (was, now) = (before.status_by_tones(pair), after.status_by_tones(pair))
    prove (was != now) == fails_only_by(pairs, @log, pair)
    if was != now and now != :untested { cleared.push(pair) }
  }

  prove every wire: Wire {
    if last_outcome(@log, wire) is some(outcome) { is_within(:tone(wire, outcome), @chart) }
  } by {
    only_a_tone_tests_a_wire(@log, wire)
  }

  cleared
}

// A pair with no tone of its own isn't cleared by ceasing to be faulty, since it still has to pass.
spec fn is_cleared_by(senders: [Int], log: [Entry], pair: Int) -> Bool {
  fails_only_by(senders, log, pair) and not has_no_tone(log, pair)
}

spec fn has_no_tone(log: [Entry], pair: Int) -> Bool {
  last_outcome(log, tip_of(pair)) is none and last_outcome(log, ring_of(pair)) is none
}

// The pair is faulty and isn't one of `senders`, and every tone against it was sent on them.
spec fn fails_only_by(senders: [Int], log: [Entry], pair: Int) -> Bool {
  has_failed(log, pair) and not senders.has(pair) and every sent: Wire {
    if went_wrong(log, sent) and not senders.has(sent.pair) {
      sent.pair != pair and if last_outcome(log, sent) is some(:heard(onto)) { onto.pair != pair }
    }
  }
}

// The repairs that have to be marked together. A resplice forgets every tone of its pairs, so it
// would also lose any other fault that one of those pairs is in. A fault among written-off pairs
// has no repair, so its tones are followed too.
pub data Resplice { pairs: List<Int>, findings: List<Finding> }

// Starts from one repair, and takes in each that shares a pair with those so far.
pub fn Resplice.of(marked: Finding, findings: [Finding], survey: Survey) -> Resplice {
  claim every pair: Int {
    if marked.touches(pair) { result.pairs.has(pair) }
  }

  // A repair is taken in with all of its pairs, or left with none of them touched.
  claim every finding in result.findings {
    every pair: Int {
      if finding.touches(pair) { result.pairs.has(pair) }
    }
  }

  claim every finding in findings {
    result.findings.has(finding) or every pair in result.pairs { not finding.touches(pair) }
  }

  var pairs = Set.of(marked.pairs())
  loop {
    linked = findings.filter(finding => touches_any(finding, pairs))
    next = linked.first_where(finding => not touches_only(finding, pairs))?.pairs()
      else arrivals_beyond(pairs, survey)
      else return Resplice { pairs: pairs.keys().sorted(), findings: linked }

    for pair in next { pairs.add(pair) }
  }
}

// Returns the other pairs on which these pairs' tones arrived, if there are any.
fn arrivals_beyond(pairs: Set<Int>, survey: Survey) -> List<Int>? {
  beyond = pairs.keys()
    .flat_map(pair => wires_of(pair, pair))
    .filter_map(sent => survey.arrival(sent)?.pair)
    .filter(pair => not pairs.has(pair))
  if beyond.is_empty() { none } else { beyond }
}

fn touches_any(finding: Finding, pairs: Set<Int>) -> Bool {
  claim result == any pair: Int { finding.touches(pair) and pairs.has(pair) }

  finding.pairs().any(pair => pairs.has(pair))
}

fn touches_only(finding: Finding, pairs: Set<Int>) -> Bool {
  claim result == every pair: Int {
    if finding.touches(pair) { pairs.has(pair) }
  }

  finding.pairs().all(pair => pairs.has(pair))
}
