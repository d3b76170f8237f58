// Giving up on pairs, and taking them back.
part of job

pub type WriteOffError = no_reason | outside(pair: Int) | already(pair: Int)

// Writes off all of the pairs, or none.
pub fn Job.write_off(edit self, pairs: [Int], reason: Str) {
  claim fails
    == (unicode.trim(reason).is_empty() or any pair in pairs {
      not @chart.has_pair(pair) or stands_written_off(old @log, pair)
    })

  claim @log == if fails { old @log } else { old @log + [Entry.written_off(pairs, reason)] }
  claim every pair: Int {
    last_reason(@log, pair)
      == if succeeds and pairs.has(pair) { some(reason) } else { last_reason(old @log, pair) }
  }

  survey = Survey.of(@log)
  for pair in pairs {
    if not @chart.has_pair(pair) { fail WriteOffError.outside(pair) }
    if survey.is_written_off(pair) { fail WriteOffError.already(pair) }
  }

  if unicode.trim(reason).is_empty() { fail WriteOffError.no_reason }
  _ = @record(:written_off(pairs, reason))
}

// Logs nothing unless the pair is written off.
pub fn Job.restore(edit self, pair: Int) {
  claim @log
    == if stands_written_off(old @log, pair) { old @log + [Entry.restored(pair)] } else { old @log }
  claim every other: Int {
    last_reason(@log, other) == if other == pair { none } else { last_reason(old @log, other) }
  }

  if Survey.of(@log).is_written_off(pair) { _ = @record(:restored(pair)) }
}
