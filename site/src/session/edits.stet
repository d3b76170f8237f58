// The edits that the views can make. One that can be refused returns an EditResult, and leaves it
// to the view to show the reason.
part of session

pub fn record_tone(sent: Wire, outcome: Outcome) {
  change(@job, wording.entry(:tone(sent, outcome)), it => it.record_tone(sent, outcome))
}

pub fn mark_repair(pairs: [Int], shown: Job) -> ignorable EditResult {
  mark(pairs, shown, it => it.mark_repair(pairs))
}

pub fn mark_typed(pairs: [Int], shown: Job) -> EditResult {
  mark(pairs, shown, it => it.mark_typed(pairs))
}

// The view has checked the pairs on `shown`, so only another tab's tone can get them refused.
fn mark(pairs: [Int], shown: Job, by_rule: pure fn(edit Job) fails MarkRefused) -> EditResult {
  change(shown, wording.entry(:respliced(pairs)), by_rule) catch _ {
    warn_of_other_tab()
    return :stale
  }
}

pub fn write_off(typed_pairs: Str, typed_reason: Str, shown: Job) -> EditResult {
  pairs = read_pairs(typed_pairs, shown.chart) catch error {
    return :refused(wording.typing_error(error, shown.chart))
  }

  reason = unicode.words(typed_reason).join(" ")
  words = wording.entry(:written_off(pairs, reason))
  change(shown, words, it => it.write_off(pairs, reason)) catch error {
    return :refused(wording.write_off_error(error, shown.chart))
  }
}

pub fn restore(pair: Int) {
  change(@job, wording.entry(:restored(pair)), it => it.restore(pair))
}

pub fn add_line(typed_pair: Str, typed_subscriber: Str) -> EditResult {
  out_of_range = EditResult.refused("Give a pair from 1 to {@chart.pair_count}.")
  pair = typed_pair.trim().to_int() else return out_of_range
  if not @chart.has_pair(pair) { return out_of_range }
  if @job.lines.get(pair) is some(other) { return :refused("Pair {pair} already serves {other}.") }

  subscriber = typed_subscriber.trim()
  change(@job, "Added the line on pair {pair}", it => _ = it.add_line(pair, subscriber))
}

pub fn remove_line(pair: Int) {
  change(@job, "Removed the line on pair {pair}", it => it.remove_line(pair))
}

pub fn move_lines(moves: [Move], shown: Job) -> EditResult {
  change(shown, wording.moved(moves, shown), it => it.move_lines(moves)) catch error {
    return :refused(wording.move_error(error))
  }
}

// If there's a binder to ask for, this fails with BinderUnknown. `put_log_under` takes the answer.
pub fn set_chart(proposed: Chart, words: Str) -> EditResult {
  change(@job, words, it => it.set_chart(proposed)) catch ChartRefusal(refusal) {
    return :refused(wording.chart_refusal(refusal))
  }
}

pub fn put_log_under(binder: Code, proposed: Chart, words: Str, shown: Job) -> EditResult {
  answered = "{words}, with the log under the {wording.code_name(binder)} binder"
  change(shown, answered, it => it.set_chart_under(binder, proposed)) catch refusal {
    return :refused(wording.chart_refusal(refusal))
  }
}

pub fn redefine_color(before: Color, after: Color) -> EditResult {
  words = wording.redefinition(before, after)
  change(@job, words, it => it.redefine_color(before, after)) catch error {
    return match error {
      ChartError(invalid) => :refused(wording.chart_error(invalid))
      NameInLog(logged) => :refused(wording.name_in_log(logged, before))
    }
  }
}

pub fn clear_job(shown: Job) {
  change(shown, "Started a new cable", it => it = Job(it.chart), is_new_cable: true)
}

// Typing the name isn't a step for Undo, or each letter would be one.
pub fn rename(name: Str) { save(@job, it => it.name = name) }
