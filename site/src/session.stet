// The job that's open, all that follows from it, and the ways to change it.
import storage
import unicode
import extra/undo
import widgets/toasts
import ./bench
import ./rules/chart { Chart, ChartError, Code }
import ./rules/color { Color }
import ./rules/diagnosis { diagnose }
import ./rules/job {
  ChartRefusal, Job, MarkRefused, Move, NameInLog, change_unless_stale,
}
import ./rules/practice { Practice, new_job }
import ./rules/survey { Survey }
import ./rules/typed_pairs { read_pairs }
import ./rules/wire { Outcome, Wire }
import ./rules/wording

fn first_job() -> Job { Job(Chart.standard(50)) }

// This area keeps the latest taps even if a phone kills its browser.
live saved = storage.slot("job", first_job(), area: :unsent, on.outside_change: start_afresh())

// While there's a practice cable, it stands in for the saved one, in this tab alone.
live drill = storage.slot<Practice?>("practice", none, area: :session)

// The job as it was before one change, the words for that change, and whether it started a new
// cable.
type Step { before: Job, words: Text, is_new_cable: Bool = false }

var history = undo.History<Step>.new(max_steps: 200)

// What the latest Undo said, until there's another change.
pub var undone: Text? = none

pub live is_unreadable = @saved.is_unreadable
pub live is_practice = @drill.value is not none
pub live practice_seed = @drill.value?.seed
pub live job = @drill.value?.job else @saved.value
pub live chart = @job.chart
pub live survey = Survey.of(@job.log)
pub live findings = diagnose(@chart, @survey)
pub live can_undo = @history.can_undo()

pub fn start_practice() {
  seed = u32(Random.below(1_000_000))
  @drill.set(Practice { seed, job: new_job(seed) })
  start_afresh()
}

pub fn end_practice() {
  @drill.set(none)
  start_afresh()
}

// Returns false, and says why, if another tab has left `shown` stale.
fn save<E>(take shown: Job, make_change: pure fn(edit Job) fails E) -> ignorable Bool fails E {
  is_saved = if @is_practice {
    @drill.change(it => {
      if edit it is some(made_up) {
        change_unless_stale(edit made_up.job, shown, make_change)
      } else {
        false
      }
    })
  } else {
    @saved.change(it => change_unless_stale(edit it, shown, make_change))
  }

  if not is_saved { warn_of_other_tab() }
  is_saved
}

fn warn_of_other_tab() {
  toasts.show("That wasn't saved, since another tab has changed the cable.", kind: :error)
}

fn start_afresh() {
  @history.clear()
  @undone = none
  bench.choose(none)
}

// Makes a change as one step that can be undone. Undo says what it was with `words`.
fn change<E>(
  take shown: Job,
  words: Str,
  make_change: pure fn(edit Job) fails E,
  is_new_cable: Bool = false,
) -> ignorable Bool fails E {
  // Another tab may have saved a moment ago, and Undo mustn't go back past that.
  @saved.read_again()
  before = copy @job
  if not save(shown, make_change) { return false }
  if @job != before {
    @history.record(Step { before, words, is_new_cable })
    @undone = none
    bench.choose(none)
  }

  true
}

// Undoing a tap calls its wire out again.
pub fn undo_change() {
  @saved.read_again()
  var step = Step { before: @job, words: "" }
  if not @history.undo(edit step) { return }
  var earlier = copy step.before
  bench.choose(if @job.log.get(earlier.log.size) is some(:tone(sent, _)) { sent } else { none })

  // Typing the name isn't one of the steps, so the same cable keeps its latest name.
  if not step.is_new_cable { earlier.name = @job.name }
  if not save(@job, it => it = copy earlier) { return }

  // On a phone a toast would cover the pad, so the test screen shows this in its place.
  message = "Undone: {step.words}"
  toasts.show(message)
  @undone = message
  Window.scroll_into_view("undone")
}

pub fn record_tone(sent: Wire, outcome: Outcome) {
  change(@job, wording.entry(:tone(sent, outcome)), it => it.record_tone(sent, outcome))
}

// This and `mark_typed` return false, and say why, if nothing is logged.
pub fn mark_repair(pairs: [Int], shown: Job) -> ignorable Bool {
  mark(pairs, shown, it => it.mark_repair(pairs))
}

pub fn mark_typed(pairs: [Int], shown: Job) -> Bool {
  mark(pairs, shown, it => it.mark_typed(pairs))
}

// The pairs suited `shown`, so they're refused only if another tab has since logged a tone.
fn mark(pairs: [Int], shown: Job, by_rule: pure fn(edit Job) fails MarkRefused) -> Bool {
  change(shown, wording.entry(:respliced(pairs)), by_rule) catch _ {
    warn_of_other_tab()
    return false
  }
}

// Returns the reason if the write-off is refused.
pub fn write_off(typed_pairs: Str, typed_reason: Str, shown: Job) -> Text? {
  pairs = read_pairs(typed_pairs, shown.chart) catch error {
    return wording.typing_error(error, shown.chart)
  }

  reason = unicode.words(typed_reason).join(" ")
  words = wording.entry(:written_off(pairs, reason))
  is_saved = change(shown, words, it => it.write_off(pairs, reason)) catch error {
    return wording.write_off_error(error, shown.chart)
  }

  if is_saved {
    none
  } else {
    "Nothing was written off, since another tab has changed the cable."
  }
}

pub fn restore(pair: Int) {
  change(@job, wording.entry(:restored(pair)), it => it.restore(pair))
}

pub fn add_line(pair: Int, subscriber: Str) -> Bool {
  change(@job, "Added the line on pair {pair}", it => _ = it.add_line(pair, subscriber))
}

pub fn remove_line(pair: Int) {
  change(@job, "Removed the line on pair {pair}", it => it.remove_line(pair))
}

pub fn move_lines(moves: [Move], shown: Job) {
  change(shown, wording.moved(moves, shown), it => it.move_lines(moves)) catch error {
    toasts.show(wording.move_error(error), kind: :error, duration: 10s)
  }
}

pub fn clear_job(shown: Job) {
  change(shown, "Started a new cable", it => it = Job(it.chart), is_new_cable: true)
}

// Typing the name isn't a step for Undo, or each letter would be one.
pub fn rename(name: Str) { save(@job, it => it.name = name) }

// This and the other changes to the chart return the reason if they're refused. If there's a binder
// to ask for, this fails with BinderUnknown, and `put_log_under` takes the answer.
pub fn set_chart(proposed: Chart, words: Str) -> Text? {
  change(@job, words, it => it.set_chart(proposed)) catch ChartRefusal(refusal) {
    return wording.chart_refusal(refusal)
  }

  none
}

pub fn put_log_under(binder: Code, proposed: Chart, words: Str, shown: Job) -> Text? {
  answered = "{words}, with the log under the {wording.code_name(binder)} binder"
  change(shown, answered, it => it.set_chart_under(binder, proposed)) catch refusal {
    return wording.chart_refusal(refusal)
  }

  none
}

pub fn redefine_color(before: Color, after: Color) -> Text? {
  change(
    @job,
    wording.redefinition(before, after),
    it => it.redefine_color(before, after),
  ) catch error {
    return match error {
      ChartError(invalid) => wording.chart_error(invalid)
      NameInLog(logged) => wording.name_in_log(logged, before)
    }
  }

  none
}
