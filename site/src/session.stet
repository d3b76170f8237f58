// The job that's open, what follows from it, and its saving and Undo.
import storage
import unicode
import extra/undo
import widgets/toasts
import ./bench
import ./rules/chart { Chart, ChartError, Code }
import ./rules/color { Color }
import ./rules/diagnosis { diagnose }
import ./rules/job { ChartRefusal, Job, MarkRefused, Move, NameInLog, change_unless_stale }
import ./rules/practice { Practice, new_job }
import ./rules/survey { Survey }
import ./rules/typed_pairs { read_pairs }
import ./rules/wire { Outcome, Wire }
import ./rules/wording

part session/edits

// What became of an edit. It's stale if another tab got there first, and a toast has then said so.
pub type EditResult = saved | stale | refused(reason: Text)

pub fn EditResult.refusal(self) -> Text? {
  if self is :refused(reason) { reason } else { none }
}

fn first_job() -> Job { Job(Chart.standard(50)) }

// This area keeps the latest taps even if a phone kills its browser.
live saved = storage.slot("job", first_job(), area: :unsent, on.outside_change: start_afresh())

// While there's a practice cable, it stands in for the saved one, in this tab alone.
live drill = storage.slot<Practice?>("practice", none, area: :session)

// The job as it was before one change, the words for that change, and whether it started a new
// cable.
type Step { before: Job, words: Text, is_new_cable: Bool = false }

var history = undo.History<Step>.new(max_steps: 200)

// What the latest Undo said, until there's another change.
pub var undone: Text? = none

pub live is_unreadable = @saved.is_unreadable
pub live is_practice = @drill.value is not none
pub live practice_seed = @drill.value?.seed
pub live job = @drill.value?.job else @saved.value
pub live chart = @job.chart
pub live survey = Survey.of(@job.log)
pub live findings = diagnose(@chart, @survey)
pub live can_undo = @history.can_undo()

pub fn start_practice() {
  seed = u32(Random.below(1_000_000))
  @drill.set(Practice { seed, job: new_job(seed) })
  start_afresh()
}

pub fn end_practice() {
  @drill.set(none)
  start_afresh()
}

// Returns false, and says why, if another tab has left `shown` stale.
fn save<E>(take shown: Job, make_change: pure fn(edit Job) fails E) -> ignorable Bool fails E {
  is_saved = if @is_practice {
    @drill.change(it => {
      if edit it is some(made_up) {
        change_unless_stale(edit made_up.job, shown, make_change)
      } else {
        false
      }
    })
  } else {
    @saved.change(it => change_unless_stale(edit it, shown, make_change))
  }

  if not is_saved { warn_of_other_tab() }
  is_saved
}

fn warn_of_other_tab() {
  toasts.show("That wasn't saved, since another tab has changed the cable.", kind: :error)
}

fn start_afresh() {
  @history.clear()
  @undone = none
  bench.choose(none)
}

// Makes a change as one step that can be undone. Undo says what it was with `words`.
fn change<E>(
  take shown: Job,
  words: Str,
  make_change: pure fn(edit Job) fails E,
  is_new_cable: Bool = false,
) -> ignorable EditResult fails E {
  // Another tab may have saved a moment ago, and Undo mustn't go back past that.
  @saved.read_again()
  before = copy @job
  if not save(shown, make_change) { return :stale }
  if @job != before {
    @history.record(Step { before, words, is_new_cable })
    @undone = none
    bench.choose(none)
  }

  :saved
}

// Undoing a tap calls its wire out again.
pub fn undo_change() {
  @saved.read_again()
  var step = Step { before: @job, words: "" }
  if not @history.undo(edit step) { return }
  var earlier = copy step.before
  bench.choose(if @job.log.get(earlier.log.size) is some(:tone(sent, _)) { sent } else { none })

  // Typing the name isn't one of the steps, so the same cable keeps its latest name.
  if not step.is_new_cable { earlier.name = @job.name }
  if not save(@job, it => it = copy earlier) { return }

  // On a phone a toast would cover the pad, so the test screen shows this in its place.
  message = "Undone: {step.words}"
  toasts.show(message)
  @undone = message
  Window.scroll_into_view("undone")
}
