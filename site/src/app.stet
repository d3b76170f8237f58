import icons { Icon }
import site
import widgets/dialog
import widgets/shortcuts { Command }
import widgets/tabs
import widgets/toasts
import ./bench
import ./double_taps
import ./rules/job { Job }
import ./session
import ./views/cable { Cable }
import ./views/chart_editor { ChartEditor }
import ./views/help { Steps }
import ./views/lookup { Lookup }
import ./views/moving { MoveDialog }
import ./views/pad
import ./views/probe
import ./views/recharting { BinderDialog }
import ./views/repairs { Repairs }
import ./views/tap_log { TapLog }
import ./views/testing { Testing }
import ./views/undo_button { UndoButton }

// A cut cable is seldom near a signal, so the page opens without one after its first visit.
const config = site.Config { offline: site.Offline { files: ["icon.svg"] } }

// Only a tap adds a tone: on the pad, by its keys, or by "Tap for me" on the practice cable.
claim never uses Job.record except [
  Job.record_tone,
  Job.mark_repair,
  Job.mark_typed,
  Job.write_off,
  Job.restore,
]

claim never uses Job.record_tone except [session.record_tone]
claim never uses session.record_tone except [bench.record]
claim never uses bench.record except [pad.Pad, press, probe.Probe]

// Job's claims say that no other method changes the log.
claim never uses Job.mark_repair except [session.mark_repair]
claim never uses Job.mark_typed except [session.mark_typed]
claim never uses Job.write_off except [session.write_off]
claim never uses Job.restore except [session.restore]
claim never uses Job.set_chart except [session.set_chart]

// Only the technicians' answer puts the log under a binder.
claim never uses Job.set_chart_under except [Job.set_chart, session.put_log_under]
claim never uses session.put_log_under except [BinderDialog]

// Nothing goes around those methods, to replace the job or to save another.
claim never uses Job.new except [session.first_job, session.clear_job, session.start_practice]
claim never uses session.save except [session.change, session.undo_change, session.rename]
claim never uses Storage.set except [session.save, session.start_practice, session.end_practice]

// An entry is logged, or a line moved, only on a job that has passed the check for another tab's
// changes, and so only on the chart that was shown.
claim before Job.record_tone(job, _, _) { was_checked(job) }
claim before Job.mark_repair(job, _) { was_checked(job) }
claim before Job.mark_typed(job, _) { was_checked(job) }
claim before Job.write_off(job, _, _) { was_checked(job) }
claim before Job.restore(job, _) { was_checked(job) }
claim before Job.move_lines(job, _) { was_checked(job) }

spec fn was_checked(job: Job) -> Bool {
  any Job.continues(checked, shown) returned true {
    identical(checked, job) and job.chart == shown.chart
  }
}

// Pairs are marked as respliced, and the job is cleared, only after a yes.
claim before session.mark_repair(_, _) { dialog.confirm returned true }
claim before session.mark_typed(_, _) { dialog.confirm returned true }
claim before session.clear_job(_) { dialog.confirm returned true }

table Screen | label: Str {
  testing    | "Test"
  repairs    | "Repairs"
  cable      | "Cable"
  colors     | "Colors"
  log        | "Log"
}

type Shortcut = same_colors | silent | undo | help

const commands: List<Command<Shortcut>> = [
  Command { id: :same_colors, label: "Same colors", keys: "g" },
  Command { id: :silent, label: "Silent", keys: "s" },
  Command { id: :undo, label: "Undo", keys: "mod+z" },
  Command { id: :help, label: "Help", keys: "?" },
]

var screen = Screen.testing
var shows_help = false
var listener = shortcuts.Listener()

fn press(key: KeyEvent) {
  made_at = double_taps.time_of(key)

  // A key that's held down, even Enter on a button, mustn't pass one wire after another.
  if key.repeat {
    if key.key == "Enter" { key.prevent_default() }
    return
  }

  match @listener.press(key, commands) else return {
    :same_colors => if @screen == :testing { bench.record_same_colors(made_at) }
    :silent => if @screen == :testing { bench.record(:silent, made_at) }
    :undo => session.undo_change()
    :help => @shows_help = true
  }
}

fn start_practice() {
  session.start_practice()
  @screen = :testing
}

view Page() {
  <div class="app" on.keydown={press(event)}>
    <Masthead/>
    <main>
      if session.is_unreadable {
        <p class="alert warning" role="alert">
          "The cable that was saved here couldn't be read, so this is a new one."
        </p>
      }
      <tabs.Panel id="screens">
        match @screen {
          :testing => <Testing on.show_repairs={@screen = :repairs}/>
          :repairs => <Repairs/>
          :cable => <Cable/>
          :colors => {
            <Lookup/>
            if not session.is_practice { <ChartEditor/> }
          }
          :log => <TapLog/>
        }
      </tabs.Panel>
    </main>
    if @shows_help { <Help/> }
    if recharting.question is some(question) { <BinderDialog question={question}/> }
    if moving.question is some(question) { <MoveDialog question={question}/> }
    <dialog.ConfirmDialog/>
    <toasts.ToastList/>
  </div>
}

view Masthead() {
  <header class="masthead dark screen-only">
    <h1><Icon name={icons.cable}/>"Cable Pair Callout"</h1>
    <tabs.Tabs
      id="screens"
      class="screens"
      aria-label="Screens"
      items={Screen.all}
      selected={@screen}
      on.select={@screen = value}
    >
      view label(item) {
        {item.label}
        if item == :repairs and not session.findings.is_empty() {
          <span class="count" aria-hidden="true">"{session.findings.size}"</span>
        }
      }
    </tabs.Tabs>
    <div class="tools">
      // The test screen has its own, next to the pad.
      if @screen != :testing { <UndoButton/> }
      if session.is_practice {
        <button class="practicing" on.click={session.end_practice()}>"End practice"</button>
      } else {
        <button on.click={start_practice()}>"Practice"</button>
      }
      <button class="icon ghost" aria-label="Help" on.click={@shows_help = true}>
        <Icon name={icons.circle_question_mark}/>
      </button>
    </div>
  </header>
}

view Help() {
  <dialog.Dialog aria-label="How it works" on.close={@shows_help = false}>
    <div class="stack">
      <h2>"How it works"</h2>
      <p>
        "A pair is two wires, its tip and its ring. It's good once both have arrived in their own places."
      </p>
      <Steps/>
      <shortcuts.Sheet commands={commands}/>
      <button on.click={@shows_help = false}>"Close"</button>
    </div>
  </dialog.Dialog>
}
