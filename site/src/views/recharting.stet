// Changes the cable's colors or its size. If one bundle is to become several, this first asks where
// the tested pairs were.
import widgets/dialog
import ../rules/chart { Chart, Code }
import ../rules/color { Color }
import ../rules/job { BinderChoice, Job }
import ../rules/wire { Side }
import ../rules/wording { chart_error, code_name, moves_upset }
import ../session
import ./insulation { Ribbon }

// A change to `chart`, which waits to be told the binder that the tested pairs were under.
pub data BinderQuestion { shown: Job, chart: Chart, words: Text, choices: List<BinderChoice> }

pub var question: BinderQuestion? = none

// This and `set_colors` return the reason if the change is refused. Undo calls it by `words`.
pub fn set_chart(tips: [Color], rings: [Color], pair_count: Int, words: Str) -> Text? {
  chart = Chart(tips, rings, pair_count) catch error { return chart_error(error) }
  session.set_chart(chart, words).refusal() catch unknown {
    @question = BinderQuestion { shown: session.job, chart, words, choices: unknown.choices }
    return none
  }
}

pub fn set_colors(side: Side, colors: [Color], words: Str) -> Text? {
  match side {
    :tip => set_chart(colors, session.chart.rings, session.chart.pair_count, words)
    :ring => set_chart(session.chart.tips, colors, session.chart.pair_count, words)
  }
}

pub view BinderDialog(question: BinderQuestion) {
  var chosen: Code? = none
  var refusal: Text? = none

  // A bundle that's too short couldn't be chosen even without the lines.
  live upset = question.choices
    .filter(choice => choice.has_room and not choice.upset.is_empty())
    .max_by(choice => choice.upset.size)?.upset

  fn answer(binder: Code) {
    @refusal =
      session.put_log_under(binder, question.chart, question.words, question.shown).refusal()
    if @refusal is none { close() }
  }

  <dialog.AlertDialog aria-label="Binder" on.close={close()}>
    <form on.submit={answer(@chosen else return)}>
      <h2>"Which binder were the tested pairs under?"</h2>
      <p>
        "The cable will have {question.choices.size} bundles. "
        "The whole tap log goes under the binder that you choose, and keeps its colors. "
        "Lines in service keep their numbers."
      </p>
      <div class="choices" role="radiogroup" aria-label="Binders">
        for choice in question.choices key choice.bundle.number {
          <Choice
            choice={choice}
            is_chosen={@chosen == choice.bundle.binder}
            on.choose={@chosen = choice.bundle.binder}
          />
        }
      </div>
      if @upset is some(upset) {
        <p class="muted">"A binder that renumbers a move can't be chosen. {moves_upset(upset)}"</p>
      }
      if @refusal is some(refusal) { <p class="alert danger" role="alert">{refusal}</p> }
      <footer>
        <button type="button" on.click={close()}>"Cancel"</button>
        <button class="primary" disabled={@chosen is none}>"Use this binder"</button>
      </footer>
    </form>
  </dialog.AlertDialog>
}

view Choice(choice: BinderChoice, is_chosen: Bool, on.choose) {
  BinderChoice { bundle, has_room, upset } = choice

  <label>
    <input
      type="radio"
      name="binder"
      aria-label={code_name(bundle.binder)}
      disabled={not (has_room and upset.is_empty())}
      checked={is_chosen}
      on.change={on.choose()}
    />
    <Ribbon code={bundle.binder}/>
    <span>
      <b>{code_name(bundle.binder)}</b>
      <small>
        "Bundle {bundle.number}"
        if not has_room {
          " is too short to hold them all"
        } else if not upset.is_empty() {
          " would renumber a move"
        }
      </small>
    </span>
  </label>
}

fn close() { @question = none }
