// Asks where the tested pairs were, when a cable of one bundle is about to become several.
import widgets/dialog
import ../rules/chart { Code }
import ../rules/job { BinderChoice }
import ../rules/wording { code_name, moves_upset }
import ../session { BinderQuestion }
import ./insulation { Ribbon }

pub view BinderDialog(question: BinderQuestion) {
  var chosen: Code? = none
  var refusal: Text? = none

  // A bundle that's too short couldn't be chosen even without the lines.
  live upset = question.choices
    .filter(choice => choice.has_room and not choice.upset.is_empty())
    .max_by(choice => choice.upset.size)?.upset

  <dialog.AlertDialog aria-label="Binder" on.close={session.cancel_binder_question()}>
    <form on.submit={@refusal = session.put_log_under(@chosen else return)}>
      <h2>"Which binder were the tested pairs under?"</h2>
      <p>
        "The cable will have {question.choices.size} bundles. "
        "The whole tap log goes under the binder that you choose, and keeps its colors. "
        "Lines in service keep their numbers."
      </p>
      <div class="choices" role="radiogroup" aria-label="Binders">
        for choice in question.choices key choice.bundle.number {
          <Choice
            choice={choice}
            is_chosen={@chosen == choice.bundle.binder}
            on.choose={@chosen = choice.bundle.binder}
          />
        }
      </div>
      if @upset is some(upset) {
        <p class="muted">"A binder that renumbers a move can't be chosen. {moves_upset(upset)}"</p>
      }
      if @refusal is some(refusal) { <p class="alert danger" role="alert">{refusal}</p> }
      <footer>
        <button type="button" on.click={session.cancel_binder_question()}>"Cancel"</button>
        <button class="primary" disabled={@chosen is none}>"Use this binder"</button>
      </footer>
    </form>
  </dialog.AlertDialog>
}

view Choice(choice: BinderChoice, is_chosen: Bool, on.choose) {
  BinderChoice { bundle, has_room, upset } = choice

  <label>
    <input
      type="radio"
      name="binder"
      aria-label={code_name(bundle.binder)}
      disabled={not (has_room and upset.is_empty())}
      checked={is_chosen}
      on.change={on.choose()}
    />
    <Ribbon code={bundle.binder}/>
    <span>
      <b>{code_name(bundle.binder)}</b>
      <small>
        "Bundle {bundle.number}"
        if not has_room {
          " is too short to hold them all"
        } else if not upset.is_empty() {
          " would renumber a move"
        }
      </small>
    </span>
  </label>
}
