// Moves lines to spares, from the table of lines or from the repair list.
import widgets/dialog
import ../rules/job { Job, Move }
import ../rules/spares { good_spares, offered_moves }
import ../rules/wording { line_move, pair_name }
import ../session
import ./refusal { toast_refusal }

// The question stays as it was asked, so that another tab can't change the spare under a finger.
pub data MoveQuestion { shown: Job, from: Int }

pub var question: MoveQuestion? = none

pub action ask_to_move_all() {
  skip if running

  shown = copy session.job
  moves = offered_moves(shown)
  named = moves.map(move => line_move(shown.subscriber_on(move.from), move, shown.chart))
  if await dialog.confirm(
    "Move {moves.size.with_noun("line", "lines")}?",
    detail: named.join("\n\n"),
    accept: "Yes, move",
  ) {
    toast_refusal(session.move_lines(moves, shown).refusal())
  }
}

pub view MoveButton(pair: Int, subscriber: Str, has_spares: Bool) {
  <button
    class="small screen-only"
    aria-label="Move {subscriber} from pair {pair}"
    disabled={not has_spares}
    on.click={@question = MoveQuestion { shown: session.job, from: pair }}
  >
    "Move"
  </button>
}

pub view MoveDialog(question: MoveQuestion) {
  var chosen: Int? =
    offered_moves(question.shown).first_where(move => move.from == question.from)?.to

  fn move_line() {
    move = Move { from: question.from, to: @chosen else return }
    toast_refusal(session.move_lines([move], question.shown).refusal())
    close()
  }

  <dialog.Dialog aria-label="Move a line" on.close={close()}>
    <form on.submit={move_line()}>
      <h2>"Move {question.shown.subscriber_on(question.from)}"</h2>
      <p>"From {pair_name(question.from, question.shown.chart)}."</p>
      <label>
        "To the spare"
        <select value={edit @chosen}>
          if @chosen is none { <option value="">"Choose one"</option> }
          for spare in good_spares(question.shown) {
            <option value="{spare}">{pair_name(spare, question.shown.chart)}</option>
          }
        </select>
      </label>
      <footer>
        <button type="button" on.click={close()}>"Cancel"</button>
        <button class="primary" disabled={@chosen is none}>"Move line"</button>
      </footer>
    </form>
  </dialog.Dialog>
}

fn close() { @question = none }
