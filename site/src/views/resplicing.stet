// Marks pairs as respliced, from a repair or as they're typed.
import widgets/dialog
import ../rules/finding { Finding }
import ../rules/job { Job, Resplice }
import ../rules/typed_pairs { read_pairs }
import ../rules/wording { pair_list, title }
import ../session

pub action ask_if_respliced(marked: Finding) {
  skip if running

  Resplice { pairs, findings } = Resplice.of(marked, session.findings, session.survey)
  others = findings.filter(finding => finding != marked).map(finding => title(finding.pattern))
  preface = if others.is_empty() {
    ""
  } else {
    "Repairs that share a pair are marked together, so this also covers: {others.join("; ")}. "
  }

  shown = copy session.job
  if await confirm_resplice(pairs, shown, preface: preface) { session.mark_repair(pairs, shown) }
}

pub view RespliceForm() {
  var typed = ""
  var refusal: Text? = none

  action mark() {
    skip if running

    pairs = read_pairs(@typed, session.chart) catch error {
      @refusal = wording.typing_error(error, session.chart)
      return
    }

    cleared = session.job.cleared_by(pairs)
    if not cleared.is_empty() {
      @refusal = wording.would_clear(cleared)
      return
    }

    @refusal = none
    shown = copy session.job
    is_confirmed = await confirm_resplice(pairs, shown)
    if is_confirmed and session.mark_typed(pairs, shown) == :saved { @typed = "" }
  }

  <form class="inline-form screen-only" on.submit={mark()}>
    <label>"Pairs you respliced" <input placeholder="3, 21-25" value={edit @typed}/></label>
    <button>"Mark these respliced"</button>
    if @refusal is some(refusal) { <p class="alert danger" role="alert">{refusal}</p> }
  </form>
}

// Says what marking these pairs would do, and returns whether the answer is yes.
fn confirm_resplice(pairs: List<Int>, shown: Job, preface: Text = "") -> Bool {
  var detail =
    "{preface}The earlier tones on those wires stop counting, and each has to be tested again."
  written_off = pairs.filter(pair => session.survey.is_written_off(pair))
  if not written_off.is_empty() {
    detail += " This doesn't restore {pair_list(written_off)}, which won't be called out."
  }

  after = shown.survey_after(pairs)
  still_faulty = pairs.filter(pair => after.status(pair) == :faulty)
  if not still_faulty.is_empty() {
    detail += " Tones from other pairs still count, and leave {pair_list(still_faulty)} faulty."
  }

  await dialog.confirm(
    "Have you respliced {pair_list(pairs)}?",
    detail: detail,
    accept: "Yes, respliced",
  )
}
