// The pairs that have been given up on, and the ways to write off more.
import fields
import extra/data_table
import widgets/dialog
import ../rules/finding { Finding }
import ../rules/job { Job }
import ../rules/spares { pairs_with }
import ../rules/wording
import ../session

data WriteOffRow { reason: Text, pair: Int }
pub WriteOffRow is fields.Fields

const columns = [
  data_table.column("reason", "Why", cell_class: "wrap"),
  data_table.column("pair", "Pair"),
  data_table.actions_column("Restore", width: 110),
]

pub view WriteOffs() {
  live rows = pairs_with(:written_off, session.job, session.survey)
    .filter_map(pair => some(WriteOffRow { reason: try session.survey.reason(pair), pair }))

  live table =
    data_table.table(@rows, row => "{row.pair}", columns, default_sort: "pair", is_paged: false)

  <section class="panel sheet write-offs">
    <hgroup>
      <h2>"Written-off pairs"</h2>
      <p>
        "These pairs aren't offered as spares, and need no repair. "
        "They're called out only if their tone arrived on a pair that's since been respliced."
      </p>
    </hgroup>
    <WriteOffForm/>
    <data_table.Table
      table={@table}
      label="Write-offs"
      cell={WriteOffCell}
      empty="No pair is written off."
      style.max-height="70vh"
    />
  </section>
}

view WriteOffCell(row: WriteOffRow, field: Text) {
  match field {
    "reason" => "{row.reason}"
    "pair" => "{row.pair}"
    else => <button
      class="small"
      aria-label="Restore pair {row.pair}"
      on.click={session.restore(row.pair)}
    >
      "Restore"
    </button>
  }
}

// Returns the reason if nothing is written off.
fn submit(pairs: Str, reason: Str, shown: Job) -> Text? {
  match session.write_off(pairs, reason, shown) {
    :refused(why) => why
    :stale => "Nothing was written off, since another tab has changed the cable."
    :saved => none
  }
}

view WriteOffForm() {
  var pairs = ""
  var reason = ""
  var refusal: Text? = none

  fn write_off() {
    @refusal = submit(@pairs, @reason, copy session.job)
    if @refusal is none { (@pairs, @reason) = ("", "") }
  }

  <form class="inline-form" on.submit={write_off()}>
    <Fields pairs={edit @pairs} reason={edit @reason}/>
    <button>"Write off"</button>
    if @refusal is some(refusal) { <p class="alert danger" role="alert">{refusal}</p> }
  </form>
}

// Offers those of a repair's pairs that aren't written off yet.
pub view WriteOffDialog(finding: Finding, on.close) {
  // The numbers stand for the colors that they had when the dialog opened.
  var shown = copy session.job
  var pairs =
    wording.ranges(finding.pairs().filter(pair => not session.survey.is_written_off(pair)))
  var reason = ""
  var refusal: Text? = none

  fn write_off() {
    @refusal = submit(@pairs, @reason, @shown)
    if @refusal is none { on.close() }
  }

  <dialog.Dialog aria-label="Write-off" on.close={on.close()}>
    <form on.submit={write_off()}>
      <h2>"Write off: {wording.title(finding.pattern)}"</h2>
      <Fields pairs={edit @pairs} reason={edit @reason} starts_at_reason={true}/>
      if @refusal is some(refusal) { <p class="alert danger" role="alert">{refusal}</p> }
      <footer>
        <button type="button" on.click={on.close()}>"Cancel"</button>
        <button class="primary">"Write off"</button>
      </footer>
    </form>
  </dialog.Dialog>
}

// A phone's number pad has no comma or dash, so the pairs are typed as text.
view Fields(edit pairs: Text, edit reason: Text, starts_at_reason: Bool = false) {
  <label>"Pairs to write off" <input placeholder="3, 21-25" value={edit @pairs}/></label>
  <label>"Reason" <input autofocus={starts_at_reason} value={edit @reason}/></label>
}
