// The pairs that are in service, and who is on each.
import fields
import icons { Icon }
import extra/data_table
import ../rules/spares { good_spares }
import ../rules/survey { Status }
import ../session
import ./moving { MoveButton }

data LineRow { subscriber: Text, pair: Int, status: Status, has_spares: Bool }
pub LineRow is fields.Fields

const columns = [
  data_table.column("subscriber", "Serves", cell_class: "wrap"),
  data_table.column("status", "Status"),
  data_table.column("pair", "Pair"),
  data_table.actions_column("Move or remove", width: 140),
]

pub view Lines() {
  live has_spares = not good_spares(session.job).is_empty()
  live rows = session.job.lines.map((pair, subscriber) => LineRow {
    subscriber,
    pair,
    status: session.survey.status(pair),
    has_spares: @has_spares,
  })

  live table =
    data_table.table(@rows, row => "{row.pair}", columns, default_sort: "pair", is_paged: false)

  <section class="panel sheet">
    <hgroup>
      <h2>"Lines in service"</h2>
      <p>"These pairs are called out early, and are never listed as spares."</p>
    </hgroup>
    <LineForm/>
    <data_table.Table
      table={@table}
      label="Lines"
      cell={LineCell}
      empty="No lines yet, so every good pair counts as a spare."
      style.max-height="70vh"
    />
    if not @has_spares and not @rows.is_empty() {
      <p class="muted">"No line can be moved until there's a good spare."</p>
    }
  </section>
}

view LineCell(row: LineRow, field: Text) {
  match field {
    "subscriber" => "{row.subscriber}"
    "pair" => "{row.pair}"
    "status" => <span
      class="badge"
      class.success={row.status == :good}
      class.danger={row.status == :faulty}
    >
      {row.status.label}
    </span>
    else => <div class="row">
      <MoveButton pair={row.pair} subscriber={row.subscriber} has_spares={row.has_spares}/>
      <button
        class="icon ghost"
        aria-label="Remove the line on pair {row.pair}"
        on.click={session.remove_line(row.pair)}
      >
        <Icon name={icons.trash_2}/>
      </button>
    </div>
  }
}

view LineForm() {
  var typed_pair = ""
  var subscriber = ""
  var refusal: Text? = none

  // Returns the reason if the line is refused.
  fn add_line() -> Text? {
    match session.add_line(@typed_pair, @subscriber) {
      :refused(reason) => reason
      :stale => "That line wasn't added."
      :saved => {
        (@typed_pair, @subscriber) = ("", "")
        Window.focus("line-pair")
        none
      }
    }
  }

  <form class="inline-form" on.submit={@refusal = add_line()}>
    <label>
      "Pair number" <input id="line-pair" inputmode="numeric" value={edit @typed_pair}/>
    </label>
    <label>"Who it serves" <input value={edit @subscriber}/></label>
    <button class="primary" disabled={@typed_pair.is_blank() or @subscriber.is_blank()}>
      "Add line"
    </button>
    if @refusal is some(refusal) { <p class="alert danger" role="alert">{refusal}</p> }
  </form>
}
