// Every tap in order, including those that a later one has replaced.
import fields
import extra/data_table { DataTable }
import ../rules/survey { Entry }
import ../rules/wire { Wire }
import ../rules/wording { pair_list, wire_colors }
import ../session

data LogRow { number: Int, sent: Text, outcome: Text, arrival: Text = "" }
pub LogRow is fields.Fields

const columns = [
  data_table.column("sent", "Wire"),
  data_table.column("outcome", "Outcome", filter: true),
  data_table.column("arrival", "Arrived on"),
  data_table.column("number", "Tap", searchable: false),
]

fn row_of(number: Int, entry: Entry) -> LogRow {
  match entry {
    :tone(sent, :heard(onto)) if onto == sent => LogRow {
      number,
      sent: described(sent),
      outcome: "In place",
    }
    :tone(sent, :heard(onto)) => LogRow {
      number,
      sent: described(sent),
      outcome: "Astray",
      arrival: described(onto),
    }
    :tone(sent, :silent) => LogRow { number, sent: described(sent), outcome: "Silent" }
    :respliced(pairs) => LogRow { number, sent: pair_list(pairs), outcome: "Respliced" }
    :written_off(_, _) => LogRow { number, sent: wording.entry(entry), outcome: "Written off" }
    :restored(_) => LogRow { number, sent: wording.entry(entry), outcome: "Restored" }
  }
}

fn described(wire: Wire) -> Text { "{wire.label()} ({wire_colors(wire, session.chart)})" }

pub view TapLog() {
  live rows = List.filled_by(session.job.log.size, i => row_of(i + 1, session.job.log[i]))
  live table = data_table.table(@rows, row => "{row.number}", columns, default_sort: "-number")

  <section class="panel sheet">
    <hgroup>
      <h2>"Tap log"</h2><p>"If a wire was tested more than once, its latest tone counts."</p>
    </hgroup>
    <DataTable table={@table} label="Taps" empty="Nothing is logged yet."/>
  </section>
}
