// No series of changes to the colors or the size may pass a pair that wasn't tested.
import ./chart { Code }
import ./color { Color, standard_rings, standard_tips }
import ./job { BinderUnknown, Job, Move }
import ./shorthand { job_of, log_of }
import ./survey { Survey }

type Name = white | red | blue | orange | pink
type CableSize = Int where 1 <= it <= 80

type Change =
  | pass(pair: u8)
  | resize(CableSize)
  | swap(is_tip: Bool, at: u8)
  | add(is_tip: Bool, name: Name)
  | remove(is_tip: Bool, at: u8)
  | rename(is_tip: Bool, at: u8, name: Name)
  | standard

// A pair as the technicians know it. In a cable of one bundle, they see no binder.
data Seen { binder: Text?, colors: Text }

fn said(code: Code) -> Text { "{code.tip.name} {code.ring.name}".lower_ascii() }

fn seen(pair: Int, chart: Chart) -> Seen {
  marking = chart.marking_of(pair)
  Seen {
    binder: if chart.has_binders() { said(marking.binder) } else { none },
    colors: said(marking.pair),
  }
}

fn good_pairs(job: Job) -> Set<Seen> {
  survey = Survey.of(job.log)
  pairs = List.filled_by(job.chart.pair_count, i => i + 1)
  Set.of(pairs.filter(pair => survey.status(pair) == :good).map(pair => seen(pair, job.chart)))
}

// Returns none if the change doesn't give a valid chart.
fn proposal(change: Change, chart: Chart) -> Chart? {
  var rows = [chart.rings, chart.tips], size = chart.pair_count
  match change {
    :resize(pairs) => size = pairs
    :swap(is_tip, at) => {
      edit row = rows[Int(is_tip)]
      row.swap(0, at % row.size)
    }
    :add(is_tip, name) => rows[Int(is_tip)].push(Color { ..standard_tips[0], name: name.name })
    :remove(is_tip, at) => {
      edit row = rows[Int(is_tip)]
      _ = row.remove(at % row.size)
    }
    else => rows = [standard_rings, standard_tips]
  }

  Chart(rows[1], rows[0], size) catch _ { return none }
}

test "the good pairs are always just those that were toned, under the binder seen or given" (
  starts_large: Bool,
  first: u8,
  changes: List<(Change, u8)>,
) {
  var job = job_of(if starts_large { 50 } else { 25 }, ""), toned = List<Seen>()
  for (change, answer) in [(Change.pass(first), u8(0))] + changes {
    match change {
      :pass(number) => {
        pair = number % job.chart.pair_count + 1
        for entry in log_of("{pair}") { expect job.record(entry) }
        toned.push(seen(pair, job.chart))
      }
      :rename(is_tip, at, name) => {
        row = job.chart.colors(if is_tip { :tip } else { :ring })
        color = row[at % row.size]
        job.redefine_color(color, Color { ..color, name: name.name }) catch _ { continue }
      }
      else => {
        chart = proposal(change, job.chart) else continue
        job.set_chart(chart) catch error {
          BinderUnknown(unknown) = error else continue
          offered = unknown.choices.filter(choice => choice.has_room)
          binder = offered[answer % offered.size].bundle.binder
          job.set_chart_under(binder, chart)
          for edit pair in toned { pair.binder = said(binder) }
        }

        if not chart.has_binders() {
          for edit pair in toned { pair.binder = none }
        }
      }
    }

    expect good_pairs(job) == Set.of(toned)
  }
}

// Returns whether the chart is set. If the page would ask for a binder, it's given this one.
fn accepts(edit job: Job, chart: Chart, binder: Code) -> Bool {
  job.set_chart(chart) catch error {
    if error is not BinderUnknown(_) { return false }
    job.set_chart_under(binder, chart) catch _ { return false }
  }

  true
}

type Pair = Int where 1 <= it <= 25

test "a move stands in the way of just those changes that give either of its numbers other wires" (
  starts_large: Bool,
  from: Pair,
  to: Pair,
  changes: List<(Change, u8)>,
) {
  if from == to { return }
  var job = job_of(if starts_large { 50 } else { 25 }, "{to}")
  expect job.add_line(from, "Mill")
  job.move_lines([Move { from, to }])
  for (change, answer) in changes {
    chart = proposal(change, job.chart) else continue
    binder = chart.bundles()[answer % chart.bundles().size].binder
    keeps_wires = [from, to].all(pair => {
      was = seen(pair, job.chart)
      under =
        was.binder else said(if chart.has_binders() { binder } else { chart.bundles()[0].binder })
      chart.has_pair(pair)
        and said(chart.marking_of(pair).pair) == was.colors
        and said(chart.marking_of(pair).binder) == under
    })

    var unmoved = copy job
    unmoved.remove_line(to)
    expect accepts(edit job, chart, binder)
      == (accepts(edit unmoved, chart, binder) and keeps_wires)
  }
}
