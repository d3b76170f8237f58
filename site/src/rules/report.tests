import ./diagnosis { diagnose }
import ./shorthand { job_of }
import ./tangle { Start, Stretch, tangled_job }

test "the list puts people's lines first, and keeps untested pairs out of the spares" {
  var job = job_of(12, "1-3 4t>4r 6 8t 8r>x 9t 12")
  job.name = "Creek Road"
  expect job.add_line(2, "School") and job.add_line(8, "Mill")
  expect Report.of(job, diagnose(job.chart, Survey.of(job.log))).text() == """
    Repair list: Creek Road
    5 of 12 pairs good, with 14 of 24 wires tested.

    REPAIRS
    1. Wire 8 ring silent (confirmed)
       Remake the joint of 8 ring (Green, Red stripe), and look for a break near the cut.
       Shown by 1 wire.
       Affects Mill (pair 8).
    2. Pair 4 reversed (suspected)
       Exchange the tip and ring of pair 4 (White–Brown) on one side of the splice.
       Shown by 1 wire; 1 more still untested.

    LINES OUT
    Mill, on pair 8, could move to spare pair 6.

    GOOD SPARES: pairs 1, 3, 6, 12
    Good means that both wires arrived in place. It doesn't rule out a short or a ground.
    NOT FULLY TESTED: pairs 4–5, 7, 9–11

    """
}

test "any mix of overlapping faults gives repairs that can be logged" (
  start: Start,
  stretches: List<Stretch>,
) {
  var job = tangled_job(start, stretches)
  for item in Report.of(job, diagnose(job.chart, Survey.of(job.log))).repairs {
    expect not item.finding.seen.is_empty() and job.record(:respliced(item.finding.pairs()))
  }

  expect pairs_with(:faulty, job, Survey.of(job.log)) == []
}

test "a line is told that there's no spare once the last has been offered" {
  var job = job_of(5, "1 2-3>x")
  expect job.add_line(3, "School") and job.add_line(2, "Mill")
  expect Report.of(job, []).outages == [
    "Mill, on pair 2, could move to spare pair 1.",
    "School, on pair 3, has no good spare to move to.",
  ]
}

// Reads the pairs on a line such as "GOOD SPARES: pairs 1–3, 7".
fn pairs_under(heading: Str, text: Str) -> List<Int> {
  line = text.lines().first_where(it => it.starts_with(heading)) else panic("no such heading")
  var pairs = List<Int>()
  for word in line.replace(",", "").words() {
    (from, to) = word.cut_text("–")
    first = from.to_int() else continue
    for pair in first..=(to?.to_int() else first) { pairs.push(pair) }
  }

  pairs
}

test "the text has all that the list has" (start: Start, stretches: List<Stretch>) {
  var job = tangled_job(start, stretches)
  for pair in [1, 7, 26] { expect job.add_line(pair, "Farm") }
  report = Report.of(job, diagnose(job.chart, Survey.of(job.log)))
  text = report.text()
  for i, item in report.repairs {
    expect text.contains("\n{i + 1}. {item.title} (") and text.contains(item.remedy)
  }

  expect text.lines().filter(line => line.starts_with("Farm")).join("\n")
    == report.outages.join("\n")
  expect pairs_under("GOOD SPARES", text) == report.spares
  expect pairs_under("NOT FULLY TESTED", text) == report.unfinished
}
