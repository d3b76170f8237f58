import ./shorthand { findings_of, job_of, job_without }
import ./tangle { Drift, Start, pairs_in, tangled_job }

fn report_on(job: Job) -> Report { Report.of(job, findings_of(job)) }

test "the list puts people's lines first, and keeps untested pairs out of the spares" {
  var job = job_of(12, "1-3 4t>4r 6 8t 8r>x 9t 12")
  job.name = "Creek Road"
  expect job.add_line(2, "School") and job.add_line(8, "Mill")
  expect report_on(job).text() == """
    Repair list: Creek Road
    5 of 12 pairs good, with 14 of 24 wires tested.

    REPAIRS
    1. Wire 8 ring silent (confirmed)
       Remake the joint of 8 ring (Green, Red stripe), and look for a break near the cut.
       Shown by 1 wire.
       Affects Mill (pair 8).
    2. Pair 4 reversed (suspected)
       Exchange the tip and ring of pair 4 (White–Brown) on one side of the splice.
       Shown by 1 wire; 1 more still untested.

    LINES OUT
    Mill, on pair 8, could move to spare pair 6.

    GOOD SPARES: pairs 1, 3, 6, 12
    Good means that both wires arrived in place. It doesn't rule out a short or a ground.
    NOT FULLY TESTED: pairs 4–5, 7, 9–11

    """
}

test "any mix of overlapping faults gives repairs that can be logged" (
  start: Start,
  drifts: List<Drift>,
) {
  var job = tangled_job(start, drifts)
  for item in report_on(job).repairs {
    expect not item.finding.seen.is_empty() and job.record(:respliced(item.finding.pairs()))
  }

  expect pairs_with(:faulty, job, Survey.of(job.log)) == []
}

test "a line is told that there's no spare once the last has been offered" {
  var job = job_of(5, "1 2-3>x")
  expect job.add_line(3, "School") and job.add_line(2, "Mill")
  expect Report.of(job, []).outages.map(out => out.text) == [
    "Mill, on pair 2, could move to spare pair 1.",
    "School, on pair 3, has no good spare to move to.",
  ]
}

// Reads the pairs on a line such as "GOOD SPARES: pairs 1–3, 7".
fn pairs_under(heading: Str, text: Str) -> List<Int> {
  line = text.lines().first_where(it => it.starts_with(heading)) else panic("no such heading")
  var pairs = List<Int>()
  for word in line.replace(",", "").words() {
    (from, to) = word.cut_text("–")
    first = from.to_int() else continue
    for pair in first..=(to?.to_int() else first) { pairs.push(pair) }
  }

  pairs
}

test "the text has all that the list has" (start: Start, drifts: List<Drift>) {
  var job = tangled_job(start, drifts)
  for pair in [1, 7, 26] { expect job.add_line(pair, "Farm") }
  report = report_on(job)
  text = report.text()
  for i, item in report.repairs {
    expect text.contains("\n{i + 1}. {item.title} (") and text.contains(item.remedy)
  }

  expect text.lines().filter(line => line.starts_with("Farm")).join("\n")
    == report.outages.map(out => out.text).join("\n")
  expect pairs_under("GOOD SPARES", text) == report.spares
  expect pairs_under("NOT FULLY TESTED", text) == report.unfinished
}

fn titles(job: Job) -> List<Text> { report_on(job).repairs.map(item => item.title) }
fn written_off(job: Job) -> List<Text> { report_on(job).write_offs.map(row => row.text()) }

test "a written-off pair is left out of a stretch of silent pairs, until it's restored" {
  var job = job_without(12, "1-4 5-7>x 8-12", [6])
  expect titles(job) == ["Pair 5 silent", "Pair 7 silent"]
  job.write_off([5, 7], "Open")
  expect titles(job) == [] and written_off(job) == ["Pairs 5–7: Open"]
  job.restore(6)
  expect titles(job) == ["Pair 6 silent"] and written_off(job) == ["Pairs 5, 7: Open"]
}

test "any other repair stays until all of its pairs are written off" {
  expect titles(job_without(6, "3>4 4>3", [each(3, 4)])) == ["Pairs 3 and 4 swapped"]
  expect titles(job_without(6, "3>4 4>3", [3, 4])) == []
  expect titles(job_without(6, "3 5t>3t", [5])) == ["Tones crossed on 3 tip"]
  expect titles(job_without(6, "3t>x", [3])) == []
}

test "a finding that needs a written-off pair's untested wires stays suspected" {
  expect report_on(job_without(6, "3>4", [4])).text().contains("3 and 4 swapped (suspected)")
}

test "each reason has one row, in order of its lowest pair" {
  var job = job_without(9, "", [4, 9])
  job.write_off([3], "Short")
  job.write_off([5], "Open")
  job.write_off([1, 7], "Wet")
  job.restore(1)
  expect written_off(job) == ["Pair 3: Short", "Pairs 4–5, 9: Open", "Pair 7: Wet"]
}

// Returns the repairs that aren't silent stretches, and the pairs in those that are.
fn apart(job: Job) -> (List<Repair>, List<Int>) {
  repairs = report_on(job).repairs
  stretches = repairs.filter(item => item.finding.pattern is :dead(_, _))
  (
    repairs.filter(item => not stretches.has(item)),
    stretches.flat_map(item => item.finding.pairs()).sorted(),
  )
}

test "write-offs take repairs away and shorten silent stretches, and change nothing else" (
  start: Start,
  drifts: List<Drift>,
  ranges: List<(u8, u8)>,
) {
  var job = tangled_job(start, drifts)
  (others, silent) = apart(job)
  gone = pairs_in(ranges, job)
  job.write_off(gone, "Open")
  expect apart(job)
    == (
      others.filter(item => item.finding.pairs().any(pair => not gone.has(pair))),
      silent.filter(pair => not gone.has(pair)),
    )

  for pair in gone { job.restore(pair) }
  expect report_on(job) == report_on(tangled_job(start, drifts))
}

test "moved lines are listed by their first pairs, between the lines out and the write-offs" {
  var job = job_without(30, "1-3 26", [9])
  for (pair, name) in [(9, "Mill"), (4, "School")] { expect job.add_line(pair, name) }
  job.move_lines([Move { from: 9, to: 3 }, Move { from: 4, to: 26 }])
  expect job.add_line(9, "Farm")
  job.move_lines([Move { from: 9, to: 2 }])
  expect job.add_line(9, "Dairy")
  expect report_on(job).text().contains("""
    LINES OUT
    Dairy, on pair 9, could move to spare pair 1.

    LINES MOVED
    School: from pair 4 (White–Brown, bundle 1) to pair 26 (White–Blue, bundle 2)
    Farm: from pair 9 (Red–Brown, bundle 1) to pair 2 (White–Orange, bundle 1)
    Mill: from pair 9 (Red–Brown, bundle 1) to pair 3 (White–Green, bundle 1)

    WRITTEN OFF
    Pair 9: Open

    GOOD SPARES: pair 1
    """)
}
