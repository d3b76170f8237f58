import ./diagnosis { diagnose }
import ./shorthand { job_of }
import ./tangle { Start, Stretch, tangled_job }

test "the list puts people's lines first, and keeps untested pairs out of the spares" {
  var job = job_of(12, "1-3 4t>4r 6 8t 8r>x 9t 12")
  job.name = "Creek Road"
  expect job.add_line(2, "School") and job.add_line(8, "Mill")
  expect Report.of(job, diagnose(job.chart, Survey.of(job.log))).text() == """
    Repair list: Creek Road
    5 of 12 pairs good, with 14 of 24 wires tested.

    REPAIRS
    1. Wire 8 ring silent (confirmed)
       Remake the joint of 8 ring (Green, Red stripe), and look for a break near the cut.
       Shown by 1 wire.
       Affects Mill (pair 8).
    2. Pair 4 reversed (suspected)
       Exchange the tip and ring of pair 4 (White–Brown) on one side of the splice.
       Shown by 1 wire; 1 more still untested.

    LINES OUT
    Mill, on pair 8, could move to spare pair 6.

    GOOD SPARES: pairs 1, 3, 6, 12
    NOT FULLY TESTED: pairs 4–5, 7, 9–11

    """
}

test "any mix of overlapping faults gives repairs that can be logged" (
  start: Start,
  stretches: List<Stretch>,
) {
  var job = tangled_job(start, stretches)
  for item in Report.of(job, diagnose(job.chart, Survey.of(job.log))).repairs {
    expect not item.finding.seen.is_empty() and job.record(:respliced(item.finding.pairs()))
  }

  expect pairs_with(:faulty, job, Survey.of(job.log)) == []
}
