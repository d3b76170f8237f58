// The good pairs that nobody is using, and the lines that could be moved onto them.
import ./job { Job }
import ./survey { Status, Survey, has_passed }

// A line whose pair is faulty. `spare` is none once the spares have run out.
pub data Transfer { key pair: Int, spare: Int? }

pub fn pairs_with(status: Status, job: Job, survey: Survey) -> List<Int> {
  claim every pair: Int {
    result.has(pair) == (job.chart.has_pair(pair) and survey.status(pair) == status)
  }

  var pairs = List<Int>()
  for pair in 1..=job.chart.pair_count {
    if survey.status(pair) == status { pairs.push(pair) }
  }

  pairs
}

pub fn good_spares(job: Job) -> List<Int> {
  claim every pair: Int {
    result.has(pair)
      == (job.chart.has_pair(pair) and has_passed(job.log, pair) and not job.lines.has(pair))
  }

  pairs_with(:good, job, Survey.of(job.log)).filter(pair => not job.lines.has(pair))
}

// Offers each line that's out the nearest spare that's left, from its own bundle if there is one.
pub fn transfers(job: Job) -> List<Transfer> {
  claim every transfer in result {
    if transfer.spare is some(spare) { has_passed(job.log, spare) and not job.lines.has(spare) }
  }

  claim every later in 0..result.size {
    every earlier in 0..later {
      result[later].spare is none or result[later].spare != result[earlier].spare
    }
  }

  spares = good_spares(job)
  var offered = List<Transfer>()
  for pair in pairs_with(:faulty, job, Survey.of(job.log)) {
    if not job.lines.has(pair) { continue }
    bundle = job.chart.bundle_of(pair)
    left = spares.filter(spare => offered.all(transfer => transfer.spare != spare))
    offered.push(Transfer {
      pair,
      spare: left.min_by(spare => (not bundle.has_pair(spare), (spare - pair).abs())),
    })
  }

  offered
}
