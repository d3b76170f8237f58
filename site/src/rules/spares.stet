// The good pairs that nobody is using, and the lines that could be moved onto them.
import ./job { Job, Move, are_possible }
import ./order { is_rising }
import ./survey { Status, Survey, has_failed, has_passed, stands_written_off }

// A line whose pair is faulty or written off. `spare` is none once the spares have run out.
pub data Transfer { key pair: Int, spare: Int? }

pub spec fn is_spare(job: Job, pair: Int) -> Bool {
  job.chart.has_pair(pair)
    and has_passed(job.log, pair)
    and not stands_written_off(job.log, pair)
    and not job.lines.has(pair)
}

pub spec fn is_out(job: Job, pair: Int) -> Bool {
  job.lines.has(pair) and (has_failed(job.log, pair) or stands_written_off(job.log, pair))
}

pub fn pairs_with(status: Status, job: Job, survey: Survey) -> List<Int> {
  claim every pair: Int {
    result.has(pair) == (job.chart.has_pair(pair) and survey.status(pair) == status)
  }

  claim is_rising(result)

  var pairs = List<Int>()
  for pair in 1..=job.chart.pair_count {
    if survey.status(pair) == status { pairs.push(pair) }
  }

  pairs
}

pub fn good_spares(job: Job) -> List<Int> {
  claim every pair: Int { result.has(pair) == is_spare(job, pair) }
  claim is_rising(result)

  pairs_with(:good, job, Survey.of(job.log)).filter(pair => not job.lines.has(pair))
}

fn lines_out(job: Job) -> List<Int> {
  claim every pair: Int { result.has(pair) == is_out(job, pair) }
  claim is_rising(result)

  survey = Survey.of(job.log)
  prove every pair: Int {
    is_out(job, pair) == (job.lines.has(pair) and survey.status(pair) is :faulty | :written_off)
  }

  var pairs = List<Int>()
  for pair in 1..=job.chart.pair_count {
    invariant every done: Int { pairs.has(done) == (done < pair and is_out(job, done)) }
    invariant is_rising(pairs)

    if job.lines.has(pair) and survey.status(pair) is :faulty | :written_off { pairs.push(pair) }
  }

  pairs
}

// Offers each line that's out the nearest spare that's left, from its own bundle if there is one.
pub fn transfers(job: Job) -> List<Transfer> {
  // Each line that's out is listed once, and no other is.
  claim every pair: Int {
    is_out(job, pair) == (any transfer in result { transfer.pair == pair })
  }

  claim is_rising(result.map(transfer => transfer.pair))

  // A line goes without only if every spare has been offered to another.
  claim every transfer in result {
    match transfer.spare {
      some(spare) => is_spare(job, spare)
      none => every spare: Int {
        if is_spare(job, spare) {
          any other in result { other.spare == spare }
        }
      }
    }
  }

  claim every later in 0..result.size {
    every earlier in 0..later {
      result[later].spare is none or result[later].spare != result[earlier].spare
    }
  }

  spares = good_spares(job)
  var offered = List<Transfer>()
  out = lines_out(job)
  for at, pair in out {
    invariant offered.map(transfer => transfer.pair) == out[..at]

    bundle = job.chart.bundle_of(pair)
    left = spares.filter(spare => offered.all(transfer => transfer.spare != spare))
    offered.push(Transfer {
      pair,
      spare: left.min_by(spare => (not bundle.has_pair(spare), (spare - pair).abs())),
    })
  }

  offered
}

// Returns each moved line's way from its first pair to its latest, in order of first pair.
pub fn moves_made(job: Job) -> List<Move> {
  claim every move: Move {
    result.has(move) == (job.first_pairs.get(move.to) == move.from)
  }

  claim result.size == job.first_pairs.size

  job.first_pairs
    .map((pair, first) => Move { from: first, to: pair })
    .sorted_by(move => (move.from, move.to))
}

pub fn offered_moves(job: Job) -> List<Move> {
  claim are_possible(result, job) and every move in result { is_out(job, move.from) }

  transfers(job).filter_map(transfer => some(Move { from: transfer.pair, to: try transfer.spare }))
}
