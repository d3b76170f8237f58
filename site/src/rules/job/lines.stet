// The lines in service, and their moves to spares.
part of job

// Returns false if there's no such pair, or it already serves someone.
pub fn Job.add_line(edit self, pair: Int, subscriber: Str) -> Bool {
  claim result == (@chart.has_pair(pair) and not (old @lines).has(pair))
  claim every used, served in old @lines { @lines.get(used) == served }
  claim every other: Int {
    if result and other == pair {
      @lines.get(other) == subscriber
    } else {
      @lines.has(other) == (old @lines).has(other)
    }
  }

  if not @chart.has_pair(pair) or @lines.has(pair) { return false }
  @lines[pair] = subscriber
  true
}

pub fn Job.remove_line(edit self, pair: Int) {
  // A line that was lost would have its pair offered as a spare.
  claim every other: Int {
    @lines.get(other) == if other == pair { none } else { (old @lines).get(other) }
  }

  claim every other: Int {
    @first_pairs.get(other) == if other == pair { none } else { (old @first_pairs).get(other) }
  }

  _ = @first_pairs.swap_remove(pair)
  _ = @lines.swap_remove(pair)
}

pub data Move { from: Int, to: Int }

// A pair that's good and isn't a spare is in service.
pub type MoveError = no_line(pair: Int) | not_spare(pair: Int, status: Status)

pub fn Job.subscriber_on(self, pair: Int) -> Text {
  @lines.get(pair) else panic("that pair isn't in service")
}

pub fn Job.first_pair_of(self, pair: Int) -> Int { @first_pairs.get(pair) else pair }

// Each move takes a line of its own to a good spare of its own.
pub spec fn are_possible(moves: [Move], job: Job) -> Bool {
  (every move in moves { job.lines.has(move.from) and is_spare(job, move.to) })
    and every later in 0..moves.size {
      every earlier in 0..later {
        moves[earlier].from != moves[later].from and moves[earlier].to != moves[later].to
      }
    }
}

// Makes all of the moves, or none.
pub fn Job.move_lines(edit self, moves: [Move]) {
  claim succeeds == are_possible(moves, old self)
  claim if fails { identical(self, old self) }
  claim if succeeds {
    every move in moves {
      @lines.get(move.to) == (old @lines).get(move.from)
        and not @lines.has(move.from)
        and @first_pair_of(move.to) == (old self).first_pair_of(move.from)
    }
  }

  // The harm to rule out is that someone loses their line, by its being dropped or written over.
  claim @lines.size == old @lines.size
  claim every pair: Int {
    if every move in moves { move.from != pair and move.to != pair } {
      @lines.get(pair) == (old @lines).get(pair)
        and @first_pairs.get(pair) == (old @first_pairs).get(pair)
    }
  }

  check_moves(moves, self)
  for at, move in moves {
    invariant @lines.size == old @lines.size
    invariant every done in moves[..at] {
      @lines.get(done.to) == (old @lines).get(done.from)
        and not @lines.has(done.from)
        and @first_pair_of(done.to) == (old self).first_pair_of(done.from)
    }

    invariant every pair: Int {
      if every done in moves[..at] { done.from != pair and done.to != pair } {
        @lines.get(pair) == (old @lines).get(pair)
          and @first_pairs.get(pair) == (old @first_pairs).get(pair)
      }
    }

    first = @first_pair_of(move.from)
    _ = @first_pairs.swap_remove(move.from)
    @lines[move.to] = @lines.swap_remove(move.from) else panic("the moves were checked")
    if first != move.to { @first_pairs[move.to] = first }
  }
}

fn check_moves(moves: [Move], job: Job) {
  claim succeeds == are_possible(moves, job)

  survey = Survey.of(job.log)
  for at, move in moves {
    if not job.lines.has(move.from) or moves[..at].any(other => other.from == move.from) {
      fail MoveError.no_line(move.from)
    }

    is_taken = job.lines.has(move.to) or moves[..at].any(other => other.to == move.to)
    if is_taken or not job.chart.has_pair(move.to) or survey.status(move.to) != :good {
      fail MoveError.not_spare(move.to, survey.status(move.to))
    }
  }
}
