import ./shorthand { job_of, job_without, log_of }

test "a spare has passed on both wires, and serves nobody" {
  var job = job_of(25, "1-3 4t 5t 5r>x 6 7t>6t")
  expect job.add_line(2, "Mill")
  expect good_spares(job) == [1, 3]
}

test "each line that's out is offered its own spare, from its own bundle first" {
  var job = job_of(50, "10 20 26 22-25>x")
  for pair in [1, 22, 23, 24, 25] { expect job.add_line(pair, "Farm") }
  expect transfers(job).map(transfer => (transfer.pair, transfer.spare else 0))
    == [(22, 20), (23, 10), (24, 26), (25, 0)]
}

test "a line is out if another pair's tone arrives on it, but not while it's only half tested" {
  var job = job_of(25, "1 2t 9t>3t 4")
  for pair in [4, 3, 2] { expect job.add_line(pair, "Farm") }
  expect transfers(job) == [Transfer { pair: 3, spare: 1 }]
}

test "a written-off pair isn't a spare, and its line is out whether or not it's been tested" {
  var job = job_without(6, "1-4", [2, 3, 6])
  for pair in [6, 3] { expect job.add_line(pair, "Farm") }
  expect good_spares(job) == [1, 4]
  expect transfers(job) == [Transfer { pair: 3, spare: 4 }, Transfer { pair: 6, spare: 1 }]
}

type Pair = Int where 1 <= it <= 5

type Step =
  | pass(Pair)
  | silence(Pair)
  | resplice(Pair)
  | mark_typed(Pair, Pair)
  | write_off(Pair, Pair)
  | restore(Pair)
  | add_line(Pair)
  | remove_line(Pair)
  | move(from: Pair, to: Pair)
  | move_all

// What the ticket says of one pair, with no log. A line is its name and its first pair.
data Plain { passed: Bool? = true, is_off: Bool = false, line: (Text, Int)? = none }

fn Plain.is_free(self) -> Bool { @passed == true and not @is_off and @line is none }
fn Plain.is_down(self) -> Bool { @line is not none and (@passed == false or @is_off) }

fn take_step(step: Step, name: Str, edit job: Job) {
  match step {
    :pass(pair) => for entry in log_of("{pair}") { expect job.record(entry) }
    :silence(pair) => for entry in log_of("{pair}>x") { expect job.record(entry) }
    :resplice(pair) => job.mark_repair([pair])
    :mark_typed(one, other) => job.mark_typed([one, other])
    :write_off(one, other) => job.write_off([one, other], "Wet") catch _ { return }
    :restore(pair) => job.restore(pair)
    :add_line(pair) => _ = job.add_line(pair, name)
    :remove_line(pair) => job.remove_line(pair)
    :move(from, to) => job.move_lines([Move { from, to }]) catch _ { return }
    :move_all => job.move_lines(offered_moves(job))
  }
}

// The place of each pair in `model` is its number.
fn take_plain_step(step: Step, name: Str, edit model: List<Plain>) {
  match step {
    :pass(pair) => model[pair].passed = true
    :silence(pair) => model[pair].passed = false
    :resplice(pair) => model[pair].passed = none
    :mark_typed(one, other) => for pair in [one, other] { model[pair].passed = none }
    :write_off(one, other) => if not model[one].is_off and not model[other].is_off {
      for pair in [one, other] { model[pair].is_off = true }
    }
    :restore(pair) => model[pair].is_off = false
    :add_line(pair) => if model[pair].line is none { model[pair].line = (name, pair) }
    :remove_line(pair) => model[pair].line = none
    :move(from, to) => if model[to].is_free() {
      line = model[from].line.take()
      model[to].line = line
    }
    :move_all => for from in 1..=5 {
      if not model[from].is_down() { continue }
      free = [1, 2, 3, 4, 5].filter(pair => model[pair].is_free())
      to = free.min_by(pair => (pair - from).abs()) else return
      line = model[from].line.take()
      model[to].line = line
    }
  }
}

test "any series of tones, write-offs and moves agrees with a plain table of pairs" (
  steps: List<Step>,
) {
  var job = job_of(5, "1-5"), model = List.filled(6, Plain {})
  pairs = [1, 2, 3, 4, 5]
  for i, step in [Step.add_line(2), Step.add_line(3)] + steps {
    take_step(step, "Line {i}", edit job)
    take_plain_step(step, "Line {i}", edit model)
    expect good_spares(job) == pairs.filter(pair => model[pair].is_free())
    expect lines_out(job) == pairs.filter(pair => model[pair].is_down())
    for pair in pairs {
      expect job.lines.get(pair) == model[pair].line.map(line => line.0)
    }

    moves = pairs.filter_map(to => model[to].line.map(line => (line.1, to)))
    expect moves_made(job).map(move => (move.from, move.to))
      == moves.filter(((from, to)) => from != to).sorted()
  }
}
