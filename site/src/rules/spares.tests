import ./shorthand { job_of, job_without }

test "a spare has passed on both wires, and serves nobody" {
  var job = job_of(25, "1-3 4t 5t 5r>x 6 7t>6t")
  expect job.add_line(2, "Mill")
  expect good_spares(job) == [1, 3]
}

test "each line that's out is offered its own spare, from its own bundle first" {
  var job = job_of(50, "10 20 26 22-25>x")
  for pair in [1, 22, 23, 24, 25] { expect job.add_line(pair, "Farm") }
  expect transfers(job).map(transfer => (transfer.pair, transfer.spare else 0))
    == [(22, 20), (23, 10), (24, 26), (25, 0)]
}

test "a line is out if another pair's tone arrives on it, but not while it's only half tested" {
  var job = job_of(25, "1 2t 9t>3t 4")
  for pair in [4, 3, 2] { expect job.add_line(pair, "Farm") }
  expect transfers(job) == [Transfer { pair: 3, spare: 1 }]
}

test "a written-off pair isn't a spare, and its line is out whether or not it's been tested" {
  var job = job_without(6, "1-4", [2, 3, 6])
  for pair in [6, 3] { expect job.add_line(pair, "Farm") }
  expect good_spares(job) == [1, 4]
  expect transfers(job) == [Transfer { pair: 3, spare: 4 }, Transfer { pair: 6, spare: 1 }]
}
