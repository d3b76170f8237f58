import ../shorthand { job_of, job_without, orange_first }

test "a pair serves one line" {
  var job = job_of(25, "")
  expect job.add_line(4, "Mill")
  expect not job.add_line(each(4, 26), "School")
}

test "lines move together or not at all, and each only to a good spare of its own" {
  var job = job_without(9, "1-4 5t 6>x", [4])
  expect job.add_line(3, "School") and job.add_line(6, "Mill") and job.add_line(7, "Farm")
  before = copy job
  (to, status) = each(
    (1, Status.good),
    (3, Status.good),
    (4, Status.written_off),
    (5, Status.half),
    (6, Status.faulty),
    (10, Status.untested),
  )
  first = Move { from: 6, to: 1 }
  expect job.move_lines([first, Move { from: 7, to }]) fails MoveError.not_spare(to, status)
  expect job.move_lines([first, Move { from: 6, to: 2 }]) fails MoveError.no_line(6)
  expect job.move_lines([first, Move { from: 8, to: 2 }]) fails MoveError.no_line(8)
  expect job == before
}

test "a move keeps its numbers, and holds the cable's size until its line is removed" {
  var job = job_of(25, "1 3")
  expect job.add_line(20, "Mill")
  job.move_lines([Move { from: 20, to: 3 }])
  job.set_chart(orange_first(25))
  expect job.lines.keys() == [3] and job.first_pair_of(3) == 20
  expect json.try_decode<Job>(json.encode(job)) == job
  expect job.set_chart(Chart.standard(12)) fails ChartRefusal.moved_from(20)
  job.remove_line(3)
  job.set_chart(Chart.standard(12))
  expect job.add_line(3, "School") and job.first_pair_of(3) == 3
}
