import ../color { standard_rings, standard_tips }
import ../shorthand { job_of, log_of, orange_first }

test "the log follows its colors when the chart is put in another order" {
  var job = job_of(50, "1t>3r 27r>x")
  job.set_chart(orange_first(50))
  expect job.log == log_of("27t>28r 1r>x")
}

test "a cable of one bundle can be reordered, though that changes its binder's code" {
  var job = job_of(25, "1 8")
  job.set_chart(orange_first(25))
  expect job.log == log_of("2 8")
}

test "a resplice follows its colors too, so the tones before it stay forgotten" {
  var job = job_of(50, "1-2")
  expect job.record(:respliced([1]))
  job.set_chart(orange_first(50))
  expect job.log == log_of("27 26") + [Entry.respliced([27])]
}

test "a tone isn't moved under another binder when its own bundle goes" {
  var job = job_of(50, "3")
  expect job.set_chart(orange_first(25)) fails ChartRefusal.logged(3)
}

test "the whole log of one bundle goes under the binder that's given, if it fits there" {
  var job = job_of(25, "1t>3r 4r>x")
  expect job.record(:respliced([2, 5]))
  larger = Chart.standard(54)
  choices =
    larger.bundles().map(bundle => BinderChoice { bundle, has_room: bundle.number < 3, upset: [] })
  binders = larger.bundles().map(bundle => bundle.binder)
  expect job.set_chart(larger) fails BinderUnknown { choices }
  expect job.set_chart_under(binders[2], larger) fails ChartRefusal.logged(5)
  job.set_chart_under(binders[1], larger)
  expect job.log == log_of("26t>28r 29r>x") + [Entry.respliced([27, 30])]
}

test "a chart can't leave out a pair that's logged or in service" {
  var job = job_of(50, "3t>30t")
  expect job.set_chart(Chart.standard(25)) fails ChartRefusal.logged(30)
  expect job.add_line(40, "Mill")
  expect job.set_chart(Chart.standard(30)) fails ChartRefusal.in_service(40)
}

test "a refusal names every line whose move is upset, by either of its numbers, and no other" {
  var job = job_of(25, "1-10")
  for (line, from, to) in [("Ash", 3, 1), ("Birch", 4, 5), ("Cedar", 7, 8)] {
    expect job.add_line(from, line)
    job.move_lines([Move { from, to }])
  }

  expect job.set_chart(orange_first(25)) fails ChartRefusal.upsets_moves(["Ash", "Cedar"])

  // There's no binder to ask for when none would do, and the log's own refusal comes first.
  expect job.set_chart(orange_first(50)) fails ChartRefusal.upsets_moves(_)
  expect job.set_chart(orange_first(9)) fails ChartRefusal.logged(10)
}

test "the binder that keeps a move's numbers needn't be the first" {
  pink = Color { ..standard_tips[0], name: "Pink" }
  var job = Job(Chart([pink] + standard_tips[1..] + [standard_tips[0]], standard_rings, 30))
  for entry in log_of("27") { expect job.record(entry) }
  expect job.add_line(26, "Mill")
  job.move_lines([Move { from: 26, to: 27 }])
  standard = Chart.standard(30)
  expect job.set_chart(standard) fails BinderUnknown { .. }
  expect job.set_chart_under(
    standard.bundle_of(1).binder,
    standard,
  ) fails ChartRefusal.upsets_moves(_)
  job.set_chart_under(standard.bundle_of(26).binder, standard)
  expect job.log == log_of("27")
}
