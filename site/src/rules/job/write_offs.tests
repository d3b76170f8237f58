import ../shorthand { job_without, orange_first }

test "a write-off is refused whole, and only a written-off pair is restored" {
  var job = job_without(6, "", [3])
  expect job.write_off([2, 7], "Open") fails WriteOffError.outside(7)
  expect job.write_off([2, 3, 4], "Open") fails WriteOffError.already(3)
  expect job.write_off([2], each("", " \u{a0}\t")) fails WriteOffError.no_reason
  job.restore(2)
  expect job == job_without(6, "", [3])
}

test "write-offs and restores meet the rules on colors, size and binders as tones do" {
  var job = job_without(25, "", [1, 20])
  job.restore(20)
  expect held_names(job) == "White Yellow Blue Slate"
  expect job.set_chart(Chart.standard(12)) fails ChartRefusal.logged(20)
  job.set_chart(orange_first(25))
  expect job.log == [Entry.written_off([2, 20], "Open"), Entry.restored(20)]

  larger = orange_first(50)
  expect job.set_chart(larger) fails BinderUnknown { .. }
  job.set_chart_under(larger.bundle_of(26).binder, larger)
  expect job.log == [Entry.written_off([27, 45], "Open"), Entry.restored(45)]
  expect json.try_decode<Job>(json.encode(job)) == job
}
