import ../shorthand { job_of, log_of, orange_first }

test "nothing is logged by the numbers of another chart" {
  var job = job_of(25, "1>x")
  shown = Job(orange_first(25))
  expect not change_unless_stale(edit job, shown, it => it.record_tone(tip_of(2), :silent))
  expect not change_unless_stale(edit job, shown, it => it.mark_repair([1]))
  expect not change_unless_stale(edit job, shown, it => it.mark_typed([1]))
  expect job.log == log_of("1>x")
}
