// The check that another tab hasn't changed the job under an edit.
part of job

// `shown` is the job that the technician was looking at. It's stale if another tab has since done
// more than add to its log, since its numbers may then stand for other colors, or for another
// cable. This returns whether it made the change.
pub fn change_unless_stale<E>(
  edit job: Job,
  shown: Job,
  make_change: pure fn(edit Job) fails E,
) -> Bool fails E {
  claim if succeeds { result == (old job).continues(shown) }
  claim if not (old job).continues(shown) { identical(job, old job) }

  // The harm to rule out is that something is logged by numbers that now stand for other colors.
  claim if (old job).chart != shown.chart { identical(job, old job) }

  if not job.continues(shown) { return false }
  make_change(edit job)
  true
}

fn Job.continues(self, earlier: Job) -> Bool {
  @chart == earlier.chart
    and @lines == earlier.lines
    and @first_pairs == earlier.first_pairs
    and earlier.log.size <= @log.size
    and @log[..earlier.log.size] == earlier.log
}
