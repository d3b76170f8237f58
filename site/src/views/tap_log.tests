import test_tabs
import ../rules/shorthand { job_of, job_without }
import ./driver { open_job, read_all }

test "the log shows every tap, with the newest first" with test_tabs {
  var job = job_of(50, "1t>x 1t 2r>33t")
  expect job.record(:respliced([2, 33]))
  tab = open_job(job)
  tab.click("Log")
  expect read_all(tab, "tbody tr > :nth-child(1)")
    == "pairs 2, 33 | 2 ring (Orange, White stripe) | "
      + "1 tip (White, Blue stripe) | 1 tip (White, Blue stripe)"
  expect read_all(tab, "tbody tr > :nth-child(2)") == "Respliced | Astray | In place | Silent"
  expect tab.is_visible("33 tip (Red, Green stripe)")
}

test "write-offs and restores are in the log too" with test_tabs {
  var job = job_without(25, "", [3, 21, 22, 23, 24, 25])
  job.restore(3)
  tab = open_job(job)
  expect tab.is_visible("Last: Restored pair 3")
  tab.click("Log")
  expect read_all(tab, "tbody tr > :nth-child(1)") == "Restored pair 3 | Wrote off pairs 3, 21–25"
}
