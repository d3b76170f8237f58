import test_tabs
import ../rules/shorthand { job_of }
import ./driver { open_job, read_all }

test "the log shows every tap, with the newest first" with test_tabs {
  var job = job_of(50, "1t>x 1t 2r>33t")
  expect job.record(:respliced([2, 33]))
  tab = open_job(job)
  tab.click("Log")
  expect read_all(tab, "tbody tr > :nth-child(1)")
    == "pairs 2, 33 | 2 ring (Orange, White stripe) | "
      + "1 tip (White, Blue stripe) | 1 tip (White, Blue stripe)"
  expect read_all(tab, "tbody tr > :nth-child(2)") == "Respliced | Astray | In place | Silent"
  expect tab.is_visible("33 tip (Red, Green stripe)")
}
