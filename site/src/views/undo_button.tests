import test_tabs { BrowserTab, css }
import ../rules/shorthand { job_of }
import ./driver { open_job, read_all, tap }

with test_tabs

test "Undo says which tap or resplice it took back, in the log's words" {
  tab = open_job(job_of(6, ""))
  tap(tab, ["Silent", "Repairs", "Undo"])
  expect tab.is_visible("Undone: 1 tip was silent")
  tap(tab, ["Test", "Silent", "Repairs", "Mark respliced: Wire 1 tip silent", "Yes, respliced"])
  tab.press("ctrl+z")
  expect tab.is_visible("Undone: Respliced pair 1")
}
