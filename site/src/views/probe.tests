import test_tabs { css, open_tab, wait }
import ../rules/shorthand { job_of }
import ./driver { open_job, read_all, tap }

with test_tabs

test "practicing leaves the real cable as it was" {
  tab = open_job(job_of(25, "1-3"))
  tap(tab, ["Same colors", "Practice"])
  expect tab.is_disabled("Undo")
  tap(tab, ["Silent"])
  tab.reload()
  expect read_all(tab, ".progress") == "1 of 200 wires tested"
  tap(tab, ["Tap for me", "End practice"])
  wait(5s)
  expect read_all(tab, ".progress") == "7 of 50 wires tested" and tab.is_disabled("Undo")
}

test "the probe hears the first tip on its own ring, since that pair is reversed" {
  tab = open_job(job_of(25, ""))
  tap(tab, ["Practice"])
  ring = read_all(tab, ".called-colors").replace("White, ", "").replace(" stripe", "")
  expect read_all(tab, ".heard p") == "White–Blue binder | {ring}, White stripe"
}

test "the page can tap by itself, and pauses when it has found all six faults" {
  tab = open_job(job_of(25, ""))
  tap(tab, ["Practice", "Tap for me"])
  wait(2m)
  expect tab.count(css(".finding")) == 6 and tab.is_visible("Tap for me")
  expect read_all(tab, ".reason").starts_with("Only the wires of suspected faults are left here.")
}

test "a practice stays in its own tab" {
  tab = open_job(job_of(25, "1"))
  tap(tab, ["Practice", "Silent"])
  expect read_all(open_tab("/"), ".progress") == "2 of 50 wires tested"
}
