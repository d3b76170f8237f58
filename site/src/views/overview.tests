import test_tabs { css }
import ../rules/shorthand { job_of, job_without }
import ./driver { open_job, read_all, tap }

with test_tabs

test "the overview counts wires and pairs" {
  tab = open_job(job_of(50, "1-4 5t 26r 7>9 10t>x"))
  expect read_all(tab, ".progress") == "13 of 100 wires tested"
  expect read_all(tab, ".tally li") == "4 good | 3 faulty | 2 half tested | 41 untested"
  expect read_all(tab, ".dots .faulty") == "7 | 9 | 10"
  expect read_all(tab, ".dots .half") == "5 | 26"
  expect read_all(tab, ".finding strong") == "Pairs 7 and 9 swapped | Wire 10 tip silent"
  expect read_all(tab, ".finding .badge") == "Suspected | Confirmed"
}

test "suspecting a whole bundle tests none of its other wires" {
  tab = open_job(job_of(50, ""))
  tap(tab, ["Bundle 2, White–Orange", "Same colors"])
  expect read_all(tab, ".finding > *")
    == "Bundles 1 and 2 swapped | Suspected | Shown by 1 wire; 99 more still untested."
  expect read_all(tab, ".progress") == "1 of 100 wires tested"
}

test "opening a bundle leaves the callout alone, and the next tap goes back to the tone" {
  tab = open_job(job_of(50, ""))
  tap(tab, ["Open bundle 2"])
  expect read_all(tab, ".called-wire, .shown-bundle") == "Pair 1 tip | Bundle 2, White–Orange"
  tap(tab, ["Same colors"])
  expect read_all(tab, ".called-wire, .shown-bundle") == "Pair 1 ring | Bundle 1, White–Blue"
}

test "the suggestions can keep to the bundle that was last tested" {
  tab = open_job(job_of(75, "30"))
  expect read_all(tab, ".called-wire") == "Pair 1 tip"
  tap(tab, ["Finish one bundle at a time"])
  expect read_all(tab, ".called-wire") == "Pair 26 tip"
}

test "the suggestions keep to the last bundle after a write-off in another" {
  tab = open_job(job_without(75, "30", [26, 60]))
  tap(tab, ["Finish one bundle at a time"])
  expect read_all(tab, ".called-wire") == "Pair 27 tip"
}

test "a finding opens its bundle" {
  tab = open_job(job_of(75, "60>x"))
  tab.click(css(".finding"))
  expect read_all(tab, ".shown-bundle") == "Bundle 3, White–Green"
}

test "a run is only suspected while the callouts are still looking for its end" {
  tab = open_job(job_of(25, "1-7 8>9 9t>10t"))
  tap(tab, ["Slate", "Red stripe"])
  expect read_all(tab, ".finding strong, .finding .badge")
    == "Pairs 8–9 shifted up by one pair | Suspected"
}

test "a written-off pair is shown as that wherever a status is" {
  var job = job_without(5, "1-2 3>x", [2, 3, 4])
  expect job.add_line(2, "Mill")
  tab = open_job(job)
  expect read_all(tab, ".tally li")
    == "1 good | 0 faulty | 0 half tested | 1 untested | 3 written off"
  expect read_all(tab, ".dots .written_off") == "2 | 3 | 4"
  expect read_all(tab, ".verdict")
    == "1 good | 2 written off | 3 written off | 4 written off | 5 untested"
  tab.click("Cable")
  expect read_all(tab, "td .badge") == "written off"
  tab.click("Repairs")
  expect read_all(tab, ".spares b, .unfinished") == "1 | Don't rely on pair 5."
}
