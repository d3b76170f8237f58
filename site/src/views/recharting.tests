import test_tabs { BrowserTab, css }
import ../rules/chart { Chart }
import ../rules/color { Color, standard_rings, standard_tips }
import ../rules/shorthand { job_of, log_of, orange_first }
import ./driver { open_job, read_all, save_elsewhere, saved_job, set_size, tap }

with test_tabs

fn offered(tab: BrowserTab) -> Text { read_all(tab, ".choices b") }

test "one bundle becomes several only once the binder is given, and that's one step for Undo" {
  var job = job_of(50, "28")
  job.set_chart(orange_first(50))
  tab = open_job(job)
  set_size(tab, "25")
  expect offered(tab) == ""
  tap(tab, ["Colors", "Use the standard colors"])
  expect offered(tab) == "" and saved_job(tab) == job_of(25, "3")

  set_size(tab, "50")
  expect offered(tab) == "White–Blue | White–Orange"
  tap(tab, ["White–Orange", "Cancel"])
  expect saved_job(tab) == job_of(25, "3") and tab.value("Pairs in the cable") == "25"

  set_size(tab, "50")
  expect not tab.is_checked("White–Blue") and not tab.is_checked("White–Orange")
  expect tab.is_disabled("Use this binder")
  tap(tab, ["White–Orange", "Use this binder", "Repairs"])
  expect read_all(tab, ".spares li, .unfinished")
    == "28 White–Green | Don't rely on pairs 1–27, 29–50."
  tap(tab, ["Undo"])
  expect saved_job(tab) == job_of(25, "3") and read_all(tab, ".spares li") == "3 White–Green"
}

test "a bundle that's too short for the log can't be chosen" {
  tab = open_job(job_of(25, "9"))
  set_size(tab, "30")
  expect tab.is_disabled("White–Orange")
  expect read_all(tab, ".choices small") == "Bundle 1 | Bundle 2 is too short to hold them all"
  tap(tab, ["White–Blue", "Use this binder"])
  expect saved_job(tab) == job_of(30, "9")
}

test "there's no question if the log is empty, or the change is refused" {
  tab = open_job(job_of(25, ""))
  set_size(tab, "30")
  expect offered(tab) == "" and saved_job(tab) == job_of(30, "")

  save_elsewhere(tab, job_of(25, "21"))
  set_size(tab, "601")
  expect offered(tab) == "" and read_all(tab, ".alert").starts_with("Those colors can number")
  tap(tab, ["Colors", "Edit Violet", "Remove"])
  expect offered(tab) == "" and read_all(tab, ".alert").starts_with("Pair 21 is in the tap log")
}

test "removing a color asks for a binder, and a line keeps its number" {
  var job = job_of(25, "3")
  expect job.add_line(3, "Mill")
  tab = open_job(job)
  tap(tab, ["Colors", "Edit Violet", "Remove", "Cancel"])
  expect saved_job(tab) == job
  tap(tab, ["Edit Violet", "Remove", "White–Orange", "Use this binder", "Repairs"])
  expect read_all(tab, ".spares li") == "23 White–Green"
  tab.click("Cable")
  expect read_all(tab, "td .badge") == "untested" and saved_job(tab).lines == job.lines
}

test "going back to the standard colors asks for a binder if it makes several bundles of one" {
  var job = job_of(30, "")
  rose = Color { ..standard_rings[0], name: "Rose" }
  job.set_chart(Chart(standard_tips, standard_rings + [rose], 30))
  for entry in log_of("2") { expect job.record(entry) }
  tab = open_job(job)
  tap(tab, ["Colors", "Use the standard colors", "White–Orange", "Use this binder"])
  expect saved_job(tab) == job_of(30, "27")
}

test "the question is about the log as another tab has just left it" {
  tab = open_job(job_of(25, ""))
  save_elsewhere(tab, job_of(25, "9"), is_heard: false)
  set_size(tab, "30")
  expect tab.is_disabled("White–Orange") and saved_job(tab) == job_of(25, "9")
}

test "an answer is refused if another tab has meanwhile changed the cable, or outgrown the bundle" {
  (theirs, told) =
    each((job_of(20, "3"), "That wasn't saved"), (job_of(25, "3 9"), "Pair 9 is in the tap log"))
  tab = open_job(job_of(25, "3"))
  set_size(tab, "30")
  tab.click("White–Orange")
  save_elsewhere(tab, theirs, is_heard: each(true, false))
  tap(tab, ["Use this binder"])
  expect saved_job(tab) == theirs and tab.has_text(css(".toast, .alert"), told)
}
