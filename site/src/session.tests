import json
import test_tabs { BrowserTab, css }
import ./rules/shorthand { job_of, log_of }
import ./rules/survey { Entry }
import ./views/driver { open_job, tap }

with test_tabs

const taps = "1 2t 3>4 4>3 9r>x"

fn saved_log(tab: BrowserTab) -> List<Entry> {
  json.decode<Job>(tab.stored(:unsent, "job") else panic("nothing is saved")).log
}

test "editing the name, the lines, the size or a color leaves the log as it was" {
  tab = open_job(job_of(50, taps))
  tab.click("Cable")
  tab.type("Name or place", "Creek Road")
  tab.type("Pair number", "2")
  tab.type("Who it serves", "Mill")
  tab.type("Pairs in the cable", "75")
  for button in ["Add line", "Set size", "Remove the line on pair 2", "Undo"] {
    tab.click(button)
    expect saved_log(tab) == log_of(taps)
  }

  tap(tab, ["Colors", "Edit Blue"])
  tab.type("Name", "Navy")
  tab.click("Save")
  expect tab.is_visible("Edit Navy") and saved_log(tab) == log_of(taps)
}

test "picking a wire, or only some of its colors, logs nothing" {
  tab = open_job(job_of(50, taps))
  tab.click(css(".finding strong", text: "Pairs 3 and 4 swapped"))
  tap(tab, ["Test 7 tip", "Bundle 2, White–Orange", "Red"])
  expect saved_log(tab) == log_of(taps)
  tap(tab, ["Green stripe"])
  expect saved_log(tab) == log_of("{taps} 7t>33t")
}

test "Undo brings back the very log that was there before each step" {
  tab = open_job(job_of(50, taps))
  tap(tab, ["Silent", "Repairs", "Mark respliced: Pairs 3 and 4 swapped", "Yes, respliced"])
  tap(tab, ["Cable", "Start a new cable", "Clear this one"])
  expect saved_log(tab) == []
  tap(tab, ["Undo"])
  expect saved_log(tab) == log_of("{taps} 9t>x") + [Entry.respliced([3, 4])]
  tap(tab, ["Undo"])
  expect saved_log(tab) == log_of("{taps} 9t>x")
  tap(tab, ["Undo"])
  expect saved_log(tab) == log_of(taps)
}
