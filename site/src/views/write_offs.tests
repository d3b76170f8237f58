import test_tabs { BrowserTab, css }
import ../rules/shorthand { job_of, job_without, orange_first }
import ./driver { open_job, read_all, save_elsewhere, saved_job, set_size, tap, write_off }

with test_tabs

fn listed(tab: BrowserTab) -> Text {
  tab.click("Repairs")
  read_all(tab, ".repair h4 > span:first-child, .write-offs li")
}

test "a cable whose last ten pairs are dead can be finished" {
  set_time_limit(120s)
  tab = open_job(job_of(50, ""))
  write_off(tab, "41-50", "Cut dead at pole 12")
  tab.click("Test")
  for _ in 0..80 { tap(tab, ["Same colors"]) }
  for _ in 0..2 {
    expect read_all(tab, ".finished h2") == "Only written-off pairs are left"
    expect listed(tab) == "Pairs 41–50: Cut dead at pole 12"
    tab.click("Copy")
    expect tab.copied() == """
      Repair list
      40 of 50 pairs good, with 80 of 100 wires tested.

      REPAIRS
      None found.

      WRITTEN OFF
      Pairs 41–50: Cut dead at pole 12

      GOOD SPARES: pairs 1–40
      Good means that both wires arrived in place. It doesn't rule out a short or a ground.
      NOT FULLY TESTED: none

      """
    expect tab.count(css(".spares li")) == 40 and read_all(tab, ".unfinished") == ""
    tab.reload()
  }
}

test "a write-off that's refused says why, changes nothing and stays in the form" {
  job = job_without(6, "", [3])
  tab = open_job(job)
  expect write_off(tab, "2, 7", "Wet") == "Pair 7 is outside the cable, which has 6 pairs."
  expect write_off(tab, "5-4", "Wet") == "The range 5–4 runs backward."
  expect write_off(tab, "2-4", "Wet") == "Pair 3 is already written off."
  expect write_off(tab, "two", "Wet") == "Give the pairs in digits, as in 3, 21-25."
  expect write_off(tab, "2", "   ") == "Give a reason for writing off."
  expect saved_job(tab) == job and tab.value("Pairs to write off") == "2"

  expect write_off(tab, "6, 1–2", "Wet") == "" and tab.value("Pairs to write off") == ""
  expect read_all(tab, ".write-offs tbody tr > :nth-child(1)") == "Wet | Wet | Open | Wet"
  expect read_all(tab, ".write-offs tbody tr > :nth-child(2)") == "1 | 2 | 3 | 6"
  tab.click("Undo")
  expect tab.is_visible("Undone: Wrote off pairs 1–2, 6") and saved_job(tab) == job
}

test "a pair that's restored is a repair again, and that's a step for Undo" {
  tab = open_job(job_of(12, "1-4 5-7>x 8-12"))
  write_off(tab, "6", "Open")
  expect listed(tab) == "Pair 5 silent | Pair 7 silent | Pair 6: Open"
  write_off(tab, "5, 7", " Open ")
  expect listed(tab) == "Pairs 5–7: Open" and read_all(tab, ".count") == ""
  tap(tab, ["Cable", "Restore pair 6"])
  expect listed(tab) == "Pair 6 silent | Pairs 5, 7: Open"
  tab.click("Undo")
  expect tab.is_visible("Undone: Restored pair 6") and listed(tab) == "Pairs 5–7: Open"
}

test "a write-off holds its color's name, follows its colors and needs a binder" {
  tab = open_job(job_without(25, "", [1]))
  tap(tab, ["Colors", "Edit Blue"])
  tab.type("Name", "Navy")
  tab.click("Save")
  expect read_all(tab, ".alert").starts_with("Blue can't be renamed")

  var job = saved_job(tab)
  job.set_chart(orange_first(25))
  save_elsewhere(tab, job)
  tab.reload()
  expect tab.texts(css(".verdict"))[..2] == ["1 untested", "2 written off"]
  set_size(tab, "50")
  expect tab.is_visible("Use this binder") and saved_job(tab) == job
}

test "a pair isn't written off twice, or restored twice, from two tabs" {
  var theirs = job_without(6, "", [3])
  tab = open_job(job_of(6, ""))
  tab.click("Cable")
  save_elsewhere(tab, theirs, is_heard: false)
  expect write_off(tab, "2-3", "Wet") == "Pair 3 is already written off."
  expect saved_job(tab) == theirs

  theirs.restore(3)
  save_elsewhere(tab, theirs, is_heard: false)
  tab.click("Restore pair 3")
  expect saved_job(tab) == theirs
}

// Writes off a repair, and returns the pairs that were filled in.
fn write_off_repair(tab: BrowserTab, title: Str, pairs: Str) -> Text {
  tap(tab, ["Repairs", "Write off: {title}"])
  offered = tab.value("Pairs to write off")
  tab.type("Pairs to write off", pairs)
  tab.type("Reason", "Wet")
  tab.click("Write off")
  offered
}

test "a repair offers its pairs for writing off, and stays until the last of them goes" {
  swap = "Pairs 3 and 4 swapped"
  tab = open_job(job_of(6, "1-2 3>4 4>3 5-6"))
  expect write_off_repair(tab, swap, "3") == "3–4"
  expect listed(tab) == "{swap} | Pair 3: Wet"
  tab.click("Test")
  expect read_all(tab, ".dots .faulty, .finding strong") == "4 | {swap}"

  expect write_off_repair(tab, swap, "4") == "4"
  expect listed(tab) == "Pairs 3–4: Wet"
  tab.click("Test")
  expect read_all(tab, ".count, .finding") == ""

  tap(tab, ["Undo", "Repairs", "Mark respliced: {swap}", "Yes, respliced", "Test"])
  for wire in ["4 tip", "4 ring"] {
    expect read_all(tab, ".called-wire") == "Pair {wire}"
    tap(tab, ["Same colors"])
  }

  expect read_all(tab, ".finished h2, .dots .written_off") == "Only written-off pairs are left | 3"
}

test "a repair's write-off needs a reason, and the chart that it was opened on" {
  var theirs = job_of(25, "1>x 2")
  tab = open_job(theirs)
  tap(tab, ["Repairs", "Write off: Pair 1 silent", "Write off"])
  expect read_all(tab, ".alert") == "Give a reason for writing off."

  theirs.set_chart(orange_first(25))
  save_elsewhere(tab, theirs, is_heard: each(true, false))
  tab.type("Reason", "Open")
  tab.click("Write off")
  expect read_all(tab, ".alert").starts_with("Nothing was written off") and saved_job(tab) == theirs
}

test "a mistake in the pairs is given before a blank reason" {
  tab = open_job(job_without(6, "", [3]))
  expect write_off(tab, "3-4", "") == "Pair 3 is already written off."
  expect write_off(tab, "3, 7", "") == "Pair 7 is outside the cable, which has 6 pairs."
  expect write_off(tab, "4", "") == "Give a reason for writing off."
}
