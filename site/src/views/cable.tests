import test_tabs { BrowserTab }
import ../rules/shorthand { job_of, orange_first }
import ./driver { add_line, open_job, read_all, saved_job, set_size, tap }

with test_tabs

fn open_cable(taps: Str) -> BrowserTab {
  tab = open_job(job_of(50, taps))
  tab.click("Cable")
  tab
}

test "the size can change, so long as the log still fits" {
  tab = open_cable("30")
  expect set_size(tab, "many") == "Give the number of pairs in digits."
  expect set_size(tab, "601") == "Those colors can number a cable of 1 to 600 pairs."
  expect set_size(tab, "25").starts_with("Pair 30 is in the tap log")
  expect set_size(tab, "100") == ""
  tab.click("Test")
  expect read_all(tab, ".progress") == "2 of 200 wires tested"
}

test "a line keeps its pair out of the spares until it's removed" {
  tab = open_cable("1-3 4>x")
  add_line(tab, "4", "Mill")
  add_line(tab, "2", " School ")
  expect read_all(tab, "td .badge") == "good | faulty"
  tab.click("Repairs")
  expect read_all(tab, ".spares b") == "1 | 3"
  tap(tab, ["Cable", "Remove the line on pair 2", "Repairs"])
  expect read_all(tab, ".spares b") == "1 | 2 | 3"
}

test "a line that's refused stays in the form, with the reason" {
  tab = open_cable("")
  add_line(tab, "4", "Mill")
  add_line(tab, "4", "School")
  expect read_all(tab, ".alert") == "Pair 4 already serves Mill."
  add_line(tab, each("51", "0", "four"), "School")
  expect read_all(tab, ".alert") == "Give a pair from 1 to 50."
  expect tab.value("Who it serves") == "School"
}

test "starting a new cable can be undone" {
  tab = open_cable("1-3")
  tab.type("Name or place", "Creek Road")
  tap(tab, ["Start a new cable", "Clear this one", "Repairs"])
  expect read_all(tab, "h2, .spares b") == "Repair list"
  tab.click("Undo")
  expect read_all(tab, "h2, .spares b") == "Repair list: Creek Road | 1 | 2 | 3"
}

test "undoing an earlier change keeps the name" {
  tab = open_cable("")
  add_line(tab, "4", "Mill")
  tab.type("Name or place", "Creek Road")
  tab.click("Undo")
  expect tab.value("Name or place") == "Creek Road" and read_all(tab, "td .badge") == ""
}

test "undoing a new cable brings the old one back under its own name" {
  tab = open_cable("1-3")
  tab.type("Name or place", "Creek Road")
  tap(tab, ["Start a new cable", "Clear this one"])
  tab.type("Name or place", "Hill Road")
  tap(tab, ["Undo", "Repairs"])
  expect read_all(tab, "h2, .spares b") == "Repair list: Creek Road | 1 | 2 | 3"
}

test "whatever is undone, each cable has the last name that it was given" {
  set_time_limit(120s)
  tab = open_cable("1")

  // There's a name for each cable so far, and the last is that of the open one.
  var names: List<Text> = [""], steps = List<Bool>()
  for round in 1..=2 {
    add_line(tab, "{round}", "Mill")
    steps.push(false)
    if each(true, false) {
      tap(tab, ["Start a new cable", "Clear this one"])
      steps.push(true)
      names.push("")
    }

    name: Text = if each(true, false) { "Road {round}" } else { "" }
    tab.type("Name or place", name)
    names[names.size - 1] = name
  }

  for was_new_cable in reverse steps {
    tab.click("Undo")
    if was_new_cable { _ = names.pop() }
    expect saved_job(tab).name == names.last()
  }
}

test "a good pair doesn't change its binder by way of a cable of one bundle" {
  var job = job_of(50, "28")
  job.set_chart(orange_first(50))
  tab = open_job(job)
  expect set_size(tab, "25") == ""
  tap(tab, ["Colors", "Use the standard colors"])
  expect set_size(tab, "50") == ""
  tab.reload()
  tab.click("Repairs")
  expect read_all(tab, "article h4") != "Bundle 1, White–Blue binder"
  expect read_all(tab, ".spares li") == "3 White–Green"
}
