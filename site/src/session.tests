import test_tabs { BrowserTab, css, open_tab }
import ./rules/shorthand { job_of, log_of, orange_first }
import ./rules/survey { Entry }
import ./views/driver { open_job, save_elsewhere, saved_job, set_size, tap }

with test_tabs

const taps = "1 2t 3>4 4>3 9r>x"

fn saved_log(tab: BrowserTab) -> List<Entry> { saved_job(tab).log }

test "editing the name, the lines, the size or a color leaves the log as it was" {
  tab = open_job(job_of(50, taps))
  tab.click("Cable")
  tab.type("Name or place", "Creek Road")
  tab.type("Pair number", "2")
  tab.type("Who it serves", "Mill")
  tab.type("Pairs in the cable", "75")
  for button in ["Add line", "Set size", "Remove the line on pair 2", "Undo"] {
    tab.click(button)
    expect saved_log(tab) == log_of(taps)
  }

  tap(tab, ["Colors", "Edit Slate"])
  tab.type("Name", "Gray")
  tab.click("Save")
  expect tab.is_visible("Edit Gray") and saved_log(tab) == log_of(taps)
}

test "picking a wire, or only some of its colors, logs nothing" {
  tab = open_job(job_of(50, taps))
  tab.click(css(".finding strong", text: "Pairs 3 and 4 swapped"))
  tap(tab, ["Test 7 tip", "Bundle 2, White–Orange", "Red"])
  expect saved_log(tab) == log_of(taps)
  tap(tab, ["Green stripe"])
  expect saved_log(tab) == log_of("{taps} 7t>33t")
}

test "Undo brings back the very log that was there before each step" {
  tab = open_job(job_of(50, taps))
  tap(tab, ["Silent", "Repairs", "Mark respliced: Pairs 3 and 4 swapped", "Yes, respliced"])
  tap(tab, ["Cable", "Start a new cable", "Clear this one"])
  expect saved_log(tab) == []
  tap(tab, ["Undo"])
  expect saved_log(tab) == log_of("{taps} 9t>x") + [Entry.respliced([3, 4])]
  tap(tab, ["Undo"])
  expect saved_log(tab) == log_of("{taps} 9t>x")
  tap(tab, ["Undo"])
  expect saved_log(tab) == log_of(taps)
}

fn reorder_in_another_tab(tab: BrowserTab, take theirs: Job, is_heard: Bool) {
  theirs.set_chart(orange_first(25))
  save_elsewhere(tab, theirs, is_heard: is_heard)
}

test "a tap isn't logged by a number that another tab has just given to other colors" {
  tab = open_job(job_of(25, "2t 1t"))
  expect tab.is_visible("Pair 1 ring")
  reorder_in_another_tab(tab, job_of(25, "2t 1t"), false)
  tap(tab, ["Same colors"])
  expect saved_log(tab) == log_of("1t 2t")
  expect tab.has_text(css(".toast"), "That wasn't saved")
}

test "a resplice isn't logged if another tab changes the chart while its question is open" {
  tab = open_job(job_of(25, "1>x 2"))
  tap(tab, ["Repairs", "Mark respliced: Pair 1 silent"])
  reorder_in_another_tab(tab, job_of(25, "1>x 2"), each(true, false))
  tap(tab, ["Yes, respliced"])
  expect saved_log(tab) == log_of("2>x 1")
  expect tab.has_text(css(".toast"), "That wasn't saved")
}

test "a repair isn't marked if another tab has just heard one of its wires on a further pair" {
  tab = open_job(job_of(25, "3 9t>x"))
  tap(tab, ["Repairs", "Mark respliced: Wire 9 tip silent"])
  save_elsewhere(tab, job_of(25, "3 9t>x 9r>3t"), is_heard: each(true, false))
  tap(tab, ["Yes, respliced"])
  expect saved_log(tab) == log_of("3 9t>x 9r>3t")
  expect tab.has_text(css(".toast"), "That wasn't saved")
}

test "Undo doesn't erase a tap that another tab saved just before this one's" {
  tab = open_job(job_of(25, "5 1t"))
  save_elsewhere(tab, job_of(25, "5 1t 5t>x"), is_heard: false)
  tap(tab, ["Same colors"])
  expect saved_log(tab) == log_of("5 1t 5t>x 1r")
  tab.press("ctrl+z")
  expect saved_log(tab) == log_of("5 1t 5t>x")
}

test "Undo doesn't erase a tap that another tab saved just before the Undo" {
  tab = open_job(job_of(25, "5 1t"))
  tap(tab, ["Same colors"])
  save_elsewhere(tab, job_of(25, "5 1 5t>x"), is_heard: false)
  tap(tab, ["Undo"])
  expect saved_log(tab) == log_of("5 1 5t>x")
}

test "setting the size doesn't put back the colors that another tab has just reordered" {
  tab = open_job(job_of(25, "1"))
  tab.click("Cable")
  reorder_in_another_tab(tab, job_of(25, "1"), false)
  set_size(tab, "20")
  expect saved_job(tab).chart == orange_first(25)
}

test "a line stays in the form if another tab has just given its pair to someone else" {
  var theirs = job_of(25, "")
  tab = open_job(theirs)
  tab.click("Cable")
  expect theirs.add_line(4, "School")
  save_elsewhere(tab, theirs, is_heard: false)
  tab.type("Pair number", "4")
  tab.type("Who it serves", "Mill")
  tab.click("Add line")
  expect tab.value("Who it serves") == "Mill" and saved_job(tab) == theirs
  expect tab.texts(css(".alert")) == ["That line wasn't added."]
}

test "a tap isn't logged on the new cable that another tab has just started" {
  tab = open_job(job_of(25, "1-7"))
  save_elsewhere(tab, job_of(25, "8r"), is_heard: false)
  tap(tab, ["Same colors"])
  expect saved_log(tab) == log_of("8r")
}

test "the dialog says so if another tab has changed the color that it's editing" {
  (tab, other) = (open_tab("/"), open_tab("/"))
  tap(tab, ["Colors", "Edit Blue"])
  tap(other, ["Colors", "Edit Blue"])
  other.type("Shade", "#000080")
  tap(other, ["Save"])
  tab.type("Name", "Navy")
  tap(tab, [each("Save", "Remove")])
  expect tab.texts(css(".alert"))
    == ["Another tab has changed this color. Cancel, and edit it again."]
}

test "a color isn't renamed if another tab has just logged a tone on it" {
  tab = open_job(job_of(25, ""))
  tap(tab, ["Colors", "Edit Blue"])
  tab.type("Name", "Navy")
  save_elsewhere(tab, job_of(25, "1"), is_heard: false)
  tap(tab, ["Save"])
  expect tab.has_text(css(".alert"), "Blue can't be renamed") and saved_job(tab) == job_of(25, "1")
}

table Edit  | screen: Str | typing: List<(Text, Text)>     | buttons: List<Text> {
  tone      | "Test"      | []                             | ["Silent"]
  resplice  | "Repairs"   | []                             | ["Mark respliced: Pair 3 silent", "Yes, respliced"]
  typed     | "Repairs"   | [("Pairs you respliced", "2")] | ["Mark these respliced", "Yes, respliced"]
  name      | "Cable"     | [("Name or place", "X")]       | []
  size      | "Cable"     | [("Pairs in the cable", "9")]  | ["Set size"]
  new_line  | "Cable"     | [("Pair number", "5"), ("Who it serves", "X")] | ["Add line"]
  old_line  | "Cable"     | []                             | ["Remove the line on pair 4"]
  write_off | "Cable"     | [("Pairs to write off", "5"), ("Reason", "X")] | ["Write off"]
  new_cable | "Cable"     | []                             | ["Start a new cable", "Clear this one"]
  color     | "Colors"    | []                             | ["Edit Violet", "Remove"]
}

test "no edit is made to a cable that another tab has changed, other than by logging" {
  set_time_limit(120s)
  var ours = job_of(25, "3>x"), reordered = job_of(25, "3>x"), cleared = job_of(25, "9 8")
  expect ours.add_line(4, "Mill") and reordered.add_line(4, "Mill") and cleared.add_line(4, "Mill")
  reordered.set_chart(orange_first(25))
  theirs = each(reordered, cleared, job_of(25, "3>x"))
  tab = open_job(ours)
  for attempt in Edit.all {
    save_elsewhere(tab, ours)
    tab.reload()
    tab.click(attempt.screen)
    save_elsewhere(tab, theirs, is_heard: false)
    for (field, text) in attempt.typing { tab.type(field, text) }
    for button in attempt.buttons { tab.click(button) }
    expect (attempt, saved_job(tab)) == (attempt, theirs)
    expect (attempt, tab.has_text(css(".toast"), "another tab has changed")) == (attempt, true)
  }
}

// This is just as the page saved it while a logged color could still be renamed.
const saved_earlier = [
  `{"name":"Creek Road","chart":{"tips":[`,
  `{"name":"White","shade":{"red":246,"green":244,"blue":238}},`,
  `{"name":"Red","shade":{"red":214,"green":47,"blue":47}}],`,
  `"rings":[{"name":"Sky  Blue","shade":{"red":31,"green":111,"blue":214}},`,
  `{"name":"Orange","shade":{"red":245,"green":130,"blue":32}}],`,
  `"pair_count":6},"log":[`,
  `{"tone":[{"pair":1,"side":"tip"},{"heard":{"pair":1,"side":"tip"}}]},`,
  `{"tone":[{"pair":1,"side":"ring"},{"heard":{"pair":1,"side":"ring"}}]},`,
  `{"tone":[{"pair":2,"side":"tip"},{"heard":{"pair":2,"side":"tip"}}]},`,
  `{"tone":[{"pair":2,"side":"ring"},{"heard":{"pair":2,"side":"ring"}}]},`,
  `{"tone":[{"pair":3,"side":"tip"},{"heard":{"pair":3,"side":"tip"}}]},`,
  `{"tone":[{"pair":3,"side":"ring"},"silent"]},`,
  `{"tone":[{"pair":5,"side":"tip"},{"heard":{"pair":5,"side":"tip"}}]},`,
  `{"tone":[{"pair":5,"side":"ring"},{"heard":{"pair":5,"side":"ring"}}]},`,
  `{"respliced":[2]}],"lines":[[1,"Mill"]]}`,
]

test "a cable that an earlier version saved opens with the same pairs good" {
  tab = open_tab("/")
  tab.store(:unsent, "job", saved_earlier.join(""))
  tab.reload()
  expect tab.texts(css(".dots .good")) == ["1", "5"] and tab.texts(css(".dots .faulty")) == ["3"]

  // Saving the color tidies its doubled space, which isn't a new name.
  tap(tab, ["Colors", "Edit Sky Blue", "Save"])
  expect saved_job(tab).chart.rings[0].name == "Sky Blue"
}

test "a cable that was saved before pairs could be written off opens with the same list" {
  tab = open_tab("/")
  tab.store(:unsent, "job", saved_earlier.join("").replace(`[1,"Mill"]`, `[1,"Mill"],[3,"Farm"]`))
  tab.reload()
  tap(tab, ["Repairs", "Copy"])
  expect tab.copied() == """
    Repair list: Creek Road
    2 of 6 pairs good, with 6 of 12 wires tested.

    REPAIRS
    1. Wire 3 ring silent (confirmed)
       Remake the joint of 3 ring (Sky  Blue, Red stripe, bundle 1), and look for a break near the cut.
       Shown by 1 wire.
       Affects Farm (pair 3).

    LINES OUT
    Farm, on pair 3, could move to spare pair 5.

    GOOD SPARES: pair 5
    Good means that both wires arrived in place. It doesn't rule out a short or a ground.
    NOT FULLY TESTED: pairs 2, 4, 6

    """
}
