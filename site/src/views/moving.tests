import test_tabs { BrowserTab, css, open_tab }
import ../rules/shorthand { job_of }
import ./driver {
  drag_color, open_job, read_all, save_elsewhere, saved_job, set_size, tap, write_off,
}

with test_tabs

fn open_with_lines(pair_count: Int, taps: Str, lines: [(Int, Str)]) -> BrowserTab {
  var job = job_of(pair_count, taps)
  for (pair, subscriber) in lines { expect job.add_line(pair, subscriber) }
  open_job(job)
}

// Reads the lines that are out or moved, and then the spares.
fn listed(tab: BrowserTab) -> Text {
  tab.click("Repairs")
  "{read_all(tab, ".outages p, .moves li")} / {read_all(tab, ".spares b")}"
}

fn move_under_cable(tab: BrowserTab, line: Str, to: Str) {
  tap(tab, ["Cable", "Move {line}"])
  expect tab.is_disabled("Move line")
  tab.type("To the spare", to)
  tab.click("Move line")
}

test "a line moves off a written-off pair, on to another, and back" {
  tab = open_with_lines(6, "1-6", [(4, "Mill")])
  write_off(tab, "4", "Ground")
  write_off(tab, "3", "Short")
  expect listed(tab) == "Mill, on pair 4, could move to spare pair 5. / 1 | 2 | 5 | 6"
  expect read_all(tab, "hgroup p, .write-offs li")
    == "4 of 6 pairs good, with 12 of 12 wires tested. | Pair 3: Short | Pair 4: Ground"

  tab.click("Move Mill from pair 4")
  expect tab.value("To the spare") == "5" and tab.count(css("option")) == 4
  tab.click("Move line")
  expect listed(tab) == "Mill: from pair 4 (White–Brown) to pair 5 (White–Slate) / 1 | 2 | 6"

  move_under_cable(tab, "Mill from pair 5", "pair 1 (White–Blue)")
  tab.reload()
  expect listed(tab) == "Mill: from pair 4 (White–Brown) to pair 1 (White–Blue) / 2 | 5 | 6"

  tap(tab, ["Cable", "Restore pair 4"])
  move_under_cable(tab, "Mill from pair 1", "pair 4 (White–Brown)")
  expect listed(tab) == " / 1 | 2 | 5 | 6"
  expect read_all(tab, "h3") == "Repairs | Written off | Good spares"

  tab.click("Undo")
  expect tab.is_visible("Undone: Moved Mill from pair 1 to pair 4")
  expect listed(tab) == "Mill: from pair 4 (White–Brown) to pair 1 (White–Blue) / 2 | 4 | 5 | 6"
}

test "with no good spare, a line can't be moved" {
  tab = open_with_lines(6, "1 2>x 3t", [(1, "Ash"), (2, "Birch")])
  tab.click(each("Repairs", "Cable"))
  expect tab.is_disabled("Move Birch from pair 2")
}

test "nothing moves if another tab spoils the spare while the question is open" {
  tab = open_with_lines(6, "1-2 3>x 4-6", [(3, "Mill")])
  tap(tab, ["Repairs", "Move Mill from pair 3"])
  other = open_tab("/")
  status = each("faulty", "written off")
  if status == "faulty" {
    tap(other, ["Test 2 tip", "Silent"])
  } else {
    write_off(other, "2", "Wet")
  }

  expect tab.value("To the spare") == "2"
  tab.click("Move line")
  expect saved_job(tab).lines.keys() == [3]
  expect tab.has_text(css(".toast"), "Nothing was moved, since pair 2 is now {status}")
}

test "nothing moves if another tab has just put a line on the spare" {
  tab = open_with_lines(6, "1-2 3>x", [(3, "Mill")])
  tap(tab, ["Repairs", "Move Mill from pair 3"])
  var theirs = saved_job(tab)
  expect theirs.add_line(2, "School")
  save_elsewhere(tab, theirs, is_heard: each(true, false))
  tab.click("Move line")
  expect saved_job(tab) == theirs and tab.has_text(css(".toast"), "another tab has changed")
}

test "a size that leaves out a moved line's first pair is refused until the line is removed" {
  tab = open_with_lines(25, "3", [(20, "Mill")])
  move_under_cable(tab, "Mill from pair 20", "pair 3 (White–Green)")
  expect set_size(tab, "12")
    == "A line was moved from pair 20, which would no longer be in the cable."
  tap(tab, ["Remove the line on pair 3", "Set size"])
  expect saved_job(tab) == job_of(12, "3")
}

const three_lines: List<(Int, Str)> = [(2, "Ash"), (3, "Birch"), (5, "Cedar")]

test "Move all names every offered move, and makes them as one step" {
  tab = open_with_lines(6, "1 2-5>x 6", three_lines)
  before = saved_job(tab)
  ash = "Ash: from pair 2 (White–Orange) to pair 1 (White–Blue)"
  birch = "Birch: from pair 3 (White–Green) to pair 6 (Red–Blue)"
  tap(tab, ["Repairs", "Move all"])
  expect read_all(tab, "dialog :is(h2, p)") == "Move 2 lines? | {ash} {birch}"
  tap(tab, ["Cancel"])
  expect saved_job(tab) == before

  tap(tab, ["Move all", "Yes, move"])
  expect listed(tab) == "Cedar, on pair 5, has no good spare to move to. | {ash} | {birch} / "
  expect tab.is_disabled("Move Cedar from pair 5") and tab.is_disabled("Move all")
  tab.click("Undo")
  expect tab.is_visible("Undone: Moved 2 lines to spares") and saved_job(tab) == before
}

test "a line that's offered nothing can still be given another's spare" {
  tab = open_with_lines(6, "1 2-5>x 6", three_lines)
  move_under_cable(tab, "Cedar from pair 5", "pair 6 (Red–Blue)")
  expect saved_job(tab).lines.get(6) == "Cedar"
}

test "Move all moves nothing if one of its spares has gone" {
  tab = open_with_lines(6, "1 2-5>x 6", three_lines)
  tap(tab, ["Repairs", "Move all"])
  var theirs = saved_job(tab)
  theirs.mark_repair([6])
  save_elsewhere(tab, theirs, is_heard: each(true, false))
  tap(tab, ["Yes, move"])
  expect saved_job(tab) == theirs
  expect tab.has_text(css(".toast"), "Nothing was moved, since pair 6 is now untested")
}

test "the printed sheet has the moves and the write-offs, and a new cable has neither" {
  tab = open_with_lines(6, "1 2-5>x 6", three_lines)
  write_off(tab, "2-5", "Open")
  tap(tab, ["Repairs", "Move all", "Yes, move"])
  on_screen = read_all(tab, ".outages p, .moves li, .write-offs li")
  expect tab.count(css(".outages p, .moves li, .write-offs li")) == 4
  tab.set_printing(true)
  expect read_all(tab, ".outages p, .moves li, .write-offs li") == on_screen
  expect tab.texts(css("button")) == []

  tab.set_printing(false)
  tap(tab, ["Cable", "Start a new cable", "Clear this one"])
  expect saved_job(tab) == job_of(6, "")
}

test "it all works on a phone, and on the practice cable, which leaves the real one alone" {
  set_time_limit(120s)
  tab = open_with_lines(6, "1", [])
  tab.resize(360, 740)
  tap(tab, ["Practice", "Test 1 tip", "Same colors", "Same colors"])
  write_off(tab, "2-100", "Cut dead at pole 12")
  tab.click("Restore pair 3")
  expect not tab.overflows_horizontally(css("html"))
  tap(tab, ["Repairs", "Move all", "Yes, move"])
  expect read_all(tab, ".moves li").ends_with("to pair 1 (White–Blue, bundle 1)")
  expect read_all(tab, ".write-offs li") == "Pairs 2, 4–100: Cut dead at pole 12"
  expect not tab.overflows_horizontally(css("html"))
  expect saved_job(tab) == job_of(6, "1")
}

test "half of the largest cable can be written off, and its lines moved to the other half" {
  set_time_limit(120s)
  var job = job_of(600, "1-300>x 301-600")
  for pair in 1..=300 { expect job.add_line(pair, "Farm {pair}") }
  tab = open_job(job)
  write_off(tab, "1-300", "Open")
  tap(tab, ["Repairs", "Move all", "Yes, move"])
  expect tab.count(css(".moves li")) == 300 and tab.count(css(".outages li, .spares li")) == 0
  expect read_all(tab, ".repair, .write-offs li") == "Pairs 1–300: Open"
}

// Returns a tab on a cable whose first pair is silent, with Mill moved from there to the second.
fn open_with_mill_moved(pair_count: Int) -> BrowserTab {
  tab = open_with_lines(pair_count, "1>x 2-{pair_count}", [(1, "Mill")])
  tap(tab, ["Repairs", "Move Mill from pair 1", "Move line"])
  tab
}

const mill_moved = "Mill: from pair 1 (White–Blue) to pair 2 (White–Orange)"
const refused_for_mill = "That would make “Lines moved” give other wires for Mill. Removing that line first allows the change."

test "colors can't be reordered under a move until its line is removed, but others can" {
  set_time_limit(120s)
  tab = open_with_mill_moved(5)
  expect drag_color(tab, "Orange", "Blue") == "Blue Orange Green Brown Slate"
  expect tab.has_text(css(".toast"), refused_for_mill)
  expect listed(tab) == "{mill_moved} / 3 | 4 | 5"

  expect drag_color(tab, "Slate", "Brown") == "Blue Orange Green Slate Brown"
  expect listed(tab) == "{mill_moved} / 3 | 4 | 5"

  tap(tab, ["Cable", "Remove the line on pair 2"])
  expect drag_color(tab, "Orange", "Blue") == "Orange Blue Green Slate Brown"
}

test "a cable with a move grows only under the binder that keeps its numbers" {
  set_time_limit(120s)
  tab = open_with_mill_moved(25)
  set_size(tab, "50")
  expect tab.is_disabled("White–Orange") and tab.has_text(css("dialog"), refused_for_mill)
  expect read_all(tab, ".choices small") == "Bundle 1 | Bundle 2 would renumber a move"
  tap(tab, ["White–Blue", "Use this binder", "Repairs"])
  expect saved_job(tab).lines.keys() == [2]
  expect tab.texts(css(".spares b")) == List.filled_by(23, i => "{i + 3}")
}

test "no binder is asked for if every one would renumber a move" {
  tab = open_with_lines(25, "6", [(1, "Mill")])
  move_under_cable(tab, "Mill from pair 1", "pair 6 (Red–Blue)")
  before = saved_job(tab)
  tap(tab, ["Colors", "Edit Slate", "Remove"])
  expect read_all(tab, "dialog :is(h2, .alert)") == "Edit Slate | {refused_for_mill}"
  expect saved_job(tab) == before
}
