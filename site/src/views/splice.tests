import test_tabs { BrowserTab, css }
import ../rules/shorthand { job_of, job_without }
import ./driver { open_job, read_all, tap }

with test_tabs

// A pair is 20 units high, with its tip at 6 and its ring at 14.
fn has_joint(tab: BrowserTab, kind: Str, from: Int, to: Int) -> Bool {
  tab.count(css("g.joint{kind} .edge[d='M 18 {from} C 50 {from} 50 {to} 82 {to}']")) == 1
}

test "a joint that was heard is solid, and one that's suspected is dotted and stays untested" {
  tab = open_job(job_of(5, "1 2t>4t 5r"))
  expect has_joint(tab, ":not(.suspected):not(.straight)", 26, 66)
  for (from, to) in [(34, 74), (66, 26), (74, 34)] { expect has_joint(tab, ".suspected", from, to) }
  for y in [6, 14, 94] { expect has_joint(tab, ".straight", y, y) }
  expect tab.count(css("g.joint")) == 7 and tab.count(css("button.tested")) == 4
  expect read_all(tab, ".verdict") == "1 good | 2 faulty | 3 untested | 4 faulty | 5 half"
}

test "a joint that's silent or goes to another bundle ends at a tag" {
  tab = open_job(job_of(50, "1 26 2t>x 2r 3r>30t 30t>3r 3t 30r"))
  expect read_all(tab, ".tag") == "✕ silent | →30T | 30T→"
}

test "any wire can be picked for one test, and then the suggestions go on" {
  tab = open_job(job_of(25, "1 2t>x 2r"))
  tap(tab, ["Test 2 tip"])
  expect tab.is_visible("Pair 2 tip")
  tap(tab, ["Same colors"])
  expect tab.texts(css(".verdict"))[1] == "2 good" and tab.is_visible("Pair 3 tip")
  tap(tab, ["Undo"])
  expect tab.texts(css(".verdict"))[1] == "2 faulty" and tab.is_visible("Pair 2 tip")
  tap(tab, ["Go to the suggested 3 tip"])
  expect tab.is_visible("Pair 3 tip")
}

test "a joint has the colors of the wire that the tone was sent on" {
  tab = open_job(job_of(25, "1r>9t"))
  expect tab.attribute(css("g.joint:not(.suspected) .body"), "stroke") == "rgb(31, 111, 214)"
  expect tab.attribute(css("g.joint:not(.suspected) .stripe"), "stroke") == "rgb(246, 244, 238)"
}

test "a written-off pair's wires are tested only by hand, and it stays written off" {
  tab = open_job(job_without(2, "1", [2]))
  for wire in ["2 tip", "2 ring"] {
    expect read_all(tab, ".finished h2") == "Only written-off pairs are left"
    tap(tab, ["Test {wire}", "Same colors"])
  }

  expect read_all(tab, ".finished :is(h2, p)")
    == "Every wire has been tested | 1 of 2 pairs good, with 4 of 4 wires tested."
  expect read_all(tab, ".verdict") == "1 good | 2 written off"
}
