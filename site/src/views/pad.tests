import test_tabs { css, open_tab, role }
import ../rules/shorthand { job_of }
import ./driver { open_job, read_all, save_elsewhere, tap }

with test_tabs

test "the callout gives a wire's number, bundle and colors" {
  tab = open_job(job_of(50, "39t"))
  expect read_all(tab, ".called > *")
    == "Pair 39 ring | Bundle 2 White–Orange | Brown, Black stripe"
  expect read_all(tab, ".reason") == "Its mate was just tested, and a pair needs both wires."
  expect tab.attribute(css(".callout .wire"), "style")
    == "background-color: rgb(134, 82, 43); color: rgb(27, 27, 29);"
}

test "a tone is logged in place, silent, or on the colors that are tapped" {
  tab = open_tab("/")
  tap(tab, ["Same colors"])
  expect tab.is_visible("Last: 1 tip arrived in place")
  tap(tab, ["Silent"])
  expect tab.is_visible("Last: 1 ring was silent")
  tap(tab, ["Green", "Red stripe"])
  expect tab.is_visible("Last: 26 tip arrived on 33 ring")
  tap(tab, ["Bundle 1, White–Blue", "Yellow", "Slate stripe"])
  expect tab.is_visible("Last: 26 ring arrived on 20 tip")
}

test "the same colors under another binder are another wire" {
  tab = open_tab("/")
  tap(tab, ["Bundle 2, White–Orange"])
  expect tab.is_visible("but on 26 tip")
  tap(tab, ["Same colors"])
  expect tab.is_visible("Last: 1 tip arrived on 26 tip")
}

test "colors that a short bundle doesn't have can't be tapped" {
  tab = open_job(job_of(27, "9t"))
  tap(tab, ["Bundle 2, White–Orange", "White"])
  expect tab.is_disabled("Same colors") and tab.is_disabled("Green stripe")
  expect read_all(tab, ".stripes small") == "26 tip | 27 tip | none | none | none"
}

test "a double tap doesn't pass the next wire" {
  tab = open_tab("/")
  tab.double_click("Same colors")
  expect tab.is_visible("Last: 1 tip arrived in place") and tab.is_visible("Pair 1 ring")
}

test "colors that were half tapped aren't carried to the next wire" {
  tab = open_job(job_of(75, ""))
  tap(tab, ["Same colors", "Bundle 3, White–Green", "Red"])
  expect tab.is_visible(role(:button, "Blue stripe"))
  tap(tab, [each("Silent", "Undo")])
  expect tab.is_visible("in its proper place") and not tab.is_visible(role(:button, "Blue stripe"))
}

test "Undo takes back a tap, and a reload keeps the rest" {
  tab = open_tab("/")
  expect tab.is_disabled("Undo")
  tap(tab, ["Same colors", "Silent", "Undo"])
  tab.reload()
  expect tab.is_visible("Last: 1 tip arrived in place") and tab.is_visible("Pair 1 ring")
}

test "two tabs share the log, and neither can undo the other's taps" {
  (sender, listener) = (open_tab("/"), open_tab("/"))
  sender.click("Same colors")
  listener.click("Silent")
  expect sender.is_visible("Last: 1 ring was silent") and sender.is_disabled("Undo")
}

test "another tab's change clears the pad, and goes back to the suggested wire" {
  tab = open_job(job_of(25, ""))
  tap(tab, ["Test 9 tip", "Red"])
  expect tab.is_visible("Pair 9 tip") and tab.is_visible(role(:button, "Blue stripe"))
  save_elsewhere(tab, job_of(25, "1"))
  expect tab.is_visible("Pair 2 tip") and not tab.is_visible(role(:button, "Blue stripe"))
}
