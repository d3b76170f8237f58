import test_tabs { css, open_tab, wait }
import ./rules/shorthand { job_of }
import ./views/driver { add_line, open_job, read_all, set_size, tap }

with test_tabs

const readme: Str = embed "../../README.md"

test "the example in README.md runs as it's shown" {
  set_time_limit(120s)
  tab = open_tab("/")
  set_size(tab, "3")
  add_line(tab, "2", "Mill")
  tab.click("Test")
  for row in readme.lines().filter(line => line.trim().starts_with("| Pair ")) {
    cells = row.split('|').list()
    expect read_all(tab, ".called-wire") == cells[1].trim()
    tap(tab, cells[2].split(',').list().map(label => label.trim()))
  }

  tap(tab, ["See the repair list", "Copy"])
  expect tab.copied() == readme.split_text("```text\n").list()[1].cut_text("```").0
}

test "the keys log a tone and undo it" {
  tab = open_tab("/")
  tab.press("g")
  wait(1s)
  tab.press("s")
  expect tab.is_visible("Last: 1 ring was silent")
  tab.press("ctrl+z")
  expect tab.is_visible("Last: 1 tip arrived in place")
}

test "the keys log nothing while the callout is out of sight" {
  tab = open_tab("/")
  tap(tab, [each("Help", "Repairs")])
  tab.press("g")
  tab.press("escape")
  tab.click("Test")
  expect read_all(tab, ".progress") == "0 of 100 wires tested"
}

test "the first screen offers the practice cable" {
  tab = open_tab("/")
  tab.click("Try it on a plowed-up cable")
  expect tab.is_visible("Your probe hears")
}

test "a saved cable that's damaged is reported" {
  tab = open_tab("/")
  tab.store(:unsent, "job", "[1, 2")
  expect read_all(tab, ".alert").starts_with("The cable that was saved here couldn't be read")
}

test "every screen fits a phone" {
  set_time_limit(120s)
  tab = open_job(job_of(100, "1-9 10>11 11>10 26>51"))
  tab.resize(360, 740)
  for shown in Screen.all {
    tab.click(shown.label)
    expect not tab.overflows_horizontally(css("html"))
  }
}

test "the largest cable can be finished" {
  set_time_limit(120s)
  tab = open_job(job_of(600, "1-550 551-575>576-600 576-599>551-574 600t>575t"))
  tap(tab, ["Bundle 23, Violet–Green", "Same colors"])
  expect read_all(tab, ".finding > *")
    == "Bundles 23 and 24 swapped | Confirmed | Shown by 100 wires."
  expect read_all(tab, ".finished p") == "550 of 600 pairs good, with 1200 of 1200 wires tested."
}

test "no run of random taps breaks the page" {
  set_time_limit(120s)
  open_job(job_of(27, "1>26 3>4")).run_random_steps(120)
}
