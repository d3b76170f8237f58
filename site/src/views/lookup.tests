import test_tabs
import ../rules/shorthand { job_of }
import ./driver { open_job, read_all }

test "the chart converts a number to colors, and colors to a number" with test_tabs {
  tab = open_job(job_of(128, ""))
  tab.click("Colors")
  tab.type("Pair number", "64")
  expect read_all(tab, ".answer") == "Pair 64 is Black–Brown, under the White–Green binder."
  tab.type("Binder", "6. Red–Blue")
  expect read_all(tab, ".chart b") == "126 | 127 | 128"
  tab.click("White–Green, pair 128")
  expect tab.value("Pair number") == "128"
  tab.type("Pair number", each("129", "", "x"))
  expect read_all(tab, ".answer") == "This cable's pairs are numbered from 1 to 128."
}
