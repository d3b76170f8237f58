import test_tabs { BrowserTab, css }
import ../rules/shorthand { job_of, job_without }
import ./driver { follow_callouts, open_job, read_all, tap }

with test_tabs

fn open_list() -> BrowserTab {
  var job = job_of(50, "1-2 3>4 4>3 9t>9r 31")
  _ = job.add_line(2, "School")
  _ = job.add_line(9, "Mill")
  tab = open_job(job)
  tab.click("Repairs")
  tab
}

test "the sheet lists the repairs, the lines that are out, the spares and what's untested" {
  tab = open_list()
  expect read_all(tab, ".count, hgroup p") == "2 | 3 of 50 pairs good, with 11 of 100 wires tested."
  expect read_all(tab, ".repair h4 span")
    == "Pair 9 reversed | Suspected | Pairs 3 and 4 swapped | Confirmed"
  expect tab.texts(css(".repair small"))
    == ["Shown by 1 wire; 1 more still untested. Affects Mill (pair 9).", "Shown by 4 wires."]
  expect tab.texts(css(".repair p"))[1]
    == "Exchange pair 3 (White–Green, bundle 1) with "
      + "pair 4 (White–Brown, bundle 1) on one side of the splice."
  expect read_all(tab, ".outages p") == "Mill, on pair 9, could move to spare pair 1."
  expect read_all(tab, ".spares li") == "1 White–Blue | 31 Red–Blue"
  expect read_all(tab, ".unfinished") == "Don't rely on pairs 5–30, 32–50."
}

test "an untested cable has no repairs, and no spares either" {
  tab = open_job(job_of(25, ""))
  tab.click("Repairs")
  expect tab.is_visible("No faults have been found.") and read_all(tab, ".spares li") == ""
  expect read_all(tab, ".unfinished") == "Don't rely on pairs 1–25."
}

test "respliced pairs aren't spares until they've passed again" {
  tab = open_list()
  tap(tab, ["Mark respliced: Pairs 3 and 4 swapped", "Cancel"])
  expect tab.count(css(".repair")) == 2
  tap(tab, ["Mark respliced: Pairs 3 and 4 swapped", "Yes, respliced"])
  expect tab.count(css(".repair")) == 1 and read_all(tab, ".spares b") == "1 | 31"
  tap(tab, ["Test", "Red", "Brown stripe", "Same colors", "Same colors", "Repairs"])
  expect read_all(tab, ".spares b") == "1 | 3 | 31"
}

test "the list can be copied and downloaded" {
  tab = open_list()
  tap(tab, ["Copy", "Download"])
  copied = tab.copied() else panic("nothing was copied")
  expect copied.contains("GOOD SPARES: pairs 1, 31\n")
  expect tab.downloads().map(file => (file.name, file.text())) == [("repair-list.txt", copied)]
}

test "the last tap leads to the repair list" {
  tab = open_job(job_of(2, "1 2t"))
  tap(tab, ["Silent"])
  expect read_all(tab, ".finished p") == "1 of 2 pairs good, with 4 of 4 wires tested."
  tap(tab, ["See the repair list"])
  expect read_all(tab, ".repair h4 span") == "Wire 2 ring silent | Confirmed"
}

test "the good pairs of a bundle are left out of its remedy, and out of the resplice" {
  tab = open_job(job_of(30, "1-5>26-30 26-30>1-5 6-25"))
  tab.click("Repairs")
  expect read_all(tab, ".repair p").starts_with("Exchange pairs 1–5 of bundle 1 ")
  tap(tab, ["Mark respliced: Pairs 1–5 and 26–30 swapped"])
  expect tab.is_visible("Have you respliced pairs 1–5, 26–30?")
  tap(tab, ["Yes, respliced"])
  expect read_all(tab, "hgroup p") == "20 of 30 pairs good, with 40 of 60 wires tested."
}

test "marking a silent wire doesn't make a spare of the pair that its mate is crossed with" {
  tab = open_job(job_of(25, "1 3 9r>3t 9t>x"))
  tap(tab, ["Repairs", "Mark respliced: Wire 9 tip silent", "Yes, respliced"])
  expect read_all(tab, ".spares b") == "1"
}

test "the question names every repair that a yes takes off the list" {
  tab = open_job(job_of(100, "1-25>26-50 26-50>51-75 51-75>1-25 80>x"))
  tap(tab, ["Repairs", "Mark respliced: Bundle 1 joined to bundle 2"])
  question = read_all(tab, "dialog")
  tap(tab, ["Yes, respliced"])
  expect read_all(tab, ".repair h4 span") == "Pair 80 silent | Confirmed"
  expect question.contains("Have you respliced pairs 1–75?")
  expect question.contains("Bundle 3 joined to bundle 1; Bundle 2 joined to bundle 3.")
}

test "the printed sheet has all of the list, and no buttons" {
  tab = open_list()
  listed = read_all(tab, "article :is(h2, h3, h4, p, small, ul:not(.outages) li)")
  expect tab.is_visible("Print") and listed.contains("Pairs 3 and 4 swapped")
  expect listed.contains("Good spares | Good means that both wires arrived in place.")
  tab.set_printing(true)
  expect read_all(tab, "article :is(h2, h3, h4, p, small, ul:not(.outages) li)") == listed
  expect tab.texts(css("button")) == []
}

test "a run whose ends aren't found is suspected on the sheet and in the text" {
  tab = open_job(job_of(25, "1-7 8-9>9-10"))
  tap(tab, ["Repairs", "Copy"])
  expect read_all(tab, ".repair :is(h4 span, small)")
    == "Pairs 8–9 shifted up by one pair | Suspected | Shown by 4 wires; its ends aren't found yet."
  copied = tab.copied() else panic("nothing was copied")
  expect copied.contains("1. Pairs 8–9 shifted up by one pair (suspected)")
  expect copied.contains("Shown by 4 wires; its ends aren't found yet.")
}

test "a short that's tapped as the pad says is a cross, and the list says what good means" {
  tab = open_job(job_of(6, ""))
  expect tab.is_visible("On several wires? Tap the lowest-numbered, tip before ring.")
  on_3_tip: [Str] = ["White", "Green stripe"]
  follow_callouts(tab, taps_for: [("3 tip", on_3_tip), ("4 tip", on_3_tip)])
  tap(tab, ["See the repair list", "Copy"])
  expect read_all(tab, ".repair h4 span") == "Tones crossed on 3 tip | Confirmed"
  expect read_all(tab, ".spares b") == "1 | 2 | 5 | 6"
  meaning = "Good means that both wires arrived in place. It doesn't rule out a short or a ground."
  expect read_all(tab, "article > :is(h3, p)") == "Repairs | Good spares | {meaning}"
  copied = tab.copied() else panic("nothing was copied")
  expect copied.contains("GOOD SPARES: pairs 1–2, 5–6\n{meaning}\n")
}

test "a repair can be marked though it's linked to a fault among written-off pairs" {
  tab = open_job(job_without(25, "3>9 9>14 14>x", [9, 14]))
  tap(tab, ["Repairs", "Mark respliced: Pair 3 joined to pair 9"])
  expect read_all(tab, "dialog :is(h2, p)")
    == "Have you respliced pairs 3, 9, 14? | "
      + "The earlier tones on those wires stop counting, and each has to be tested again. "
      + "This doesn't restore pairs 9, 14, which won't be called out."
  tap(tab, ["Yes, respliced"])
  expect read_all(tab, ".repair, .toast, .write-offs li") == "Pairs 9, 14: Open"
}
