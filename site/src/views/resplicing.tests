import test_tabs { BrowserTab, css, open_tab }
import ../rules/shorthand { job_of, log_of }
import ../rules/survey { Entry }
import ./driver {
  drag_color, follow_callouts, mark, open_job, read_all, save_elsewhere, saved_job, set_size,
  submit_respliced, tap, write_off,
}

with test_tabs

const field = "Pairs you respliced"
const swapped_3_and_4 = "1-2 3>4 4>3 5-6"

test "a module that's remade for one reversed pair has to pass again, all of it" {
  set_time_limit(120s)
  tab = open_job(job_of(25, "1-6 7t>7r 7r>7t 8-25"))
  mark(tab, "1-25")
  for _ in 0..2 {
    expect read_all(tab, "hgroup p") == "0 of 25 pairs good, with 0 of 50 wires tested."
    expect read_all(tab, ".repair, .spares li, .unfinished") == "Don't rely on pairs 1–25."
    tab.reload()
    tab.click("Repairs")
  }

  expect follow_callouts(tab).size == 50
  expect read_all(tab, ".finished p") == "25 of 25 pairs good, with 50 of 50 wires tested."
}

test "a bundle that was all reversed is marked at once, and undone at once" {
  reversed = List.filled_by(25, i => i + 26).map(pair => "{pair}t>{pair}r {pair}r>{pair}t")
  job = job_of(50, "1-25 {reversed.join(" ")}")
  tab = open_job(job)
  tab.click("Repairs")
  expect tab.count(css(".repair")) == 25
  mark(tab, "26–50")
  expect tab.count(css(".repair")) == 0
  expect tab.texts(css(".spares b")) == List.filled_by(25, i => "{i + 1}")
  expect read_all(tab, "hgroup p") == "25 of 50 pairs good, with 50 of 100 wires tested."
  tab.click("Undo")
  expect tab.is_visible("Undone: Respliced pairs 26–50")
  expect tab.count(css(".repair")) == 25 and saved_job(tab) == job
}

test "Cancel keeps what was typed, and a yes clears it and calls out the line's pair first" {
  var job = job_of(6, "1-6")
  expect job.add_line(4, "Mill")
  tab = open_job(job)
  expect submit_respliced(tab, "6, 3-4, 3") == "Have you respliced pairs 3–4, 6?"
  tap(tab, ["Cancel"])
  expect saved_job(tab) == job and tab.value(field) == "6, 3-4, 3"

  tap(tab, ["Mark these respliced", "Yes, respliced"])
  expect tab.value(field) == "" and read_all(tab, ".spares b, .outages p") == "1 | 2 | 5"
  expect saved_job(tab).lines == job.lines
  tab.click("Test")
  expect read_all(tab, ".called-wire") == "Pair 4 tip"
  expect tab.is_visible("Last: Respliced pairs 3–4, 6")
  tap(tab, ["Same colors"])
  expect tab.texts(css(".verdict"))[3] == "4 half"
}

test "a mistake is refused with its reason, and no question is asked" {
  job = job_of(6, "1-6")
  tab = open_job(job)
  expect submit_respliced(tab, "2, 7") == "Pair 7 is outside the cable, which has 6 pairs."
  expect submit_respliced(tab, "two") == "Give the pairs in digits, as in 3, 21-25."
  expect submit_respliced(tab, "5-4") == "The range 5–4 runs backward."
  expect submit_respliced(tab, "") == "Give the pairs in digits, as in 3, 21-25."
  expect saved_job(tab) == job
  expect submit_respliced(tab, "2") == "Have you respliced pair 2?"
}

test "a written-off pair stays written off, and is untested once it's restored" {
  tab = open_job(job_of(6, "1-4 5>x 6"))
  write_off(tab, "3", "Ground")
  mark(tab, "2-3")
  expect read_all(tab, ".repair h4 > span:first-child, .write-offs li")
    == "Pair 5 silent | Pair 3: Ground"
  expect follow_callouts(tab) == ["2 tip", "2 ring"]
  tap(tab, ["Cable", "Restore pair 3", "Test"])
  expect tab.texts(css(".verdict"))[2] == "3 untested"
}

test "a pair can be marked before anything is tested" {
  tab = open_job(job_of(6, ""))
  mark(tab, "2")
  expect saved_job(tab).log == [Entry.respliced([2])]
  tab.click("Log")
  expect read_all(tab, "tbody tr > :nth-child(-n+2)") == "pair 2 | Respliced"
  tab.click("Test")
  expect tab.texts(css(".verdict")) == List.filled_by(6, i => "{i + 1} untested")
}

test "a yes logs nothing once another tab has set the size, and the page says why" {
  tab = open_job(job_of(6, "1-6"))
  submit_respliced(tab, "2")
  set_size(open_tab("/"), "12")
  tap(tab, ["Yes, respliced"])
  expect saved_job(tab) == job_of(12, "1-6") and tab.value(field) == "2"
  expect read_all(tab, ".spares b") == "1 | 2 | 3 | 4 | 5 | 6"
  expect tab.has_text(css(".toast"), "That wasn't saved, since another tab has changed the cable.")
}

test "marking one pair of a cross doesn't make a spare of the other" {
  job = job_of(6, "1-4 5t 5r>3t 6")
  tab = open_job(job)
  expect submit_respliced(tab, "4-6")
    == "That would hide a fault on pair 3, where a tone from the pairs you typed arrived. "
      + "Add pair 3, or first tone the stray wires again."
  expect saved_job(tab) == job and tab.value(field) == "4-6"
  if each(true, false) {
    mark(tab, "3, 4-6")
    expect read_all(tab, ".repair, .spares b") == "1 | 2"
  } else {
    tap(tab, ["Test", "Test 5 ring", "Same colors"])
    mark(tab, "4-6")
    expect read_all(tab, ".repair, .spares b") == "1 | 2 | 3"
  }
}

test "one pair of a cross isn't marked if another tab hears the cross while the question is open" {
  tab = open_job(job_of(6, "3 5t"))
  submit_respliced(tab, "5")
  save_elsewhere(tab, job_of(6, "3 5t 5r>3t"), is_heard: each(true, false))
  tap(tab, ["Yes, respliced"])
  expect saved_job(tab).log == log_of("3 5t 5r>3t") and tab.value(field) == "5"
  expect tab.has_text(css(".toast"), "That wasn't saved")
}

test "half of a swap can be marked, and the question says that the other half's tones count" {
  tab = open_job(job_of(6, swapped_3_and_4))
  submit_respliced(tab, "1-3")
  expect read_all(tab, "dialog p")
    == "The earlier tones on those wires stop counting, and each has to be tested again. "
      + "Tones from other pairs still count, and leave pair 3 faulty."
  tap(tab, ["Yes, respliced"])
  expect read_all(tab, ".repair h4 span, .spares b") == "Pairs 3 and 4 swapped | Suspected | 5 | 6"

  // The swap has been mended, and the callouts find that out.
  expect follow_callouts(tab).size == 8
  expect read_all(tab, ".finished p") == "6 of 6 pairs good, with 12 of 12 wires tested."
}

test "Enter asks too, and Escape logs nothing" {
  tab = open_job(job_of(6, "1-6"))
  tab.click("Repairs")
  tab.type(field, "2")
  tab.press_in(field, "enter")
  expect tab.is_visible("Have you respliced pair 2?")
  tab.press("escape")
  expect saved_job(tab) == job_of(6, "1-6") and tab.value(field) == "2"
}

test "the field, its button and its refusal aren't printed" {
  tab = open_job(job_of(6, ""))
  submit_respliced(tab, "7")
  shown = "{field} | Mark these respliced | Pair 7 is outside the cable, which has 6 pairs."
  expect read_all(tab, "form > *") == shown
  tab.set_printing(true)
  expect read_all(tab, "form > *") == "" and not tab.is_visible(css("input"))
}

test "it works on a phone, and on the practice cable, which leaves the real one alone" {
  set_time_limit(120s)
  tab = open_job(job_of(6, "1"))
  tab.resize(360, 740)
  tap(tab, ["Practice", "Silent", "Silent"])
  expect submit_respliced(tab, "101") == "Pair 101 is outside the cable, which has 100 pairs."
  expect tab.count(css(".repair")) == 1 and not tab.overflows_horizontally(css("html"))
  mark(tab, "1-25")
  expect tab.count(css(".repair")) == 0 and tab.value(field) == ""

  // The first line's pair was reversed, and the probe now hears its tip in place.
  tab.click("Test")
  expect read_all(tab, ".heard p") == "White–Blue binder | {read_all(tab, ".called-colors")}"
  expect saved_job(tab) == job_of(6, "1")
}

test "all of the largest cable can be marked" {
  set_time_limit(120s)
  tab = open_job(job_of(600, "1-550 551-575>576-600 576-600>551-575"))
  mark(tab, "1-600")
  expect read_all(tab, "hgroup p") == "0 of 600 pairs good, with 0 of 1200 wires tested."
  tap(tab, ["Test", "Same colors", "Same colors", "Repairs"])
  expect read_all(tab, ".repair, .spares b, .unfinished") == "1 | Don't rely on pairs 2–600."
}

test "once one pair of a cross is marked, the other's wire is called out too" {
  set_time_limit(120s)
  crossed: List<(Str, [Str])> = [("4 tip", ["White", "Green stripe"])]
  tab = open_job(job_of(6, ""))
  follow_callouts(tab, taps_for: crossed)
  mark(tab, "3")
  tab.reload()
  if each(true, false) {
    expect follow_callouts(tab).sorted() == ["3 ring", "3 tip", "4 tip"]
    tab.click("Repairs")
    expect read_all(tab, ".repair, .spares b") == "1 | 2 | 3 | 4 | 5 | 6"
  } else {
    expect Set.of(follow_callouts(tab, taps_for: crossed)).keys().sorted()
      == ["3 ring", "3 tip", "4 tip"]
    tab.click("Repairs")
    expect read_all(tab, ".repair h4 span") == "Tones crossed on 3 tip | Confirmed"
  }
}

test "a written-off wire whose tone reached a marked pair is called out, and stays written off" {
  set_time_limit(120s)
  tab = open_job(job_of(6, swapped_3_and_4))
  write_off(tab, "3", "Wet")
  mark(tab, "4")
  tab.click("Test")
  expect read_all(tab, ".called-wire, .reason")
    == "Pair 3 tip | Its tone arrived on 4 tip before pair 4 was respliced. Send it again."
  expect follow_callouts(tab, taps_for: [("3 tip", ["Silent"]), ("3 ring", ["Silent"])]).sorted()
    == ["3 ring", "3 tip", "4 ring", "4 tip"]
  tab.click("Repairs")
  expect read_all(tab, ".repair, .write-offs li, .spares b") == "Pair 3: Wet | 1 | 2 | 4 | 5 | 6"
}

test "swapped bundles can be marked one after the other" {
  set_time_limit(120s)
  tab = open_job(job_of(50, "1-25>26-50 26-50>1-25"))
  for (typed, asked) in [("1-25", "1–25"), ("26-50", "26–50")] {
    expect submit_respliced(tab, typed) == "Have you respliced pairs {asked}?"
    tap(tab, ["Yes, respliced"])
  }

  expect read_all(tab, "hgroup p, .repair") == "0 of 50 pairs good, with 0 of 100 wires tested."
}

test "a run can be marked without the untested pair that it ran onto" {
  tab = open_job(job_of(25, "1-7 8-12>9-13 14-25"))
  mark(tab, "8-12")
  expect read_all(tab, ".repair, .unfinished") == "Don't rely on pairs 8–13."
  expect read_all(tab, "hgroup p") == "19 of 25 pairs good, with 38 of 50 wires tested."
}

test "a stray tone's pair is refused if the pair that it reached has a wire in place, and only then" {
  tab = open_job(job_of(6, "1-2 {each("3", "3t")} 4 5t 5r>3t 6"))
  expect submit_respliced(tab, "5").starts_with("That would hide a fault on pair 3,")

  save_elsewhere(tab, job_of(6, "1-2 4 5t 5r>3t 6"))
  mark(tab, "5")
  expect read_all(tab, ".repair, .unfinished") == "Don't rely on pairs 3, 5."
  expect read_all(tab, "hgroup p") == "4 of 6 pairs good, with 8 of 12 wires tested."
}

test "marking a silent wire takes in the split that shares its pair" {
  tab = open_job(job_of(6, "1-2 3t>x 3r>4t 4t>3r 4r 5-6"))
  tab.click("Repairs")
  expect read_all(tab, ".repair h4 span")
    == "Wire 3 tip silent | Confirmed | Pairs 3 and 4 split | Confirmed"
  tap(tab, ["Mark respliced: Wire 3 tip silent"])
  expect read_all(tab, "dialog h2") == "Have you respliced pairs 3–4?"
  expect read_all(tab, "dialog p").contains("this also covers: Pairs 3 and 4 split.")
  tap(tab, ["Yes, respliced"])
  expect read_all(tab, ".repair, .spares b, .unfinished")
    == "1 | 2 | 5 | 6 | Don't rely on pairs 3–4."
}

test "a tone between two written-off pairs is due again once the marked one is restored" {
  set_time_limit(120s)
  tab = open_job(job_of(6, swapped_3_and_4))
  write_off(tab, "3-4", "Wet")
  mark(tab, "4")
  tab.click("Test")
  expect read_all(tab, ".finished h2") == "Only written-off pairs are left"
  tap(tab, ["Cable", "Restore pair 4"])
  expect follow_callouts(tab) == ["3 tip", "3 ring", "4 tip", "4 ring"]
  tab.click("Repairs")
  expect read_all(tab, ".repair, .write-offs li, .spares b") == "Pair 3: Wet | 1 | 2 | 4 | 5 | 6"
}

test "undoing a mark leaves no wire due again" {
  tab = open_job(job_of(6, swapped_3_and_4))
  mark(tab, "4")
  tab.click("Test")
  expect read_all(tab, ".called-wire") == "Pair 3 tip"
  tab.click("Undo")
  expect tab.is_visible("Undone: Respliced pair 4")
  expect read_all(tab, ".finished h2") == "Every wire has been tested"
  tab.click("Repairs")
  expect read_all(tab, ".repair h4 span") == "Pairs 3 and 4 swapped | Confirmed"
}

test "a wire that's due again follows its colors" {
  set_time_limit(120s)
  tab = open_job(job_of(6, swapped_3_and_4))
  mark(tab, "4")
  expect drag_color(tab, "Brown", "Green") == "Blue Orange Brown Green Slate"
  tab.click("Test")
  expect read_all(tab, ".called > *") == "Pair 4 tip | White, Green stripe"
  expect read_all(tab, ".reason")
    == "Its tone arrived on 3 tip before pair 3 was respliced. Send it again."
}
