import test_tabs { BrowserTab, css, wait }
import ../rules/shorthand { job_of }
import ./driver { open_job, read_all, saved_job, tap }

with test_tabs

test "Undo says which tap or resplice it took back, in the log's words" {
  tab = open_job(job_of(6, ""))
  tap(tab, ["Silent", "Repairs", "Undo"])
  expect tab.is_visible("Undone: 1 tip was silent")
  tap(tab, ["Test", "Silent", "Repairs", "Mark respliced: Wire 1 tip silent", "Yes, respliced"])
  tab.press("ctrl+z")
  expect tab.is_visible("Undone: Respliced pair 1")
}

// Each kind of step, on 25 pairs with pair 3 silent and a line on pair 4.
table Step  | opening: List<Text>                          | typing: List<(Text, Text)>     | closing: List<Text>                             | words: Str {
  tone      | ["Test", "Test 2 tip"]                       | []                             | ["Red", "Blue stripe"]                          | "2 tip arrived on 6 tip"
  resplice  | ["Repairs", "Mark respliced: Pair 3 silent"] | []                             | ["Yes, respliced"]                              | "Respliced pair 3"
  size      | ["Cable"]                                    | [("Pairs in the cable", "9")]  | ["Set size"]                                    | "Set the size to 9 pairs"
  binder    | ["Cable"]                                    | [("Pairs in the cable", "50")] | ["Set size", "White–Orange", "Use this binder"] | "Set the size to 50 pairs, with the log under the White–Orange binder"
  new_line  | ["Cable"]                                    | [("Pair number", "5"), ("Who it serves", "X")] | ["Add line"]                    | "Added the line on pair 5"
  old_line  | ["Cable"]                                    | []                             | ["Remove the line on pair 4"]                   | "Removed the line on pair 4"
  shade     | ["Colors", "Edit Blue"]                      | [("Shade", "#000080")]         | ["Save"]                                        | "Changed the shade of Blue"
  name      | ["Colors", "Edit Slate"]                     | [("Name", "Gray")]             | ["Save"]                                        | "Renamed Slate to Gray"
  new_color | ["Colors", "Add a tip color"]                | [("Name", "Rose")]             | ["Save"]                                        | "Added the color Rose"
  old_color | ["Colors", "Edit Rose"]                      | []                             | ["Remove"]                                      | "Removed the color Rose"
  standard  | ["Colors"]                                   | []                             | ["Use the standard colors"]                     | "Used the standard colors"
  new_cable | ["Cable", "Start a new cable"]               | []                             | ["Clear this one"]                              | "Started a new cable"
}

// Reads each toast, without the × that dismisses it.
fn messages(tab: BrowserTab) -> List<Text> {
  tab.texts(css(".toast")).map(text => text.replace(" ×", ""))
}

test "each Undo says what its own step was, and one with no step left says nothing" {
  set_time_limit(120s)
  var job = job_of(25, "3>x")
  expect job.add_line(4, "Mill")
  tab = open_job(job)
  for step in Step.all {
    tap(tab, step.opening.map(label => label[..]))
    for (field, text) in step.typing { tab.type(field, text) }
    tap(tab, step.closing.map(label => label[..]))
  }

  is_by_key = each(true, false)
  for step in reverse Step.all {
    if is_by_key { tab.press("ctrl+z") } else { tab.click("Undo") }
    expect messages(tab) == ["Undone: {step.words}"]
    wait(10s)
  }

  tab.press("ctrl+z")
  expect messages(tab) == []
}

// Whether the message is wholly in the window, and none is over the pad.
fn is_clear_of_the_pad(tab: BrowserTab, message: Str, window_height: Int) -> Bool {
  shown = tab.bounding_box(css("#undone, .toast", showing: message))
  covers_pad =
    messages(tab) != [] and tab.bounding_box(css(".toasts")).overlaps(tab.bounding_box(css(".pad")))
  0.0 <= shown.y and shown.y + shown.height <= F64(window_height) and not covers_pad
}

test "on a phone, the message is in sight and doesn't cover the pad" {
  set_time_limit(120s)
  (width, height) = each((360, 740), (320, 520), (740, 360), (768, 360))
  tab = open_job(job_of(2, "1t"))
  tab.resize(width, height)
  tap(tab, ["Silent", "Silent", "Silent"])

  // The first of these brings back the pad, which pushes the Undo button down.
  for wire in ["2 ring", "2 tip"] {
    tab.click("Undo")
    expect is_clear_of_the_pad(tab, "Undone: {wire} was silent", height)
  }

  tap(tab, ["Repairs", "Undo"])
  expect messages(tab).first() == "Undone: 1 ring was silent"
  tab.click("Test")
  expect messages(tab) == [] or is_clear_of_the_pad(tab, "Undone: 1 ring was silent", height)
  tab.click("Silent")
  expect read_all(tab, ".last-tap p") == "Last: 1 ring was silent"
}

test "Undo goes back 200 steps, and not past a reload" {
  set_time_limit(120s)
  tab = open_job(job_of(1, ""))
  for _ in 0..201 { tap(tab, ["Test 1 tip", "Silent"]) }
  for _ in 0..200 {
    tab.press("ctrl+z")
    wait(10s)
  }

  expect tab.is_disabled("Undo") and saved_job(tab) == job_of(1, "1t>x")
  tap(tab, ["Silent"])
  tab.reload()
  expect tab.is_disabled("Undo")
}
