import test_tabs { BrowserTab, css }
import ../rules/shorthand { job_of }
import ./driver { drag_color, open_job, read_all, saved_job, tap }

with test_tabs

fn open_editor(taps: Str) -> BrowserTab {
  tab = open_job(job_of(25, taps))
  tab.click("Colors")
  tab
}

fn save_color(tab: BrowserTab, button: Str, name: Str) {
  tab.click(button)
  tab.type("Name", name)
  tab.click("Save")
}

test "a renamed color is called out by its new name" {
  tab = open_editor("")
  save_color(tab, "Edit Slate", "Gray")
  tap(tab, ["Test", "Test 5 ring"])
  expect read_all(tab, ".called > *") == "Pair 5 ring | Gray, White stripe"
}

test "a new shade is drawn in the callout" {
  tab = open_editor("")
  tab.click("Edit White")
  tab.type("Shade", "#102030")
  tap(tab, ["Save", "Test"])
  expect tab.count(css(".callout .wire[style*='background-color: rgb(16, 32, 48)']")) == 1
}

test "a blank or repeated name is refused" {
  tab = open_editor("")
  save_color(tab, "Edit Slate", " red")
  expect read_all(tab, ".alert").starts_with("Another color has that name")
  tab.click("Cancel")
  save_color(tab, "Add a tip color", " ")
  expect read_all(tab, ".alert") == "Give the color a name to call out."
}

test "a good pair keeps its colors when another color is added or moved" {
  tab = open_editor("6")
  save_color(tab, "Add a ring color", "Rose")
  tab.click("Repairs")
  expect read_all(tab, ".spares li") == "7 Red–Blue"
  drag_color(tab, "Blue", "Green")
  tab.click("Repairs")
  expect read_all(tab, ".spares li") == "9 Red–Blue"
  tab.click("Undo")
  expect tab.is_visible("Undone: Reordered the ring colors")
}

test "a color can be removed, unless it's in the log" {
  tab = open_editor("6")
  tap(tab, ["Edit Red", "Remove"])
  expect read_all(tab, ".alert").starts_with("Pair 6 is in the tap log")
  tap(tab, ["Cancel", "Edit Violet", "Remove", "White–Blue", "Use this binder"])
  tab.type("Pair number", "21")
  expect read_all(tab, ".answer") == "Pair 21 is White–Blue, under the White–Orange binder."
}

test "the standard colors come back, unless the log has a color that they lack" {
  tab = open_editor("6")
  save_color(tab, "Edit Slate", "Gray")
  tab.click("Use the standard colors")
  expect tab.texts(css(".color b")).last() == "Slate" and tab.is_disabled("Use the standard colors")
  save_color(tab, "Edit Black", "Pink")
  tap(tab, ["Test", "Test 11 tip", "Same colors", "Colors", "Use the standard colors"])
  expect tab.has_text(css(".toast"), "Pair 11 is in the tap log")
}

test "the standard colors come back after a logged color was only given a new shade" {
  tab = open_editor("1")
  tab.click("Edit White")
  tab.type("Shade", "#ffffff")
  tap(tab, ["Save", "Use the standard colors"])
  expect read_all(tab, ".toast") == "" and tab.is_disabled("Use the standard colors")
  tab.click("Repairs")
  expect read_all(tab, ".spares li") == "1 White–Blue"
}

test "a name that differs from another only in its spaces is refused" {
  tab = open_editor("")
  save_color(tab, "Edit Blue", "Sky Blue")
  save_color(tab, "Edit Green", each("Sky  Blue", "Sky\u{a0}Blue"))
  expect read_all(tab, ".alert").starts_with("Another color has that name")
}

test "two colors can't trade names, and so pass a pair that nobody has toned" {
  tab = open_editor("1")
  for (before, after) in [("Blue", "Pink"), ("Orange", "Blue"), ("Pink", "Orange")] {
    if not tab.is_visible("Edit {before}") { continue }
    save_color(tab, "Edit {before}", after)
    if tab.is_visible("Cancel") { tab.click("Cancel") }
  }

  tab.click("Repairs")
  expect read_all(tab, ".spares li") == "1 White–Blue"
}

test "a logged color can't be renamed, but its capitals and its shade can change" {
  tab = open_editor("1")
  tab.click("Edit Blue")
  tab.type("Name", "Pink")
  tab.type("Shade", "#000080")
  tab.click("Save")
  expect read_all(tab, "dialog .alert")
    == "Blue can't be renamed, since pair 1 is in the tap log under that color. "
      + "Its tones could then pass a pair that nobody has tested."
  expect saved_job(tab) == job_of(25, "1")

  tab.type("Name", "BLUE")
  tab.click("Save")
  save_color(tab, "Edit Orange", "Pink")
  expect saved_job(tab).chart.rings[..2].map(color => "{color.name} {color.shade.hex()}")
    == ["BLUE #000080", "Pink #f58220"]
  tab.click("Repairs")
  expect read_all(tab, ".spares li") == "1 White–BLUE"
}

test "the colors of a logged pair's binder can't be renamed until a new cable is started" {
  tab = open_job(job_of(50, "7t>13t"))
  tab.click("Colors")
  for name in ["Red", "Orange", "Black", "Green", "White", "Blue"] {
    save_color(tab, "Edit {name}", "Pink")
    expect read_all(tab, "dialog .alert").starts_with("{name} can't be renamed")
    tab.click("Cancel")
  }

  save_color(tab, "Edit Slate", "Gray")
  tap(tab, ["Cable", "Start a new cable", "Clear this one", "Colors"])
  save_color(tab, "Edit Red", "Pink")
  expect read_all(tab, ".color b")
    == "White | Pink | Black | Yellow | Violet | Blue | Orange | Green | Brown | Gray"
}
