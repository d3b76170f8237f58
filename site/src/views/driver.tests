// Steps that the page tests share.
import json
import test_tabs { BrowserTab, css, open_blank_tab, wait }
import ../rules/job { Job }

pub fn open_job(job: Job) -> BrowserTab {
  tab = open_blank_tab()
  tab.visit("/")
  save_elsewhere(tab, job)
  tab
}

// Saves a job as another tab would. Unless `is_heard`, this tab misses it, as a frozen one does.
pub fn save_elsewhere(tab: BrowserTab, job: Job, is_heard: Bool = true) {
  tab.store(:unsent, "job", json.encode(job), is_heard: is_heard)
}

pub fn saved_job(tab: BrowserTab) -> Job {
  json.decode<Job>(tab.stored(:unsent, "job") else panic("nothing is saved"))
}

// Presses each button, with the pause that a person would leave.
pub fn tap(tab: BrowserTab, labels: [Str]) {
  for label in labels {
    tab.click(label)
    wait(1s)
  }
}

// Returns the text of every element that matches, joined with " | ".
pub fn read_all(tab: BrowserTab, selector: Str) -> Text { tab.texts(css(selector)).join(" | ") }

// Writes off pairs under Cable, and returns the refusal if there is one.
pub fn write_off(tab: BrowserTab, pairs: Str, reason: Str) -> ignorable Text {
  tab.click("Cable")
  tab.type("Pairs to write off", pairs)
  tab.type("Reason", reason)
  tab.click("Write off")
  read_all(tab, ".alert")
}

// Sets the size under Cable, and returns the refusal if there is one.
pub fn set_size(tab: BrowserTab, pairs: Str) -> ignorable Text {
  tab.click("Cable")
  tab.type("Pairs in the cable", pairs)
  tab.click("Set size")
  read_all(tab, ".alert")
}

// Adds a line under Cable, which has to be open.
pub fn add_line(tab: BrowserTab, pair: Str, subscriber: Str) {
  tab.type("Pair number", pair)
  tab.type("Who it serves", subscriber)
  tab.click("Add line")
}

// Types pairs under Repairs and submits them. Returns the question or the refusal.
pub fn submit_respliced(tab: BrowserTab, pairs: Str) -> ignorable Text {
  tab.click("Repairs")
  tab.type("Pairs you respliced", pairs)
  tap(tab, ["Mark these respliced"])
  read_all(tab, "dialog h2, .alert")
}

pub fn mark(tab: BrowserTab, pairs: Str) {
  submit_respliced(tab, pairs)
  tap(tab, ["Yes, respliced"])
}

// Follows the callouts to the end, and returns the wires that were called out, in order. Each tone
// arrives in place, unless `taps_for` gives its wire other taps.
pub fn follow_callouts(tab: BrowserTab, taps_for: [(Str, [Str])] = []) -> ignorable List<Text> {
  tab.click("Test")
  var called = List<Text>()
  while not tab.is_visible("See the repair list") {
    wire = read_all(tab, ".called-wire").replace("Pair ", "")
    tap(tab, taps_for.first_where(it => it.0 == wire)?.1 else ["Same colors"])
    called.push(wire)
  }

  called
}

// Puts a ring color in another's place, and returns the ring colors as they then are.
pub fn drag_color(tab: BrowserTab, color: Str, onto: Str) -> ignorable Text {
  tab.click("Colors")
  tab.drag(css(".color b", text: color), css(".color b", text: onto))
  tab.texts(css(".color b"))[5..].join(" ")
}
