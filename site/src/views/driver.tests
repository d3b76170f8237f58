// Steps that the page tests share.
import json
import test_tabs { BrowserTab, css, open_blank_tab, wait }
import ../rules/job { Job }

pub fn open_job(job: Job) -> BrowserTab {
  tab = open_blank_tab()
  tab.visit("/")
  tab.store(:unsent, "job", json.encode(job))
  tab
}

pub fn saved_job(tab: BrowserTab) -> Job {
  json.decode<Job>(tab.stored(:unsent, "job") else panic("nothing is saved"))
}

// Presses each button, with the pause that a person would leave.
pub fn tap(tab: BrowserTab, labels: [Str]) {
  for label in labels {
    tab.click(label)
    wait(1s)
  }
}

// Returns the text of every element that matches, joined with " | ".
pub fn read_all(tab: BrowserTab, selector: Str) -> Text { tab.texts(css(selector)).join(" | ") }

// Writes off pairs under Cable, and returns the refusal if there is one.
pub fn write_off(tab: BrowserTab, pairs: Str, reason: Str) -> ignorable Text {
  tab.click("Cable")
  tab.type("Pairs to write off", pairs)
  tab.type("Reason", reason)
  tab.click("Write off")
  read_all(tab, ".alert")
}
