// Steps that the tests of several screens share.
import json
import test_tabs { BrowserTab, css, open_tab }
import ../rules/book { Book }
import ../store { Saved }

pub fn open_book(book: Book) -> BrowserTab {
  tab = open_tab("/")
  tab.store(:local, "catch-up-book", json.encode(Saved { book }))
  tab.reload()
  tab
}

pub fn open_learner(name: Str) -> BrowserTab {
  tab = open_tab("/")
  go_to_learner(tab, name)
  tab
}

pub fn go_to_learner(tab: BrowserTab, name: Str) {
  tab.visit("/learners")
  tab.click(name)
}

// Cèdre's lesson last Friday was planned for unit 7.
pub fn open_sheet() -> BrowserTab {
  tab = open_tab("/")
  tab.click("Take attendance")
  tab
}

// Each entry is a field's label, and what to type there.
pub fn fill_in(tab: BrowserTab, entries: [(Str, Str)]) {
  for (label, text) in entries { tab.type(label, text) }
}

pub fn add_to_sheet(tab: BrowserTab, name: Str) {
  tab.type("Add someone else who came", name)
  tab.press("enter")
}

pub fn completed_by(tab: BrowserTab, name: Str) -> Text {
  go_to_learner(tab, name)
  tab.texts(css(".strip .mark-completed")).join(" ")
}

pub fn enroll(tab: BrowserTab, name: Str, group: Str) {
  tab.click("Learners")
  tab.click("Add a learner")
  tab.type("Name", name)
  tab.type(css("dialog label select"), group)
  tab.click("Save")
}

pub fn tally(tab: BrowserTab) -> List<Text> { tab.texts(css(".tally p")) }

// What's shown beside one gap, which has to be the same on Catch-up and on the learner's page.
pub fn advice(tab: BrowserTab, name: Str, unit: Int) -> List<Text> {
  go_to_learner(tab, name)
  row = tab.texts(css(".gap .mark")).find("{unit}") else panic("that unit isn't a gap")
  shown = tab.texts(css("article:nth-of-type({row + 1}) .remedy > *"))
  link = "a[href='{tab.address()}']"
  tab.click("Catch-up")
  expect tab.texts(css(".learner:has({link}) .gap:nth-of-type({row + 1}) .remedy > *")) == shown
  shown
}
