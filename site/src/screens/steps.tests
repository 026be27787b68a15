// What the tests of several screens do on the page, and what they read back from it.
import json
import test_tabs { BrowserTab, css, open_tab }
import ../rules/book { Book }
import ../store { Saved }

pub fn open_book(book: Book) -> BrowserTab {
  tab = open_tab("/")
  tab.store(:local, "catch-up-book", json.encode(Saved { book }))
  tab.reload()
  tab
}

pub fn open_learner(name: Str) -> BrowserTab {
  tab = open_tab("/")
  go_to_learner(tab, name)
  tab
}

pub fn go_to_learner(tab: BrowserTab, name: Str) {
  tab.visit("/learners")
  tab.click(name)
}

// Cèdre's lesson last Friday was planned for unit 7.
pub fn open_sheet() -> BrowserTab {
  tab = open_tab("/")
  tab.click("Take attendance")
  tab
}

// Each entry is a field's label, and what to type there.
pub fn fill_in(tab: BrowserTab, entries: [(Str, Str)]) {
  for (label, text) in entries { tab.type(label, text) }
}

pub fn add_to_sheet(tab: BrowserTab, name: Str) {
  tab.type("Add someone else who came", name)
  tab.press("enter")
}

pub fn completed_by(tab: BrowserTab, name: Str) -> Text {
  go_to_learner(tab, name)
  tab.texts(css(".strip .mark-completed")).join(" ")
}

pub fn enroll(tab: BrowserTab, name: Str, group: Str) {
  tab.click("Learners")
  tab.click("Add a learner")
  tab.type("Name", name)
  tab.type(css("dialog label select"), group)
  tab.click("Save")
}

pub fn tally(tab: BrowserTab) -> List<Text> { tab.texts(css(".tally p")) }

// What's shown beside one gap, which has to be the same on Catch-up and on the learner's page.
pub fn advice(tab: BrowserTab, name: Str, unit: Int) -> List<Text> {
  go_to_learner(tab, name)
  row = tab.texts(css(".gap .mark")).find("{unit}") else panic("that unit isn't a gap")
  shown = tab.texts(css("article:nth-of-type({row + 1}) .remedy > *"))
  link = "a[href='{tab.address()}']"
  tab.click("Catch-up")
  expect tab.texts(css(".learner:has({link}) .gap:nth-of-type({row + 1}) .remedy > *")) == shown
  shown
}

// The teachers that the timetable names in the weeks of February 22, March 1 and March 8.
pub fn who_teaches(tab: BrowserTab) -> List<Text> {
  tab.click("Timetable")
  tab.click("Previous week")
  List.filled_by(3, _ => {
    names = tab.texts(css(".session .teacher")).join(", ")
    tab.click("Next week")
    names
  })
}

pub fn change_teacher(tab: BrowserTab, group: Str, teacher: Str) {
  tab.click("Groups")
  tab.click("Edit {group}")
  tab.type("Teacher", teacher)
  tab.click("Save")
}

pub fn booking_flags(tab: BrowserTab) -> List<Text> {
  tab.click("Catch-up")
  tab.texts(css(".booking-flag p"))
}

pub fn teacher_flags(tab: BrowserTab) -> List<Text> {
  tab.click("Catch-up")
  tab.texts(css(".teacher-flag p"))
}

// Each teacher's extra time this week and next, with any marks.
pub fn extra_time(tab: BrowserTab) -> List<Text> {
  tab.click("Teachers")
  tab.texts(css(".weeks dd"))
}

// Each proposal's unit, its time, its guests, its teacher and its notes.
pub fn cards(tab: BrowserTab) -> List<Text> { tab.texts(css(".proposal :is(h3, p, small)")) }

pub const in_time = "In time for the lessons that need it"

// Each of a group's plans in the next three weeks, after its day of March.
pub fn plans(tab: BrowserTab, group: Str) -> List<Text> {
  var found = List<Text>()
  tab.click("Timetable")
  for week in 0..3 {
    for day in 1..=5 {
      hosts = tab.texts(css(".day:nth-child({day}) .top .badge"))
      for at, plan in tab.texts(css(".day:nth-child({day}) .session strong")) {
        if hosts[at] == group { found.push("{7 * week + day}: {plan}") }
      }
    }

    tab.click("Next week")
  }

  found
}

// The day may be in last week, this one or the next. Returns the question, and anything under it.
pub fn ask_to_call_off(tab: BrowserTab, day: Str) -> List<Text> {
  tab.click("Timetable")
  tab.click("Previous week")
  for _ in 0..2 {
    if not tab.is_visible("Call off {day}") { tab.click("Next week") }
  }

  tab.click("Call off {day}")
  tab.texts(css("dialog :is(h2, p)"))
}

pub fn agree_to_call_off(tab: BrowserTab) { tab.click(css("dialog button", text: "Call off")) }

pub fn call_off(tab: BrowserTab, day: Str) -> ignorable List<Text> {
  asked = ask_to_call_off(tab, day)
  agree_to_call_off(tab)
  asked
}
