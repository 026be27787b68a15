// What each form says is wrong, and in what order, in the made-up company.
import test_tabs { BrowserTab, css, open_tab }
import ../screens/steps { fill_in, open_sheet }

with test_tabs

const unpicked = "Pick a unit from the list, or clear what you typed"

fn open_form(address: Str, button: Str) -> BrowserTab {
  tab = open_tab(address)
  tab.click(button)
  tab
}

fn mistakes(tab: BrowserTab) -> List<Text> { tab.texts(css("form [role=alert]")) }

fn is_open(tab: BrowserTab) -> Bool { tab.count(css("dialog form")) == 1 }

// Presses Save. The form has to say just this, stay open and save nothing.
fn expect_mistake(tab: BrowserTab, message: Str) {
  saved = tab.stored(:local, "catch-up-book")
  tab.click("Save")
  expect mistakes(tab) == [message] and is_open(tab)
  expect tab.stored(:local, "catch-up-book") == saved
}

fn type_and_leave(tab: BrowserTab, field: Str, text: Str) {
  tab.type(field, text)
  tab.press("tab")
}

test "a unit's form asks for a pick, and then for a title" {
  tab = open_form("/units", "Add a unit")
  tab.type("Title", "  ")
  type_and_leave(tab, "Prerequisites", "3")
  expect_mistake(tab, unpicked)
  type_and_leave(tab, "Prerequisites", "")
  expect_mistake(tab, "Give the unit a title.")
  tab.type("Title", " Le 5 à 7 ")
  tab.click("Save")
  expect not is_open(tab) and tab.is_visible("Le 5 à 7 was saved.")
}

const incomplete_group = "Give the group a name and a number of places."

test "a new group needs a name and a number of places" {
  tab = open_form("/groups", "Add a group")
  expect_mistake(tab, incomplete_group)
  fill_in(tab, [("Name", "Mélèze"), ("Places", "")])
  expect_mistake(tab, incomplete_group)
  tab.type("Places", "4")
  tab.click("Save")
  expect not is_open(tab)
  expect tab.texts(css("article:last-child :is(h2, p)"))
    == ["Mélèze", "0 of 4 places taken", "0 units taught. No lessons are planned."]
}

test "a mistake that's mended goes, though the book then refuses the change" {
  tab = open_form("/groups", "Edit Bouleau")
  tab.type("Name", "")
  expect_mistake(tab, incomplete_group)
  fill_in(tab, [("Name", "Bouleau"), ("Places", "3")])
  tab.click("Save")
  expect mistakes(tab).is_empty() and is_open(tab) and tab.is_disabled("Undo")
  expect tab.is_visible("The group has more members than that.")
}

test "a session's form asks for a pick, then a date, then a later end, and then places" {
  tab = open_form("/timetable", "Add sessions")
  fill_in(tab, [
    ("Group", "None: an extra session"),
    ("Places", ""),
    ("Date", ""),
    ("Ends", "09:00"),
  ])
  type_and_leave(tab, "Units planned", "3")
  expect_mistake(tab, unpicked)
  type_and_leave(tab, "Units planned", "")
  expect_mistake(tab, "Give the date and both times.")
  tab.type("Date", "2027-03-05")
  expect_mistake(tab, "The session has to end after it starts.")
  fill_in(tab, [("Starts", "10:00"), ("Ends", "11:00")])
  expect_mistake(tab, "Give the number of places.")
  tab.type("Places", "4")
  expect tab.is_visible("Just this one session.")
  tab.click("Save")
  expect not is_open(tab) and tab.is_visible("1 session added.")
}

// Spoils the form's only shift and adds time away with no dates, and then mends each in turn.
fn expect_mistakes_in_hours(tab: BrowserTab) {
  for button in ["Mon", "Tue", "Wed", "Thu", "Fri", "Add time away"] { tab.click(button) }
  tab.type("Shift 1 ends", "")
  expect_mistake(tab, "Choose at least one day for each shift.")
  tab.click("Mon")
  expect_mistake(tab, "Give both times for each shift.")
  tab.type("Shift 1 ends", "16:00")
  expect_mistake(tab, "Give both dates for the time away.")
  fill_in(tab, [("Time away 1 starts", "2027-03-08"), ("Time away 1 ends", "2027-03-09")])
}

test "a teacher's form asks for a shift's days, then its times, and then the dates away" {
  tab = open_form("/teachers", "Add a teacher")
  tab.type("Name", "Roy")
  tab.click("Add a shift")
  expect_mistakes_in_hours(tab)
  tab.click("Save")
  expect not is_open(tab) and tab.is_visible("Roy was saved.")
}

test "a learner's form asks for the same, and only then for a group" {
  tab = open_form("/learners", "Add a learner")
  tab.type("Name", "Roy")
  expect_mistakes_in_hours(tab)
  expect_mistake(tab, "Choose a group.")
}

test "a dialog's mistake stays until the next Save" {
  tab = open_form("/units", "Add a unit")
  type_and_leave(tab, "Prerequisites", "3")
  expect_mistake(tab, unpicked)
  type_and_leave(tab, "Prerequisites", "")
  expect mistakes(tab) == [unpicked]
}

test "a sheet's mistake goes once its field is cleared or picked from, and typing doesn't bring it back" {
  (tab, field) = (open_sheet(), "Units actually taught")
  type_and_leave(tab, field, "3")
  tab.click("Save attendance")
  tab.type(field, "4")
  expect mistakes(tab) == [unpicked]
  match each(0..3) {
    0 => tab.type(field, " ")
    1 => tab.press("enter")
    else => tab.click(css("[role=option]"))
  }

  expect mistakes(tab).is_empty()
  tab.type(field, "5")
  expect mistakes(tab).is_empty() and tab.is_disabled("Undo")
}
