import test_tabs { BrowserTab, css, open_tab, wait }
import ./steps { add_to_sheet, completed_by, enroll, go_to_learner, open_sheet }

with test_tabs

test "those who came get what was taught, and nobody gets what was only planned" {
  tab = open_sheet()
  tab.click(css(".chip-remove"))
  expect tab.is_visible("Nobody is credited with anything.")
  tab.type("Units actually taught", "courriel")
  tab.click(css("[role=option]"))
  tab.click("Sofia Costa")
  add_to_sheet(tab, "Rosa Mendoza")
  expect tab.texts(css(".outcome")) == ["Credit for 4 learners: 9. Écrire un courriel"]
  tab.click("Save attendance")
  expect tab.is_disabled("Save attendance")
  expect completed_by(tab, "Tuan Pham") == "1 2 3 4 5 6 9"
  expect completed_by(tab, "Rosa Mendoza") == "1 2 3 9"
  expect completed_by(tab, "Sofia Costa") == "1 2 3 4 5"
}

test "attendance can be corrected, undone and cleared" {
  tab = open_sheet()
  tab.click("Save attendance")
  tab.click("Tuan Pham")
  tab.click("Save attendance")
  tab.click("Undo")
  expect tab.is_checked("Tuan Pham")
  tab.click("Clear attendance")
  tab.click("Clear it")
  expect completed_by(tab, "Tuan Pham") == "1 2 3 4 5 6"
}

test "a guest is on the roster, and attending fills her gap" {
  tab = open_tab("/")
  tab.click("Book 1 place for Sofia Costa")
  tab.click(css(".learner:last-child .remedy a"))
  expect tab.is_visible("5 expected, 2 free places") and tab.is_visible("Guest from Cèdre")
  expect not tab.is_visible("Save attendance")
  wait(241m)
  tab.click("Save attendance")
  expect completed_by(tab, "Sofia Costa") == "1 2 3 4 5 6"
  expect tab.count(css(".gap")) == 0
}

test "leaving a half-filled sheet asks first" {
  tab = open_sheet()
  tab.click("Tuan Pham")
  tab.click("Learners")
  expect tab.browser_messages().any(it => it.contains("Leave without saving the attendance?"))
}

test "moving a session off a guest's shift flags her booking, and deleting it reopens her gap" {
  tab = open_tab("/")
  tab.click("Book 1 place for Sofia Costa")
  tab.click(css(".learner:last-child .remedy a"))
  tab.click("Edit")
  tab.type("Ends", "15:30")
  tab.click("Save")
  expect tab.count(css(".roster .badge", text: "Can’t come")) == 1
  tab.click("Catch-up")
  expect tab.has_text(
    css(".booking-flag"),
    "Bouleau, Mon Mar 1, 13:00–15:30. Doesn’t fit their shifts.",
  )
  tab.click(css(".booking-flag a"))
  tab.click("Delete")
  tab.click("Delete it")
  go_to_learner(tab, "Sofia Costa")
  expect tab.is_visible("No session fits in time") and tab.count(css(".booking-flag")) == 0
}

test "a unit that wasn't taught can be moved to the group's next lesson" {
  tab = open_sheet()
  tab.click(css(".chip-remove"))
  tab.click("Save attendance")
  tab.click("Teach it next, and push the rest back")
  expect tab.count(css(".waiting")) == 0
  tab.click("Timetable")
  expect tab.texts(css(".session:has(.hue-2) strong"))
    == ["7. Au téléphone", "8. Demander un congé"]
}

test "someone who's added by mistake isn't recorded as absent" {
  tab = open_sheet()
  add_to_sheet(tab, "Rosa Mendoza")
  tab.click("Rosa Mendoza")
  tab.click("Save attendance")
  tab.click("Back to the week")
  expect tab.texts(css(".state")).last() == "4 present, 0 absent"
}

test "an unsaved sheet follows an edit, and doesn't tick those who are off shift" {
  tab = open_sheet()
  tab.click("Edit")
  tab.type("Ends", "15:00")
  tab.type("Units planned", "courriel")
  tab.click(css("[role=option]"))
  tab.click("Save")
  expect tab.texts(css(".outcome"))
    == ["Credit for 1 learner: 7. Au téléphone, 9. Écrire un courriel"]
}

test "an enrollment that's undone behind an open sheet leaves no credit for the next learner" {
  tab = open_tab("/")
  enroll(tab, "Mistake", "Sapin")
  tab.click("Catch-up")
  tab.click("Take attendance")
  add_to_sheet(tab, "Mistake")
  tab.click("Undo")
  tab.click("Save attendance")
  enroll(tab, "Newcomer", "Sapin")
  expect completed_by(tab, "Newcomer") == ""
}

test "correcting a session's room keeps the absences on its unsaved sheet" {
  tab = open_sheet()
  tab.click("Tuan Pham")
  tab.click("Edit")
  tab.type("Room", "Salle Vigneault")
  tab.click("Save")
  expect not tab.is_checked("Tuan Pham")
}

type Interruption = edit_here | edit_elsewhere | undo | redo

fn move_start(tab: BrowserTab, start: Str) {
  tab.click("Edit")
  tab.type("Starts", start)
  tab.click("Save")
}

test "whatever happens to the book, a sheet keeps what was entered, and saves what it shows" {
  tab = open_tab("/")
  enroll(tab, "Newcomer", "Sapin")
  tab.click("Catch-up")
  tab.click("Take attendance")
  tab.click("Tuan Pham")
  for name in ["Rosa Mendoza", "Newcomer"] { add_to_sheet(tab, name) }
  tab.type("Units actually taught", "courriel")
  tab.click(css("[role=option]"))

  for count in 0..3 {
    match Interruption.all[each(0..Interruption.all.size)] {
      :edit_here => move_start(tab, "08:1{count}")
      :edit_elsewhere => move_start(open_tab(tab.address()), "08:2{count}")
      :undo => if tab.is_enabled("Undo") { tab.click("Undo") }
      :redo => if tab.is_enabled("Redo") { tab.click("Redo") }
    }
  }

  // An Undo may have taken the newcomer out of the book.
  present = if tab.has_text(css(".roll"), "Newcomer") { 5 } else { 4 }
  expect tab.is_checked("Rosa Mendoza") and not tab.is_checked("Tuan Pham")
  expect tab.texts(css(".outcome"))
    == ["Credit for {present} learners: 7. Au téléphone, 9. Écrire un courriel"]
  tab.click("Save attendance")
  tab.click("Back to the week")
  expect tab.texts(css(".state")).last() == "{present} present, 1 absent"
}

test "someone who's enrolled after a lesson isn't credited with it by default" {
  tab = open_tab("/")
  enroll(tab, "Newcomer", "Cèdre")
  tab.click("Catch-up")
  tab.click("Take attendance")
  tab.click("Save attendance")
  expect completed_by(tab, "Newcomer") == ""
  expect tab.texts(css(".gap .mark")).has("7")
}
