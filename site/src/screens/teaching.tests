// Who teaches each group and each session.
import test_tabs { BrowserTab, css }
import ../rules/book { Book }
import ./school { add_bouleau, change_teacher, erable, march, meet, midweek, school, who_teaches }
import ./steps { open_book }

with test_tabs

// Bélanger and Roy teach too, and Roy is the substitute for Érable's lesson on March 11.
fn with_substitute() -> Book {
  var book = school()
  book.save_teacher(none, "Bélanger", midweek)
  roy = book.save_teacher(none, "Roy", midweek)
  meet(edit book, :group(erable), march(11, 10), roy)
  book
}

fn start_session(tab: BrowserTab, entries: [(Str, Str)]) {
  tab.click("Timetable")
  tab.click("Add sessions")
  for (label, text) in entries { tab.type(label, text) }
}

const extra = "None: an extra session"

test "a new lesson starts with its group's teacher, and can have a substitute" {
  var book = with_substitute()
  add_bouleau(edit book)
  tab = open_book(book)
  change_teacher(tab, "Bouleau", "Roy")
  start_session(tab, [("Date", "2027-03-02")])
  tab.click("Save")
  start_session(tab, [("Date", "2027-03-03"), ("Group", "Bouleau")])
  tab.click("Save")
  start_session(tab, [("Date", "2027-03-05"), ("Group", extra)])
  tab.click("Save")
  start_session(tab, [("Date", "2027-03-10"), ("Teacher", "Bélanger")])
  tab.click("Save")
  tab.click(css(".day:nth-child(3) .session"))
  expect tab.texts(css("main hgroup p"))[0] == "Bélanger · Planned: No unit"
  expect who_teaches(tab) == ["Gagnon", "Gagnon, Roy, Gagnon", "Bélanger, Roy"]
}

test "a handover leaves past lessons and substitutes alone, and one Undo takes it back" {
  tab = open_book(with_substitute())
  change_teacher(tab, "Érable", "Bélanger")
  expect tab.texts(css("article hgroup p")) == ["Bélanger · 2 of 2 places taken"]
  expect who_teaches(tab) == ["Gagnon", "Bélanger", "Roy"]
  tab.click("Teachers")
  expect tab.count(css("[aria-label^=Remove]")) == 0

  tab.click("Undo")
  expect tab.is_visible("Remove Bélanger") and tab.is_disabled("Undo")
  expect who_teaches(tab) == ["Gagnon", "Gagnon", "Roy"]
}

test "a group's lessons follow it to no teacher, and from none to the next" {
  tab = open_book(with_substitute())
  change_teacher(tab, "Érable", "None")
  expect who_teaches(tab) == ["Gagnon", "", "Roy"]
  change_teacher(tab, "Érable", "Bélanger")
  expect who_teaches(tab) == ["Gagnon", "Bélanger", "Roy"]
}
