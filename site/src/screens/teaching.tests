// Who teaches each group and each session.
import test_tabs { BrowserTab, css }
import ../rules/book { Book }
import ../rules/fixtures { days_away, february, march, plan }
import ../rules/shifts { Shift }
import ../rules/teachers { Terms }
import ./school { add_bouleau, erable, gagnon, midweek, school }
import ./steps {
  advice, change_teacher, extra_time, fill_in, open_book, teacher_flags, who_teaches,
}

with test_tabs

// Bélanger and Roy teach too, and Roy is the substitute for Érable's lesson on March 11.
fn with_substitute() -> Book {
  var book = school()
  book.save_teacher(none, "Bélanger", midweek)
  roy = book.save_teacher(none, "Roy", midweek)
  plan(edit book, erable, march(11), 10, [], teacher: roy)
  book
}

fn start_session(tab: BrowserTab, entries: [(Str, Str)]) {
  tab.click("Timetable")
  tab.click("Add sessions")
  fill_in(tab, entries)
}

const extra = "None: an extra session"

test "a new lesson starts with its group's teacher, and can have a substitute" {
  var book = with_substitute()
  add_bouleau(edit book)
  tab = open_book(book)
  change_teacher(tab, "Bouleau", "Roy")
  start_session(tab, [("Date", "2027-03-02")])
  tab.click("Save")
  start_session(tab, [("Date", "2027-03-03"), ("Group", "Bouleau")])
  tab.click("Save")
  start_session(tab, [("Date", "2027-03-05"), ("Group", extra)])
  tab.click("Save")
  start_session(tab, [("Date", "2027-03-10"), ("Teacher", "Bélanger")])
  tab.click("Save")
  tab.click(css(".day:nth-child(3) .session"))
  expect tab.texts(css("main hgroup p"))[0] == "Bélanger · Planned: No unit"
  expect who_teaches(tab) == ["Gagnon", "Gagnon, Roy, Gagnon", "Bélanger, Roy"]
}

test "a handover leaves past lessons and substitutes alone, and one Undo takes it back" {
  tab = open_book(with_substitute())
  change_teacher(tab, "Érable", "Bélanger")
  expect tab.texts(css("article hgroup p")) == ["Bélanger · 2 of 2 places taken"]
  expect who_teaches(tab) == ["Gagnon", "Bélanger", "Roy"]
  tab.click("Teachers")
  expect tab.count(css("[aria-label^=Remove]")) == 0

  tab.click("Undo")
  expect tab.is_visible("Remove Bélanger") and tab.is_disabled("Undo")
  expect who_teaches(tab) == ["Gagnon", "Gagnon", "Roy"]
}

test "a group's lessons follow it to no teacher, and from none to the next" {
  tab = open_book(with_substitute())
  change_teacher(tab, "Érable", "None")
  expect who_teaches(tab) == ["Gagnon", "", "Roy"]
  change_teacher(tab, "Érable", "Bélanger")
  expect who_teaches(tab) == ["Gagnon", "Bélanger", "Roy"]
}

const busy = "Gagnon already has a session then: Érable, Thu Mar 4, 10:00–11:00."

fn set_hours(tab: BrowserTab, start: Str, end: Str) {
  tab.type("Starts", start)
  tab.type("Ends", end)
  tab.click("Save")
}

test "a session can't be added or moved onto another of its teacher's, but can follow it" {
  tab = open_book(school())
  start_session(tab, [("Group", extra), ("Teacher", "Gagnon"), ("Date", "2027-03-04")])
  set_hours(tab, "10:30", "11:30")
  expect tab.count(css(".toast"), showing: busy) == 1 and tab.is_disabled("Undo")
  set_hours(tab, "11:00", "12:00")
  tab.reload()

  tab.click(css(".session:last-child"))
  tab.click("Edit")
  set_hours(tab, "10:30", "11:30")
  expect tab.is_visible(busy)
  expect tab.texts(css("h1")) == ["Extra session, Thu Mar 4, 11:00–12:00"]
}

test "a substitute who has another session then is refused" {
  var book = school()
  bouleau = add_bouleau(edit book)
  lesson = plan(edit book, bouleau, march(4), 10, [])
  tab = open_book(book)
  tab.visit("/timetable/{Int(lesson)}")
  tab.click("Edit")
  tab.type("Teacher", "Gagnon")
  tab.click("Save")
  expect tab.is_visible(busy) and tab.is_disabled("Undo")
}

test "one lesson that clashes refuses a whole run" {
  var book = school()
  add_bouleau(edit book)
  tab = open_book(book)
  start_session(tab, [
    ("Group", "Bouleau"), ("Teacher", "Gagnon"), ("Date", "2027-03-02"), ("Units planned", "bon"),
  ])
  for target in [css("[role=option]"), "Tue", "Thu", "Save"] { tab.click(target) }
  expect tab.is_visible(busy) and tab.count(css(".session")) == 1

  tab.type("Teacher", "None")
  tab.click("Save")
  expect tab.is_visible("3 sessions added.")
}

test "one lesson that clashes refuses a whole handover" {
  var book = with_substitute()
  (bouleau, belanger) = (add_bouleau(edit book), book.teachers.keys()[1])
  plan(edit book, erable, march(2), 10, [], teacher: gagnon)
  plan(edit book, bouleau, march(4), 10, [], teacher: belanger)
  tab = open_book(book)
  change_teacher(tab, "Érable", "Bélanger")
  expect tab.is_visible("Bélanger already has a session then: Bouleau, Thu Mar 4, 10:00–11:00.")
  tab.click("Cancel")
  expect tab.texts(css("article hgroup p"))[0] == "Gagnon · 2 of 2 places taken"
  expect who_teaches(tab) == ["Gagnon", "Gagnon, Gagnon, Bélanger", "Roy"]
}

test "a session is saved outside its teacher's hours or over their limit, and then marked" {
  tab = open_book(school(terms: Terms { ..midweek, limit: 0 }))
  expect teacher_flags(tab).is_empty()
  start_session(tab, [("Group", extra), ("Teacher", "Gagnon"), ("Date", "2027-03-04")])
  set_hours(tab, "14:30", "15:30")
  expect teacher_flags(tab) == ["Gagnon doesn’t work then. Extra session, Thu Mar 4, 14:30–15:30"]
  expect extra_time(tab) == ["1 hour", "Over the limit", "0 hours"]
}

test "a lesson whose teacher is away is flagged until it has a substitute, and still counts" {
  var book = school(terms: Terms {
    ..midweek,
    leaves: days_away(february(25), february(25)) + days_away(march(4), march(4)),
  })

  book.save_teacher(none, "Bélanger", midweek)
  tab = open_book(book)
  expect teacher_flags(tab) == ["Gagnon is away. Érable, Thu Mar 4, 10:00–11:00"]
  expect tab.texts(css(".need small"))[0] == "Needed for unit 3 on Thu Mar 4"
  tab.click(css(".teacher-flag a"))
  tab.click("Edit")
  tab.type("Teacher", "Bélanger")
  tab.click("Save")
  expect teacher_flags(tab).is_empty()
}

test "a day away covers a teacher's night shift, and is the first reason given" {
  nights = Shift { days: [2], start: 22 * 60, end: 6 * 60 }
  var book = school(terms: Terms {
    shifts: midweek.shifts + [nights],
    leaves: days_away(march(2), march(2)),
  })

  bouleau = add_bouleau(edit book)
  plan(edit book, bouleau, march(2), 10, [2], teacher: gagnon)
  for day in [3, 10] { plan(edit book, bouleau, march(day), 5, [], teacher: gagnon) }
  tab = open_book(book)
  expect teacher_flags(tab) == [
    "Gagnon is away. Bouleau, Tue Mar 2, 10:00–11:00",
    "Gagnon is away. Bouleau, Wed Mar 3, 05:00–06:00",
  ]
  expect advice(tab, "Ana", 2) == ["Bouleau, Tue Mar 2, 10:00–11:00", "Suggested"]
}
