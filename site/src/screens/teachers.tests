import test_tabs { BrowserTab, css }
import ../rules/book { Book }
import ../rules/fixtures { february, march, plan_extra }
import ../rules/teachers { Terms }
import ./school { gagnon, midweek, school }
import ./steps { extra_time, open_book }

with test_tabs

fn open_teachers(book: Book) -> BrowserTab {
  tab = open_book(book)
  tab.click("Teachers")
  tab
}

fn add_teacher(tab: BrowserTab, name: Str) {
  tab.click("Add a teacher")
  tab.type("Name", name)
  tab.click("Save")
}

fn terms_shown(tab: BrowserTab) -> List<Text> { tab.texts(css("article :is(hgroup p, .hours li)")) }

const limit_field = "Most extra hours a week"

test "a teacher is added, given hours, a day away and a limit, and removed" {
  tab = open_teachers(Book())
  add_teacher(tab, "Gagnon")
  expect terms_shown(tab) == ["No limit on extra sessions", "Any hour"]

  tab.click("Edit Gagnon")
  tab.type(limit_field, "0")
  for button in ["Add a shift", "Fri", "Add time away"] { tab.click(button) }
  for field in ["Time away 1 starts", "Time away 1 ends"] { tab.type(field, "2027-03-02") }
  tab.click("Save")
  tab.reload()
  expect terms_shown(tab)
    == ["Up to 0 extra hours a week", "Mon–Thu, 08:00–16:00", "Away Tue Mar 2"]

  tab.click("Edit Gagnon")
  tab.type(limit_field, "")
  tab.click("Save")
  expect terms_shown(tab)[0] == "No limit on extra sessions"

  tab.click("Remove Gagnon")
  tab.click("Remove them")
  expect tab.is_visible("There are no teachers yet.")
}

test "teachers are listed alphabetically, and each needs a name of their own" {
  tab = open_teachers(Book())
  for name in ["Roy", "Émond", "de Villers"] { add_teacher(tab, name) }
  add_teacher(tab, " ")
  expect tab.is_visible("Give the teacher’s name.")
  tab.type("Name", each("Émond", " éMOND "))
  tab.click("Save")
  expect tab.is_visible("Another teacher already has that name.")
  expect tab.texts(css("article h2")) == ["de Villers", "Émond", "Roy"]
}

test "a limit that isn't whole hours from 0 isn't taken for no limit" {
  tab = open_teachers(Book())
  tab.click("Add a teacher")
  tab.type("Name", "Gagnon")
  tab.type(limit_field, each("-1", "1.5", "two"))
  tab.click("Save")
  expect tab.count(css("article")) == 0
}

test "extra time counts a teacher's own extra sessions from Monday to Sunday, past ones included" {
  var book = school(terms: Terms { ..midweek, limit: 1 })
  roy = book.save_teacher(none, "Roy", Terms {})
  plan_extra(edit book, march(1), 8, [], teacher: gagnon, minutes: 30)
  for day in [february(28), march(7), march(8), march(15)] {
    plan_extra(edit book, day, 13, [], teacher: gagnon)
  }

  plan_extra(edit book, march(9), 8, [], teacher: roy, minutes: 45)
  tab = open_book(book)
  expect extra_time(tab)
    == ["1 hour 30 minutes", "Over the limit", "1 hour", "0 hours", "45 minutes"]
  expect tab.texts(css("article:first-child .coming a")) == [
    "Érable, Thu Mar 4, 10:00–11:00",
    "Extra session, Sun Mar 7, 13:00–14:00",
    "Extra session, Mon Mar 8, 13:00–14:00",
    "Extra session, Mon Mar 15, 13:00–14:00",
  ]
}
