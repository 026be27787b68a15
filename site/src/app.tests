import test_tabs { BrowserTab, css, open_tab }
import ./screens/steps { fill_in, tally }

with test_tabs

fn start_empty(tab: BrowserTab) {
  tab.click("Start my own book")
  tab.click("Replace this book")
}

fn fill(tab: BrowserTab, button: Str, entries: [(Str, Str)]) {
  tab.click(button)
  fill_in(tab, entries)
  if tab.is_visible(css("[role=option]")) { tab.click(css("[role=option]")) }
  tab.click("Save")
}

test "a coordinator goes from an empty book to a first make-up" {
  tab = open_tab("/")
  start_empty(tab)
  tab.click("List the units and their prerequisites")
  fill(tab, "Add a unit", [("Title", "Bonjour")])
  tab.click("Groups")
  for name in ["Matin", "Midi"] { fill(tab, "Add a group", [("Name", name)]) }
  tab.click("Learners")
  fill(tab, "Add a learner", [("Name", "Ana"), (css("dialog label select"), "Matin")])
  tab.click("Timetable")
  fill(tab, "Add sessions", [("Date", "2027-02-26"), ("Units planned", "bon")])
  fill(tab, "Add sessions", [("Group", "Midi"), ("Date", "2027-03-03"), ("Units planned", "bon")])
  tab.click("Catch-up")
  expect tab.is_visible("Nobody has a unit to make up.")
  tab.click("Take attendance")
  tab.click("Ana")
  tab.click("Save attendance")
  tab.click("Catch-up")
  expect tab.texts(css(".remedy a")) == ["Midi, Wed Mar 3, 10:00–11:00"]
}

test "each screen of an empty book says so, and Undo brings back the made-up company" {
  tab = open_tab("/")
  start_empty(tab)
  expect tab.has_text(css("main h2"), "Four steps set up your book.")
  tab.click("Learners")
  expect tab.is_visible("Nobody is enrolled yet.") and tab.is_visible("Add a group first")
  tab.click("Groups")
  expect tab.is_visible("There are no groups yet.")
  tab.click("Units")
  expect tab.is_visible("There are no units yet.")

  tab.click("Undo")
  tab.click("Catch-up")
  expect tab.is_visible("This is a made-up company. Try anything you like.")
  expect tab.is_visible("Mon Mar 1 · 9 of 16 learners with gaps")
}

fn open_file(tab: BrowserTab, contents: [u8]) {
  tab.add_file("backup.json", "application/json", contents)
  tab.click("Backups")
  tab.type(css("input[type=file]"), "backup.json")
}

test "a backup carries the book to another browser" {
  tab = open_tab("/")
  tab.click("Book 8 suggested places")
  tab.click("Backups")
  tab.click("Download a backup")
  other = open_tab("/", browser: "laptop")
  start_empty(other)
  open_file(other, tab.downloads()[0].body)
  expect other.is_visible("Open a backup with 16 learners?")
  other.click("Replace this book")
  expect other.texts(css(".tally p"))[0] == "8 gaps arranged"
  for it in [tab, other] { it.visit("/teachers") }
  expect other.count(css("article")) == 2
    and other.texts(css("article")) == tab.texts(css("article"))
}

test "a new unit doesn't take the place of one that was added to a backup by hand" {
  tab = open_tab("/units")
  open_file(tab, `{"book": {"course": {"units": [{"id": 1, "title": "Bonjour"}]}}}`.bytes)
  tab.click("Replace this book")
  tab.click("Units")
  fill(tab, "Add a unit", [("Title", "Horaires")])
  expect tab.texts(css(".unit strong")) == ["1. Bonjour", "2. Horaires"]
}

test "a file that isn't a backup changes nothing" {
  tab = open_tab("/")
  open_file(tab, each("", `{}`, "name,group").bytes)
  expect tab.is_visible("That file isn’t a backup of a catch-up book.")
  expect tab.is_disabled("Undo")
}

test "a saved book that can't be read is reported" {
  tab = open_tab("/")
  tab.store(:local, "catch-up-book", "garbled")
  tab.reload()
  expect tab.has_text(css(".alert.danger"), "can’t be read")
}

test "a change to the example replaces a book that can't be read, and the browser keeps a copy" {
  tab = open_tab("/")
  tab.store(:local, "catch-up-book", "garbled")
  tab.reload()
  tab.click("Book 1 place for Amir Haddad")
  tab.reload()
  expect tally(tab)[0] == "1 gap arranged" and tab.count(css(".alert.danger")) == 0
  expect tab.stored(:local, "catch-up-book.unread") == "garbled"
}

test "a booking that couldn't be saved isn't announced as made" {
  tab = open_tab("/")
  tab.set_storage_full(true)
  tab.click("Book 1 place for Amir Haddad")
  expect not tab.is_visible("Booked.")
  tab.set_storage_full(false)
  tab.click("Book 2 places for Priya Nair")
  expect tab.is_visible("Booked.")
}

test "no screen breaks under random use, whether the book is full or empty" {
  set_time_limit(120s)
  tab = open_tab("/")
  if each(false, true) { start_empty(tab) }
  tab.visit(each("/", "/timetable", "/learners", "/teachers", "/groups", "/units"))
  tab.run_random_steps(40)
}

test "every screen fits a phone" {
  set_time_limit(120s)
  tab = open_tab("/")
  tab.resize(360, 740)
  for link in [
    "Marcus Reid", "Timetable", "Learners", "Teachers", "Groups", "Units", "Catch-up",
    "Take attendance",
  ] {
    tab.click(link)
    expect not tab.overflows_horizontally(css("html"))
  }
}
