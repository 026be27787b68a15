// What a gap's line says when nothing is suggested for it. It's 09:00 on Monday, March 1, 2027.
import test_tabs { BrowserTab, css, open_tab }
import ../rules/book { Book }
import ../rules/fixtures {
  birch, cedar, february, join, maple, march, plan, small_book, teach, units,
}
import ../rules/people { Places }
import ../screens/steps { advice, fill_in, go_to_learner, open_book, tally }

with test_tabs

// That leaves Bouleau one free place.
fn open_with_5_places() -> BrowserTab {
  tab = open_tab("/groups")
  tab.click("Edit Bouleau")
  tab.type("Places", "5")
  tab.click("Save")
  tab.click("Catch-up")
  tab
}

test "a gap whose only place is suggested to someone else says who" {
  tab = open_with_5_places()
  expect advice(tab, "Sofia Costa", 6)
    == ["Bouleau, Mon Mar 1, 13:00–14:00", "Place suggested to Priya Nair"]
  expect advice(tab, "Marcus Reid", 7)
    == ["Bouleau, Wed Mar 3, 13:00–14:00", "Place suggested to Priya Nair"]
  expect advice(tab, "Marcus Reid", 6) == ["No session fits in time"]
  expect tally(tab)
    == ["6 gaps ready to book", "2 gaps needing a choice", "6 gaps with nothing in time"]
}

test "a gap that needs a choice has its own square, and still gets an extra session" {
  tab = open_with_5_places()
  expect tab.texts(css(".gap .mark-choice")) == ["7", "6"]
  go_to_learner(tab, "Sofia Costa")
  expect tab.attribute(css(".strip .mark-choice"), "aria-label")
    == "6. Santé et sécurité: Needs a choice"
  expect tab.texts(css(".legend li:has(.mark-choice)")) == ["Needs a choice"]
  expect tab.texts(css(".proposal hgroup > *"))
    == ["6. Santé et sécurité", "Tue Mar 2, 12:00–13:00"]
  expect tab.texts(css("#groups td small"))[0] == "1 of 1 can be made up in time"
}

test "booking the suggestions books no choice, and uses up the places" {
  tab = open_with_5_places()
  tab.click("Book 6 suggested places")
  expect advice(tab, "Sofia Costa", 6) == ["No session fits in time"]
  expect advice(tab, "Marcus Reid", 7) == ["No session fits in time"]
  expect tally(tab) == ["6 gaps arranged", "8 gaps with nothing in time"]
}

test "making a choice shares the other places out again" {
  tab = open_with_5_places()
  go_to_learner(tab, "Sofia Costa")
  tab.click("Unit 6 is in 2 upcoming sessions")
  tab.click("Book with Bouleau on Mon Mar 1")
  expect advice(tab, "Priya Nair", 6) == ["No session fits in time"]
  expect advice(tab, "Priya Nair", 7)
    == ["Bouleau, Wed Mar 3, 13:00–14:00", "Place suggested to Marcus Reid"]
  expect tally(tab) == [
    "1 gap arranged",
    "5 gaps ready to book",
    "1 gap needing a choice",
    "7 gaps with nothing in time",
  ]
}

test "only a gap with a deadline says that nothing fits in time" {
  tab = open_tab("/")
  expect advice(tab, "Diego Ramírez", 3) == ["No session fits"]
  expect advice(tab, "Grace Okafor", 2) == ["No session fits in time"]
  expect tally(tab) == ["8 gaps ready to book", "6 gaps with nothing in time"]
  go_to_learner(tab, "Diego Ramírez")
  expect tab.texts(css(".need small")) == ["No deadline"]
}

test "everyone who is suggested a session's free places is named" {
  tab = open_tab("/")
  tab.click("Take attendance")
  for name in ["Diego Ramírez", "Tuan Pham", "Sofia Costa"] { tab.click(name) }
  tab.click("Save attendance")
  expect advice(tab, each("Diego Ramírez", "Tuan Pham"), 7) == [
    "Bouleau, Wed Mar 3, 13:00–14:00",
    "Place suggested to Marcus Reid, Priya Nair, and Sofia Costa",
  ]
}

test "a session that overlaps one of the learner's own suggestions says so" {
  tab = open_tab("/")
  tab.click("Sapin, Mon Mar 1, 16:00–17:00")
  tab.click("Edit")
  fill_in(tab, [("Date", "2027-03-03"), ("Starts", "13:00"), ("Ends", "14:00")])

  tab.click("Save")
  expect advice(tab, "Marcus Reid", 4) == ["Sapin, Wed Mar 3, 13:00–14:00", "Suggested"]
  expect advice(tab, "Marcus Reid", 7)
    == ["Bouleau, Wed Mar 3, 13:00–14:00", "Clashes with another suggestion"]
}

// Matin's members all missed unit 1, and Ben missed unit 2 as well. Midi is about to teach both.
fn open_matin(names: [Str], midi_places: Places) -> BrowserTab {
  var book = Book()
  first = book.save_unit(none, "Bonjour", [])
  book.save_unit(none, "Horaires", [first])
  matin = book.save_group(none, "Matin", names.size)
  midi = book.save_group(none, "Midi", midi_places)
  members = names.map(name => join(edit book, name, matin))
  others = members.filter(id => book.learners[id].profile.name != "Ben")

  teach(edit book, matin, [1], absent: members, day: february(22))
  teach(edit book, matin, [2], present: others, day: february(24))
  plan(edit book, midi, march(2), 10, [1])
  plan(edit book, midi, march(3), 10, [2])
  open_book(book)
}

test "a gap whose prerequisite needs a choice needs one too" {
  tab = open_matin(["Ana", "Ben"], 1)
  expect advice(tab, "Ana", 1) == ["Midi, Tue Mar 2, 10:00–11:00", "Suggested"]
  expect advice(tab, "Ben", 1) == ["Midi, Tue Mar 2, 10:00–11:00", "Place suggested to Ana"]
  expect advice(tab, "Ben", 2) == ["Midi, Wed Mar 3, 10:00–11:00", "Needs unit 1 first"]
}

test "names are in alphabetical order, whatever their accents and capitals" {
  tab = open_matin(["Zoé", "Émile", "de Grandpré", "Ben"], 3)
  expect advice(tab, "Ben", 1)[1] == "Place suggested to de Grandpré, Émile, and Zoé"
}

// Unit 1 leads the planner to unit 2, whose sessions both clash with a better one. It only finds
// that one by doing without unit 1's.
test "a session that the planner passed over is shown, though nothing is in its way" {
  var book = small_book()
  for id in units([3, 4, 5]) { book.save_unit(id, "Stands alone", []) }
  join(edit book, "Ana", maple)
  teach(edit book, maple, [1, 2, 3, 4, 5])
  plan(edit book, birch, march(2), 10, [1])
  for group in [birch, cedar] { plan(edit book, group, march(3), 10, [2]) }
  plan(edit book, book.save_group(none, "Oak", 3), march(3), 10, [3, 4, 5])
  expect advice(open_book(book), "Ana", 1)
    == ["Birch, Tue Mar 2, 10:00–11:00", "Has a free place, but isn’t suggested"]
}

test "a unit that their own group has again counts as arranged, unless that's too late" {
  var book = small_book()
  join(edit book, "Ana", maple)
  teach(edit book, maple, [1, 6])
  plan(edit book, maple, march(2), 10, [2])
  plan(edit book, maple, march(3), 10, [1, 6])
  tab = open_book(book)
  expect tally(tab) == ["1 gap arranged", "1 gap with nothing in time"]
  expect tab.texts(css(".gap .mark-unfilled")) == ["1"]
  expect advice(tab, "Ana", 1)
    == ["Maple, Wed Mar 3, 10:00–11:00", "Arranged, but after it’s needed"]
  expect advice(tab, "Ana", 6) == ["Maple, Wed Mar 3, 10:00–11:00", "Their own group has it again"]
}

test "a lesson that only awaits its attendance isn't said to be coming again" {
  tab = open_tab("/")
  go_to_learner(tab, "Tuan Pham")
  tab.click("Move to Érable")
  tab.click("Move them")
  expect advice(tab, "Tuan Pham", 7) == ["Cèdre, Fri Feb 26, 08:00–09:00", "Awaiting attendance"]
}
