// A test's clock starts at 09:00 on Monday, March 1, 2027, so the example's dates count from then.
import test_tabs { css, open_blank_tab, open_tab, wait }
import ./steps { tally }

with test_tabs

test "the first screen lists each gap with its deadline and its make-up" {
  tab = open_tab("/")
  expect tab.is_visible("Mon Mar 1 · 9 of 16 learners with gaps")
  expect tally(tab) == ["8 gaps ready to book", "6 gaps with nothing in time"]
  expect tab.count(css(".share-suggested span")) == 8
  expect tab.texts(css(".learner h3"))[..3] == ["Marcus Reid", "Priya Nair", "Amir Haddad"]
  expect tab.texts(css(".need small"))[..5] == [
    "Needed for unit 10 on Thu Mar 4",
    "Needed for unit 11 on Tue Mar 9",
    "Needed for unit 10 on Thu Mar 4",
    "Needed for unit 11 on Tue Mar 9",
    "Needed for unit 12 on Thu Mar 11",
  ]

  // Bouleau's unit 6 suits Priya, but comes three hours before Marcus can have unit 4.
  expect tab.texts(css(".remedy > :first-child"))[..7] == [
    "Sapin, Mon Mar 1, 16:00–17:00",
    "Sapin, Thu Mar 4, 16:00–17:00",
    "No session fits in time",
    "Bouleau, Wed Mar 3, 13:00–14:00",
    "Bouleau, Mon Mar 8, 13:00–14:00",
    "Bouleau, Mon Mar 1, 13:00–14:00",
    "Bouleau, Wed Mar 3, 13:00–14:00",
  ]
  expect tab.texts(css(".transfer p"))
    == ["Far behind. In Sapin they’d miss nothing and repeat nothing."]
}

test "bookings can be undone and redone, and outlast a reload" {
  tab = open_tab("/")
  tab.click("Book 2 places for Priya Nair")
  expect tally(tab)[..2] == ["2 gaps arranged", "6 gaps ready to book"]
  tab.click("Book 6 suggested places")
  tab.click("Undo")
  expect tally(tab)[0] == "2 gaps arranged"
  tab.click("Redo")
  tab.reload()
  expect tally(tab) == ["8 gaps arranged", "6 gaps with nothing in time"]
}

test "an extra session books everyone on it, and a hasty second click is ignored" {
  tab = open_tab("/")
  expect tab.texts(css(".proposal .guests"))
    == ["For Diego Ramírez, Mei Tanaka, and Olena Koval", "For Grace Okafor and Liam O’Connor"]
  expect tab.texts(css(".proposal hgroup p"))
    == ["Tue Mar 2, 11:00–12:00", "Tue Mar 2, 09:00–10:00"]
  tab.click("Add and book 3. Les lieux de travail")
  tab.click(css(".proposal button"))
  expect tally(tab) == ["3 gaps arranged", "8 gaps ready to book", "3 gaps with nothing in time"]
}

test "a session stops being suggested when it starts" {
  tab = open_tab("/")
  expect tab.is_visible("Bouleau, Mon Mar 1, 13:00–14:00")
  wait(241m)
  expect not tab.is_visible("Bouleau, Mon Mar 1, 13:00–14:00")
  expect tab.texts(css(".waiting p"))
    == ["2 sessions need attendance. Start with Cèdre, Fri Feb 26, 08:00–09:00."]
}

test "a session can't be booked in the seconds before the page notices that it has started" {
  tab = open_tab("/")

  // The page looks at the clock every 20 seconds, so it will next look at 13:00:15.
  wait(15s)
  tab.reload()
  wait(240m - 10s)
  tab.click("Book 2 places for Priya Nair")
  expect tab.has_text(css("body"), "the session has started")
  expect tab.is_disabled("Undo")
}

test "today is the device's own" {
  tab = open_blank_tab()
  tab.set_time_zone("Pacific/Honolulu")
  tab.visit("/")
  expect tab.has_text(css("main > header"), "Sun Feb 28")
  wait(61m)
  expect tab.has_text(css("main > header"), "Mon Mar 1")
}

test "two tabs keep each other's bookings, and neither can undo over the other" {
  (first, second) = (open_tab("/"), open_tab("/"))
  first.click("Book 2 places for Priya Nair")
  second.click("Book 1 place for Amir Haddad")
  expect tally(first)[0] == "3 gaps arranged" and tally(second)[0] == "3 gaps arranged"
  expect first.is_disabled("Undo") and second.is_enabled("Undo")
}

test "a tab that hasn't yet heard of another's bookings neither repeats nor undoes them" {
  other = open_tab("/", browser: "other")
  other.click("Book 8 suggested places")
  tab = open_tab("/")
  tab.click("Book 1 place for Amir Haddad")
  tab.store(:local, "catch-up-book", other.stored(:local, "catch-up-book"), is_heard: false)
  tab.click(each("Undo", "Book 2 places for Priya Nair"))
  tab.visit("/timetable")
  expect tab.texts(css(".state"))[0] == "2 guests, 1 free place"
}

test "a third gap makes someone far behind" {
  tab = open_tab("/")
  tab.click("Priya Nair")
  tab.click(css(".history a", text: "8. Demander un congé"))
  tab.click("Priya Nair")
  tab.click("Save attendance")
  tab.click("Catch-up")
  expect tab.texts(css(".transfer p"))[1..]
    == ["Far behind. In Bouleau they’d miss nothing and repeat nothing."]
}
