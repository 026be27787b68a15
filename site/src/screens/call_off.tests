// Calling off a day, at 09:00 on Monday, March 1, 2027.
import test_tabs { BrowserTab, css, open_tab, wait }
import ../rules/agenda { book_make_up }
import ../rules/book { Book }
import ../rules/course { UnitId }
import ../rules/fixtures {
  days_away, group_named, hour_at, join, march, now, plan, plan_extra, teacher_named, units,
}
import ../rules/sessions { Attendance }
import ../rules/teachers { Terms }
import ./steps {
  agree_to_call_off, ask_to_call_off, booking_flags, call_off, extra_time, go_to_learner, open_book,
  plans, teacher_flags,
}

with test_tabs

// Érable is Ana and Ben, and Bouleau is Cam, who's booked into Érable's March 4 for unit 2.
fn two_groups(march_9: [Int] = [3], march_11: [Int] = [4]) -> Book {
  var book = Book()
  for title in ["Un", "Deux", "Trois", "Quatre", "Cinq"] {
    book.save_unit(none, title, if title == "Trois" { units([2]) } else { [] })
  }

  gagnon = book.save_teacher(none, "Gagnon", Terms {})
  belanger = book.save_teacher(none, "Bélanger", Terms {})
  erable = book.save_group(none, "Érable", 3)
  book.hand_over(erable, gagnon, now)
  bouleau = book.save_group(none, "Bouleau", 3)
  book.hand_over(bouleau, belanger, now)
  for name in ["Ana", "Ben"] { join(edit book, name, erable) }
  cam = join(edit book, "Cam", bouleau)

  plan(edit book, erable, march(2), 10, [1], teacher: gagnon)
  booked = plan(edit book, erable, march(4), 10, [2], teacher: gagnon)
  plan(edit book, erable, march(9), 10, march_9, teacher: gagnon)
  plan(edit book, erable, march(11), 10, march_11, teacher: gagnon)
  for (day, unit) in [(2, 1), (10, 3), (17, 4)] {
    plan(edit book, bouleau, march(day), 13, [unit], teacher: belanger)
  }

  expect book_make_up(edit book, cam, booked, UnitId(2), now)
  book
}

// Each learner on Catch-up, with their gaps and what's shown for each.
fn make_ups(tab: BrowserTab) -> List<Text> {
  tab.click("Catch-up")
  tab.texts(css(".learner :is(h3, .mark, .remedy > *)"))
}

const erable_at_first: List<Text> = ["2: 1. Un", "4: 2. Deux", "9: 3. Trois", "11: 4. Quatre"]
const bouleau_at_first: List<Text> = ["2: 1. Un", "10: 3. Trois", "17: 4. Quatre"]

fn expect_nothing_changed(tab: BrowserTab) {
  expect plans(tab, "Érable") == erable_at_first and plans(tab, "Bouleau") == bouleau_at_first
  expect make_ups(tab) == ["Cam", "2", "Érable, Thu Mar 4, 10:00–11:00", "Booked"]
  expect tab.is_disabled("Undo")
}

fn expect_both_fell_back(tab: BrowserTab) {
  expect plans(tab, "Érable") == ["4: 1. Un", "9: 2. Deux", "11: 3. Trois, 4. Quatre"]
  expect plans(tab, "Bouleau") == ["10: 1. Un", "17: 3. Trois, 4. Quatre"]
}

test "calling off a day asks first, sets both groups back, and is undone at once" {
  tab = open_book(two_groups())
  expect ask_to_call_off(tab, "Tue Mar 2") == ["Call off 2 sessions on Tue Mar 2?"]
  tab.click("Cancel")
  expect_nothing_changed(tab)

  call_off(tab, "Tue Mar 2")
  expect_both_fell_back(tab)
  expect booking_flags(tab)
    == ["Cam’s booking no longer works. Érable, Thu Mar 4, 10:00–11:00. Doesn’t fill a gap."]
  expect make_ups(tab) == ["Cam", "2", "Érable, Tue Mar 9, 10:00–11:00", "Suggested"]
  tab.click("Undo")
  expect_nothing_changed(tab)
}

test "the day's bookings are counted and lost, and Undo brings them back" {
  tab = open_book(two_groups())
  expect call_off(tab, "Thu Mar 4")
    == ["Call off 1 session on Thu Mar 4?", "1 booking will be lost"]
  expect plans(tab, "Érable") == ["2: 1. Un", "9: 2. Deux", "11: 3. Trois, 4. Quatre"]
  expect plans(tab, "Bouleau") == bouleau_at_first
  expect booking_flags(tab).is_empty()
  expect make_ups(tab) == ["Cam", "2", "Érable, Tue Mar 9, 10:00–11:00", "Suggested"]
  tab.click("Undo")
  expect_nothing_changed(tab)
}

test "bookings are added up over the day's sessions" {
  tab = open_tab("/")
  tab.click("Book 8 suggested places")
  tab.click("Timetable")
  expect tab.texts(css(".day[aria-current] .state"))
    == ["2 guests, 1 free place", "1 guest, 2 free places"]
  expect ask_to_call_off(tab, "Mon Mar 1")
    == ["Call off 2 sessions on Mon Mar 1?", "3 bookings will be lost"]
}

test "a lesson that planned nothing takes what comes, and the later ones stay" {
  tab = open_book(two_groups(march_9: []))
  call_off(tab, "Tue Mar 2")
  expect plans(tab, "Érable") == ["4: 1. Un", "9: 2. Deux", "11: 4. Quatre"]
}

test "a unit that another of the group's lessons has moves nothing" {
  tab = open_book(two_groups(march_11: [1]))
  call_off(tab, "Tue Mar 2")
  expect plans(tab, "Érable") == ["4: 2. Deux", "9: 3. Trois", "11: 1. Un"]
  expect booking_flags(tab).is_empty()
}

test "a group that met twice falls back twice, and an extra session's unit goes nowhere" {
  var book = two_groups()
  (erable, gagnon) = (group_named(book, "Érable"), teacher_named(book, "Gagnon"))
  plan(edit book, erable, march(2), 14, [5], teacher: gagnon)
  plan_extra(edit book, march(2), 15, [2], teacher: gagnon, places: 3)
  tab = open_book(book)
  expect extra_time(tab) == ["0 hours", "0 hours", "1 hour", "0 hours"]
  expect call_off(tab, "Tue Mar 2") == ["Call off 4 sessions on Tue Mar 2?"]
  expect plans(tab, "Érable") == ["4: 1. Un", "9: 5. Cinq", "11: 2. Deux, 3. Trois, 4. Quatre"]
  expect extra_time(tab) == ["0 hours", "0 hours", "0 hours", "0 hours"]
}

test "calling off a last lesson changes no plan, and a day with no sessions has no button" {
  tab = open_book(two_groups())
  call_off(tab, "Thu Mar 11")
  expect tab.texts(css(".day:has(button) h2")) == ["Tue Mar 9", "Wed Mar 10"]
  tab.click("This week")
  expect tab.texts(css(".day:has(button) h2")) == ["Tue Mar 2", "Thu Mar 4"]
  tab.reload()
  expect plans(tab, "Érable") == erable_at_first[..3] and plans(tab, "Bouleau") == bouleau_at_first
}

test "a day can be called off the morning after" {
  tab = open_book(two_groups())
  wait(48h)
  expect tab.has_text(css(".waiting"), "2 sessions need attendance.")
  call_off(tab, "Tue Mar 2")
  expect_both_fell_back(tab)
  tab.click("Catch-up")
  expect not tab.is_visible(css(".waiting"))
}

test "a session whose attendance has been taken stays, with the units that it gave" {
  var book = two_groups()
  morning = book.sessions.value_at(0).id
  attendance = Attendance { taught: units([1]), present: book.learners.keys()[..2] }
  book.record(morning, attendance, hour_at(march(2), 11).starts_at())
  tab = open_book(book)
  wait(48h)
  expect call_off(tab, "Tue Mar 2")
    == ["Call off 1 session on Tue Mar 2?", "1 session with attendance taken will stay"]
  expect plans(tab, "Érable") == erable_at_first
  expect plans(tab, "Bouleau") == ["10: 1. Un", "17: 3. Trois, 4. Quatre"]

  expect ask_to_call_off(tab, "Tue Mar 2").is_empty()
  expect tab.is_visible("That day’s attendance has been taken. Clear it first.")
  go_to_learner(tab, "Ana")
  expect tab.texts(css(".strip .mark-completed")) == ["1"]
}

test "a booking that another tab makes while the question is open isn't lost unasked" {
  tab = open_tab("/")
  expect ask_to_call_off(tab, "Mon Mar 1") == ["Call off 2 sessions on Mon Mar 1?"]
  open_tab("/").click("Book 8 suggested places")
  agree_to_call_off(tab)
  expect tab.has_text(css(".toast"), "the book has changed") and tab.is_disabled("Undo")
  expect tab.count(css(".day[aria-current] .session")) == 2
}

test "more than three teachers' flags are folded, until they're all asked for" {
  var book = two_groups()
  book.save_teacher(teacher_named(book, "Gagnon"), "Gagnon", Terms {
    leaves: days_away(march(1), march(12)),
  })

  days = ["Tue Mar 2", "Thu Mar 4", "Tue Mar 9", "Thu Mar 11"]
  all = days.map(day => "Gagnon is away. Érable, {day}, 10:00–11:00")
  tab = open_book(book)
  expect teacher_flags(tab) == all[..3]
  tab.click("Show all 4")
  expect teacher_flags(tab) == all and not tab.screen().contains("Show all")

  call_off(tab, "Tue Mar 2")
  expect teacher_flags(tab) == all[1..] and not tab.screen().contains("Show all")
  tab.click("Undo")
  expect teacher_flags(tab) == all[..3] and tab.is_visible("Show all 4")
}
