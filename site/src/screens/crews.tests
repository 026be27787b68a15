// The advice for one small crew, whose lessons come late or whose shifts are at odd hours.
// It's 09:00 on Monday, March 1, 2027.
import test_tabs { BrowserTab, css }
import ../rules/agenda { book_make_up }
import ../rules/book { Book }
import ../rules/calendar { Day }
import ../rules/course { UnitId }
import ../rules/fixtures {
  april, birch, days_away, february, maple, march, monday, now, plan, small_book, teach, works,
}
import ../rules/people { Profile }
import ../rules/shifts { Availability, Shift }
import ./steps { advice, cards, go_to_learner, in_time, open_book, tally }

with test_tabs

fn weekdays(from: Int, to: Int) -> Availability { works("", from, to).availability }

// Ana and Ben are Érable's only members, and both missed unit 1 on Thursday, February 25.
fn crew(availability: Availability, meets_at: Int) -> Book {
  var book = small_book()
  book.save_group(maple, "Érable", 2)
  absent = ["Ana", "Ben"].map(name => book.enroll(Profile { name, availability }, maple, now))
  teach(edit book, maple, [1], absent: absent, day: february(25), hour: meets_at)
  book
}

// Érable plans unit 2 on Thursday, and unit 1 again on April 1.
fn late_crew(availability: Availability, meets_at: Int = 10) -> Book {
  var book = crew(availability, meets_at)
  plan(edit book, maple, march(4), meets_at, [2])
  plan(edit book, maple, april(1), meets_at, [1])
  book
}

// Bouleau has one free place for unit 1 on Wednesday.
fn late_rivals() -> Book {
  var book = late_crew(weekdays(8, 16))
  book.save_group(birch, "Bouleau", 1)
  plan(edit book, birch, march(3), 13, [1])
  book
}

const too_late: List<Text> = ["Érable, Thu Apr 1, 10:00–11:00", "Arranged, but after it’s needed"]

test "a gap that's arranged too late needs a choice, until the place in time has gone" {
  tab = open_book(late_rivals())
  expect tally(tab) == ["1 gap ready to book", "1 gap needing a choice"]
  expect tab.texts(css(".gap .mark-choice")) == ["1"]
  expect advice(tab, "Ana", 1) == ["Bouleau, Wed Mar 3, 13:00–14:00", "Suggested"]
  expect advice(tab, "Ben", 1) == [
    "Bouleau, Wed Mar 3, 13:00–14:00",
    "Place suggested to Ana",
    "Also arranged, but after it’s needed",
    "Érable, Thu Apr 1, 10:00–11:00",
  ]
  tab.click("Érable, Thu Apr 1, 10:00–11:00")
  expect tab.texts(css("h1")) == ["Érable, Thu Apr 1, 10:00–11:00"]

  tab.click("Catch-up")
  tab.click("Book 1 place for Ana")
  expect advice(tab, "Ben", 1) == too_late
  expect tally(tab) == ["1 gap arranged", "1 gap with nothing in time"]
}

fn away(take availability: Availability, first: Day, last: Day) -> Availability {
  availability.leaves += days_away(first, last)
  availability
}

test "two people whose group repeats a unit too late get an extra session in time" {
  tab = open_book(late_crew(weekdays(8, 16)))
  expect cards(tab) == ["1. Bonjour", "Tue Mar 2, 09:00–10:00", "For Ana and Ben", in_time]
  tab.click("Add and book 1. Bonjour")
  for name in ["Ana", "Ben"] {
    expect advice(tab, name, 1) == ["Extra session, Tue Mar 2, 09:00–10:00", "Booked"]
  }
}

test "a late gap gets an extra session whether or not it needs a choice" {
  tab = open_book(late_rivals())
  for_ben: List<Text> = ["1. Bonjour", "Tue Mar 2, 09:00–10:00", "For Ben", in_time]
  go_to_learner(tab, "Ben")
  expect cards(tab) == for_ben
  go_to_learner(tab, "Ana")
  expect cards(tab).is_empty()
  tab.click("Book 1 suggested place")
  go_to_learner(tab, "Ben")
  expect cards(tab) == for_ben
}

test "a late gap's extra session can end just as the lesson that needs it starts" {
  tab = open_book(late_crew(away(weekdays(8, 16), march(2), march(3))))
  expect cards(tab) == ["1. Bonjour", "Thu Mar 4, 09:00–10:00", "For Ana and Ben", in_time]
}

// Ben has unit 1 booked for next month, and Ana has nothing arranged.
fn one_booked_late(availability: Availability) -> Book {
  var book = crew(availability, 10)
  plan(edit book, maple, march(4), 10, [2])
  late = plan(edit book, birch, april(1), 10, [1])
  expect book_make_up(edit book, book.learners.keys()[1], late, UnitId(1), now)
  book
}

test "an extra session can be shared with a late booking, which is then flagged but kept" {
  tab = open_book(one_booked_late(weekdays(8, 16)))
  expect cards(tab) == ["1. Bonjour", "Tue Mar 2, 09:00–10:00", "For Ana and Ben", in_time]
  tab.click("Add and book 1. Bonjour")
  expect tab.texts(css(".booking-flag p"))
    == ["Ben’s booking no longer works. Birch, Thu Apr 1, 10:00–11:00. Doesn’t fill a gap."]
}

test "a late extra session lists only those who have nothing arranged" {
  tab = open_book(one_booked_late(away(weekdays(10, 18), march(2), march(3))))
  go_to_learner(tab, "Ana")
  expect cards(tab)
    == ["1. Bonjour", "Thu Mar 4, 11:00–12:00", "For Ana", "Later than it’s needed for Ana"]
  go_to_learner(tab, "Ben")
  expect cards(tab).is_empty()
}

test "a late gap gets no extra session that's late too" {
  tab = open_book(late_crew(away(weekdays(10, 18), march(2), march(3))))
  expect cards(tab).is_empty()
  for name in ["Ana", "Ben"] { expect advice(tab, name, 1) == too_late }
}

// They work from 22:00 to 06:00, starting Monday to Friday, and Érable plans unit 2 on Thursday.
fn night_crew(availability: Availability = weekdays(22, 6)) -> Book {
  var book = crew(availability, 22)
  plan(edit book, maple, march(4), 22, [2])
  book
}

fn unusual(time: Str) -> List<Text> {
  ["1. Bonjour", time, "For Ana and Ben", in_time, "Outside the usual hours"]
}

test "a night crew gets an extra session in its own hours" {
  tab = open_book(night_crew())
  expect cards(tab) == unusual("Tue Mar 2, 00:00–01:00")
  tab.click("Add and book 1. Bonjour")
  expect advice(tab, "Ben", 1) == ["Extra session, Tue Mar 2, 00:00–01:00", "Booked"]
}

test "a weekend crew gets an extra session, within office hours if it can" {
  weekends = Availability { shifts: [Shift { days: [6, 7], start: 7 * 60, end: 19 * 60 }] }
  tab = open_book(crew(weekends, 10))
  expect cards(tab) == unusual("Sat Mar 6, 09:00–10:00")
  tab.click("Add and book 1. Bonjour")
  tab.click("Timetable")
  expect tab.texts(css(".day:has(.session) h2")) == ["Sat Mar 6"]
}

test "someone who takes lessons outside their shifts gets the usual hours only" {
  availability = Availability {
    ..away(weekdays(8, 16), march(2), march(3)),
    timing: :outside_shifts,
  }

  tab = open_book(late_crew(availability, meets_at: 7))
  expect cards(tab).is_empty()
  expect advice(tab, "Ana", 1)[1] == "Arranged, but after it’s needed"
}

// Bouleau has two free places for unit 1 on Wednesday at 02:00.
fn with_night_lesson(take book: Book) -> Book {
  book.save_group(birch, "Bouleau", 2)
  plan(edit book, birch, march(3), 2, [1])
  book
}

fn nights_off(day: Day) -> Availability { away(weekdays(22, 6), day, day) }

const night_lesson = "Bouleau, Wed Mar 3, 02:00–03:00"

test "no extra session is proposed in the shift that starts on a day away" {
  expect cards(open_book(night_crew(nights_off(march(1))))) == unusual("Tue Mar 2, 22:00–23:00")
}

test "a lesson on someone's night off isn't suggested, and can't be booked" {
  tab = open_book(with_night_lesson(night_crew(nights_off(march(2)))))
  for name in ["Ana", "Ben"] {
    expect advice(tab, name, 1) == ["No session fits in time"]
    go_to_learner(tab, name)
    tab.click("Unit 1 is in 1 upcoming session")
    expect tab.texts(css(".options small")) == ["They’re away that day"]
    expect tab.count(css(".options button")) == 0
  }

  tab.click("Catch-up")
  expect cards(tab) == unusual("Wed Mar 3, 22:00–23:00")
}

test "a booking on a night that's then taken off is flagged, and isn't canceled" {
  var book = with_night_lesson(night_crew())
  ana = book.learners.keys()[0]
  expect book_make_up(edit book, ana, book.upcoming(now)[0].id, UnitId(1), now)
  book.set_profile(ana, Profile { name: "Ana", availability: nights_off(march(2)) })
  tab = open_book(book)
  expect tab.texts(css(".booking-flag p"))
    == ["Ana’s booking no longer works. {night_lesson}. They’re away that day."]
  tab.click(css(".booking-flag a"))
  expect tab.texts(css(".roster li :is(a, .badge)")) == ["Ana", "Can’t come"]
}

test "a day away covers all of that day, and nothing after the shift that starts on it" {
  day = each(1, 3)
  tab = open_book(with_night_lesson(night_crew(nights_off(march(day)))))
  expected: List<Text> = if day == 1 {
    [night_lesson, "Suggested"]
  } else {
    ["No session fits in time"]
  }

  for name in ["Ana", "Ben"] { expect advice(tab, name, 1) == expected }
}

test "their own lesson on a night off is one that they miss" {
  var book = crew(nights_off(march(2)), 22)
  plan(edit book, maple, march(3), 2, [6])
  tab = open_book(book)
  go_to_learner(tab, "Ana")
  tab.click("Unit 6 is in 1 upcoming session")
  expect tab.is_visible("Their group has this unit only when they can’t be there.")
}

// With no lesson to draw, the chart runs from 08:00 to 18:00, unless a night off takes it to 00:00.
test "the chart shows the rest of a night off as away, even if that began yesterday" {
  shift = Shift { days: [7, 1, 2], start: 22 * 60, end: 9 * 60 }
  day = each(february(28), march(2))
  tab = open_book(crew(away(Availability { shifts: [shift] }, day, day), 22))
  go_to_learner(tab, "Ana")
  expect tab.texts(css(".axis span"))[0] == "00:00"
  expect tab.count(css(".chart .away")) == if day < monday { 1 } else { 2 }

  // The first column has the hours, and the second is March 1.
  morning_after = ".chart > :nth-child({day - monday + 3})"
  expect tab.attribute(css("{morning_after} .away"), "style") == "bottom: 50%;"

  // That leaves only the evening's shift, if there is one, which is below the chart's last hour.
  expect tab.count(css("{morning_after} .shift")) == if day < monday { 1 } else { 0 }
}

test "the chart shows just the one day as away if no night shift starts on it" {
  tab = open_book(crew(nights_off(march(6)), 22))
  go_to_learner(tab, "Ana")
  expect tab.texts(css(".axis span"))[0] == "08:00"
  expect tab.count(css(".chart .away")) == 1 and tab.count(css(".chart > :nth-child(7) .away")) == 1
}

test "a single day away is written once" {
  tab = open_book(crew(away(away(weekdays(8, 16), march(2), march(2)), march(4), march(5)), 10))
  go_to_learner(tab, "Ana")
  expect tab.texts(css(".shifts li"))[1..] == ["Away Tue Mar 2", "Away Thu Mar 4 to Fri Mar 5"]
}
