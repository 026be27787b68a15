// Extra sessions that a teacher can give.
import test_tabs { BrowserTab, css }
import ../rules/book { Book }
import ../rules/fixtures { days_away, february, join, march, now, plan, plan_extra, teach, units }
import ../rules/sessions { Attendance }
import ../rules/shifts { Shift }
import ../rules/teachers { Terms }
import ./school { add_bouleau, erable, gagnon, midweek, school }
import ./steps {
  advice, cards, extra_time, fill_in, go_to_learner, in_time, open_book, teacher_flags,
}

with test_tabs

fn for_both(time: Str, teacher: Str = "Gagnon", note: Str = in_time) -> List<Text> {
  ["2. Horaires", time, "For Ana and Ben", "With {teacher}", note]
}

const late = "Later than it’s needed for Ana and Ben"

test "a proposal is within its teacher's hours, and accepting gives them the session" {
  tab = open_book(school())
  expect cards(tab) == for_both("Wed Mar 3, 10:00–11:00")
  expect not tab.has_text(css("main"), "Check that a teacher is free")
  tab.click("Add and book 2. Horaires")
  expect extra_time(tab) == ["1 hour", "0 hours"]
  expect tab.texts(css(".coming a"))[0] == "Extra session, Wed Mar 3, 10:00–11:00"
}

test "a proposal keeps clear of its teacher's other sessions and days away" {
  var book = school()
  bouleau = add_bouleau(edit book)
  plan(edit book, bouleau, march(3), 10, [], teacher: gagnon)
  expect cards(open_book(book)) == for_both("Wed Mar 3, 11:00–12:00")

  away = school(terms: Terms { ..midweek, leaves: days_away(march(3), march(3)) })
  expect cards(open_book(away)) == for_both("Thu Mar 4, 11:00–12:00", note: late)
}

test "half an hour that's already been given counts toward the limit, which binds only proposals" {
  var book = school(terms: Terms { ..midweek, limit: 1 })
  plan_extra(edit book, march(1), 8, [], teacher: gagnon, minutes: 30)
  tab = open_book(book)
  expect cards(tab) == for_both("Wed Mar 10, 10:00–11:00", note: late)

  tab.click("Timetable")
  tab.click("Add sessions")
  fill_in(tab, [
    ("Group", "None: an extra session"),
    ("Teacher", "Gagnon"),
    ("Date", "2027-03-04"),
    ("Starts", "13:00"),
    ("Ends", "14:00"),
  ])

  tab.click("Save")
  expect extra_time(tab) == ["1 hour 30 minutes", "Over the limit", "0 hours"]
}

test "a proposal goes to whoever has the least extra time that week, and then alphabetically" {
  var book = school()
  name = each("Bélanger", "Émond", "de Villers")
  other = book.save_teacher(none, name, midweek)
  expect cards(open_book(book)) == for_both("Wed Mar 3, 10:00–11:00", teacher: name)

  plan_extra(edit book, march(5), 9, [], teacher: other)
  tab = open_book(book)
  expect cards(tab) == for_both("Wed Mar 3, 10:00–11:00")
  expect teacher_flags(tab) == ["{name} doesn’t work then. Extra session, Fri Mar 5, 09:00–10:00"]
}

// Cèdre has no teacher and no coming lesson, and its three members all missed unit 1.
fn with_cedre(terms: Terms) -> Book {
  var book = school(terms: terms)
  cedre = book.save_group(none, "Cèdre", 3)
  absent = ["Cy", "Dee", "Eve"].map(name => join(edit book, name, cedre))
  teach(edit book, cedre, [1], absent: absent, day: february(25), hour: 13)
  book
}

fn times(tab: BrowserTab) -> List<Text> { tab.texts(css(".proposal hgroup > *")) }

test "a teacher's scarce hour goes to a deadline, but to several people before one" {
  expect times(open_book(with_cedre(midweek)))
    == ["1. Bonjour", "Wed Mar 3, 11:00–12:00", "2. Horaires", "Wed Mar 3, 10:00–11:00"]

  var book = with_cedre(Terms { ..midweek, limit: 1 })
  expect times(open_book(book))
    == ["1. Bonjour", "Wed Mar 10, 10:00–11:00", "2. Horaires", "Wed Mar 3, 10:00–11:00"]

  (ana, ben) = (book.learners.keys()[0], book.learners.keys()[1])
  book.record(
    book.sessions.keys()[0],
    Attendance { taught: units([2]), present: [ben], absent: [ana] },
    now,
  )
  tab = open_book(book)
  expect times(tab) == ["1. Bonjour", "Wed Mar 3, 10:00–11:00"]
  go_to_learner(tab, "Ana")
  expect times(tab) == ["2. Horaires", "Wed Mar 10, 10:00–11:00"]
}

test "a night crew gets the hour that it shares with an evening teacher" {
  evenings = Terms { shifts: [Shift { days: [3, 4], start: 18 * 60, end: 23 * 60 }] }
  tab = open_book(school(terms: evenings, shift: (22, 6), meets_at: 22))
  expect cards(tab) == for_both("Wed Mar 3, 22:00–23:00") + ["Outside the usual hours"]
}

const no_teacher = "No teacher is free for an extra session"

test "gaps say when it's only a teacher that's lacking" {
  book = if each(false, true) {
    school(terms: Terms { ..midweek, limit: 0 })
  } else {
    school(shift: (22, 6), meets_at: 22)
  }

  tab = open_book(book)
  expect cards(tab).is_empty()
  for name in ["Ana", "Ben"] {
    expect advice(tab, name, 2) == ["No session fits in time", no_teacher]
  }
}

test "a gap that's arranged too late says so too, if a teacher could have been in time" {
  var book = school(terms: Terms { ..midweek, leaves: days_away(march(3), march(3)) })
  plan(edit book, erable, march(25), 10, [2], teacher: gagnon)
  expect advice(open_book(book), "Ana", 2)[1..] == ["Arranged, but after it’s needed", no_teacher]
}

test "no gap speaks of teachers if it has a proposal, or if no hour would do anyway" {
  expect advice(open_book(school()), "Ana", 2) == ["No session fits in time"]

  var book = school(shift: (22, 6), meets_at: 22)
  for learner in book.learners.values() {
    var profile = copy learner.profile
    profile.availability.leaves = days_away(march(1), march(15))
    book.set_profile(learner.id, profile)
  }

  tab = open_book(book)
  expect cards(tab).is_empty() and tab.count(css(".gap")) == 4
  expect not tab.has_text(css("main"), "teacher")
}
