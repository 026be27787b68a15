import test_tabs { css, open_tab }
import ../rules/calendar { Minute, Slot }
import ../rules/fixtures { course_of, days_away, february, join, march, plan, teach, units }
import ../rules/sessions { Lesson }
import ./steps { advice, go_to_learner, open_book, open_learner }

with test_tabs

test "each session that teaches a gap can be booked, or says why not" {
  tab = open_learner("Priya Nair")
  tab.click("Unit 6 is in 2 upcoming sessions")
  expect tab.texts(css("[open] .options small")) == ["3 free places", "Doesn’t fit their shifts"]
  tab.click("Book with Bouleau on Mon Mar 1")
  expect tab.texts(css(".strip .mark-booked")) == ["6"]
  tab.click("Copy invitation")
  expect tab.copied() == """
    Bonjour Priya Nair! Here are your French make-ups:
    - Mon Mar 1, 13:00–14:00 (Bouleau, Salle Nelligan): 6. Santé et sécurité
    """
}

test "canceling a prerequisite flags the booking that rested on it" {
  tab = open_learner("Marcus Reid")
  tab.click("Unit 6 is in 2 upcoming sessions")
  expect tab.texts(css("[open] .options small")) == ["Needs unit 4 first", "Needs unit 4 first"]
  tab.click("Book 4 suggested places")
  expect tab.is_visible("3 free places, but after it’s needed")
  expect tab.texts(css(".proposal h3")) == ["6. Santé et sécurité"]
  tab.click("Book with Sapin on Mon Mar 8")
  expect tab.is_visible("Arranged, but after it’s needed")

  tab.click("Unit 4 is in 1 upcoming session")
  tab.click("Cancel booking with Sapin on Mon Mar 1")
  expect tab.texts(css(".booking-flag p"))
    == ["Marcus Reid’s booking no longer works. Sapin, Mon Mar 8, 16:00–17:00. Needs unit 4 first."]
  tab.click(css(".booking-flag button"))
  expect tab.count(css(".booking-flag")) == 0
}

test "a learner's history runs back from their latest lesson" {
  tab = open_learner("Amir Haddad")
  expect tab.texts(css(".shifts li")) == ["Mon–Fri, 09:00–17:00"]
  expect tab.texts(css(".history a")).map(title => title.first_bytes(1))
    == ["5", "4", "4", "3", "2", "1"]
  expect tab.texts(css(".history .badge"))[..2] == ["Absent", "Present"]
  expect tab.has_text(css("main > header"), "· 4 of 12 units completed")
}

test "an address for nobody says so" {
  expect open_tab("/learners/9999").is_visible("That learner isn’t in the book")
}

test "groups are compared by the units that would be repeated and missed" {
  tab = open_learner("Priya Nair")
  expect tab.texts(css("#groups [class*=hue-]")) == ["Érable", "Bouleau", "Cèdre", "Sapin"]
  expect tab.texts(css("#groups .repeated > *")) == ["None", "8", "8", "4", "5", "8"]
  expect tab.texts(css("#groups .missed > *"))
    == ["6", "7", "None", "6", "7", "6", "7", "9", "10", "11", "12"]
  expect tab.texts(css("#groups td small"))[0] == "2 of 2 can be made up in time"
  expect tab.texts(css(".choice > span"))
    == ["Their group now", "Best fit", "Doesn’t fit their shifts"]
}

test "a transfer asks first, keeps completed units and closes the gaps" {
  tab = open_learner("Marcus Reid")
  tab.click("Move to Sapin")
  tab.press("escape")
  expect tab.count(css(".gap")) == 5
  tab.click("Move to Sapin")
  tab.click("Move them")
  expect tab.texts(css("main > header .badge")) == ["Sapin"]
  expect tab.texts(css(".strip .mark-completed")) == ["1", "2", "3"]
  expect tab.count(css(".gap")) == 0
}

test "the chart puts shifts, lessons and make-ups on their days and hours" {
  tab = open_learner("Amir Haddad")
  expect tab.texts(css(".chart .is-own")) == ["6", "7", "8", "9"]
  expect tab.count(css(".chart .shift")) == 10

  // The chart runs from 08:00 to 18:00, and Thursday is its fifth column, counting the hours'.
  thursday = ".chart > :nth-child(5)"
  expect tab.attribute(css("{thursday} .shift"), "style") == "top: 10%; bottom: 10%;"
  expect tab.attribute(css("{thursday} .is-suggested"), "style") == "top: 80%; bottom: 10%;"
  tab.click("Book 1 suggested place")
  expect tab.texts(css("{thursday} .is-booked")) == ["5"]
}

// Cèdre had unit 7 last Friday, and only its attendance is still to be taken.
test "a lesson that's over wouldn't be repeated, whether or not its attendance has been taken" {
  tab = open_learner("Wei Zhang")
  expect tab.texts(css("#groups tr:has(.hue-2) .repeated > *")) == ["8"]
}

test "each gap says why it's one, and when it's needed" {
  var book = course_of(4, false)
  book.save_unit(units([3])[0], "Unité", units([1]))
  erable = book.save_group(none, "Érable", 3)
  book.save_group(none, "Bouleau", 3)
  ana = join(edit book, "Ana", erable, away: days_away(march(4), march(4)))
  ben = join(edit book, "Ben", erable)
  teach(edit book, erable, [2], present: [ben], absent: [ana], day: february(25))
  plan(edit book, erable, march(2), 10, [3])
  plan(edit book, erable, march(4), 10, [4])

  tab = open_book(book)
  expect tab.texts(css(".transfer p")) == ["Far behind. No other group would suit them better."]
  go_to_learner(tab, "Ana")
  for row in 1..=3 { tab.click(css("article:nth-of-type({row}) summary")) }
  expect tab.texts(css(".gap .mark")) == ["1", "2", "4"]
  expect tab.texts(css(".need small"))
    == ["Needed for unit 3 on Tue Mar 2", "No deadline", "No deadline"]
  expect tab.texts(css("details > small")) == [
    "Their group builds on this unit without teaching it first.",
    "Their group had this unit without them.",
    "Their group has this unit only when they can’t be there.",
  ]
}

// Ana missed unit 1, which Érable builds on at 10:00 on March 2. Bouleau teaches it that morning.
// Returns what's said beside her gap, and then what her page says and offers for that session.
fn with_bouleau_at(start: Minute) -> (List<Text>, List<Text>) {
  var book = course_of(2, true)
  (erable, bouleau) = (book.save_group(none, "Érable", 3), book.save_group(none, "Bouleau", 3))
  (ana, ben) = (join(edit book, "Ana", erable), join(edit book, "Ben", erable))
  join(edit book, "Cam", bouleau)
  teach(edit book, erable, [1], present: [ben], absent: [ana], day: february(25))
  plan(edit book, erable, march(2), 10, [2])
  slot = Slot { day: march(2), start, end: start + 60 }
  book.schedule(Lesson { host: :group(bouleau), slot, planned: units([1]) })

  tab = open_book(book)
  beside_gap = advice(tab, "Ana", 1)
  go_to_learner(tab, "Ana")
  tab.click("Unit 1 is in 1 upcoming session")
  (beside_gap, tab.texts(css(".options :is(small, button)")))
}

test "a make-up is in time if it ends as the lesson that needs it starts" {
  expect with_bouleau_at(9 * 60)
    == (["Bouleau, Tue Mar 2, 09:00–10:00", "Suggested"], ["2 free places", "Book"])
}

test "a make-up that runs into the lesson that needs it can't be booked" {
  expect with_bouleau_at(9 * 60 + 30)
    == (["No session fits in time"], ["Clashes with another of their sessions"])
}

test "a make-up after the lesson that needs it can be booked, and says that it's late" {
  expect with_bouleau_at(11 * 60)
    == (["No session fits in time"], ["2 free places, but after it’s needed", "Book"])
}
