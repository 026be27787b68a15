// A booking that's only there for another's sake, at 09:00 on Monday, March 1, 2027.
import test_tabs { BrowserTab, css }
import ../rules/agenda { book_make_up }
import ../rules/course { UnitId }
import ../rules/fixtures { course_of, days_away, join, march, now, plan }
import ./steps { advice, go_to_learner, open_book }

with test_tabs

// Unit 2 needs unit 1. Ana will be away for Érable's unit 2, and is booked into Bouleau for both.
fn open_booked() -> BrowserTab {
  var book = course_of(2, true)
  (erable, bouleau) = (book.save_group(none, "Érable", 3), book.save_group(none, "Bouleau", 3))
  ana = join(edit book, "Ana", erable, away: days_away(march(10), march(12)))
  join(edit book, "Ben", erable)
  join(edit book, "Cam", bouleau)
  for (unit, own_day, day) in [(1, 9, 2), (2, 11, 4)] {
    plan(edit book, erable, march(own_day), 10, [unit])
    session = plan(edit book, bouleau, march(day), 13, [unit])
    expect book_make_up(edit book, ana, session, UnitId(unit), now)
  }

  open_book(book)
}

// These have to be the same on Catch-up and on Ana's page.
fn flagged(tab: BrowserTab) -> List<Text> {
  go_to_learner(tab, "Ana")
  shown = tab.texts(css(".booking-flag p"))
  tab.click("Catch-up")
  expect tab.texts(css(".booking-flag p")) == shown
  shown
}

test "a booking isn't flagged while another booking, or a suggestion, needs it" {
  tab = open_booked()
  expect flagged(tab).is_empty()
  tab.click("Bouleau, Thu Mar 4, 13:00–14:00")
  tab.click("Cancel booking for Ana")
  expect advice(tab, "Ana", 2) == ["Bouleau, Thu Mar 4, 13:00–14:00", "Suggested"]
  expect flagged(tab).is_empty()
}

test "both bookings are flagged once neither is needed" {
  tab = open_booked()
  go_to_learner(tab, "Ana")
  tab.click("Edit")
  tab.click("Remove time away 1")
  tab.click("Save")
  expect flagged(tab) == ["Tue Mar 2", "Thu Mar 4"].map(
    day => "Ana’s booking no longer works. Bouleau, {day}, 13:00–14:00. Doesn’t fill a gap."
  )
}

test "the invitation lists the booking that's needed too" {
  tab = open_booked()
  go_to_learner(tab, "Ana")
  tab.click("Copy invitation")
  expect tab.copied() == """
    Bonjour Ana! Here are your French make-ups:
    - Tue Mar 2, 13:00–14:00 (Bouleau): 1. Unité
    - Thu Mar 4, 13:00–14:00 (Bouleau): 2. Unité
    """
}
