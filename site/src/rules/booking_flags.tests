import random
import ./agenda { agenda_of, book_make_up }
import ./course { UnitId }
import ./eventful { eventful_book, small_book_with_any_needs }
import ./fixtures {
  birch, cedar, days_away, join, maple, march, monday, now, outlook_for, plan, small_book, teach,
  works,
}
import ./gaps { Gap }
import ./people { Learner }
import ./sessions { Attendance, Lesson }
import ./sharing { outlook_of, outlooks_of }

test "a booking isn't flagged once it has been attended" {
  var book = small_book()
  ana = join(edit book, "Ana", maple)
  teach(edit book, maple, [1])
  session = plan(edit book, birch, march(2), 10, [1])
  expect book_make_up(edit book, ana, session, UnitId(1), now)
  then = book.sessions[session].starts_at()
  book.record(session, Attendance { taught: [UnitId(1)], present: [ana] }, then)
  expect booking_flags(book, outlook_of(book, book.learners[ana], then), then).is_empty()
}

// Ana has booked ahead of her own group, and will be away for some of its lessons.
fn booked_ahead(seed: u64) -> Book {
  var rng = random.new(seed), profile = works("Ana", 8, 16)
  var book = small_book_with_any_needs(edit rng, one_in: 2)
  own_days = [8, 9, 10, 11, 12, 15].map(march)
  for at, day in own_days {
    plan(edit book, maple, day, 10, [at + 1])
    if at > 0 and rng.below(3) == 0 { profile.availability.leaves += days_away(day, day) }
  }

  ana = book.enroll(profile, maple, now)
  for step in 0..12 {
    unit = 1 + step / 2
    planned = Set.of([unit, if rng.below(4) == 0 { 1 + rng.below(6) } else { unit }]).keys()
    session = plan(edit book, [birch, cedar][step % 2], monday + step / 3, 9 + step % 3, planned)
    if rng.below(3) > 0 { _ = book_make_up(edit book, ana, session, UnitId(unit), now) }
  }

  // Some of her bookings may then stop working.
  session = copy book.sessions.value_at(rng.below(book.sessions.size))
  book.cancel_booking(session.id, ana)
  moved = copy book.sessions.value_at(rng.below(book.sessions.size))
  book.reschedule(moved.id, Lesson { ..moved.lesson, slot: session.lesson.slot })
  book
}

// Whether really canceling the booking would cost a make-up that's booked, or one that's suggested.
fn would_be_missed(book: Book, outlook: Outlook, booking: SessionId) -> Bool {
  learner = outlook.agenda.learner
  var after = copy book, hoped = copy book
  _ = outlook.book_suggested(edit hoped, now)
  after.cancel_booking(booking, learner.id)
  hoped.cancel_booking(booking, learner.id)
  outlook.suggested.any(step => not gives(hoped, learner, step.session.id, step.gap))
    or book.sessions.any(
      (id, _) => outlook.filled_at(id).any(gap => not gives(after, learner, id, gap))
    )
}

fn gives(book: Book, learner: Learner, session: SessionId, gap: Gap) -> Bool {
  agenda_of(book, learner).visits.any(it => it.session == session and it.units.has(gap.unit.id))
}

test "a booking is flagged exactly if canceling it would cost no make-up" (seed: u64) {
  for book in [booked_ahead(seed), eventful_book(seed)] {
    for outlook in outlooks_of(book, now) {
      booked = book.upcoming(now).filter(it => it.guests.has(outlook.agenda.learner.id))
      expect booking_flags(book, outlook, now).map(it => it.session)
        == booked.map(it => it.id).filter(id => not would_be_missed(book, outlook, id))
    }
  }
}

test "a booking is needed by way of two others, though either of those could go" {
  var book = small_book()
  ana = join(edit book, "Ana", maple, away: days_away(march(10), march(10)))
  for unit in 1..=3 { plan(edit book, maple, march(7 + unit), 10, [unit]) }
  var booked = List<SessionId>()
  for day, unit in [1, 2, 2, 3] {
    booked.push(plan(edit book, birch, monday + day, 10, [unit]))
    expect book_make_up(edit book, ana, booked[day], UnitId(unit), now)
  }

  expect booking_flags(book, outlook_for(book, ana), now).map(it => it.session) == booked[1..3]
  book.cancel_booking(booked[1], ana)
  expect booking_flags(book, outlook_for(book, ana), now).is_empty()
}
