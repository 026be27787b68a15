import random
import ./course { UnitId }
import ./eventful { eventful_book, small_book_with_any_needs }
import ./fixtures {
  Happening, birch, book_after, cedar, days_away, join, maple, march, monday, now, outlook_for,
  plan, remedies, small_book, teach, works,
}
import ./sessions { Attendance, Lesson }
import ./sharing { outlook_of, outlooks_of }

test "make-ups follow their prerequisites, and can all be booked" {
  var book = small_book()
  ana = join(edit book, "Ana", maple)
  teach(edit book, maple, [1, 2])
  plan(edit book, cedar, march(1), 10, [2])
  (first, second) =
    (plan(edit book, birch, march(2), 10, [1]), plan(edit book, birch, march(3), 10, [2]))
  expect remedies(book, ana) == [:suggested(first), :suggested(second)]
  expect outlook_for(book, ana).book_suggested(edit book, now) == 2
  expect remedies(book, ana) == [:booked(first), :booked(second)]

  book.cancel_booking(first, ana)
  stale = StaleBooking { session: second, obstacle: :needs(UnitId(1)) }
  expect outlook_for(book, ana).stale_bookings(book, now) == [stale]
}

test "a booking isn't flagged once it has been attended" {
  var book = small_book()
  ana = join(edit book, "Ana", maple)
  teach(edit book, maple, [1])
  session = plan(edit book, birch, march(2), 10, [1])
  expect book_make_up(edit book, ana, session, UnitId(1), now)
  then = book.sessions[session].starts_at()
  book.record(session, Attendance { taught: [UnitId(1)], present: [ana] }, then)
  expect outlook_of(book, book.learners[ana], then).stale_bookings(book, then).is_empty()
}

test "one place can fill two gaps" {
  var book = small_book()
  ana = join(edit book, "Ana", maple)
  teach(edit book, maple, [1, 2])
  both = plan(edit book, birch, march(2), 10, [2, 1])
  expect outlook_for(book, ana).book_suggested(edit book, now) == 1
  expect remedies(book, ana) == [:booked(both), :booked(both)]
}

test "a unit that's picked up along the way counts as a prerequisite" {
  var book = small_book()
  ana = join(edit book, "Ana", maple)
  teach(edit book, maple, [1, 2, 6])
  again = plan(edit book, maple, march(2), 10, [1])
  (first, second) =
    (plan(edit book, birch, march(1), 9, [1, 6]), plan(edit book, birch, march(2), 9, [2]))
  expect remedies(book, ana) == [:own_lesson(again), :suggested(second), :suggested(first)]
}

test "a unit isn't picked up along the way by someone who isn't ready for it" {
  var book = small_book()
  ana = join(edit book, "Ana", maple)
  teach(edit book, maple, [1, 2, 3, 6])
  first = plan(edit book, birch, march(1), 9, [2, 6])
  plan(edit book, birch, march(2), 9, [3])
  expect remedies(book, ana) == [:nothing, :nothing, :nothing, :suggested(first)]
}

test "an own lesson counts as a prerequisite only if the learner can come to it" {
  var book = small_book()
  (ana, ben) = (join(edit book, "Ana", maple), join(edit book, "Ben", maple, to: 11))
  teach(edit book, maple, [1, 2])
  (again, next) =
    (plan(edit book, maple, march(1), 14, [1]), plan(edit book, birch, march(2), 9, [2]))
  expect remedies(book, ana) == [:own_lesson(again), :suggested(next)]
  expect remedies(book, ben) == [:nothing, :nothing]
}

test "a session that's too late isn't suggested, but can be booked" {
  var book = small_book()
  ana = join(edit book, "Ana", maple)
  teach(edit book, maple, [1])
  plan(edit book, maple, march(2), 10, [2])
  late = plan(edit book, birch, march(2), 11, [1])
  expect remedies(book, ana) == [:nothing]
  expect book_make_up(edit book, ana, late, UnitId(1), now)
  expect remedies(book, ana) == [:late(late)]

  just_in_time = plan(edit book, cedar, march(2), 9, [1])
  expect remedies(book, ana) == [:suggested(just_in_time)]
  expect outlook_for(book, ana).book_suggested(edit book, now) == 1
  expect outlook_for(book, ana).stale_bookings(book, now)
    == [StaleBooking { session: late, obstacle: none }]
}

test "nothing is suggested if the learner's own group repeats the unit in time" {
  var book = small_book()
  ana = join(edit book, "Ana", maple)
  teach(edit book, maple, [1])
  plan(edit book, birch, march(1), 10, [1])
  again = plan(edit book, maple, march(2), 10, [1])
  expect remedies(book, ana) == [:own_lesson(again)]
}

test "a gap that can wait gives way to one that has a single chance" {
  var book = small_book()
  ana = join(edit book, "Ana", maple)
  teach(edit book, maple, [1, 6])
  plan(edit book, birch, march(2), 10, [1])
  (only, later) =
    (plan(edit book, cedar, march(2), 10, [6]), plan(edit book, cedar, march(3), 10, [1]))
  expect remedies(book, ana) == [:suggested(later), :suggested(only)]
}

test "when two gaps' only chances clash, the urgent one wins" {
  var book = small_book()
  ana = join(edit book, "Ana", maple)
  teach(edit book, maple, [1, 3])
  teach(edit book, maple, [2], present: [ana])
  plan(edit book, maple, march(3), 10, [4])
  other = plan(edit book, birch, march(2), 10, [1])
  urgent = plan(edit book, cedar, march(2), 10, [3])
  expect remedies(book, ana) == [:choice(other, :clash), :suggested(urgent)]
}

test "no booking fills a gap in time once it's said that nothing does" (
  happenings: List<Happening>,
  seed: u64,
) {
  for book in [book_after(happenings), eventful_book(seed)] {
    for outlook in outlooks_of(book, now) {
      learner = outlook.agenda.learner.id
      for gap in outlook.gaps.filter(it => outlook.remedy(book, it) is (:nothing | :late(_))) {
        for session, _ in book.sessions {
          var tried = copy book
          if book_make_up(edit tried, learner, session, gap.unit.id, now) {
            expect outlook_for(tried, learner).open_gaps().has(gap)
          }
        }
      }
    }
  }
}

test "a booking that only waits for its prerequisite isn't suggested a second place" {
  var book = small_book()
  ana = join(edit book, "Ana", maple)
  teach(edit book, maple, [1, 2])
  (first, second) =
    (plan(edit book, birch, march(2), 10, [1]), plan(edit book, birch, march(3), 10, [2]))
  plan(edit book, cedar, march(4), 10, [2])
  expect outlook_for(book, ana).book_suggested(edit book, now) == 2
  book.cancel_booking(first, ana)
  expect remedies(book, ana) == [:suggested(first), :choice(second, :needs(UnitId(1)))]
  expect outlook_for(book, ana).book_suggested(edit book, now) == 1
  expect remedies(book, ana) == [:booked(first), :booked(second)]
}

test "a place that's booked as suggested is of use, even after a prerequisite was canceled" (
  happenings: [Happening; 12],
) {
  var book = book_after(happenings)
  for outlook in outlooks_of(book, now) { _ = outlook.book_suggested(edit book, now) }
  for session in book.upcoming(now).filter(it => it.lesson.planned.has(UnitId(1))) {
    for guest in session.guests { book.cancel_booking(session.id, guest) }
  }

  outlooks = outlooks_of(book, now)
  for outlook in outlooks { _ = outlook.book_suggested(edit book, now) }
  for before in outlooks {
    stale = outlook_for(book, before.agenda.learner.id).stale_bookings(book, now)
    expect not stale.any(it => before.suggests(it.session))
  }
}

// Ana has booked ahead of her own group, and will be away for some of its lessons.
fn booked_ahead(seed: u64) -> Book {
  var rng = random.new(seed), profile = works("Ana", 8, 16)
  var book = small_book_with_any_needs(edit rng, one_in: 2)
  own_days = [8, 9, 10, 11, 12, 15].map(march)
  for at, day in own_days {
    plan(edit book, maple, day, 10, [at + 1])
    if at > 0 and rng.below(3) == 0 { profile.availability.leaves += days_away(day, day) }
  }

  ana = book.enroll(profile, maple, now)
  for step in 0..12 {
    unit = 1 + step / 2
    planned = Set.of([unit, if rng.below(4) == 0 { 1 + rng.below(6) } else { unit }]).keys()
    session = plan(edit book, [birch, cedar][step % 2], monday + step / 3, 9 + step % 3, planned)
    if rng.below(3) > 0 { _ = book_make_up(edit book, ana, session, UnitId(unit), now) }
  }

  // Some of her bookings may then stop working.
  session = copy book.sessions.value_at(rng.below(book.sessions.size))
  book.cancel_booking(session.id, ana)
  moved = copy book.sessions.value_at(rng.below(book.sessions.size))
  book.reschedule(moved.id, Lesson { ..moved.lesson, slot: session.lesson.slot })
  book
}

// Whether really canceling the booking would cost a make-up that's booked, or one that's suggested.
fn would_be_missed(book: Book, outlook: Outlook, booking: SessionId) -> Bool {
  learner = outlook.agenda.learner
  var after = copy book, hoped = copy book
  _ = outlook.book_suggested(edit hoped, now)
  after.cancel_booking(booking, learner.id)
  hoped.cancel_booking(booking, learner.id)
  outlook.suggested.any(step => not gives(hoped, learner, step.session.id, step.gap))
    or book.sessions.any(
      (id, _) => outlook.filled_at(id).any(gap => not gives(after, learner, id, gap))
    )
}

fn gives(book: Book, learner: Learner, session: SessionId, gap: Gap) -> Bool {
  agenda_of(book, learner).visits.any(it => it.session == session and it.units.has(gap.unit.id))
}

test "a booking is flagged exactly if canceling it would cost no make-up" (seed: u64) {
  for book in [booked_ahead(seed), eventful_book(seed)] {
    for outlook in outlooks_of(book, now) {
      booked = book.upcoming(now).filter(it => it.guests.has(outlook.agenda.learner.id))
      expect outlook.stale_bookings(book, now).map(it => it.session)
        == booked.map(it => it.id).filter(id => not would_be_missed(book, outlook, id))
    }
  }
}

test "a booking is needed by way of two others, though either of those could go" {
  var book = small_book()
  ana = join(edit book, "Ana", maple, away: days_away(march(10), march(10)))
  for unit in 1..=3 { plan(edit book, maple, march(7 + unit), 10, [unit]) }
  var booked = List<SessionId>()
  for day, unit in [1, 2, 2, 3] {
    booked.push(plan(edit book, birch, monday + day, 10, [unit]))
    expect book_make_up(edit book, ana, booked[day], UnitId(unit), now)
  }

  expect outlook_for(book, ana).stale_bookings(book, now).map(it => it.session) == booked[1..3]
  book.cancel_booking(booked[1], ana)
  expect outlook_for(book, ana).stale_bookings(book, now).is_empty()
}
