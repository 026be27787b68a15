import ./booking_flags { BookingFlag, booking_flags }
import ./course { UnitId }
import ./eventful { eventful_book }
import ./fixtures {
  Happening, birch, book_after, cedar, join, maple, march, now, outlook_for, plan, remedies,
  small_book, teach,
}
import ./sharing { outlooks_of }

test "make-ups follow their prerequisites, and can all be booked" {
  var book = small_book()
  ana = join(edit book, "Ana", maple)
  teach(edit book, maple, [1, 2])
  plan(edit book, cedar, march(1), 10, [2])
  (first, second) =
    (plan(edit book, birch, march(2), 10, [1]), plan(edit book, birch, march(3), 10, [2]))
  expect remedies(book, ana) == [:suggested(first), :suggested(second)]
  expect outlook_for(book, ana).book_suggested(edit book, now) == 2
  expect remedies(book, ana) == [:booked(first), :booked(second)]

  book.cancel_booking(first, ana)
  flag = BookingFlag { session: second, obstacle: :needs(UnitId(1)) }
  expect booking_flags(book, outlook_for(book, ana), now) == [flag]
}

test "one place can fill two gaps" {
  var book = small_book()
  ana = join(edit book, "Ana", maple)
  teach(edit book, maple, [1, 2])
  both = plan(edit book, birch, march(2), 10, [2, 1])
  expect outlook_for(book, ana).book_suggested(edit book, now) == 1
  expect remedies(book, ana) == [:booked(both), :booked(both)]
}

test "a unit that's picked up along the way counts as a prerequisite" {
  var book = small_book()
  ana = join(edit book, "Ana", maple)
  teach(edit book, maple, [1, 2, 6])
  again = plan(edit book, maple, march(2), 10, [1])
  (first, second) =
    (plan(edit book, birch, march(1), 9, [1, 6]), plan(edit book, birch, march(2), 9, [2]))
  expect remedies(book, ana) == [:own_lesson(again), :suggested(second), :suggested(first)]
}

test "a unit isn't picked up along the way by someone who isn't ready for it" {
  var book = small_book()
  ana = join(edit book, "Ana", maple)
  teach(edit book, maple, [1, 2, 3, 6])
  first = plan(edit book, birch, march(1), 9, [2, 6])
  plan(edit book, birch, march(2), 9, [3])
  expect remedies(book, ana) == [:nothing, :nothing, :nothing, :suggested(first)]
}

test "an own lesson counts as a prerequisite only if the learner can come to it" {
  var book = small_book()
  (ana, ben) = (join(edit book, "Ana", maple), join(edit book, "Ben", maple, to: 11))
  teach(edit book, maple, [1, 2])
  (again, next) =
    (plan(edit book, maple, march(1), 14, [1]), plan(edit book, birch, march(2), 9, [2]))
  expect remedies(book, ana) == [:own_lesson(again), :suggested(next)]
  expect remedies(book, ben) == [:nothing, :nothing]
}

test "a session that's too late isn't suggested, but can be booked" {
  var book = small_book()
  ana = join(edit book, "Ana", maple)
  teach(edit book, maple, [1])
  plan(edit book, maple, march(2), 10, [2])
  late = plan(edit book, birch, march(2), 11, [1])
  expect remedies(book, ana) == [:nothing]
  expect book_make_up(edit book, ana, late, UnitId(1), now)
  expect remedies(book, ana) == [:late(late)]

  just_in_time = plan(edit book, cedar, march(2), 9, [1])
  expect remedies(book, ana) == [:suggested(just_in_time)]
  expect outlook_for(book, ana).book_suggested(edit book, now) == 1
  expect booking_flags(book, outlook_for(book, ana), now)
    == [BookingFlag { session: late, obstacle: none }]
}

test "nothing is suggested if the learner's own group repeats the unit in time" {
  var book = small_book()
  ana = join(edit book, "Ana", maple)
  teach(edit book, maple, [1])
  plan(edit book, birch, march(1), 10, [1])
  again = plan(edit book, maple, march(2), 10, [1])
  expect remedies(book, ana) == [:own_lesson(again)]
}

test "a gap that can wait gives way to one that has a single chance" {
  var book = small_book()
  ana = join(edit book, "Ana", maple)
  teach(edit book, maple, [1, 6])
  plan(edit book, birch, march(2), 10, [1])
  (only, later) =
    (plan(edit book, cedar, march(2), 10, [6]), plan(edit book, cedar, march(3), 10, [1]))
  expect remedies(book, ana) == [:suggested(later), :suggested(only)]
}

test "when two gaps' only chances clash, the urgent one wins" {
  var book = small_book()
  ana = join(edit book, "Ana", maple)
  teach(edit book, maple, [1, 3])
  teach(edit book, maple, [2], present: [ana])
  plan(edit book, maple, march(3), 10, [4])
  other = plan(edit book, birch, march(2), 10, [1])
  urgent = plan(edit book, cedar, march(2), 10, [3])
  expect remedies(book, ana) == [:choice(other, :clash), :suggested(urgent)]
}

test "no booking fills a gap in time once it's said that nothing does" (
  happenings: List<Happening>,
  seed: u64,
) {
  for book in [book_after(happenings), eventful_book(seed)] {
    for outlook in outlooks_of(book, now) {
      learner = outlook.agenda.learner.id
      for gap in outlook.gaps.filter(it => outlook.remedy(book, it) is (:nothing | :late(_))) {
        for session, _ in book.sessions {
          var tried = copy book
          if book_make_up(edit tried, learner, session, gap.unit.id, now) {
            expect outlook_for(tried, learner).open_gaps().has(gap)
          }
        }
      }
    }
  }
}

test "a booking that only waits for its prerequisite isn't suggested a second place" {
  var book = small_book()
  ana = join(edit book, "Ana", maple)
  teach(edit book, maple, [1, 2])
  (first, second) =
    (plan(edit book, birch, march(2), 10, [1]), plan(edit book, birch, march(3), 10, [2]))
  plan(edit book, cedar, march(4), 10, [2])
  expect outlook_for(book, ana).book_suggested(edit book, now) == 2
  book.cancel_booking(first, ana)
  expect remedies(book, ana) == [:suggested(first), :choice(second, :needs(UnitId(1)))]
  expect outlook_for(book, ana).book_suggested(edit book, now) == 1
  expect remedies(book, ana) == [:booked(first), :booked(second)]
}

test "a place that's booked as suggested is of use, even after a prerequisite was canceled" (
  happenings: [Happening; 12],
) {
  var book = book_after(happenings)
  for outlook in outlooks_of(book, now) { _ = outlook.book_suggested(edit book, now) }
  for session in book.upcoming(now).filter(it => it.lesson.planned.has(UnitId(1))) {
    for guest in session.guests { book.cancel_booking(session.id, guest) }
  }

  outlooks = outlooks_of(book, now)
  for outlook in outlooks { _ = outlook.book_suggested(edit book, now) }
  for before in outlooks {
    flags = booking_flags(book, outlook_for(book, before.agenda.learner.id), now)
    expect not flags.any(it => before.suggests(it.session))
  }
}
