import ./booking_flags { booking_flags }
import ./fixtures {
  Happening, birch, book_after, cedar, join, maple, march, now, plan, remedies, small_book, teach,
}
import ./sessions { Attendance }

test "the last place goes to the learner who has no other" {
  var book = small_book()
  for name in ["Yan", "Zoe"] { join(edit book, name, birch) }
  (ana, ben) = (join(edit book, "Ana", maple), join(edit book, "Ben", maple, to: 12))
  teach(edit book, maple, [1])
  (morning, afternoon) =
    (plan(edit book, birch, march(2), 10, [1]), plan(edit book, cedar, march(2), 14, [1]))
  expect remedies(book, ben) == [:suggested(morning)]
  expect remedies(book, ana) == [:suggested(afternoon)]
}

test "everyone can follow all of their suggestions at once" (happenings: List<Happening>) {
  var book = book_after(happenings)
  outlooks = outlooks_of(book, now)
  expect outlooks.size == 6
  for outlook in outlooks { _ = outlook.book_suggested(edit book, now) }

  for session in book.upcoming(now) {
    present = book.learners.values().filter(it => session.expects(it)).map(it => it.id)
    expect present.size <= 3
    book.record(
      session.id,
      Attendance { taught: session.lesson.planned, present },
      session.starts_at(),
    )
    for outlook in outlooks {
      for step in outlook.suggested.filter(it => it.session.id == session.id) {
        wanted = step.gap.unit.prerequisites + [step.gap.unit.id]
        expect wanted.all(unit => book.has_completed(outlook.agenda.learner.id, unit))
      }
    }
  }
}

test "once the suggestions are booked, no usable session is left over" (
  happenings: List<Happening>,
) {
  var book = book_after(happenings)
  for outlook in outlooks_of(book, now) { _ = outlook.book_suggested(edit book, now) }
  for outlook in outlooks_of(book, now) {
    expect outlook.suggested.is_empty() and booking_flags(book, outlook, now).is_empty()
  }
}
