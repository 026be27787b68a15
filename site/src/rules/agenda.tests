import ./fixtures { birch, cedar, days_away, join, maple, march, now, plan, small_book, works }

fn obstacle_to(book: Book, learner: LearnerId, session: SessionId, unit: Int) -> Obstacle? {
  agenda_of(book, book.learners[learner])
    .obstacle(book, book.sessions[session], book.course.units[unit - 1])
}

test "a make-up has to teach the unit, at a time when the learner can come" {
  var book = small_book()
  ana = join(edit book, "Ana", maple, away: days_away(march(3), march(3)))
  plan(edit book, maple, march(2), 10, [6])
  sessions = [
    plan(edit book, birch, march(2), 11, [1]),
    plan(edit book, birch, march(2), 12, [6]),
    plan(edit book, birch, march(2), 16, [1]),
    plan(edit book, birch, march(3), 11, [1]),
    plan(edit book, birch, march(2), 10, [1]),
  ]
  expect sessions.map(session => obstacle_to(book, ana, session, 1))
    == [none, :not_planned, :off_shift, :away, :clash]
}

test "members and guests share the places, and a canceled booking frees one" {
  var book = small_book()
  for name in ["Yan", "Zoe"] { join(edit book, name, birch) }
  (ana, ben) = (join(edit book, "Ana", maple), join(edit book, "Ben", maple))
  session = plan(edit book, birch, march(2), 10, [1])
  expect book_make_up(edit book, ana, session, UnitId(1), now)
  expect obstacle_to(book, ana, session, 1) is none and obstacle_to(book, ben, session, 1) == :full
  expect not book_make_up(edit book, ben, session, UnitId(1), now)
  book.cancel_booking(session, ana)
  expect book_make_up(edit book, ben, session, UnitId(1), now)
}

test "a new member takes the place of the guest who was booked last" {
  var book = small_book()
  join(edit book, "Yan", birch)
  (ana, ben) = (join(edit book, "Ana", maple), join(edit book, "Ben", maple))
  session = plan(edit book, birch, march(2), 10, [1])
  for guest in [ben, ana] {
    expect book_make_up(edit book, guest, session, UnitId(1), now)
  }

  join(edit book, "Zoe", birch)
  expect obstacle_to(book, ben, session, 1) is none and obstacle_to(book, ana, session, 1) == :full
}

test "a booking prepares for later sessions only while it still works" {
  var book = small_book()
  ana = join(edit book, "Ana", maple)
  first = plan(edit book, birch, march(2), 9, [1])
  (too_soon, next) =
    (plan(edit book, cedar, march(1), 10, [2]), plan(edit book, cedar, march(2), 10, [2]))
  expect obstacle_to(book, ana, next, 2) == :needs(UnitId(1))
  expect book_make_up(edit book, ana, first, UnitId(1), now)
  expect obstacle_to(book, ana, next, 2) is none
  expect obstacle_to(book, ana, too_soon, 2) == :needs(UnitId(1))
  book.set_profile(ana, works("Ana", 10, 18))
  expect obstacle_to(book, ana, next, 2) == :needs(UnitId(1))
}

test "nobody is booked twice, into their own group, or into a session that has started" {
  var book = small_book()
  ana = join(edit book, "Ana", maple)
  booked = plan(edit book, birch, march(2), 10, [1])
  expect not book_make_up(edit book, ana, booked, UnitId(1), now + 27 * 60)
  expect book_make_up(edit book, ana, booked, UnitId(1), now)
  own = plan(edit book, maple, march(3), 10, [1])
  for session in [booked, own] {
    expect not book_make_up(edit book, ana, session, UnitId(1), now)
  }
}

test "a guest who joins the group holds one place, and not two" {
  var book = small_book()
  ana = join(edit book, "Ana", maple)
  session = plan(edit book, birch, march(2), 10, [1])
  expect book_make_up(edit book, ana, session, UnitId(1), now)
  book.transfer(ana, birch, now)
  expect free_places(book, book.sessions[session]) == 2
}
