import ./agenda { book_make_up }
import ./fixtures {
  birch, completed, february, join, maple, march, now, plan, small_book, teach, units,
}

test "attendance credits what was taught, and not what was planned" {
  var book = small_book()
  (ana, ben) = (join(edit book, "Ana", maple), join(edit book, "Ben", maple))
  session = plan(edit book, maple, february(28), 10, [2])
  book.record(session, Attendance { taught: units([1, 6]), present: [ana], absent: [ben] }, now)
  expect completed(book, ana) == [1, 6] and completed(book, ben).is_empty()
}

test "a correction takes back only what no other session gave" {
  var book = small_book()
  ana = join(edit book, "Ana", maple)
  teach(edit book, birch, [1], present: [ana])
  mistaken = teach(edit book, maple, [1, 2], present: [ana])
  book.record(mistaken, Attendance { taught: units([1, 2]), present: [], absent: [ana] }, now)
  expect completed(book, ana) == [1]
}

test "attendance can be taken from the minute that a session starts" {
  var book = small_book()
  session = plan(edit book, maple, march(1), 7, [1])
  attendance = Attendance { taught: [], present: [] }
  expect book.record(session, attendance, now - 1) fails Refusal.not_started
  book.record(session, attendance, now)
}

test "a transfer keeps completed units, and leaves earlier lessons with the old group" {
  var book = small_book()
  ana = join(edit book, "Ana", maple, knew: [6])
  teach(edit book, maple, [1, 2], present: [ana])
  lessons = [
    plan(edit book, maple, march(1), 7, [3]),
    plan(edit book, birch, march(1), 7, [3]),
    plan(edit book, maple, march(2), 10, [4]),
    plan(edit book, birch, march(2), 10, [4]),
  ]
  book.transfer(ana, birch, now)
  expect completed(book, ana) == [1, 2, 6]
  expect lessons.map(id => book.sessions[id].expects(book.learners[ana]))
    == [true, false, false, true]
}

test "removing a learner takes their attendance and bookings, and nobody else's" {
  var book = small_book()
  (ana, ben) = (join(edit book, "Ana", maple), join(edit book, "Ben", maple))
  teach(edit book, maple, [1], present: [ana, ben])
  session = plan(edit book, birch, march(2), 10, [2])
  for guest in [ana, ben] {
    expect book_make_up(edit book, guest, session, UnitId(2), now)
  }

  book.remove_learner(ana)
  expect completed(book, ana).is_empty() and completed(book, ben) == [1]
  expect book.sessions[session].guests == [ben]
}

test "reordering the units can't drop one, add one or change one" {
  var book = small_book()
  course = copy book.course.units
  stranger = Unit { id: UnitId(99), title: "Inconnue" }
  for wrong in [course[..5].list(), course + [stranger], course[..5] + [stranger]] {
    expect book.reorder_units(wrong) fails Refusal.gone
  }

  book.reorder_units(course[5..] + course[..5])
  expect book.course.units.map(unit => unit.id) == units([6, 1, 2, 3, 4, 5])
}

test "a group never has more members than places" {
  var book = small_book()
  for name in ["Ana", "Ben", "Cy"] { join(edit book, name, maple) }
  dee = join(edit book, "Dee", birch)
  expect join(edit book, "Eve", maple) fails Refusal.group_full
  expect book.transfer(dee, maple, now) fails Refusal.group_full
  expect book.save_group(maple, "Maple", 2) fails Refusal.too_few_places
  expect book.save_group(maple, "Érable", 3) == maple
}

test "a past lesson expects a new learner only if it's entered after them" {
  var book = small_book()
  (held, starting, coming) = (
    plan(edit book, maple, february(26), 10, [1]),
    plan(edit book, maple, march(1), 7, [2]),
    plan(edit book, maple, march(2), 10, [3]),
  )
  ana = join(edit book, "Ana", maple)
  filled_in = plan(edit book, maple, february(25), 10, [6])
  expect [held, starting, coming, filled_in].map(
    id => book.sessions[id].expects(book.learners[ana])
  ) == [false, false, true, true]
}

test "a lesson is handed over until the minute that it starts" {
  var book = small_book()
  roy = book.save_teacher(none, "Roy", Terms {})
  lesson = plan(edit book, maple, march(1), 7, [1])
  early = each(0, 1)
  book.hand_over(maple, roy, now - early)
  expect (book.sessions[lesson].lesson.teacher == roy) == (early == 1)
  expect book.remove_teacher(roy) fails Refusal.teacher_in_use
}

test "a teacher who has been removed can't be given a group or a lesson" {
  var book = small_book()
  roy = book.save_teacher(none, "Roy", Terms {})
  id = plan(edit book, maple, march(2), 10, [1])
  lesson = Lesson { ..book.sessions[id].lesson, teacher: roy }
  book.remove_teacher(roy)
  expect book.hand_over(maple, roy, now) fails Refusal.gone
  expect book.schedule(lesson) fails Refusal.gone
  expect book.reschedule(id, lesson) fails Refusal.gone
}

test "deleting a session doesn't reorder others that start together" {
  var book = small_book()
  deleted = plan(edit book, maple, march(2), 10, [1])
  together = [maple, birch].map(group => plan(edit book, group, march(3), 10, [2]))
  book.remove_session(deleted)
  expect book.upcoming(now).map(session => session.id) == together
}
