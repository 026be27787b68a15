import ./agenda { book_make_up, free_places }
import ./fixtures { birch, hour_at, join, maple, now, plan, small_book, units }
import ./sessions { Attendance }
import ./teachers { Terms }

// Maple's lessons were planned for units 1, 2, 3 and 4, and the first taught something else.
// Returns the plans of the other three, and then that of a lesson of Birch's.
fn plans_after(taught: [Int], times: Int = 1) -> List<List<UnitId>> {
  var book = small_book()
  first = plan(edit book, maple, -1, 10, [1])
  for day in 1..=3 { plan(edit book, maple, day, 10, [day + 1]) }
  plan(edit book, birch, 4, 10, [1])
  book.record(first, Attendance { taught: units(taught), present: [] }, now)
  for _ in 0..times { push_back(edit book, first) }
  book.upcoming(now).map(session => copy session.lesson.planned)
}

test "a slow lesson pushes its own group's plans back once, and loses no unit" {
  expect plans_after([], times: each(1, 2)) == [units([1]), units([2]), units([3, 4]), units([1])]
}

test "teaching the next unit early only swaps the two" {
  expect plans_after([2]) == [units([1]), units([3]), units([4]), units([1])]
}

test "a lesson that went as planned moves nothing" {
  expect plans_after([1]) == [units([2]), units([3]), units([4]), units([1])]
}

test "a guest who has joined the group holds one place in a lesson that's put off" {
  var book = small_book()
  (ana, ben) = (join(edit book, "Ana", maple), join(edit book, "Ben", maple))
  id = plan(edit book, birch, 0, 10, [1])
  for guest in [ana, ben] { expect book_make_up(edit book, guest, id, UnitId(1), now) }
  book.transfer(ana, birch, hour_at(1, 9).starts_at())
  change_lesson(edit book, id, Lesson { ..book.sessions[id].lesson, slot: hour_at(3, 10) })
  expect free_places(book, book.sessions[id]) == 1 and book.sessions[id].guests == [ben]
}

test "picking a substitute drops no booking, even one that a member holds in an odd backup" {
  var book = small_book()
  ana = join(edit book, "Ana", maple)
  roy = book.save_teacher(none, "Roy", Terms {})
  id = plan(edit book, birch, 0, 10, [1])
  expect book_make_up(edit book, ana, id, UnitId(1), now)
  book.transfer(ana, birch, hour_at(1, 9).starts_at())
  book.reschedule(id, Lesson { ..book.sessions[id].lesson, slot: hour_at(3, 10) })
  change_lesson(edit book, id, Lesson { ..book.sessions[id].lesson, teacher: roy })
  expect book.sessions[id].guests == [ana]
}
