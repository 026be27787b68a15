import ./agenda { book_make_up, free_places }
import ./course { UnitId }
import ./fixtures { birch, hour_at, join, maple, march, now, plan, small_book }
import ./teachers { Terms }

test "a guest who has joined the group holds one place in a lesson that's put off" {
  var book = small_book()
  (ana, ben) = (join(edit book, "Ana", maple), join(edit book, "Ben", maple))
  id = plan(edit book, birch, march(1), 10, [1])
  for guest in [ana, ben] { expect book_make_up(edit book, guest, id, UnitId(1), now) }
  book.transfer(ana, birch, hour_at(march(2), 9).starts_at())
  change_lesson(edit book, id, Lesson { ..book.sessions[id].lesson, slot: hour_at(march(4), 10) })
  expect free_places(book, book.sessions[id]) == 1 and book.sessions[id].guests == [ben]
}

test "picking a substitute drops no booking, even one that a member holds in an odd backup" {
  var book = small_book()
  ana = join(edit book, "Ana", maple)
  roy = book.save_teacher(none, "Roy", Terms {})
  id = plan(edit book, birch, march(1), 10, [1])
  expect book_make_up(edit book, ana, id, UnitId(1), now)
  book.transfer(ana, birch, hour_at(march(2), 9).starts_at())
  book.reschedule(id, Lesson { ..book.sessions[id].lesson, slot: hour_at(march(4), 10) })
  change_lesson(edit book, id, Lesson { ..book.sessions[id].lesson, teacher: roy })
  expect book.sessions[id].guests == [ana]
}
