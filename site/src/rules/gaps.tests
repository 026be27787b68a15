import ./agenda { agenda_of }
import ./fixtures { birch, hour_at, join, maple, now, plan, small_book, teach }
import ./people { LearnerId }

// Each gap's unit, its cause, and when it's due.
fn gaps(book: Book, learner: LearnerId) -> List<(Int, Cause, Slot?)> {
  found = gaps_of(book, agenda_of(book, book.learners[learner]), now)
  found.map(gap => (Int(gap.unit.id), gap.cause, gap.deadline?.slot))
}

test "a missed unit is due at the first lesson that builds on it, however indirectly" {
  var book = small_book()
  (ana, ben) = (join(edit book, "Ana", maple), join(edit book, "Ben", maple))
  teach(edit book, maple, [1, 2, 6], present: [ben])
  plan(edit book, maple, 4, 10, [4])
  plan(edit book, maple, 2, 10, [3])
  plan(edit book, birch, 1, 10, [3])
  expect gaps(book, ana)
    == [(1, :missed, hour_at(2, 10)), (2, :missed, hour_at(2, 10)), (6, :missed, none)]
  expect gaps(book, ben).is_empty()
}

test "a unit isn't urgent if the one that needed it is complete" {
  var book = small_book()
  ana = join(edit book, "Ana", maple)
  teach(edit book, maple, [1])
  teach(edit book, maple, [2], present: [ana])
  plan(edit book, maple, 2, 10, [3])
  expect gaps(book, ana) == [(1, :missed, none)]
}

test "a lesson that awaits its attendance hasn't been missed" {
  var book = small_book()
  ana = join(edit book, "Ana", maple)
  plan(edit book, maple, -3, 10, [1])
  plan(edit book, maple, 1, 10, [2])
  expect gaps(book, ana).is_empty()
}

test "a lesson that has started is no longer a deadline" {
  var book = small_book()
  ana = join(edit book, "Ana", maple)
  teach(edit book, maple, [1])
  plan(edit book, maple, -3, 14, [2])
  plan(edit book, maple, 2, 10, [3])
  expect gaps(book, ana) == [(1, :missed, hour_at(2, 10))]
}

test "gaps are foreseen where a lesson is off shift, or comes before what it needs" {
  var book = small_book()
  ana = join(edit book, "Ana", maple)
  plan(edit book, maple, 1, 10, [3])
  plan(edit book, maple, 2, 10, [2])
  plan(edit book, maple, 3, 18, [6])
  expect gaps(book, ana)
    == [(1, :assumed, hour_at(1, 10)), (2, :assumed, hour_at(1, 10)), (6, :cannot_attend, none)]
}

test "a unit is in time if it's taught in the lesson that needs it" {
  var book = small_book()
  ana = join(edit book, "Ana", maple)
  plan(edit book, maple, 1, 10, [1, 2])
  expect gaps(book, ana).is_empty()
}
