import ./agenda { agenda_of }
import ./eventful { eventful_book }
import ./fixtures { birch, february, hour_at, join, maple, march, now, plan, small_book, teach }
import ./people { Learner, LearnerId }

// Each gap's unit, its cause, and when it's due.
fn gaps(book: Book, learner: LearnerId) -> List<(Int, Cause, Slot?)> {
  found = gaps_of(book, agenda_of(book, book.learners[learner]), now)
  found.map(gap => (Int(gap.unit.id), gap.cause, gap.deadline?.slot))
}

test "a missed unit is due at the first lesson that builds on it, however indirectly" {
  var book = small_book()
  (ana, ben) = (join(edit book, "Ana", maple), join(edit book, "Ben", maple))
  teach(edit book, maple, [1, 2, 6], present: [ben])
  plan(edit book, maple, march(5), 10, [4])
  plan(edit book, maple, march(3), 10, [3])
  plan(edit book, birch, march(2), 10, [3])
  expect gaps(book, ana) == [
    (1, :missed, hour_at(march(3), 10)), (2, :missed, hour_at(march(3), 10)), (6, :missed, none),
  ]
  expect gaps(book, ben).is_empty()
}

test "a unit isn't urgent if the one that needed it is complete" {
  var book = small_book()
  ana = join(edit book, "Ana", maple)
  teach(edit book, maple, [1])
  teach(edit book, maple, [2], present: [ana])
  plan(edit book, maple, march(3), 10, [3])
  expect gaps(book, ana) == [(1, :missed, none)]
}

test "a lesson that awaits its attendance hasn't been missed" {
  var book = small_book()
  ana = join(edit book, "Ana", maple)
  plan(edit book, maple, february(26), 10, [1])
  plan(edit book, maple, march(2), 10, [2])
  expect gaps(book, ana).is_empty()
}

test "a lesson that has started is no longer a deadline" {
  var book = small_book()
  ana = join(edit book, "Ana", maple)
  teach(edit book, maple, [1])
  plan(edit book, maple, february(26), 14, [2])
  plan(edit book, maple, march(3), 10, [3])
  expect gaps(book, ana) == [(1, :missed, hour_at(march(3), 10))]
}

test "gaps are foreseen where a lesson is off shift, or comes before what it needs" {
  var book = small_book()
  ana = join(edit book, "Ana", maple)
  plan(edit book, maple, march(2), 10, [3])
  plan(edit book, maple, march(3), 10, [2])
  plan(edit book, maple, march(4), 18, [6])
  expect gaps(book, ana) == [
    (1, :assumed, hour_at(march(2), 10)), (2, :assumed, hour_at(march(2), 10)),
    (6, :cannot_attend, none),
  ]
}

test "a unit is in time if it's taught in the lesson that needs it" {
  var book = small_book()
  ana = join(edit book, "Ana", maple)
  plan(edit book, maple, march(2), 10, [1, 2])
  expect gaps(book, ana).is_empty()
}

test "the units before a group's start are gaps, and a group with no lessons has no start" {
  var book = small_book()
  ana = join(edit book, "Ana", maple)
  expect gaps(book, ana).is_empty()
  book.save_unit(UnitId(3), "Needs only unit 1", [UnitId(1)])
  plan(edit book, maple, march(2), 10, [3])
  expect gaps(book, ana) == [(1, :assumed, hour_at(march(2), 10)), (2, :before_start, none)]
}

test "such a unit is a gap even while a former group's lesson on it awaits its attendance" {
  var book = small_book()
  ana = join(edit book, "Ana", maple)
  plan(edit book, maple, february(26), 10, [1])
  plan(edit book, birch, march(2), 10, [2])
  book.transfer(ana, birch, now)
  expect gaps(book, ana) == [(1, :assumed, hour_at(march(2), 10))]
}

// Whether `later` builds on `unit`, directly or through units that are all among `through`.
fn builds_on(later: Unit, unit: Unit, through: [Unit]) -> Bool {
  later.prerequisites.has(unit.id)
    or through.any(it => later.prerequisites.has(it.id) and builds_on(it, unit, through))
}

// README.md's gaps and deadlines, written out plainly. Each is a unit, its cause and when it's due.
fn model(book: Book, learner: Learner) -> List<(Int, Cause, Int?)> {
  course = book.course.units
  lacking = course.filter(unit => not book.has_completed(learner.id, unit.id))
  lessons = book.sessions.values().filter(it => it.is_of(learner.group))
  own = book.sessions.values().filter(
    it => it.attendance is none
      and it.has_member(learner)
      and learner.profile.availability.allows(it.lesson.slot)
  )

  lacking.filter_map(unit => {
    needing = own.filter(
      it => now < it.starts_at()
        and lacking.any(later => it.units().has(later.id) and builds_on(later, unit, lacking))
    )
    due = needing.min_by(it => it.starts_at())
    first = own.filter(it => it.units().has(unit.id)).min_by(it => it.starts_at())
    with_unit = lessons.filter(it => it.units().has(unit.id))
    is_built_on =
      lessons.any(it => book.course.select(it.units()).any(later => builds_on(later, unit, course)))
    positions = lessons.flat_map(it => it.units().filter_map(id => book.course.position(id)))
    cause: Cause = if with_unit.any(it => it.attendance is not none) {
      :missed
    } else if positions.min() is some(start) and course[..start].has(unit) {
      if is_built_on { :assumed } else { :before_start }
    } else if first is some(lesson) {
      next = try due
      if lesson.id == next.id or lesson.lesson.slot.ends_at() <= next.starts_at() { return none }
      :assumed
    } else if not with_unit.is_empty() {
      :cannot_attend
    } else if is_built_on {
      :assumed
    } else {
      return none
    }

    some((Int(unit.id), cause, due?.starts_at()))
  })
}

test "gaps and deadlines agree with a plain model" (seed: u64) {
  book = eventful_book(seed)
  for _, learner in book.learners {
    found = gaps(book, learner.id).map(((unit, cause, slot)) => (unit, cause, slot?.starts_at()))
    expect found == model(book, learner)
  }
}
