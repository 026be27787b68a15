import random
import ./agenda { book_make_up, free_places }
import ./course { Unit }
import ./eventful { small_book_with_any_needs, staffed_book }
import ./fixtures {
  birch, completed, february, hour_at, join, maple, march, monday, now, plan, small_book, units,
}
import ./sessions { Attendance }
import ./teachers { Terms }

// Maple's lessons were planned for units 1, 2, 3 and 4, and the first taught something else.
// Returns the plans of the other three, and then that of a lesson of Birch's.
fn plans_after(taught: [Int], times: Int = 1) -> List<List<UnitId>> {
  var book = small_book()
  first = plan(edit book, maple, february(28), 10, [1])
  for unit in 2..=4 { plan(edit book, maple, march(unit), 10, [unit]) }
  plan(edit book, birch, march(5), 10, [1])
  book.record(first, Attendance { taught: units(taught), present: [] }, now)
  for _ in 0..times { push_back(edit book, first) }
  book.upcoming(now).map(session => copy session.lesson.planned)
}

test "a slow lesson pushes its own group's plans back once, and loses no unit" {
  expect plans_after([], times: each(1, 2)) == [units([1]), units([2]), units([3, 4]), units([1])]
}

test "teaching the next unit early only swaps the two" {
  expect plans_after([2]) == [units([1]), units([3]), units([4]), units([1])]
}

test "a lesson that went as planned moves nothing" {
  expect plans_after([1]) == [units([2]), units([3]), units([4]), units([1])]
}

test "a guest who has joined the group holds one place in a lesson that's put off" {
  var book = small_book()
  (ana, ben) = (join(edit book, "Ana", maple), join(edit book, "Ben", maple))
  id = plan(edit book, birch, march(1), 10, [1])
  for guest in [ana, ben] { expect book_make_up(edit book, guest, id, UnitId(1), now) }
  book.transfer(ana, birch, hour_at(march(2), 9).starts_at())
  change_lesson(edit book, id, Lesson { ..book.sessions[id].lesson, slot: hour_at(march(4), 10) })
  expect free_places(book, book.sessions[id]) == 1 and book.sessions[id].guests == [ben]
}

test "picking a substitute drops no booking, even one that a member holds in an odd backup" {
  var book = small_book()
  ana = join(edit book, "Ana", maple)
  roy = book.save_teacher(none, "Roy", Terms {})
  id = plan(edit book, birch, march(1), 10, [1])
  expect book_make_up(edit book, ana, id, UnitId(1), now)
  book.transfer(ana, birch, hour_at(march(2), 9).starts_at())
  book.reschedule(id, Lesson { ..book.sessions[id].lesson, slot: hour_at(march(4), 10) })
  change_lesson(edit book, id, Lesson { ..book.sessions[id].lesson, teacher: roy })
  expect book.sessions[id].guests == [ana]
}

// Maple meets as often as `lost` says on March 2, and then once a day. Returns the plans that are
// left.
fn after_calling_off(lost: [List<Int>], later: [List<Int>]) -> List<List<Int>> {
  var book = small_book()
  for at, planned in reverse lost { plan(edit book, maple, march(2), 9 + at, planned) }
  for at, planned in reverse later { plan(edit book, maple, march(3 + at), 10, planned) }
  call_off(edit book, march(2))
  book.upcoming(now).map(session => session.lesson.planned.map(unit => Int(unit)))
}

test "a unit that both the lost lesson and a later one planned is pushed back with the rest" {
  expect after_calling_off([[1, 2]], [[2], [3], [4]]) == [[1], [2], [3, 4]]
  expect after_calling_off([[1, 2]], [[2]]) == [[1, 2]]
}

test "a group that met twice falls back once for each plan that it lost" {
  expect after_calling_off([[1], [5]], [[2], [3], [4]]) == [[1], [5], [2, 3, 4]]
  expect after_calling_off([[1], [1]], [[2], [3], [4]]) == [[1], [2], [3, 4]]
  expect after_calling_off([[1], []], [[2], [3], [4]]) == [[1], [2], [3, 4]]
  expect after_calling_off([[1], [5]], [[], [3], [4]]) == [[1], [5], [3, 4]]
  expect after_calling_off([[1], [5]], []).is_empty()
}

test "a unit waits for all that it needs, even through a unit that no lesson has" {
  expect after_calling_off([[3]], [[1], [6], [2], [4], []]) == [[1], [6], [2], [3], [4]]
  expect after_calling_off([[3]], [[1], [6], []]) == [[1], [3], [6]]
  expect after_calling_off([[2]], [[1], [1], []]) == [[1], [2], [1]]
}

test "units that are left out together wait together, or else go next together" {
  expect after_calling_off([[2, 6]], [[1], [3], []]) == [[1], [2, 6], [3]]
  expect after_calling_off([[2, 6]], [[4], [1], []]) == [[2, 6], [4], [1]]
}

test "a lesson whose attendance has been taken is neither called off nor given a new plan" {
  var book = small_book()
  ana = join(edit book, "Ana", maple)
  morning = plan(edit book, maple, february(25), 9, [1])
  plan(edit book, maple, february(25), 14, [2])
  held = plan(edit book, maple, february(26), 10, [6])
  for day in 2..=3 { plan(edit book, maple, march(day), 10, [day + 1]) }
  for id in [morning, held] {
    book.record(id, Attendance { taught: book.sessions[id].lesson.planned, present: [ana] }, now)
  }

  call_off(edit book, february(25))
  expect book.sessions.values().map(it => copy it.lesson.planned)
    == [units([1]), units([6]), units([2]), units([3, 4])]
  expect completed(book, ana) == [1, 6]
}

// Whether a unit needs an untaught one, directly or through others.
fn needs(unit: Unit, other: Unit, untaught: [Unit]) -> Bool {
  untaught.any(it => unit.prerequisites.has(it.id) and (it == other or needs(it, other, untaught)))
}

// The later lessons from the one where the falling back starts. `theirs` are all of the group's.
fn plainly_falling_back(
  course: Course,
  moving: [Unit],
  lost: Session,
  theirs: [Session],
) -> List<Session> {
  later = theirs.filter(it => it.attendance is none and it.starts_at() > lost.starts_at())
  untaught = course.units.filter(
    unit => not theirs.any(it => it.attendance is some(taken) and taken.taught.has(unit.id))
  )

  needed = untaught.filter(other => moving.any(unit => needs(unit, other, untaught)))
  awaited = needed.filter_map(unit => copy later.first_where(it => it.units().has(unit.id)))
    + theirs.filter(
      it => it.attendance is not none and needed.any(unit => it.lesson.planned.has(unit.id))
    )
  after = later.filter(
    it => it.id == later.last()?.id or awaited.all(first => first.starts_at() < it.starts_at())
  )

  ahead = later.filter(it => not after.has(it)).flat_map(it => course.select(it.units()))
  if ahead.any(unit => moving.any(other => needs(unit, other, untaught))) { later } else { after }
}

// README.md's words, on a plain list of sessions.
fn plainly_called_off(course: Course, before: [Session], day: Day) -> List<Session> {
  var rest = before.sorted_by(it => it.starts_at())
  loop {
    at = rest.find_where(it => it.lesson.slot.day == day and it.attendance is none) else break
    lost = rest.remove(at)
    if lost.lesson.host is :extra(_) { continue }
    theirs = rest.filter(it => it.lesson.host == lost.lesson.host)
    var moving = lost.lesson.planned.filter(unit => theirs.all(it => not it.units().has(unit)))
    later = plainly_falling_back(course, course.select(moving), lost, theirs)
    for edit next in rest {
      if moving.is_empty() or not later.any(it => it.id == next.id) { continue }
      own = replace(edit next.lesson.planned, moving)
      if next.id == later.last()?.id {
        next.lesson.planned += own.filter(unit => not moving.has(unit))
      }

      moving = own
    }
  }

  rest
}

test "calling off a day agrees with a plain model" (seed: u64) {
  before = staffed_book(seed)
  for day in monday - 6..=monday + 6 {
    var book = copy before
    call_off(edit book, day)
    expect book.sessions_where(_ => true)
      == plainly_called_off(before.course, before.sessions.values(), day)
  }
}

// Maple plans the course in order, a unit a lesson, with a few reviews. Most of that is past.
fn on_course(edit rng: random.Rng) -> Book {
  var book = small_book_with_any_needs(edit rng, one_in: 2), day = february(26) - rng.below(5)
  for unit in 1..=6 + rng.below(6) {
    if rng.below(8) == 0 {
      day += 1
      plan(edit book, maple, day - 1, 10, [])
    }

    plan(edit book, maple, day, 10, if unit <= 6 { [unit] } else { [] })
    day += 1
  }

  book
}

fn expect_prerequisites_first(book: Book) {
  lessons = book.sessions_where(it => it.attendance is none)
  for at, lesson in lessons {
    for unit in book.course.select(lesson.lesson.planned) {
      expect not lessons[at + 1..].any(it => it.units().any(later => unit.prerequisites.has(later)))
    }
  }
}

test "a group that only falls behind keeps its prerequisites in order, whatever is dealt with first" (
  seed: u64,
) {
  var rng = random.new(seed)
  for _ in 0..20 {
    var book = on_course(edit rng)
    forgotten = book.sessions.value_at(rng.below(6)).id
    for _ in 0..25 {
      session = copy book.sessions.values().get(rng.below(8)) else continue
      if session.id == forgotten { continue }
      if session.attendance is not none {
        push_back(edit book, session.id)
      } else if rng.below(10) == 0 {
        call_off(edit book, session.lesson.slot.day)
      } else if session.awaits_attendance(now) {
        book.record(session.id, Attendance { taught: [], present: [] }, now)
      }

      expect_prerequisites_first(book)
    }
  }
}

test "a unit waits for a lesson that left out its prerequisite, though an older sheet isn't in yet" {
  var book = small_book()
  book.save_unit(UnitId(2), "Needs nothing", [])
  past = List.filled_by(5, at => plan(edit book, maple, february(24 + at), 10, [at + 1]))
  for day in 2..=6 { plan(edit book, maple, march(day), 10, []) }
  nothing = Attendance { taught: [], present: [] }
  for id in past[..3] { book.record(id, nothing, now) }
  for at in [1, 0] { push_back(edit book, past[at]) }

  // The fourth lesson now plans unit 1, and the fifth plans unit 2, which it then leaves out too.
  book.record(past[4], nothing, now)
  for at in [2, 4] { push_back(edit book, past[at]) }
  expect book.sessions_where(it => it.attendance is none).flat_map(it => copy it.lesson.planned)
    == units([1, 2, 3, 4, 5])
}
