import ./course { Course, Unit }
import ./eventful { staffed_book }
import ./fixtures { completed, february, join, maple, march, monday, now, plan, small_book, units }
import ./sessions { Attendance }

// Maple meets as often as `lost` says on March 2, and then once a day. Returns the plans that are
// left.
fn after_calling_off(lost: [List<Int>], later: [List<Int>]) -> List<List<Int>> {
  var book = small_book()
  for at, planned in reverse lost { plan(edit book, maple, march(2), 9 + at, planned) }
  for at, planned in reverse later { plan(edit book, maple, march(3 + at), 10, planned) }
  call_off(edit book, march(2))
  book.upcoming(now).map(session => session.lesson.planned.map(unit => Int(unit)))
}

test "a unit that both the lost lesson and a later one planned is pushed back with the rest" {
  expect after_calling_off([[1, 2]], [[2], [3], [4]]) == [[1], [2], [3, 4]]
  expect after_calling_off([[1, 2]], [[2]]) == [[1, 2]]
}

test "a group that met twice falls back once for each plan that it lost" {
  expect after_calling_off([[1], [5]], [[2], [3], [4]]) == [[1], [5], [2, 3, 4]]
  expect after_calling_off([[1], [1]], [[2], [3], [4]]) == [[1], [2], [3, 4]]
  expect after_calling_off([[1], []], [[2], [3], [4]]) == [[1], [2], [3, 4]]
  expect after_calling_off([[1], [5]], [[], [3], [4]]) == [[1], [5], [3, 4]]
  expect after_calling_off([[1], [5]], []).is_empty()
}

test "a unit waits for all that it needs, even through a unit that no lesson has" {
  expect after_calling_off([[3]], [[1], [6], [2], [4], []]) == [[1], [6], [2], [3], [4]]
  expect after_calling_off([[3]], [[1], [6], []]) == [[1], [3], [6]]
  expect after_calling_off([[2]], [[1], [1], []]) == [[1], [2], [1]]
}

test "units that are left out together wait together, or else go next together" {
  expect after_calling_off([[2, 6]], [[1], [3], []]) == [[1], [2, 6], [3]]
  expect after_calling_off([[2, 6]], [[4], [1], []]) == [[2, 6], [4], [1]]
}

test "a lesson whose attendance has been taken is neither called off nor given a new plan" {
  var book = small_book()
  ana = join(edit book, "Ana", maple)
  morning = plan(edit book, maple, february(25), 9, [1])
  plan(edit book, maple, february(25), 14, [2])
  held = plan(edit book, maple, february(26), 10, [6])
  for day in 2..=3 { plan(edit book, maple, march(day), 10, [day + 1]) }
  for id in [morning, held] {
    book.record(id, Attendance { taught: book.sessions[id].lesson.planned, present: [ana] }, now)
  }

  call_off(edit book, february(25))
  expect book.sessions.values().map(it => copy it.lesson.planned)
    == [units([1]), units([6]), units([2]), units([3, 4])]
  expect completed(book, ana) == [1, 6]
}

// Whether a unit needs an untaught one, directly or through others.
fn needs(unit: Unit, other: Unit, untaught: [Unit]) -> Bool {
  untaught.any(it => unit.prerequisites.has(it.id) and (it == other or needs(it, other, untaught)))
}

// The later lessons from the one where the falling back starts. `theirs` are all of the group's.
fn plainly_falling_back(
  course: Course,
  moving: [Unit],
  lost: Session,
  theirs: [Session],
) -> List<Session> {
  later = theirs.filter(it => it.attendance is none and it.starts_at() > lost.starts_at())
  untaught = course.units.filter(
    unit => not theirs.any(it => it.attendance is some(taken) and taken.taught.has(unit.id))
  )

  needed = untaught.filter(other => moving.any(unit => needs(unit, other, untaught)))
  awaited = needed.filter_map(unit => copy later.first_where(it => it.units().has(unit.id)))
    + theirs.filter(
      it => it.attendance is not none and needed.any(unit => it.lesson.planned.has(unit.id))
    )
  after = later.filter(
    it => it.id == later.last()?.id or awaited.all(first => first.starts_at() < it.starts_at())
  )

  ahead = later.filter(it => not after.has(it)).flat_map(it => course.select(it.units()))
  if ahead.any(unit => moving.any(other => needs(unit, other, untaught))) { later } else { after }
}

// README.md's words, on a plain list of sessions.
fn plainly_called_off(course: Course, before: [Session], day: Day) -> List<Session> {
  var rest = before.sorted_by(it => it.starts_at())
  loop {
    at = rest.find_where(it => it.lesson.slot.day == day and it.attendance is none) else break
    lost = rest.remove(at)
    if lost.lesson.host is :extra(_) { continue }
    theirs = rest.filter(it => it.lesson.host == lost.lesson.host)
    var moving = lost.lesson.planned.filter(unit => theirs.all(it => not it.units().has(unit)))
    later = plainly_falling_back(course, course.select(moving), lost, theirs)
    for edit next in rest {
      if moving.is_empty() or not later.any(it => it.id == next.id) { continue }
      own = replace(edit next.lesson.planned, moving)
      if next.id == later.last()?.id {
        next.lesson.planned += own.filter(unit => not moving.has(unit))
      }

      moving = own
    }
  }

  rest
}

test "calling off a day agrees with a plain model" (seed: u64) {
  before = staffed_book(seed)
  for day in monday - 6..=monday + 6 {
    var book = copy before
    call_off(edit book, day)
    expect book.sessions_where(_ => true)
      == plainly_called_off(before.course, before.sessions.values(), day)
  }
}
