import random
import ./calling_off { call_off }
import ./eventful { small_book_with_any_needs }
import ./fixtures { birch, february, maple, march, now, plan, small_book, units }
import ./sessions { Attendance }

// Maple's lessons were planned for units 1, 2, 3 and 4, and the first taught something else.
// Returns the plans of the other three, and then that of a lesson of Birch's.
fn plans_after(taught: [Int], times: Int = 1) -> List<List<UnitId>> {
  var book = small_book()
  first = plan(edit book, maple, february(28), 10, [1])
  for unit in 2..=4 { plan(edit book, maple, march(unit), 10, [unit]) }
  plan(edit book, birch, march(5), 10, [1])
  book.record(first, Attendance { taught: units(taught), present: [] }, now)
  for _ in 0..times { push_back(edit book, first) }
  book.upcoming(now).map(session => copy session.lesson.planned)
}

test "a slow lesson pushes its own group's plans back once, and loses no unit" {
  expect plans_after([], times: each(1, 2)) == [units([1]), units([2]), units([3, 4]), units([1])]
}

test "teaching the next unit early only swaps the two" {
  expect plans_after([2]) == [units([1]), units([3]), units([4]), units([1])]
}

test "a lesson that went as planned moves nothing" {
  expect plans_after([1]) == [units([2]), units([3]), units([4]), units([1])]
}

// Maple plans the course in order, a unit a lesson, with a few reviews. Most of that is past.
fn on_course(edit rng: random.Rng) -> Book {
  var book = small_book_with_any_needs(edit rng, one_in: 2), day = february(26) - rng.below(5)
  for unit in 1..=6 + rng.below(6) {
    if rng.below(8) == 0 {
      day += 1
      plan(edit book, maple, day - 1, 10, [])
    }

    plan(edit book, maple, day, 10, if unit <= 6 { [unit] } else { [] })
    day += 1
  }

  book
}

fn expect_prerequisites_first(book: Book) {
  lessons = book.sessions_where(it => it.attendance is none)
  for at, lesson in lessons {
    for unit in book.course.select(lesson.lesson.planned) {
      expect not lessons[at + 1..].any(it => it.units().any(later => unit.prerequisites.has(later)))
    }
  }
}

test "a group that only falls behind keeps its prerequisites in order, whatever is dealt with first" (
  seed: u64,
) {
  var rng = random.new(seed)
  for _ in 0..20 {
    var book = on_course(edit rng)
    forgotten = book.sessions.value_at(rng.below(6)).id
    for _ in 0..25 {
      session = copy book.sessions.values().get(rng.below(8)) else continue
      if session.id == forgotten { continue }
      if session.attendance is not none {
        push_back(edit book, session.id)
      } else if rng.below(10) == 0 {
        call_off(edit book, session.lesson.slot.day)
      } else if session.awaits_attendance(now) {
        book.record(session.id, Attendance { taught: [], present: [] }, now)
      }

      expect_prerequisites_first(book)
    }
  }
}

test "a unit waits for a lesson that left out its prerequisite, though an older sheet isn't in yet" {
  var book = small_book()
  book.save_unit(UnitId(2), "Needs nothing", [])
  past = List.filled_by(5, at => plan(edit book, maple, february(24 + at), 10, [at + 1]))
  for day in 2..=6 { plan(edit book, maple, march(day), 10, []) }
  nothing = Attendance { taught: [], present: [] }
  for id in past[..3] { book.record(id, nothing, now) }
  for at in [1, 0] { push_back(edit book, past[at]) }

  // The fourth lesson now plans unit 1, and the fifth plans unit 2, which it then leaves out too.
  book.record(past[4], nothing, now)
  for at in [2, 4] { push_back(edit book, past[at]) }
  expect book.sessions_where(it => it.attendance is none).flat_map(it => copy it.lesson.planned)
    == units([1, 2, 3, 4, 5])
}
