import ./agenda { book_make_up }
import ./eventful { eventful_book }
import ./fixtures {
  Happening, birch, book_after, cedar, join, maple, march, monday, now, plan, small_book, teach,
  units,
}
import ./people { LearnerId }
import ./sharing { outlook_of }

// Ana has units 1 and 2. Maple has had 1 to 5, Birch has had 1, and Cedar has had 1 to 3.
fn ana_behind() -> (Book, LearnerId) {
  var book = small_book()
  ana = join(edit book, "Ana", maple)
  teach(edit book, maple, [1, 2], present: [ana])
  teach(edit book, maple, [3, 4, 5])
  teach(edit book, birch, [1])
  teach(edit book, cedar, [1, 2, 3])
  (book, ana)
}

test "groups are compared by what she'd repeat and miss, and a tie goes to missing less" {
  (start, ana) = ana_behind()
  var book = copy start
  plan(edit book, birch, march(2), 10, [2])
  plan(edit book, birch, march(3), 10, [3])
  plan(edit book, cedar, march(4), 10, [4])
  compared = compare_groups(book, book.learners[ana], now)
  expect compared.map(it => (it.group.id, it.repeated, it.missed)) == [
    (maple, units([]), units([3, 4, 5])),
    (birch, units([2]), units([])),
    (cedar, units([]), units([3])),
  ]
  expect compared.map(it => it.recoverable(book, book.learners[ana], now)) == [2, 0, 1]
  expect recommended(compared)?.group.id == birch
}

test "a group isn't recommended if it's idle, off shift or full" {
  (start, ana) = ana_behind()
  var book = copy start
  plan(edit book, birch, march(2), 10, [2])
  plan(edit book, birch, march(3), 18, [3])
  compared = compare_groups(book, book.learners[ana], now)
  expect compared.map(it => it.verdict) == [:current, :no_lessons, :off_shift]
  expect compared[2].missed == units([3])  // That's the lesson that falls after her shift.
  expect recommended(compared) is none

  for name in ["Xi", "Yan", "Zoe"] { join(edit book, name, cedar) }
  expect compare_groups(book, book.learners[ana], now)[1].verdict == :full
}

test "starting over isn't recommended for the sake of one gap" {
  var book = small_book()
  ana = join(edit book, "Ana", maple)
  teach(edit book, maple, [1, 2], present: [ana])
  teach(edit book, maple, [3])
  plan(edit book, birch, march(2), 10, [1])
  compared = compare_groups(book, book.learners[ana], now)
  expect compared[1].repeated == units([1, 2]) and recommended(compared) is none
}

test "the gaps that a transfer foretells are those that it leaves" (happenings: List<Happening>) {
  book = book_after(happenings)
  learner = book.learners.value_at(1)
  for foretold in compare_groups(book, learner, now)[1..] {
    var after = copy book
    after.transfer(learner.id, foretold.group.id, now)
    gaps = outlook_of(after, after.learners[learner.id], now).gaps
    expect gaps.map(gap => gap.unit.id) == foretold.missed
  }
}

test "trading one gap for one repeat is recommended" {
  var book = small_book()
  ana = join(edit book, "Ana", maple)
  teach(edit book, maple, [1], present: [ana])
  teach(edit book, maple, [2])
  plan(edit book, birch, march(2), 10, [1])
  expect recommended(compare_groups(book, book.learners[ana], now))?.group.id == birch
}

test "in a book with a past, a transfer leaves all that it foretold" (seed: u64) {
  book = eventful_book(seed)
  for _, learner in book.learners {
    for foretold in compare_groups(book, learner, now) {
      var after = copy book
      group = foretold.group
      if foretold.verdict == :full {
        expect after.transfer(learner.id, group.id, now) fails _
        continue
      }

      if foretold.verdict != :current { after.transfer(learner.id, group.id, now) }
      outlook = outlook_of(after, after.learners[learner.id], now)
      expect outlook.gaps.map(gap => gap.unit.id) == foretold.missed
      expect placement(after, after.learners[learner.id], group, now).repeated == foretold.repeated

      _ = outlook.book_suggested(edit after, now)
      settled = outlook_of(after, after.learners[learner.id], now)
      unmet = settled.gaps.count(gap => settled.remedy(after, gap) is (:late(_) | :nothing))
      expect foretold.recoverable(book, learner, now) == outlook.gaps.size - unmet
    }
  }
}

test "a unit is repeated if the group will teach it again, but not if it only builds on it" {
  var book = small_book()
  ana = join(edit book, "Ana", maple)
  teach(edit book, maple, [1, 2], present: [ana])
  teach(edit book, birch, [2])
  plan(edit book, birch, march(2), 10, [2])
  expect placement(book, book.learners[ana], book.groups[birch], now).repeated == units([2])
}

test "a group that's no better than their own isn't recommended" {
  var book = small_book()
  ana = join(edit book, "Ana", maple)
  for group in [maple, birch] { teach(edit book, group, [1]) }
  plan(edit book, birch, march(2), 10, [2])
  compared = compare_groups(book, book.learners[ana], now)
  expect compared[1].verdict == :open and recommended(compared) is none
}

test "one gap is a better fit than two repeats" {
  (start, ana) = ana_behind()
  var book = copy start
  plan(edit book, birch, march(2), 10, [1, 2])
  plan(edit book, cedar, march(4), 10, [4])
  compared = compare_groups(book, book.learners[ana], now)
  expect compared.map(it => (it.repeated.size, it.missed.size)) == [(0, 3), (0, 1), (2, 0)]
  expect recommended(compared)?.group.id == cedar
}

test "a booking or an own lesson counts as making a unit up, unless it's late" {
  var book = small_book()
  ana = join(edit book, "Ana", maple)
  teach(edit book, maple, [1, 3, 6])
  teach(edit book, maple, [2], present: [ana])
  plan(edit book, maple, march(2), 10, [4, 6])
  for unit in [1, 3] {
    session = plan(edit book, birch, monday + unit, 14, [unit])
    expect book_make_up(edit book, ana, session, UnitId(unit), now)
  }

  staying = compare_groups(book, book.learners[ana], now)[0]
  expect staying.missed == units([1, 3, 6])
  expect staying.recoverable(book, book.learners[ana], now) == 2
}

test "the place that she leaves in a full group is free for her own make-up" {
  var book = small_book()
  ana = join(edit book, "Ana", maple)
  for name in ["Ben", "Cy"] { join(edit book, name, maple) }
  teach(edit book, birch, [1])
  plan(edit book, maple, march(2), 10, [1])
  plan(edit book, birch, march(3), 10, [2])
  moving = placement(book, book.learners[ana], book.groups[birch], now)
  expect moving.missed == units([1]) and moving.recoverable(book, book.learners[ana], now) == 1
}

test "a booking that only waits for its prerequisite counts as making a unit up" {
  var book = small_book()
  ana = join(edit book, "Ana", maple)
  teach(edit book, maple, [1, 2])
  (first, second) =
    (plan(edit book, birch, march(2), 10, [1]), plan(edit book, birch, march(3), 10, [2]))
  expect book_make_up(edit book, ana, first, UnitId(1), now)
  expect book_make_up(edit book, ana, second, UnitId(2), now)
  book.cancel_booking(first, ana)
  staying = compare_groups(book, book.learners[ana], now)[0]
  expect staying.recoverable(book, book.learners[ana], now) == 2
}
