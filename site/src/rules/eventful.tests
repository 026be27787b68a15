// Books with a past: absences, transfers, leave, and bookings that may have stopped working.
import random
import ./agenda { book_make_up }
import ./book { Book }
import ./calendar { Slot, minutes_a_day }
import ./fixtures { birch, cedar, maple, monday, now, small_book, teach, units, works }
import ./people { Profile }
import ./scheduling { add_lessons, change_lesson }
import ./sessions { Attendance, Host, Lesson, Session }
import ./shifts { Availability, Leave, Shift }
import ./teachers { Terms }

const groups = [maple, birch, cedar]

fn some_numbers(edit rng: random.Rng, last: Int, one_in: Int) -> List<Int> {
  var numbers = List<Int>()
  for number in 1..=last {
    if rng.below(one_in) == 0 { numbers.push(number) }
  }

  numbers
}

fn some_profile(edit rng: random.Rng) -> Profile {
  var profile = works("Someone", 8 + rng.below(2) * rng.below(3), 16 - rng.below(2) * rng.below(6))
  profile.exempt = units(some_numbers(edit rng, 6, 8))
  day = monday + rng.below(12)
  profile.availability.leaves.push(Leave { first: day, last: day })
  profile
}

// Lessons last an hour or an hour and a half, so that some overlap only in part.
fn some_lesson(edit rng: random.Rng, day: Int) -> Lesson {
  start = 9 * 60 + 30 * rng.below(7)
  slot = Slot { day: monday + day, start, end: start + 60 + 30 * rng.below(2) }
  host: Host = if rng.below(8) == 0 { :extra(1) } else { :group(groups[rng.below(3)]) }
  planned = Set.of([1 + rng.below(6)] + some_numbers(edit rng, 6, 10)).keys()
  Lesson { host, slot, planned: units(planned) }
}

// As on the page, a lesson is refused if its group already has one at that time.
fn add_lesson(edit rng: random.Rng, edit book: Book, day: Int) -> ignorable Session? {
  add_lessons(edit book, [some_lesson(edit rng, day)]) catch :double_booked(_) { return none }
  copy book.sessions.value_at(book.sessions.size - 1)
}

fn hold_lesson(edit rng: random.Rng, edit book: Book) {
  session = add_lesson(edit rng, edit book, -3 - rng.below(4)) else return
  if rng.below(6) == 0 { return }
  taught = if rng.below(4) == 0 { units([1 + rng.below(6)]) } else { session.lesson.planned }
  var sheet = Attendance { taught, present: [] }
  for _, learner in book.learners {
    if session.expects(learner) { sheet.mark(learner.id, rng.below(3) == 0) }
  }

  book.record(session.id, sheet, now)
}

fn make_change(edit rng: random.Rng, edit book: Book) {
  learner = book.learners.value_at(rng.below(book.learners.size)).id
  session = copy book.sessions.value_at(rng.below(book.sessions.size))
  group = groups[rng.below(3)]
  has_room = book.member_count(group) < book.groups[group].places
  match rng.below(12) {
    0 => if has_room { book.transfer(learner, group, now) }
    1 => book.set_profile(learner, some_profile(edit rng))
    2 => book.cancel_booking(session.id, learner)
    3 => if session.is_upcoming(now) {
      moved = Lesson { ..some_lesson(edit rng, rng.below(4)), host: session.lesson.host }
      change_lesson(edit book, session.id, moved) catch :double_booked(_) { return }
    }
    else => _ = book_make_up(edit book, learner, session.id, session.lesson.planned[0], now)
  }
}

// A unit needs about one in so many of the units before it.
pub fn small_book_with_any_needs(edit rng: random.Rng, one_in: Int = 3) -> Book {
  var book = small_book()
  for at, unit in copy book.course.units {
    book.save_unit(unit.id, unit.title, units(some_numbers(edit rng, at, one_in)))
  }

  book
}

pub fn eventful_book(seed: u64) -> Book {
  var rng = random.new(seed)
  var book = small_book_with_any_needs(edit rng)
  for group in groups {
    book.save_group(group, "Group", 3 + rng.below(2))
    for _ in 0..2 { book.enroll(some_profile(edit rng), group, now) }
  }

  for _ in 0..4 + rng.below(8) { hold_lesson(edit rng, edit book) }
  for _ in 0..4 + rng.below(12) { add_lesson(edit rng, edit book, rng.below(4)) }
  for _ in 0..rng.below(40) { make_change(edit rng, edit book) }
  book
}

const rosters = [
  Shift { days: [1, 2, 3, 4, 5], start: 8 * 60, end: 16 * 60 },
  Shift { days: [1, 2, 3, 4, 5], start: 18 * 60 + 30, end: 0 },
  Shift { days: [1, 2, 3, 4, 5], start: 22 * 60, end: 6 * 60 },
  Shift { days: [7, 1, 2], start: 19 * 60 + 30, end: 8 * 60 + 15 },
  Shift { days: [6, 7], start: 7 * 60, end: 19 * 60 },
  Shift { days: [2, 5], start: 10 * 60, end: 10 * 60 },
]

fn some_roster(edit rng: random.Rng) -> Shift { rosters[rng.below(rosters.size)] }

fn crew_member(edit rng: random.Rng, roster: Shift) -> Profile {
  var availability = Availability { shifts: [roster] }
  if rng.below(4) == 0 { availability.shifts.push(some_roster(edit rng)) }
  if rng.below(6) == 0 { availability.timing = :outside_shifts }
  for _ in 0..rng.below(3) {
    first = monday - 1 + rng.below(7)
    availability.leaves.push(Leave { first, last: first + rng.below(2) })
  }

  Profile { name: "Someone", availability }
}

// Each group is a crew with its own hours, around the clock. Some of its lessons are a month off.
pub fn crews_book(seed: u64) -> Book {
  var rng = random.new(seed), book = small_book()
  book.save_unit(units([3])[0], "Consignes", units([1]))
  for group in groups {
    roster = some_roster(edit rng)
    members = List.filled_by(2, _ => book.enroll(crew_member(edit rng, roster), group, now))
    for unit in [1, 2, 6] {
      teach(edit book, group, [unit], present: members[..rng.below(3)])
    }

    for _ in 0..rng.below(7) {
      day = monday + rng.below(7) + if rng.below(4) == 0 { 28 } else { 0 }
      start = min((roster.start + 30 * rng.below(20)) % minutes_a_day, 22 * 60 + 30)
      slot = Slot { day, start, end: start + 60 }
      lesson = Lesson { host: :group(group), slot, planned: units([1 + rng.below(3)]) }
      add_lessons(edit book, [lesson]) catch :double_booked(_) { continue }
    }
  }

  for _ in 0..rng.below(12) {
    learner = book.learners.value_at(rng.below(book.learners.size)).id
    session = copy book.sessions.value_at(rng.below(book.sessions.size))
    _ = book_make_up(edit book, learner, session.id, session.lesson.planned[0], now)
  }

  book
}

fn some_terms(edit rng: random.Rng) -> Terms {
  roster = some_roster(edit rng)
  hours = crew_member(edit rng, roster).availability
  shifts = match rng.below(4) {
    0 => []
    1 => [Shift { days: [2 + rng.below(3)], start: 9 * 60, end: 11 * 60 + 15 * rng.below(8) }]
    else => hours.shifts
  }

  Terms { shifts, leaves: hours.leaves, limit: if rng.below(3) == 0 { none } else { rng.below(4) } }
}

// Either kind of book, with a few teachers who have some of its lessons and some extra sessions.
pub fn staffed_book(seed: u64) -> Book {
  var rng = random.new(seed)
  var book = if rng.below(2) == 0 { eventful_book(seed) } else { crews_book(seed) }
  for name in ["Roy", "Émond", "Fortin"][..1 + rng.below(3)] {
    teacher = book.save_teacher(none, name, some_terms(edit rng))
    var handed = copy book
    handed.hand_over(groups[rng.below(3)], teacher, now) catch :teacher_busy(_, _) { continue }
    book = handed
    for _ in 0..rng.below(4) {
      start = 6 * 60 + 15 * rng.below(24)
      slot = Slot { day: monday - 1 + rng.below(10), start, end: start + 30 + 15 * rng.below(3) }
      _ = book.schedule(Lesson {
        host: :extra(1),
        slot,
        planned: [],
        teacher,
      }) catch :teacher_busy(_, _) {
        continue
      }
    }
  }

  book
}
