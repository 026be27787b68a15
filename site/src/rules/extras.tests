import random
import ./eventful { crews_book, eventful_book, staffed_book }
import ./fixtures {
  Happening, birch, book_after, days_away, hour_at, join, maple, march, monday, now, plan,
  small_book, teach, units, works,
}
import ./people { Learner, LearnerId, Profile }
import ./sharing { outlooks_of }
import ./shifts { Availability, Shift }
import ./staffing { teacher_flags }
import ./teachers { Teacher, Terms }

// Each proposal's unit, its time and who would come.
fn proposed(book: Book) -> List<(Int, Slot, Text)> {
  propose_extras(book, outlooks_of(book, now), now).map(proposal => {
    names = proposal.guests.map(guest => copy guest.agenda.learner.profile.name)
    (Int(proposal.unit.id), proposal.slot, names.join(" "))
  })
}

test "an extra session goes where the most shifts overlap, and the others get their own" {
  var book = small_book()
  join(edit book, "Ana", maple, to: 10)
  join(edit book, "Ben", maple, from: 11)
  join(edit book, "Cy", maple, from: 15, to: 23)
  teach(edit book, maple, [1])
  expect proposed(book) == [(1, hour_at(march(2), 15), "Ben Cy"), (1, hour_at(march(2), 9), "Ana")]
}

test "an early start is better than being too late" {
  var book = small_book()
  for name in ["Ana", "Ben"] { join(edit book, name, maple) }
  teach(edit book, maple, [1])
  plan(edit book, maple, march(2), 9, [2])
  expect proposed(book) == [(1, hour_at(march(2), 8), "Ana Ben")]
}

test "nothing is proposed for a gap that the timetable fills, or at the same hour" {
  var book = small_book()
  for name in ["Ana", "Ben"] { join(edit book, name, maple) }
  teach(edit book, maple, [1, 6])
  plan(edit book, birch, march(2), 9, [1])
  expect proposed(book) == [(6, hour_at(march(2), 10), "Ana Ben")]
}

// Birch's members missed unit 1, and have no deadline. Maple's missed unit 6, which unit 2 needs.
// Returns the unit that gets the first hour, which both could use.
fn first_unit(in_birch: Int, in_maple: Int, is_pressed: Bool) -> Int {
  var book = small_book()
  book.reorder_units(book.course.units[..1] + book.course.units[5..] + book.course.units[1..5])
  book.save_unit(units([2])[0], "Horaires", units([6]))
  for _ in 0..in_birch { join(edit book, "Birch", birch) }
  in_step = List.filled_by(in_maple, _ => join(edit book, "Maple", maple))
  teach(edit book, birch, [1])
  teach(edit book, maple, [1], present: in_step)
  teach(edit book, maple, [6])
  if is_pressed { plan(edit book, maple, march(5), 10, [2]) }
  (proposed(book).first_where(it => it.1 == hour_at(march(2), 9)) else panic("nobody has it")).0
}

test "the first hour goes to several people, then to deadlines, then to more help, then in order" {
  expect first_unit(2, 1, true) == 1
  expect first_unit(3, 2, true) == 6 and first_unit(1, 1, true) == 6
  expect first_unit(2, 3, false) == 6
  expect first_unit(2, 2, false) == 1
}

test "a unit is proposed only once its prerequisite is booked" {
  var book = small_book()
  for name in ["Ana", "Ben"] { join(edit book, name, maple) }
  teach(edit book, maple, [1, 2])
  expect proposed(book) == [(1, hour_at(march(2), 9), "Ana Ben")]
  propose_extras(book, outlooks_of(book, now), now)[0].accept(edit book, now)
  expect proposed(book) == [(2, hour_at(march(2), 10), "Ana Ben")]
}

test "every proposal and suggestion can be accepted together" (happenings: List<Happening>) {
  var book = book_after(happenings)
  outlooks = outlooks_of(book, now)
  for proposal in propose_extras(book, outlooks, now) { proposal.accept(edit book, now) }
  for outlook in outlooks {
    _ = outlook.book_suggested(edit book, now)
    for step in outlook.suggested {
      expect book.sessions[step.session.id].expects(outlook.agenda.learner)
    }
  }
}

test "on a Friday, the extra session waits for Monday, and has two spare places" {
  var book = small_book()
  for name in ["Ana", "Ben"] {
    book.enroll(
      Profile { name, availability: Availability { shifts: [], timing: :outside_shifts } },
      maple,
      now,
    )
  }

  teach(edit book, maple, [1])
  friday = hour_at(march(5), 9).starts_at()
  session = propose_extras(book, outlooks_of(book, friday), friday)[0].accept(edit book, friday)
  lesson = book.sessions[session].lesson
  expect lesson.slot == hour_at(march(8), 9) and lesson.host == :extra(4)
}

test "in a book with a past, all of the advice can be taken, and fills the gaps that it said" (
  seed: u64,
) {
  var book = match each(0..3) {
    0 => eventful_book(seed)
    1 => crews_book(seed)
    else => staffed_book(seed)
  }

  outlooks = outlooks_of(book, now)
  proposals = propose_extras(book, outlooks, now)
  for proposal in proposals { proposal.accept(edit book, now) }
  for outlook in outlooks {
    expect outlook.book_suggested(edit book, now) == outlook.places_suggested()
  }

  for after in outlooks_of(book, now) {
    before =
      outlooks.first_where(it => it.agenda.learner == after.agenda.learner) else panic("gone")
    expect after.gaps == before.gaps
    for gap in before.gaps {
      if before.remedy(book, gap) is (:suggested(_) | :booked(_) | :own_lesson(_)) {
        expect after.remedy(book, gap) is (:booked(_) | :own_lesson(_))
      }

      for proposal in proposals.filter(it => it.unit == gap.unit and it.includes(before.agenda)) {
        // A suggested session may give them the unit even sooner, along with the one that it's for.
        expect after.agenda.visit_for(gap.unit.id) is some(first)
          and first.slot.starts_at() <= proposal.slot.starts_at()
      }
    }
  }
}

// When an extra session is proposed for someone who has missed unit 1.
fn proposed_for(profile: Profile) -> Slot? {
  var book = small_book()
  book.enroll(profile, maple, now)
  teach(edit book, maple, [1])
  proposed(book).first()?.1
}

test "an extra session starts from 07:00 to 19:00 if it can, and at 22:30 at the latest" {
  expect proposed_for(works("Ana", 0, 8)) == hour_at(march(2), 7)
  expect proposed_for(works("Ana", 19, 23)) == hour_at(march(2), 19)

  var late = works("Ana", 19, 0)
  for start in [19 * 60 + 30, 22 * 60 + 30] {
    late.availability.shifts[0].start = start
    expect proposed_for(late) == Slot { day: march(2), start, end: start + 60 }
  }

  expect proposed_for(works("Ana", 23, 0)) is none
}

test "someone who got a usual hour isn't listed at night, even if that would be in time" {
  var book = small_book()
  join(edit book, "Ana", maple, from: 22, to: 10)
  join(edit book, "Ben", maple, from: 22, to: 6)
  teach(edit book, maple, [1])
  plan(edit book, maple, march(2), 5, [2])
  expect proposed(book) == [(1, hour_at(march(2), 9), "Ana"), (1, hour_at(march(2), 0), "Ben")]
}

test "an extra session is no more than two weeks ahead" {
  hour = each(9, 20)
  var profile = works("Ana", hour, hour + 2)
  profile.availability.leaves = days_away(march(1), march(14))
  expect proposed_for(profile) == hour_at(march(15), hour)
  profile.availability.leaves[0].last += 1
  expect proposed_for(profile) is none
}

test "an extra session waits for office hours if that's still in time" {
  var profile = works("Ana", 17, 23)
  profile.availability.shifts.push(Shift { days: [3], start: 16 * 60, end: 17 * 60 })
  expect proposed_for(profile) == hour_at(march(3), 16)
}

data Plain { unit: Int, slot: Slot, guests: List<LearnerId>, teacher: TeacherId? }

// The teacher's minutes of extra sessions in this slot's week, counting proposals.
fn load(book: Book, teacher: Teacher, slot: Slot, made: [Plain]) -> Int {
  lessons = book.sessions.values().map(it => it.lesson)
  extras = lessons
      .filter(it => it.teacher == teacher.id and it.host is :extra(_))
      .map(it => it.slot)
    + made.filter(it => it.teacher == teacher.id).map(it => it.slot)
  that_week =
    extras.filter(it => (it.day - monday).floor_div(7) == (slot.day - monday).floor_div(7))
  that_week.sum(it => Int(it.end) - it.start)
}

fn is_free(book: Book, teacher: Teacher, slot: Slot, made: [Plain]) -> Bool {
  hours = Availability { shifts: teacher.terms.shifts, leaves: teacher.terms.leaves }
  (hours.shifts.is_empty() or hours.fits_shifts(slot))
    and not hours.is_away(slot)
    and not book.sessions.any(
      (_, it) => it.lesson.teacher == teacher.id and it.lesson.slot.overlaps(slot)
    )
    and not made.any(it => it.teacher == teacher.id and it.slot.overlaps(slot))
    and not (teacher.terms.limit is some(most) and load(book, teacher, slot, made) + 60 > most * 60)
}

fn teacher_for(book: Book, slot: Slot, made: [Plain]) -> TeacherId? {
  listed = ["Émond", "Fortin", "Roy"].flat_map(
    name => book.teachers.values().filter(it => it.name == name)
  )
  listed.filter(it => is_free(book, it, slot, made)).min_by(it => load(book, it, slot, made))?.id
}

// What an extra session is worth to someone: 2 if it's in time, 1 if it's late, and otherwise 0.
fn help(book: Book, outlook: Outlook, unit: Unit, slot: Slot, made: [Plain]) -> Int {
  (agenda, learner) = (outlook.agenda, outlook.agenda.learner)
  gap = outlook.gaps.first_where(it => it.unit == unit) else return 0
  can_come = learner.profile.availability.allows(slot)
    and outlook.remedy(book, gap) is (:nothing | :late(_) | :choice(_, _))
    and not agenda.visits.any(it => it.slot.overlaps(slot))
    and not outlook.suggested.any(it => it.session.lesson.slot.overlaps(slot))
    and not made.any(
      it => it.guests.has(learner.id) and (it.unit == Int(unit.id) or it.slot.overlaps(slot))
    )
    and unit.prerequisites.all(
      needed => agenda.completed.has(needed)
        or agenda.visits.any(it => it.units.has(needed) and it.slot.ends_at() <= slot.starts_at())
    )

  if not can_come { return 0 }
  if slot.ends_at() <= gap.due_at() { return 2 }
  if agenda.visits.any(it => it.units.has(unit.id)) { 0 } else { 1 }
}

// The usual hours of the two weeks from tomorrow, which is a Tuesday.
fn usual_hours() -> List<Slot> {
  [1, 2, 3, 4, 7, 8, 9, 10, 11, 14].flat_map(day => List.filled_by(25, n => Slot {
    day: monday + day,
    start: 420 + 30 * n,
    end: 480 + 30 * n,
  }))
}

fn other_hours() -> List<Slot> {
  usual = Set.of(usual_hours())
  days = List.filled_by(14, ahead => monday + 1 + ahead)
  days
    .flat_map(day => List.filled_by(46, n => Slot { day, start: 30 * n, end: 60 + 30 * n }))
    .filter(slot => not usual.has(slot))
}

// The best of these hours for these people, with what ranks it against the other units' best.
fn best_of(
  book: Book,
  unit: Unit,
  hours: [Slot],
  people: [Outlook],
  made: [Plain],
) -> ((Bool, Int, Int), Plain)? {
  timetable = book.upcoming(now).map(it => it.lesson.slot) + made.map(it => it.slot)
  ranked = hours.filter_map(slot => {
    total = people.sum(it => help(book, it, unit, slot, made))
    if total == 0 { return none }
    if not book.teachers.is_empty() and teacher_for(book, slot, made) is none { return none }
    is_in_office = 9 * 60 <= slot.start <= 16 * 60
    is_taken = timetable.any(it => it.overlaps(slot))
    some(((-total, not is_in_office, is_taken, slot.starts_at()), slot))
  })

  (rank, slot) = try ranked.min_by(it => it.0)
  helped = people.filter(it => help(book, it, unit, slot, made) > 0)
  pressed = helped.count(
    it => it.gaps.any(
      gap => gap.unit == unit
        and gap.deadline is some(due)
        and slot.ends_at() <= due.slot.starts_at()
    )
  )
  teacher = teacher_for(book, slot, made)
  guests = helped.map(it => it.agenda.learner.id)
  ((helped.size == 1, -pressed, rank.0), Plain { unit: Int(unit.id), slot, guests, teacher })
}

// README.md's extra sessions, written out plainly.
fn model(book: Book, outlooks: [Outlook]) -> List<Plain> {
  var made = List<Plain>()
  released = outlooks.filter(it => it.agenda.learner.profile.availability.timing == :during_shifts)
  (usual, other) = (usual_hours(), other_hours())
  loop {
    offers = book.course.units.filter_map(unit => {
      best_of(book, unit, usual, outlooks, made) else best_of(book, unit, other, released, made)
    })

    (_, next) = offers.min_by(it => (it.0, it.1.unit)) else break
    made.push(next)
  }

  made.sorted_by(it => (-it.guests.size, it.unit))
}

test "extra sessions agree with a plain model" (seed: u64) {
  for book in [eventful_book(seed), crews_book(seed), staffed_book(seed)] {
    outlooks = outlooks_of(book, now)
    found = propose_extras(book, outlooks, now).map(proposal => {
      guests = proposal.guests.map(it => it.agenda.learner.id)
      Plain { unit: Int(proposal.unit.id), slot: proposal.slot, guests, teacher: proposal.teacher }
    })

    expect found == model(book, outlooks)
  }
}

test "a gap lacks a teacher exactly if some hour would still help it" (seed: u64) {
  book = staffed_book(seed)
  outlooks = outlooks_of(book, now)
  made = model(book, outlooks)
  lacking = lacking_a_teacher(book, outlooks, propose_extras(book, outlooks, now), now)
  for outlook in outlooks {
    learner = outlook.agenda.learner
    is_released = learner.profile.availability.timing == :during_shifts
    hours = if is_released { usual_hours() + other_hours() } else { usual_hours() }
    for unit in book.course.units {
      useful = hours.filter(slot => help(book, outlook, unit, slot, made) > 0)
      expect lacking.has((learner.id, unit.id)) == not useful.is_empty()
      expect useful.all(slot => teacher_for(book, slot, made) is none)
    }
  }
}

test "proposals can all be accepted, in any order, and leave no teacher in trouble" (seed: u64) {
  var book = staffed_book(seed), rng = random.new(seed)
  var proposals = propose_extras(book, outlooks_of(book, now), now)
  rng.shuffle(edit proposals)
  added = proposals.map(proposal => proposal.accept(edit book, now))
  expect not teacher_flags(book, now).any(flag => added.has(flag.session))
  for id in added {
    lesson = book.sessions[id].lesson
    teacher = book.teachers[lesson.teacher else panic("it has no teacher")]
    if teacher.terms.limit is some(most) {
      expect load(book, teacher, lesson.slot, []) <= most * 60
    }
  }
}

test "a proposal isn't accepted if its teacher can no longer give it" {
  var book = small_book()
  join(edit book, "Ana", maple)
  teach(edit book, maple, [1])
  roy = book.save_teacher(none, "Roy", Terms {})
  proposal = propose_extras(book, outlooks_of(book, now), now)[0]
  book.save_teacher(roy, "Roy", Terms { limit: 0 })
  expect proposal.accept(edit book, now) fails Refusal.gone
}

// Whether any of the slot is in a shift that starts on one of the learner's days away.
fn is_taken_off(learner: Learner, slot: Slot) -> Bool {
  availability = learner.profile.availability
  for leave in availability.leaves {
    for day in Int(leave.first)..=leave.last {
      for shift in availability.shifts.filter(it => it.days.has(weekday(day))) {
        from = day * 1440 + shift.start
        length = (Int(shift.end) - shift.start - 1).floor_mod(1440) + 1
        if from < slot.ends_at() and slot.starts_at() < from + length { return true }
      }
    }
  }

  false
}

test "nothing is suggested, proposed or booked in a shift that's been taken off" (seed: u64) {
  book = crews_book(seed)
  outlooks = outlooks_of(book, now)
  proposals = propose_extras(book, outlooks, now)
  for outlook in outlooks {
    learner = outlook.agenda.learner
    shown = book.upcoming(now).filter(
      session => session.guests.has(learner.id)
        or outlook.suggests(session.id)
        or outlook.choices.any(it => it.session == session.id)
    )

    expect not shown.any(it => is_taken_off(learner, it.lesson.slot))
    expect not proposals.any(it => it.includes(outlook.agenda) and is_taken_off(learner, it.slot))
  }
}
