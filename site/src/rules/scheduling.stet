// Puts a group's lessons in the timetable, and keeps their plans in step with its real pace.
import ./book { Book, Refusal, only_teachers_differ, same_credits }
import ./calendar { Day, Slot, Weekday, weekday }
import ./course { Course, UnitId }
import ./gaps { progress_of }
import ./people { LearnerId }
import ./sessions { Host, Lesson, Session, SessionId }

// The first lesson, and then one for each later unit of the course, on these days of the week.
pub fn series(course: Course, first: Lesson, weekdays: [Weekday]) -> List<Lesson> {
  var lessons: List<Lesson> = [first], day = first.slot.day
  last_planned = course.units.find_last_where(unit => first.planned.has(unit.id)) else -1
  for unit in course.units[last_planned + 1..] {
    day = next_day(day, weekdays) else break
    lessons.push(Lesson { ..first, slot: Slot { ..first.slot, day }, planned: [unit.id] })
  }

  lessons
}

fn next_day(after: Day, weekdays: [Weekday]) -> Day? {
  for day in after + 1..=after + 7 {
    if weekdays.has(weekday(day)) { return Day.of(day) }
  }

  none
}

// Deadlines take it for granted that a group has one lesson at a time.
spec fn group_is_free(book: Book, lesson: Lesson, ignoring: SessionId?) -> Bool {
  lesson.host is :extra(_) or every id, other in book.sessions {
    id == ignoring
      or other.lesson.host != lesson.host
      or not other.lesson.slot.overlaps(lesson.slot)
  }
}

fn check_group_is_free(book: Book, lesson: Lesson, ignoring: SessionId?) {
  claim succeeds == group_is_free(book, lesson, ignoring)

  :group(group) = lesson.host else return
  for id, other in book.sessions {
    if id != ignoring and other.is_of(group) and other.lesson.slot.overlaps(lesson.slot) {
      fail Refusal.double_booked(other.lesson.slot)
    }
  }
}

// If that fails, discard the book.
pub fn add_lessons(edit book: Book, lessons: [Lesson]) {
  claim same_credits(book, old book)
  claim if succeeds {
    every lesson in lessons { group_is_free(old book, lesson, none) }
  }

  for lesson in lessons { check_group_is_free(book, lesson, none) }
  for lesson in lessons { book.schedule(lesson) }
}

fn only_changes_teacher(was: Lesson, lesson: Lesson) -> Bool {
  was.teacher != lesson.teacher and Lesson { ..was, teacher: lesson.teacher } == lesson
}

pub fn change_lesson(edit book: Book, id: SessionId, lesson: Lesson) {
  claim same_credits(book, old book)
  claim if succeeds { group_is_free(old book, lesson, id) }

  // Its guests keep their bookings, except that nobody holds a place as a member and as a guest.
  spec is_substituted =
    (old book).sessions.get(id) is some(was) and only_changes_teacher(was.lesson, lesson)
  claim if succeeds and not is_substituted {
    every guest: LearnerId {
      book.sessions[id].guests.has(guest)
        == ((old book).sessions[id].guests.has(guest)
          and not (book.learners.get(guest) is some(it) and book.sessions[id].has_member(it)))
    }
  }

  // A change of teacher alone changes nothing else.
  claim if is_substituted { only_teachers_differ(book, old book) }

  check_group_is_free(book, lesson, id)
  is_substitution = book.sessions.get(id) is some(it) and only_changes_teacher(it.lesson, lesson)
  book.reschedule(id, lesson)
  if is_substitution { return }

  // A guest may have joined the group between the lesson's old time and its new one.
  moved = copy book.sessions[id]
  for at, guest in moved.guests {
    invariant book.sessions.get(id)?.lesson == lesson and every other: LearnerId {
      book.sessions[id].guests.has(other)
        == (moved.guests.has(other)
          and not (moved.guests[..at].has(other)
            and book.learners.get(other) is some(it)
            and moved.has_member(it)))
    }

    if book.learners.get(guest) is some(learner) and moved.has_member(learner) {
      book.cancel_booking(id, guest)
    }
  }
}

// The units that a group's lesson didn't get to, and that none of its other lessons has either.
pub fn left_out(book: Book, session: Session) -> List<UnitId> {
  :group(group) = session.lesson.host else return []
  session.lesson.planned.filter(
    unit => not book.sessions.any((_, other) => other.is_of(group) and other.units().has(unit))
  )
}

// The group's lessons after this one whose plans can still change.
pub fn lessons_after(book: Book, session: Session) -> List<Session> {
  book.sessions_where(
    other => other.lesson.host == session.lesson.host
      and other.attendance is none
      and session.starts_at() < other.starts_at()
  )
}

spec fn comes_after(other: Session, session: Session) -> Bool {
  other.lesson.host == session.lesson.host
    and other.attendance is none
    and session.starts_at() < other.starts_at()
}

spec fn is_planned_after(book: Book, session: Session, unit: UnitId) -> Bool {
  any _, other in book.sessions {
    comes_after(other, session) and other.lesson.planned.has(unit)
  }
}

spec fn only_plan_differs(now: Session, was: Session) -> Bool {
  now == Session { ..was, lesson: Lesson { ..was.lesson, planned: now.lesson.planned } }
}

spec fn only_later_plans_differ(after: Book, before: Book, session: Session) -> Bool {
  every id, was in before.sessions {
    after.sessions.get(id) is some(now)
      and (now == was or (comes_after(was, session) and only_plan_differs(now, was)))
  }
}

// Nothing is added, and the course, the people and the groups are as they were.
spec fn only_sessions_differ(after: Book, before: Book) -> Bool {
  identical(after.course, before.course)
    and identical(after.teachers, before.teachers)
    and identical(after.groups, before.groups)
    and identical(after.learners, before.learners)
    and every id, _ in after.sessions { before.sessions.has(id) }
}

// Has a group teach what one of its lessons didn't get to, as soon as it's ready to.
pub fn push_back(edit book: Book, id: SessionId) {
  claim same_credits(book, old book)
  claim if succeeds {
    only_later_plans_differ(book, old book, (old book).sessions[id])
  }

  // Whatever a later lesson planned is still planned for one, unless this lesson has covered it.
  claim if succeeds {
    every _, before in (old book).sessions {
      every unit in before.lesson.planned {
        if comes_after(before, (old book).sessions[id]) {
          (old book).sessions[id].units().has(unit)
            or is_planned_after(book, (old book).sessions[id], unit)
        }
      }
    }
  }

  // What it left out is planned for a later lesson, if there is one.
  claim if succeeds and not lessons_after(old book, (old book).sessions[id]).is_empty() {
    every unit in left_out(old book, (old book).sessions[id]) {
      is_planned_after(book, (old book).sessions[id], unit)
    }
  }

  session = copy book.sessions.get(id) else fail Refusal.gone
  fall_back(edit book, session, session.units())
}

// The untaught units that these need, directly or through other untaught ones.
fn untaught_needs(course: Course, units: [UnitId], taught: [UnitId]) -> List<UnitId> {
  var needed = Set<UnitId>()
  for unit in reverse course.units {
    if units.has(unit.id) or needed.has(unit.id) {
      needed.extend(unit.prerequisites.filter(it => not taught.has(it)))
    }
  }

  needed.keys()
}

// How many of the later lessons keep their plans, while the units that this one left out wait for
// what they need.
fn lessons_to_wait(book: Book, session: Session, later: [Session]) -> Int {
  claim result == 0 or 0 < result < later.size

  :group(group) = session.lesson.host else return 0
  (missed, taught) = (left_out(book, session), progress_of(book, group).taught)
  var waited = 0
  for needed in untaught_needs(book.course, missed, taught) {
    if later.find_where(it => it.lesson.planned.has(needed)) is some(at) {
      waited = max(waited, at + 1)
    }

    // Pushing back a lesson that left out what they need can't reach the lessons before that one.
    for _, held in book.sessions {
      if held.is_of(group) and held.attendance is not none and held.lesson.planned.has(needed) {
        waited = max(waited, later.count(it => it.starts_at() < held.starts_at()))
      }
    }
  }

  // There's nothing after the last lesson, so they join its plan.
  if waited == later.size and waited > 0 { waited -= 1 }
  passed = later[..waited].flat_map(it => copy it.lesson.planned)
  is_needed_sooner = untaught_needs(book.course, passed, taught).any(it => missed.has(it))
  if is_needed_sooner { 0 } else { waited }
}

// Gives what a lesson left out to a later one, whose plan goes to the one after, and so on, less
// any units that the lesson covered. The last lesson keeps its own plan as well, so that no unit
// drops off the end.
fn fall_back(edit book: Book, session: Session, covered: [UnitId]) {
  claim succeeds
  claim same_credits(book, old book) and only_sessions_differ(book, old book)
  claim only_later_plans_differ(book, old book, session)

  // A later lesson's unit stays where it is or moves later, unless it was covered.
  claim every _, before in (old book).sessions {
    every unit in before.lesson.planned {
      if comes_after(before, session) {
        covered.has(unit) or any _, other in book.sessions {
          comes_after(other, session)
            and before.starts_at() <= other.starts_at()
            and other.lesson.planned.has(unit)
        }
      }
    }
  }

  claim if not lessons_after(old book, session).is_empty() {
    every unit in left_out(old book, session) { is_planned_after(book, session, unit) }
  }

  claim if session.lesson.host is :extra(_) { identical(book, old book) }

  later = lessons_after(book, session)
  waited = lessons_to_wait(book, session, later)
  var carried = left_out(book, session)
  spec missed = carried
  for index, next in later {
    invariant if index <= waited {
      carried == missed
    } else {
      every unit in missed { book.sessions[later[waited].id].lesson.planned.has(unit) }
    }

    invariant every waiting in later[index..] { book.sessions.get(waiting.id) == waiting }
    invariant every done in later[..index] {
      every unit in done.lesson.planned {
        covered.has(unit)
          or (index < later.size and carried.has(unit))
          or any moved in later[..index] {
            done.starts_at() <= moved.starts_at()
              and book.sessions[moved.id].lesson.planned.has(unit)
          }
      }
    }

    if carried.is_empty() { return }
    if index < waited { continue }
    displaced = next.lesson.planned.filter(unit => not covered.has(unit))
    spec incoming = carried
    planned = if index + 1 < later.size { carried } else { Set.of(carried + displaced).keys() }
    spec before = book
    book.reschedule(next.id, Lesson { ..next.lesson, planned })

    // What was carried is now in this lesson, and the earlier ones are as they were.
    prove every unit in incoming { book.sessions[later[index].id].lesson.planned.has(unit) }
    prove every moved in later[..index] { book.sessions[moved.id] == before.sessions[moved.id] }
    carried = displaced
  }
}

// The sessions that calling off a day deletes, from the earliest. One whose attendance has been
// taken was held, and deleting it would erase completed units.
pub fn to_call_off(book: Book, day: Day) -> List<Session> {
  book.sessions_where(session => session.lesson.slot.day == day and session.attendance is none)
}

spec fn is_lost(session: Session, day: Day) -> Bool {
  session.lesson.slot.day == day and session.attendance is none
}

// Whether this is a lesson, still to be recorded, of a group that loses one on an earlier day.
spec fn follows_a_loss(book: Book, session: Session, day: Day) -> Bool {
  session.lesson.host is :group(_)
    and session.attendance is none
    and day < session.lesson.slot.day
    and any _, lost in book.sessions {
      is_lost(lost, day) and lost.lesson.host == session.lesson.host
    }
}

spec fn keeps_later_units(after: Book, before: Book, day: Day) -> Bool {
  every _, was in before.sessions {
    every unit in was.lesson.planned {
      if day < was.lesson.slot.day {
        any _, now in after.sessions {
          now.lesson.host == was.lesson.host
            and day < now.lesson.slot.day
            and now.lesson.planned.has(unit)
        }
      }
    }
  }
}

spec fn meets_after(book: Book, host: Host, day: Day) -> Bool {
  host is :group(_) and any _, it in book.sessions {
    it.lesson.host == host and it.attendance is none and day < it.lesson.slot.day
  }
}

spec fn has_unit(book: Book, host: Host, unit: UnitId) -> Bool {
  any _, it in book.sessions { it.lesson.host == host and it.units().has(unit) }
}

spec fn keeps_groups_units(after: Book, before: Book, day: Day) -> Bool {
  every _, was in before.sessions {
    every unit in was.units() {
      if meets_after(before, was.lesson.host, day) { has_unit(after, was.lesson.host, unit) }
    }
  }
}

// Deletes a day's sessions with their bookings, and has each group fall back a lesson.
pub fn call_off(edit book: Book, day: Day) {
  claim succeeds
  claim same_credits(book, old book) and only_sessions_differ(book, old book)
  claim every id, was in (old book).sessions { book.sessions.has(id) == not is_lost(was, day) }

  // Nothing else changes but the later plans of the groups that lost a lesson.
  claim every id, now in book.sessions {
    was = (old book).sessions[id]
    now == was or (follows_a_loss(old book, was, day) and only_plan_differs(now, was))
  }

  // Whatever a group planned for a later day is still planned for one of its later lessons.
  claim keeps_later_units(book, old book, day)

  // A group that has a later lesson to fall back on loses no unit, even one from this day.
  claim keeps_groups_units(book, old book, day)

  sessions = to_call_off(book, day)
  for done, lost in sessions {
    invariant same_credits(book, old book) and only_sessions_differ(book, old book)
    invariant every id, was in (old book).sessions {
      book.sessions.has(id) == not sessions[..done].has(was)
    }

    invariant every id, now in book.sessions {
      was = (old book).sessions[id]
      now == was
        or ((is_lost(was, day) or follows_a_loss(old book, was, day))
          and only_plan_differs(now, was))
    }

    invariant keeps_later_units(book, old book, day)
    invariant keeps_groups_units(book, old book, day)

    prove every host: Host {
      if meets_after(old book, host, day) { meets_after(book, host, day) }
    }

    call_off_session(edit book, lost.id)
  }
}

// This takes an id, since calling off an earlier lesson of that day may have changed the plan.
fn call_off_session(edit book: Book, id: SessionId) {
  proved require book.sessions.get(id) is some(it) and it.attendance is none
  spec lost = (old book).sessions[id]
  claim succeeds and not book.sessions.has(id)
  claim same_credits(book, old book) and only_sessions_differ(book, old book)
  claim every other, was in (old book).sessions {
    other == id
      or (book.sessions.get(other) is some(now)
        and (now == was
          or (lost.lesson.host is :group(_)
            and comes_after(was, lost)
            and only_plan_differs(now, was))))
  }

  claim keeps_later_units(book, old book, lost.lesson.slot.day)
  claim keeps_groups_units(book, old book, lost.lesson.slot.day)

  session = copy book.sessions[id]
  book.remove_session(id)
  spec without = book
  fall_back(edit book, session, [])
  prove keeps_later_units(book, without, session.lesson.slot.day)

  // The other sessions' units are all still there, so each of this one's is either theirs or moved.
  prove every _, other in without.sessions {
    every unit in other.units() { has_unit(book, other.lesson.host, unit) }
  }

  prove if meets_after(old book, session.lesson.host, session.lesson.slot.day) {
    not lessons_after(without, session).is_empty()
  }

  prove every unit in session.lesson.planned {
    if session.lesson.host is :group(_) {
      has_unit(without, session.lesson.host, unit) or left_out(without, session).has(unit)
    }
  }

  prove every unit in session.lesson.planned {
    if meets_after(old book, session.lesson.host, session.lesson.slot.day) {
      has_unit(book, session.lesson.host, unit)
    }
  }
}
