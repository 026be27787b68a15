// Keeps a group's plans in step with its real pace, when a lesson leaves a unit out.
import ./book { Book, Refusal, same_credits }
import ./course { Course, UnitId }
import ./gaps { progress_of }
import ./people { GroupId }
import ./sessions { Lesson, Session, SessionId }

// The units that a group's lesson didn't get to, and that none of its other lessons has either.
pub fn left_out(book: Book, session: Session) -> List<UnitId> {
  :group(group) = session.lesson.host else return []
  session.lesson.planned.filter(
    unit => not book.sessions.any((_, other) => other.is_of(group) and other.units().has(unit))
  )
}

// The group's lessons after this one whose plans can still change.
pub fn lessons_after(book: Book, session: Session) -> List<Session> {
  book.sessions_where(
    other => other.lesson.host == session.lesson.host
      and other.attendance is none
      and session.starts_at() < other.starts_at()
  )
}

pub spec fn comes_after(other: Session, session: Session) -> Bool {
  other.lesson.host == session.lesson.host
    and other.attendance is none
    and session.starts_at() < other.starts_at()
}

spec fn is_planned_after(book: Book, session: Session, unit: UnitId) -> Bool {
  any _, other in book.sessions {
    comes_after(other, session) and other.lesson.planned.has(unit)
  }
}

pub spec fn only_plan_differs(current: Session, was: Session) -> Bool {
  current == Session { ..was, lesson: Lesson { ..was.lesson, planned: current.lesson.planned } }
}

spec fn only_later_plans_differ(after: Book, before: Book, session: Session) -> Bool {
  every id, was in before.sessions {
    after.sessions.get(id) is some(current)
      and (current == was or (comes_after(was, session) and only_plan_differs(current, was)))
  }
}

// Nothing is added, and the course, the people and the groups are as they were.
pub spec fn only_sessions_differ(after: Book, before: Book) -> Bool {
  identical(after.course, before.course)
    and identical(after.teachers, before.teachers)
    and identical(after.groups, before.groups)
    and identical(after.learners, before.learners)
    and every id, _ in after.sessions { before.sessions.has(id) }
}

// Has a group teach what one of its lessons didn't get to, as soon as it's ready to.
pub fn push_back(edit book: Book, id: SessionId) {
  claim same_credits(book, old book)
  claim if succeeds {
    only_later_plans_differ(book, old book, (old book).sessions[id])
  }

  // Whatever a later lesson planned is still planned for one, unless this lesson has covered it.
  claim if succeeds {
    every _, before in (old book).sessions {
      every unit in before.lesson.planned {
        if comes_after(before, (old book).sessions[id]) {
          (old book).sessions[id].units().has(unit)
            or is_planned_after(book, (old book).sessions[id], unit)
        }
      }
    }
  }

  // What it left out is planned for a later lesson, if there is one.
  claim if succeeds and not lessons_after(old book, (old book).sessions[id]).is_empty() {
    every unit in left_out(old book, (old book).sessions[id]) {
      is_planned_after(book, (old book).sessions[id], unit)
    }
  }

  session = copy book.sessions.get(id) else fail Refusal.gone
  fall_back(edit book, session, session.units())
}

// The untaught units that these need, directly or through other untaught ones.
fn untaught_needs(course: Course, units: [UnitId], taught: [UnitId]) -> List<UnitId> {
  var needed = Set<UnitId>()
  for unit in reverse course.units {
    if units.has(unit.id) or needed.has(unit.id) {
      needed.extend(unit.prerequisites.filter(it => not taught.has(it)))
    }
  }

  needed.keys()
}

// How many of the later lessons it takes for each of these units to come up, if one plans it.
fn lessons_until_planned(needed: [UnitId], later: [Session]) -> Int {
  firsts = needed.filter_map(unit => later.find_where(it => it.lesson.planned.has(unit)))
  firsts.map(at => at + 1).max() else 0
}

// How many of the later lessons come before one that planned one of these untaught units, and was
// recorded without it. There are some only if an older lesson still has no attendance. When the
// recorded lesson is pushed back, its unit lands after it. So whatever needs that unit would be
// ahead of it, if it had been put in the older lesson.
fn lessons_before_left_out(book: Book, group: GroupId, needed: [UnitId], later: [Session]) -> Int {
  var most = 0
  for _, held in book.sessions {
    if held.is_of(group)
        and held.attendance is not none
        and needed.any(it => held.lesson.planned.has(it)) {
      most = max(most, later.count(it => it.starts_at() < held.starts_at()))
    }
  }

  most
}

// Whether any of these lessons plans a unit that needs one of the missed ones.
fn builds_on_any(course: Course, lessons: [Session], missed: [UnitId], taught: [UnitId]) -> Bool {
  planned = lessons.flat_map(it => copy it.lesson.planned)
  untaught_needs(course, planned, taught).any(it => missed.has(it))
}

// How many of the later lessons keep their plans, while the units that this one left out wait for
// what they need.
fn lessons_to_wait(book: Book, session: Session, later: [Session]) -> Int {
  claim result == 0 or 0 < result < later.size

  :group(group) = session.lesson.host else return 0
  if later.is_empty() { return 0 }
  (missed, taught) = (left_out(book, session), progress_of(book, group).taught)
  needed = untaught_needs(book.course, missed, taught)
  until_ready =
    max(lessons_until_planned(needed, later), lessons_before_left_out(book, group, needed, later))

  // There's nothing after the last lesson, so units that would wait for it join its plan.
  passed_over = min(until_ready, later.size - 1)

  // Waiting mustn't put them behind a unit that needs them, so in that case they go next.
  if builds_on_any(book.course, later[..passed_over], missed, taught) { 0 } else { passed_over }
}

// Gives what a lesson left out to a later one, whose plan goes to the one after, and so on, less
// any units that the lesson covered. The last lesson keeps its own plan as well, so that no unit
// drops off the end.
pub fn fall_back(edit book: Book, session: Session, covered: [UnitId]) {
  claim succeeds
  claim same_credits(book, old book) and only_sessions_differ(book, old book)
  claim only_later_plans_differ(book, old book, session)

  // A later lesson's unit stays where it is or moves later, unless it was covered.
  claim every _, before in (old book).sessions {
    every unit in before.lesson.planned {
      if comes_after(before, session) {
        covered.has(unit) or any _, other in book.sessions {
          comes_after(other, session)
            and before.starts_at() <= other.starts_at()
            and other.lesson.planned.has(unit)
        }
      }
    }
  }

  claim if not lessons_after(old book, session).is_empty() {
    every unit in left_out(old book, session) { is_planned_after(book, session, unit) }
  }

  claim if session.lesson.host is :extra(_) { identical(book, old book) }

  later = lessons_after(book, session)
  waited = lessons_to_wait(book, session, later)
  var carried = left_out(book, session)
  spec missed = carried
  for index, next in later {
    invariant if index <= waited {
      carried == missed
    } else {
      every unit in missed { book.sessions[later[waited].id].lesson.planned.has(unit) }
    }

    invariant every waiting in later[index..] { book.sessions.get(waiting.id) == waiting }
    invariant every done in later[..index] {
      every unit in done.lesson.planned {
        covered.has(unit)
          or (index < later.size and carried.has(unit))
          or any moved in later[..index] {
            done.starts_at() <= moved.starts_at()
              and book.sessions[moved.id].lesson.planned.has(unit)
          }
      }
    }

    if carried.is_empty() { return }
    if index < waited { continue }
    displaced = next.lesson.planned.filter(unit => not covered.has(unit))
    spec incoming = carried
    planned = if index + 1 < later.size { carried } else { Set.of(carried + displaced).keys() }
    spec before = book
    book.reschedule(next.id, Lesson { ..next.lesson, planned })

    // What was carried is now in this lesson, and the earlier ones are as they were.
    prove every unit in incoming { book.sessions[later[index].id].lesson.planned.has(unit) }
    prove every moved in later[..index] { book.sessions[moved.id] == before.sessions[moved.id] }
    carried = displaced
  }
}
