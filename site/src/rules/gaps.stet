// How far a group has got, and which of those units one of its learners is left without.
import ./agenda { Agenda, Visit }
import ./book { Book }
import ./calendar { Instant, Slot }
import ./course { Course, Unit, UnitId }
import ./people { GroupId }
import ./sessions { SessionId }

pub data Progress {
  taught: List<UnitId>,
  planned: List<UnitId>,
  // These are the units that are taught or planned, and everything that those take for granted.
  reached: List<UnitId>,
  // These come earlier in the course than any that's taught or planned, if there is one.
  before_start: List<UnitId>,
}

// The next of the learner's own lessons that builds on a unit, and what that lesson teaches.
pub data Deadline { session: SessionId, slot: Slot, unit: UnitId }

pub type Cause =
  | missed         // The group had it without them.
  | cannot_attend  // The group has it planned, but only for when they can't come.
  | assumed        // The group builds on it without teaching it first.
  | before_start   // The group starts later in the course, though it doesn't build on it.

pub data Gap { unit: Unit, cause: Cause, deadline: Deadline? }

pub spec fn has_taught(book: Book, group: GroupId, unit: UnitId) -> Bool {
  any _, session in book.sessions {
    session.is_of(group) and session.attendance is some(taken) and taken.taught.has(unit)
  }
}

pub spec fn has_planned(book: Book, group: GroupId, unit: UnitId) -> Bool {
  any _, session in book.sessions {
    session.is_of(group) and session.attendance is none and session.lesson.planned.has(unit)
  }
}

// Whether the earliest unit that the group has taught or plans comes after this place in the
// course. A group that has no such unit has no start.
pub spec fn starts_after(book: Book, group: GroupId, position: Int) -> Bool {
  (any unit in book.course.units {
    has_taught(book, group, unit.id) or has_planned(book, group, unit.id)
  })
    and every at, unit in book.course.units {
      if has_taught(book, group, unit.id) or has_planned(book, group, unit.id) { position < at }
    }
}

pub fn progress_of(book: Book, group: GroupId) -> Progress {
  claim every unit: UnitId { result.taught.has(unit) == has_taught(book, group, unit) }
  claim every unit: UnitId { result.planned.has(unit) == has_planned(book, group, unit) }
  claim every unit: UnitId {
    if result.taught.has(unit) or result.planned.has(unit) { result.reached.has(unit) }
  }

  claim every at, unit in book.course.units {
    result.before_start.has(unit.id) == starts_after(book, group, at)
  }

  claim every unit in result.before_start {
    not (has_taught(book, group, unit) or has_planned(book, group, unit))
  }

  var taught = Set<UnitId>(), planned = Set<UnitId>()
  for _, session in book.sessions {
    invariant every unit: UnitId {
      if taught.has(unit) { has_taught(book, group, unit) }
    }

    invariant every unit: UnitId {
      if planned.has(unit) { has_planned(book, group, unit) }
    }

    invariant every id, done in book.sessions {
      if not _rest.has(id) and done.is_of(group) {
        every unit in done.units() {
          if done.attendance is none { planned.has(unit) } else { taught.has(unit) }
        }
      }
    }

    if not session.is_of(group) { continue }
    if session.attendance is none {
      planned.extend(session.units())
    } else {
      taught.extend(session.units())
    }
  }

  var reached = taught.union(planned)
  for unit in reverse book.course.units {
    invariant every id: UnitId {
      if taught.has(id) or planned.has(id) { reached.has(id) }
    }

    if reached.has(unit.id) { reached.extend(unit.prerequisites) }
  }

  start = book.course.units.find_where(unit => taught.has(unit.id) or planned.has(unit.id))
  before_start = book.course.units[..start else 0].map(unit => unit.id)
  Progress { taught: taught.keys(), planned: planned.keys(), reached: reached.keys(), before_start }
}

spec fn is_lesson_for(due: Deadline, visits: [Visit], now: Instant) -> Bool {
  now < due.slot.starts_at() and any visit in visits {
    visit.session == due.session and visit.slot == due.slot and visit.units.has(due.unit)
  }
}

spec fn is_due_by(deadline: Deadline?, slot: Slot) -> Bool {
  deadline is some(due) and due.slot.starts_at() <= slot.starts_at()
}

// What a unit needs is due by the time that the unit is taught, and by the time that it's due.
spec fn is_passed_back(
  unit: Unit,
  due: Map<UnitId, Deadline>,
  agenda: Agenda,
  now: Instant,
) -> Bool {
  agenda.completed.has(unit.id) or every needed in unit.prerequisites {
    (if due.get(unit.id) is some(next) { is_due_by(copy due.get(needed), next.slot) })
      and every visit in agenda.visits {
        if visit.units.has(unit.id) and now < visit.slot.starts_at() {
          is_due_by(copy due.get(needed), visit.slot)
        }
      }
  }
}

// A unit is due when one that needs it is taught or is due, so this works back from the last unit.
fn deadlines(course: Course, agenda: Agenda, now: Instant) -> Map<UnitId, Deadline> {
  claim every _, due in result {
    is_lesson_for(due, agenda.visits, now) and not agenda.completed.has(due.unit)
  }

  claim every unit in course.units { is_passed_back(unit, result, agenda, now) }

  upcoming = Agenda { ..agenda, visits: agenda.visits.filter(it => now < it.slot.starts_at()) }
  var due = Map<UnitId, Deadline>()
  for at, unit in reverse course.units {
    invariant every done in course.units[at..] { is_passed_back(done, due, agenda, now) }

    if agenda.completed.has(unit.id) { continue }
    taught_at = upcoming.visit_for(unit.id)
      .map(visit => Deadline { session: visit.session, slot: visit.slot, unit: unit.id })
    deadline = earlier(taught_at, copy due.get(unit.id))
    spec before = due
    prove every done in course.units[at..] { not unit.prerequisites.has(done.id) }
    for count, needed in unit.prerequisites {
      invariant every id: UnitId { unit.prerequisites.has(id) or due.get(id) == before.get(id) }
      invariant every id, was in before { is_due_by(copy due.get(id), was.slot) }
      invariant every done in unit.prerequisites[..count] {
        if deadline is some(next) { is_due_by(copy due.get(done), next.slot) }
      }

      if earlier(deadline, copy due.get(needed)) is some(first) { due[needed] = first }
    }
  }

  due
}

fn earlier(first: Deadline?, second: Deadline?) -> Deadline? {
  match (first, second) {
    (some(a), some(b)) => if b.slot.starts_at() < a.slot.starts_at() { b } else { a }
    (none, _) => second
    (_, none) => first
  }
}

// The lesson that needs a unit can teach it first. Any other session has to be over by then.
fn Deadline.is_met_by(self, session: SessionId?, slot: Slot) -> Bool {
  session == @session or slot.is_before(@slot)
}

// `session` is none for an extra session that's only proposed.
pub fn Gap.is_in_time(self, session: SessionId?, slot: Slot) -> Bool {
  claim result
    == if @deadline is some(due) {
      session == due.session or slot.ends_at() <= due.slot.starts_at()
    } else {
      true
    }

  deadline = @deadline else return true
  deadline.is_met_by(session, slot)
}

pub fn Gap.due_at(self) -> Int { @deadline?.slot.starts_at() else Int.max_value() }

// Every gap is a unit that the learner lacks. None is left out that their group has taught, has
// planned only for when they can't come, or starts after.
pub spec fn lists_the_gaps(gaps: [Gap], book: Book, agenda: Agenda) -> Bool {
  (every gap in gaps {
    book.course.units.has(gap.unit) and not agenda.completed.has(gap.unit.id)
  })
    and every at, unit in book.course.units {
      agenda.completed.has(unit.id)
        or (any gap in gaps { gap.unit == unit })
        or (not has_taught(book, agenda.learner.group, unit.id)
          and not starts_after(book, agenda.learner.group, at)
          and if has_planned(book, agenda.learner.group, unit.id) {
            any visit in agenda.visits {
              agenda.is_own_lesson(book, visit) and visit.units.has(unit.id)
            }
          })
    }
}

// A deadline is a coming lesson of the learner's own. It's no later than any such lesson that needs
// the unit, or than the deadline of another gap that needs it.
pub spec fn has_true_deadline(
  gap: Gap,
  gaps: [Gap],
  book: Book,
  agenda: Agenda,
  now: Instant,
) -> Bool {
  (if gap.deadline is some(due) {
    now < due.slot.starts_at()
      and not agenda.completed.has(due.unit)
      and any visit in agenda.visits {
        agenda.is_own_lesson(book, visit)
          and visit.session == due.session
          and visit.slot == due.slot
          and visit.units.has(due.unit)
      }
  })
    and (every unit in book.course.units {
      every visit in agenda.visits {
        if unit.prerequisites.has(gap.unit.id)
            and not agenda.completed.has(unit.id)
            and agenda.is_own_lesson(book, visit)
            and visit.units.has(unit.id)
            and now < visit.slot.starts_at() {
          is_due_by(gap.deadline, visit.slot)
        }
      }
    })
    and every other in gaps {
      if other.unit.prerequisites.has(gap.unit.id) and other.deadline is some(next) {
        is_due_by(gap.deadline, next.slot)
      }
    }
}

// Why a unit that the learner lacks is a gap. It's none if their own lessons will give it in time,
// or if their group hasn't come to it.
fn cause_of(unit: UnitId, deadline: Deadline?, progress: Progress, own_lessons: Agenda) -> Cause? {
  if progress.taught.has(unit) { return :missed }

  // Their own lesson on a unit from before the start can only be a former group's, and that doesn't
  // stop it from being a gap.
  is_before_start = progress.before_start.has(unit)
  if not is_before_start and own_lessons.visit_for(unit) is some(visit) {
    is_late = deadline is some(due) and not due.is_met_by(visit.session, visit.slot)
    return if is_late { :assumed } else { none }
  }

  if progress.planned.has(unit) { return :cannot_attend }
  if progress.reached.has(unit) { return :assumed }
  if is_before_start { :before_start } else { none }
}

// The learner's gaps, in the course's order. One that has a make-up booked is still a gap.
pub fn gaps_of(book: Book, agenda: Agenda, now: Instant) -> List<Gap> {
  claim lists_the_gaps(result, book, agenda)
  claim every gap in result { has_true_deadline(gap, result, book, agenda, now) }

  progress = progress_of(book, agenda.learner.group)
  visits = agenda.visits.filter(visit => agenda.is_own_lesson(book, visit))
  own_lessons = Agenda { ..agenda, visits }
  due = deadlines(book.course, own_lessons, now)

  var gaps = List<Gap>()
  for unit in book.course.units {
    invariant every found in gaps {
      book.course.units.has(found.unit)
        and not agenda.completed.has(found.unit.id)
        and found.deadline == due.get(found.unit.id)
    }

    if agenda.completed.has(unit.id) { continue }
    deadline = copy due.get(unit.id)
    cause = cause_of(unit.id, deadline, progress, own_lessons) else continue
    gaps.push(Gap { unit, cause, deadline })
  }

  gaps
}
