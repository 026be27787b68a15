// How far a group has got, and which of those units one of its learners is left without.
import ./agenda { Agenda, Visit }
import ./book { Book }
import ./calendar { Instant, Slot }
import ./course { Course, Unit, UnitId }
import ./people { GroupId }
import ./sessions { SessionId }

pub data Progress {
  taught: List<UnitId>,
  planned: List<UnitId>,
  // These are the units that are taught or planned, and everything that those take for granted.
  reached: List<UnitId>,
}

// The next of the learner's own lessons that builds on a unit, and what that lesson teaches.
pub data Deadline { session: SessionId, slot: Slot, unit: UnitId }

pub type Cause =
  | missed         // The group had it without them.
  | cannot_attend  // The group has it planned, but only for when they can't come.
  | assumed        // The group builds on it without teaching it first.

pub data Gap { unit: Unit, cause: Cause, deadline: Deadline? }

pub fn progress_of(book: Book, group: GroupId) -> Progress {
  var taught = Set<UnitId>(), planned = Set<UnitId>()
  for _, session in book.sessions {
    if not session.is_of(group) { continue }
    if session.attendance is none {
      planned.extend(session.units())
    } else {
      taught.extend(session.units())
    }
  }

  var reached = taught.union(planned)
  for unit in reverse book.course.units {
    if reached.has(unit.id) { reached.extend(unit.prerequisites) }
  }

  Progress { taught: taught.keys(), planned: planned.keys(), reached: reached.keys() }
}

// A group is taken to go on through the rest of the course, even beyond what's in the timetable.
pub fn Progress.is_to_come(self, unit: UnitId) -> Bool {
  @planned.has(unit) or not @reached.has(unit)
}

// A unit is due when one that needs it is taught or is due, so this works back from the last unit.
fn deadlines(course: Course, agenda: Agenda, now: Instant) -> Map<UnitId, Deadline> {
  upcoming = Agenda { ..agenda, visits: agenda.visits.filter(it => now < it.slot.starts_at()) }
  var due = Map<UnitId, Deadline>()
  for unit in reverse course.units {
    if agenda.completed.has(unit.id) { continue }
    taught_at = upcoming.visit_for(unit.id)
      .map(visit => Deadline { session: visit.session, slot: visit.slot, unit: unit.id })
    deadline = earlier(taught_at, copy due.get(unit.id))
    for needed in unit.prerequisites {
      if earlier(deadline, copy due.get(needed)) is some(first) { due[needed] = first }
    }
  }

  due
}

fn earlier(first: Deadline?, second: Deadline?) -> Deadline? {
  match (first, second) {
    (some(a), some(b)) => if b.slot.starts_at() < a.slot.starts_at() { b } else { a }
    (none, _) => second
    (_, none) => first
  }
}

pub fn Gap.is_in_time(self, visit: Visit) -> Bool {
  deadline = @deadline else return true
  visit.session == deadline.session or visit.slot.is_before(deadline.slot)
}

pub fn Gap.due_at(self) -> Int { @deadline?.slot.starts_at() else Int.max_value() }

// The learner's gaps, in the course's order. One that has a make-up booked is still a gap.
pub fn gaps_of(book: Book, agenda: Agenda, now: Instant) -> List<Gap> {
  spec taught = progress_of(book, agenda.learner.group).taught
  claim every gap in result {
    book.course.units.has(gap.unit) and not agenda.completed.has(gap.unit.id)
  }

  claim every unit in book.course.units {
    if taught.has(unit.id) and not agenda.completed.has(unit.id) {
      any gap in result { gap.unit == unit }
    }
  }

  progress = progress_of(book, agenda.learner.group)
  visits = agenda.visits.filter(visit => agenda.is_own_lesson(book, visit))
  own_lessons = Agenda { ..agenda, visits }
  due = deadlines(book.course, own_lessons, now)

  var gaps = List<Gap>()
  for unit in book.course.units {
    if agenda.completed.has(unit.id) { continue }
    gap = Gap { unit, cause: :assumed, deadline: copy due.get(unit.id) }
    if progress.taught.has(unit.id) {
      gaps.push(Gap { ..gap, cause: :missed })
    } else if own_lessons.visit_for(unit.id) is some(visit) {
      if not gap.is_in_time(visit) { gaps.push(gap) }
    } else if progress.planned.has(unit.id) {
      gaps.push(Gap { ..gap, cause: :cannot_attend })
    } else if progress.reached.has(unit.id) {
      gaps.push(gap)
    }
  }

  gaps
}
