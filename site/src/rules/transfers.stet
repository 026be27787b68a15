// Compares the groups that a learner could be in, by the units that they'd repeat or miss.
import ./agenda { agenda_of }
import ./book { Book }
import ./calendar { Instant }
import ./course { UnitId }
import ./gaps { gaps_of, has_planned, has_taught, progress_of, starts_after }
import ./people { Group, GroupId, Learner }
import ./sessions { Session }
import ./sharing { outlook_of }

pub type Verdict = current | open | full | off_shift | no_lessons

pub data Placement { group: Group, verdict: Verdict, repeated: List<UnitId>, missed: List<UnitId> }

pub fn Placement.cost(self) -> Int { @repeated.size + @missed.size }

// `lessons` are the group's upcoming ones.
fn verdict_on(book: Book, learner: Learner, group: Group, lessons: [Session]) -> Verdict {
  if group.id == learner.group { return :current }
  if book.member_count(group.id) >= group.places { return :full }
  if lessons.is_empty() { return :no_lessons }
  fits = lessons.all(session => learner.profile.availability.fits_shifts(session.lesson.slot))
  if fits { :open } else { :off_shift }
}

fn after_move(learner: Learner, group: Group, now: Instant) -> Learner {
  var moved = copy learner
  moved.move_to(group.id, now)
  moved
}

spec fn will_teach(book: Book, group: GroupId, unit: UnitId, now: Instant) -> Bool {
  any _, session in book.sessions {
    session.is_of(group)
      and session.attendance is none
      and now < session.lesson.slot.starts_at()
      and session.lesson.planned.has(unit)
  }
}

fn placement(book: Book, learner: Learner, group: Group, now: Instant) -> Placement {
  // A repeat is a completed unit that the group has still to teach.
  claim every unit in result.repeated {
    book.has_completed(learner.id, unit)
      and (will_teach(book, group.id, unit, now)
        or not (has_taught(book, group.id, unit) or has_planned(book, group.id, unit)))
  }

  claim every unit in book.course.units {
    if book.has_completed(learner.id, unit.id) and will_teach(book, group.id, unit.id, now) {
      result.repeated.has(unit.id)
    }
  }

  // A unit from before the group's start is never a repeat, and is missed unless it's completed.
  claim every at, unit in book.course.units {
    if starts_after(book, group.id, at) {
      not result.repeated.has(unit.id)
        and result.missed.has(unit.id) == not book.has_completed(learner.id, unit.id)
    }
  }

  agenda = agenda_of(book, after_move(learner, group, now))
  lessons = book.sessions_where(session => session.is_of(group.id) and session.is_upcoming(now))
  progress = progress_of(book, group.id)

  // A group is taken to go on from its start through the rest of the course, even beyond what's in
  // the timetable.
  repeated = agenda.completed.filter(
    unit => not (progress.reached.has(unit) or progress.before_start.has(unit))
      or lessons.any(session => session.lesson.planned.has(unit))
  )

  Placement {
    group,
    verdict: verdict_on(book, learner, group, lessons),
    repeated,
    missed: gaps_of(book, agenda, now).map(gap => gap.unit.id),
  }
}

// How many of the missed units the timetable lets them make up in time. It takes a whole plan to
// say, which is too slow to make for every learner in every group.
pub fn Placement.recoverable(self, book: Book, learner: Learner, now: Instant) -> Int {
  var after = book.supposing_transfer(learner.id, @group.id, now)
  moved = copy after.learners[learner.id]

  // Booking the suggestions can get an older booking working again, which counts too.
  _ = outlook_of(after, moved, now).book_suggested(edit after, now)
  outlook = outlook_of(after, moved, now)
  outlook.gaps.count(
    gap => outlook.remedy(after, gap) is (:own_lesson(_) | :booked(_) | :suggested(_))
  )
}

// Staying comes first, then the groups that they could join, from the least disruptive.
pub fn compare_groups(book: Book, learner: Learner, now: Instant) -> List<Placement> {
  placements = book.groups.values().map(group => placement(book, learner, group, now))
  placements.sorted_by(
    it => (it.verdict != :current, it.verdict != :open, it.cost(), it.missed.size)
  )
}

// A move is recommended if it leaves fewer gaps, and adds no more repeats than it saves gaps.
pub fn recommended(placements: [Placement]) -> Placement? {
  staying = try placements.first_where(it => it.verdict == :current)
  copy placements.first_where(
    it => it.verdict == :open
      and it.missed.size < staying.missed.size
      and it.cost() <= staying.cost()
  )
}
