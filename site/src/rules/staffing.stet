// What each teacher has been given, and the sessions that they can't give.
import text_search
import ./book { Book }
import ./calendar { Instant, Slot, monday_of }
import ./sessions { Session, SessionId }
import ./teachers { Teacher }

pub type Trouble = away | off_hours | busy

pub data Flag { key session: SessionId, teacher: Teacher, trouble: Trouble }

fn flag_for(book: Book, session: Session) -> Flag? {
  lesson = session.lesson
  teacher = try book.teachers.get(try lesson.teacher)
  trouble: Trouble = if teacher.terms.is_away(lesson.slot) {
    :away
  } else if not teacher.terms.covers(lesson.slot) {
    :off_hours
  } else if book.clash(lesson, session.id) is not none {
    :busy
  } else {
    return none
  }

  Flag { session: session.id, teacher, trouble }
}

// The coming sessions whose teacher can't give them, from the earliest.
pub fn flags_of(book: Book, now: Instant) -> List<Flag> {
  book.upcoming(now).filter_map(session => flag_for(book, session))
}

// The times of all of a teacher's sessions, and of those that are extra.
pub data Workload { teacher: Teacher, busy: List<Slot>, extras: List<Slot> }

pub fn workload_of(book: Book, teacher: Teacher) -> Workload {
  var workload = Workload { teacher, busy: [], extras: [] }
  for _, session in book.sessions {
    if session.lesson.teacher != teacher.id { continue }
    workload.busy.push(session.lesson.slot)
    if session.lesson.host is :extra(_) { workload.extras.push(session.lesson.slot) }
  }

  workload
}

// Their time in extra sessions, from Monday to Sunday of the week that this day is in.
pub fn Workload.extra_minutes(self, day: Int) -> Int {
  monday = monday_of(day)
  @extras.sum(slot => if monday <= slot.day < monday + 7 { slot.minutes() } else { 0 })
}

// Whether an extra session of this length, in this week, would leave them within their limit.
pub fn Workload.has_time_for(self, slot: Slot) -> Bool {
  not @teacher.terms.is_over_limit(@extra_minutes(slot.day) + slot.minutes())
}

pub fn Workload.can_give(self, slot: Slot) -> Bool {
  @has_time_for(slot)
    and @teacher.terms.covers(slot)
    and not @teacher.terms.is_away(slot)
    and not @busy.any(other => other.overlaps(slot))
}

pub fn Workload.add_extra(edit self, slot: Slot) {
  @busy.push(slot)
  @extras.push(slot)
}

// Capitals and accents don't count, so Émond comes before Fortin on every device.
pub fn teachers_by_name(book: Book) -> List<Teacher> {
  book.teachers.values().sorted_by(it => text_search.fold(it.name))
}

// Until the book has a teacher, any hour is possible.
pub fn is_possible(slot: Slot, staff: [Workload]) -> Bool {
  staff.is_empty() or staff.any(it => it.can_give(slot))
}

// The position of the first of those who can give it and have the least extra time that week.
pub fn least_loaded(staff: [Workload], slot: Slot) -> Int? {
  free = List.filled_by(staff.size, at => at).filter(at => staff[at].can_give(slot))
  free.min_by(at => staff[at].extra_minutes(slot.day))
}
