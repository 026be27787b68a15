// What each teacher has been given, and the sessions that they can't give.
import ./book { Book }
import ./calendar { Instant, Slot, monday_of }
import ./sessions { Session, SessionId }
import ./teachers { Teacher }

pub type Trouble = away | off_hours | busy

pub data Flag { key session: SessionId, teacher: Teacher, trouble: Trouble }

fn flag_for(book: Book, session: Session) -> Flag? {
  lesson = session.lesson
  teacher = try book.teachers.get(try lesson.teacher)
  trouble: Trouble = if teacher.terms.is_away(lesson.slot) {
    :away
  } else if not teacher.terms.covers(lesson.slot) {
    :off_hours
  } else if book.clash(lesson, session.id) is not none {
    :busy
  } else {
    return none
  }

  Flag { session: session.id, teacher, trouble }
}

// The coming sessions whose teacher can't give them, from the earliest.
pub fn flags_of(book: Book, now: Instant) -> List<Flag> {
  book.upcoming(now).filter_map(session => flag_for(book, session))
}

// The times of all of a teacher's sessions, and of those that are extra.
pub data Workload { teacher: Teacher, busy: List<Slot>, extras: List<Slot> }

pub fn workload_of(book: Book, teacher: Teacher) -> Workload {
  var workload = Workload { teacher, busy: [], extras: [] }
  for _, session in book.sessions {
    if session.lesson.teacher != teacher.id { continue }
    workload.busy.push(session.lesson.slot)
    if session.lesson.host is :extra(_) { workload.extras.push(session.lesson.slot) }
  }

  workload
}

// Their time in extra sessions, from Monday to Sunday of the week that this day is in.
pub fn Workload.extra_minutes(self, day: Int) -> Int {
  monday = monday_of(day)
  @extras.sum(slot => if monday <= slot.day < monday + 7 { slot.minutes() } else { 0 })
}
