// What each teacher has been given, and the sessions that they can't give.
import text_search
import ./book { Book }
import ./calendar { Day, Instant, Slot, monday_of }
import ./sessions { Session, SessionId }
import ./teachers { Teacher, TeacherId }

pub type Trouble = away | off_hours | busy

pub data TeacherFlag { key session: SessionId, teacher: Teacher, trouble: Trouble }

fn flag_for(book: Book, session: Session) -> TeacherFlag? {
  claim if session.lesson.teacher is some(id) and book.teachers.get(id) is some(teacher) {
    match result?.trouble {
      some(:away) => teacher.terms.is_away(session.lesson.slot)
      some(:off_hours) => not teacher.terms.is_away(session.lesson.slot)
        and not teacher.terms.covers(session.lesson.slot)
      some(:busy) => teacher.terms.allows(session.lesson.slot)
        and not book.teacher_is_free(session.lesson, session.id)
      none => teacher.terms.allows(session.lesson.slot)
        and book.teacher_is_free(session.lesson, session.id)
    }
  } else {
    result is none
  }

  lesson = session.lesson
  teacher = try book.teachers.get(try lesson.teacher)
  trouble: Trouble = if teacher.terms.is_away(lesson.slot) {
    :away
  } else if not teacher.terms.covers(lesson.slot) {
    :off_hours
  } else if book.clash(lesson, session.id) is not none {
    :busy
  } else {
    return none
  }

  TeacherFlag { session: session.id, teacher, trouble }
}

// The coming sessions whose teacher can't give them, from the earliest.
pub fn teacher_flags(book: Book, now: Instant) -> List<TeacherFlag> {
  book.upcoming(now).filter_map(session => flag_for(book, session))
}

// The times of all of a teacher's sessions, and of those that are extra.
pub data Workload { teacher: Teacher, busy: List<Slot>, extras: List<Slot> }

// The slot's length, if it's in the same week as this day.
pub spec fn time_in_week(slot: Slot, day: Day) -> Int {
  if monday_of(slot.day) == monday_of(day) { slot.end - slot.start } else { 0 }
}

// A teacher's time in the book's extra sessions of one week, past ones included.
pub spec fn extra_time(book: Book, teacher: TeacherId, day: Day) -> Int {
  book.sessions.values().sum(it => if it.lesson.teacher == teacher and it.lesson.host is :extra(_) {
    time_in_week(it.lesson.slot, day)
  } else {
    0
  })
}

pub fn workload_of(book: Book, teacher: Teacher) -> Workload {
  claim result.teacher == teacher
  claim every _, session in book.sessions {
    if session.lesson.teacher == teacher.id { result.busy.has(session.lesson.slot) }
  }

  claim every day: Day {
    result.extras.sum(slot => time_in_week(slot, day)) == extra_time(book, teacher.id, day)
  }

  theirs = book.sessions.values().filter(it => it.lesson.teacher == teacher.id)
  Workload {
    teacher,
    busy: theirs.map(it => it.lesson.slot),
    extras: theirs.filter(it => it.lesson.host is :extra(_)).map(it => it.lesson.slot),
  }
}

// Their time in extra sessions, from Monday to Sunday of the week that this day is in.
pub fn Workload.extra_minutes(self, day: Day) -> Int {
  claim result == @extras.sum(slot => time_in_week(slot, day))

  monday = monday_of(day)
  @extras.sum(slot => if monday <= slot.day < monday + 7 { slot.minutes() } else { 0 })
}

// Whether an extra session of this length, in this week, would leave them within their limit.
pub fn Workload.has_time_for(self, slot: Slot) -> Bool {
  not @teacher.terms.is_over_limit(@extra_minutes(slot.day) + slot.minutes())
}

pub fn Workload.can_give(self, slot: Slot) -> Bool {
  @has_time_for(slot)
    and @teacher.terms.allows(slot)
    and not @busy.any(other => other.overlaps(slot))
}

pub fn Workload.add_extra(edit self, slot: Slot) {
  @busy.push(slot)
  @extras.push(slot)
}

// Capitals and accents don't count, so Émond comes before Fortin on every device.
pub fn teachers_by_name(book: Book) -> List<Teacher> {
  book.teachers.values().sorted_by(it => text_search.fold(it.name))
}

// Everyone's workload, in alphabetical order.
pub type Staff = Map<TeacherId, Workload>

pub fn staff_of(book: Book) -> Staff {
  claim result.is_empty() == book.teachers.is_empty()
  claim every id, workload in result {
    book.teachers.get(id) is some(teacher) and workload == workload_of(book, teacher)
  }

  Map.of(teachers_by_name(book), teacher => (teacher.id, workload_of(book, teacher)))
}

// Until the book has a teacher, any hour is possible.
pub fn is_possible(slot: Slot, staff: Staff) -> Bool {
  staff.is_empty() or staff.any((_, it) => it.can_give(slot))
}

// The first of those who can give it and have the least extra time that week.
pub fn least_loaded(staff: Staff, slot: Slot) -> TeacherId? {
  claim if result is some(id) { staff.has(id) and staff[id].can_give(slot) }

  free = staff.keys().filter(id => staff[id].can_give(slot))
  free.min_by(id => staff[id].extra_minutes(slot.day))
}
