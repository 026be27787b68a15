// Enters lessons in the timetable, one at a time or as a run, and edits them.
import ./book { Book, Refusal, only_teachers_differ, same_credits }
import ./calendar { Day, Slot, Weekday, weekday }
import ./course { Course }
import ./people { LearnerId }
import ./sessions { Lesson, SessionId }

// The first lesson, and then one for each later unit of the course, on these days of the week.
pub fn series(course: Course, first: Lesson, weekdays: [Weekday]) -> List<Lesson> {
  var lessons: List<Lesson> = [first], day = first.slot.day
  last_planned = course.units.find_last_where(unit => first.planned.has(unit.id)) else -1
  for unit in course.units[last_planned + 1..] {
    day = next_day(day, weekdays) else break
    lessons.push(Lesson { ..first, slot: Slot { ..first.slot, day }, planned: [unit.id] })
  }

  lessons
}

fn next_day(after: Day, weekdays: [Weekday]) -> Day? {
  for day in after + 1..=after + 7 {
    if weekdays.has(weekday(day)) { return Day.of(day) }
  }

  none
}

// Deadlines take it for granted that a group has one lesson at a time.
spec fn group_is_free(book: Book, lesson: Lesson, ignoring: SessionId?) -> Bool {
  lesson.host is :extra(_) or every id, other in book.sessions {
    id == ignoring
      or other.lesson.host != lesson.host
      or not other.lesson.slot.overlaps(lesson.slot)
  }
}

fn check_group_is_free(book: Book, lesson: Lesson, ignoring: SessionId?) {
  claim succeeds == group_is_free(book, lesson, ignoring)

  :group(group) = lesson.host else return
  for id, other in book.sessions {
    if id != ignoring and other.is_of(group) and other.lesson.slot.overlaps(lesson.slot) {
      fail Refusal.double_booked(other.lesson.slot)
    }
  }
}

// If that fails, discard the book.
pub fn add_lessons(edit book: Book, lessons: [Lesson]) {
  claim same_credits(book, old book)
  claim if succeeds {
    every lesson in lessons { group_is_free(old book, lesson, none) }
  }

  for lesson in lessons { check_group_is_free(book, lesson, none) }
  for lesson in lessons { book.schedule(lesson) }
}

fn only_changes_teacher(was: Lesson, lesson: Lesson) -> Bool {
  was.teacher != lesson.teacher and Lesson { ..was, teacher: lesson.teacher } == lesson
}

pub fn change_lesson(edit book: Book, id: SessionId, lesson: Lesson) {
  claim same_credits(book, old book)
  claim if succeeds { group_is_free(old book, lesson, id) }

  // Its guests keep their bookings, except that nobody holds a place as a member and as a guest.
  spec is_substituted =
    (old book).sessions.get(id) is some(was) and only_changes_teacher(was.lesson, lesson)
  claim if succeeds and not is_substituted {
    every guest: LearnerId {
      book.sessions[id].guests.has(guest)
        == ((old book).sessions[id].guests.has(guest)
          and not (book.learners.get(guest) is some(it) and book.sessions[id].has_member(it)))
    }
  }

  // A change of teacher alone changes nothing else.
  claim if is_substituted { only_teachers_differ(book, old book) }

  check_group_is_free(book, lesson, id)
  is_substitution = book.sessions.get(id) is some(it) and only_changes_teacher(it.lesson, lesson)
  book.reschedule(id, lesson)
  if is_substitution { return }

  // A guest may have joined the group between the lesson's old time and its new one.
  moved = copy book.sessions[id]
  for at, guest in moved.guests {
    invariant book.sessions.get(id)?.lesson == lesson and every other: LearnerId {
      book.sessions[id].guests.has(other)
        == (moved.guests.has(other)
          and not (moved.guests[..at].has(other)
            and book.learners.get(other) is some(it)
            and moved.has_member(it)))
    }

    if book.learners.get(guest) is some(learner) and moved.has_member(learner) {
      book.cancel_booking(id, guest)
    }
  }
}
