// Puts a group's lessons in the timetable.
import ./book { Book, Refusal }
import ./calendar { Day, Slot, Weekday, weekday }
import ./course { Course }
import ./sessions { Lesson, SessionId }

// The first lesson, and then one for each later unit of the course, on these days of the week.
pub fn series(course: Course, first: Lesson, weekdays: [Weekday]) -> List<Lesson> {
  var lessons: List<Lesson> = [first], day = first.slot.day
  last_planned = course.units.find_last_where(unit => first.planned.has(unit.id)) else -1
  for unit in course.units[last_planned + 1..] {
    day = next_day(day, weekdays) else break
    lessons.push(Lesson { ..first, slot: Slot { ..first.slot, day }, planned: [unit.id] })
  }

  lessons
}

fn next_day(after: Day, weekdays: [Weekday]) -> Day? {
  for day in after + 1..=after + 7 {
    if weekdays.has(weekday(day)) { return Day.of(day) }
  }

  none
}

fn check_group_is_free(book: Book, lesson: Lesson, ignoring: SessionId?) {
  :group(group) = lesson.host else return
  for id, other in book.sessions {
    if id != ignoring and other.is_of(group) and other.lesson.slot.overlaps(lesson.slot) {
      fail Refusal.double_booked(other.lesson.slot)
    }
  }
}

pub fn add_lessons(edit book: Book, lessons: [Lesson]) {
  for lesson in lessons { check_group_is_free(book, lesson, none) }
  for lesson in lessons { book.schedule(lesson) }
}

pub fn change_lesson(edit book: Book, id: SessionId, lesson: Lesson) {
  check_group_is_free(book, lesson, id)
  book.reschedule(id, lesson)
}
