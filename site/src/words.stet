// How the page writes days, times, units and sessions.
import time
import ./rules/agenda { Obstacle }
import ./rules/book { Book, Refusal }
import ./rules/calendar { Day, Slot, Weekday, weekday }
import ./rules/course { UnitId }
import ./rules/gaps { Gap }
import ./rules/people { GroupId }
import ./rules/sessions { Session }

// A unit's number is its place in the course, so it changes if the units are reordered.
pub fn unit_number(book: Book, unit: UnitId) -> Text {
  if book.course.position(unit) is some(position) { "{position + 1}" } else { "?" }
}

pub fn unit_title(book: Book, unit: UnitId) -> Text {
  "{unit_number(book, unit)}. {book.course.unit(unit)?.title else "Unknown unit"}"
}

pub fn group_name(book: Book, group: GroupId) -> Text {
  book.groups.get(group)?.name else "No group"
}

pub fn host_name(book: Book, session: Session) -> Text {
  if session.lesson.host is :group(group) { group_name(book, group) } else { "Extra session" }
}

pub fn weekday_name(day: Weekday) -> Text {
  ["Mon", "Tue", "Wed", "Thu", "Fri", "Sat", "Sun"][day - 1]
}

pub fn date(day: Day) -> Text {
  written = time.Date.from_day_number(day)
  "{weekday_name(weekday(day))} {time.month_names[written.month - 1].first_bytes(3)} {written.day}"
}

pub fn clock(minute: Int) -> Text { "{(minute / 60).zero_pad(2)}:{(minute % 60).zero_pad(2)}" }

pub fn hours(start: Int, end: Int) -> Text { "{clock(start)}–{clock(end)}" }

pub fn when(slot: Slot) -> Text { "{date(slot.day)}, {hours(slot.start, slot.end)}" }

pub fn deadline(book: Book, gap: Gap) -> Text {
  due = gap.deadline else return "No deadline"
  "Needed for unit {unit_number(book, due.unit)} on {date(due.slot.day)}"
}

pub fn obstacle(book: Book, found: Obstacle) -> Text {
  match found {
    :not_planned => "Doesn’t teach that unit"
    :off_shift => "Doesn’t fit their shifts"
    :away => "They’re away that day"
    :clash => "Clashes with another of their sessions"
    :full => "No free place"
    :needs(unit) => "Needs unit {unit_number(book, unit)} first"
  }
}

pub table refusal(reason: Refusal) -> Str {
  :gone             => "That’s no longer possible, because the book has changed or the session has started."
  :group_full       => "That group has no free place."
  :too_few_places   => "The group has more members than that."
  :not_started      => "Attendance can’t be taken before the session starts."
  :already_recorded => "That session’s attendance has been taken. Clear it first."
}
