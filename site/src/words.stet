// How the page writes days, times, units and sessions.
import locale
import time
import ./rules/agenda { Obstacle }
import ./rules/book { Book, Refusal }
import ./rules/calendar { Day, Slot, Weekday, weekday }
import ./rules/choices { Reason }
import ./rules/course { UnitId }
import ./rules/gaps { Gap }
import ./rules/people { GroupId }
import ./rules/sessions { Session }
import ./rules/shifts { Leave, Shift, Timing }
import ./rules/staffing { Trouble }
import ./rules/teachers { Limit, TeacherId }

// A unit's number is its place in the course, so it changes if the units are reordered.
pub fn unit_number(book: Book, unit: UnitId) -> Text {
  if book.course.position(unit) is some(position) { "{position + 1}" } else { "?" }
}

pub fn unit_title(book: Book, unit: UnitId) -> Text {
  "{unit_number(book, unit)}. {book.course.unit(unit)?.title else "Unknown unit"}"
}

pub fn unit_count(units: [UnitId]) -> Text {
  if units.is_empty() { "nothing" } else { units.size.with_noun("unit", "units") }
}

pub fn group_name(book: Book, group: GroupId) -> Text {
  book.groups.get(group)?.name else "No group"
}

pub fn teacher_name(book: Book, teacher: TeacherId?) -> Text? {
  copy book.teachers.get(try teacher)?.name
}

pub fn host_name(book: Book, session: Session) -> Text {
  if session.lesson.host is :group(group) { group_name(book, group) } else { "Extra session" }
}

pub fn weekday_name(day: Weekday) -> Text {
  ["Mon", "Tue", "Wed", "Thu", "Fri", "Sat", "Sun"][day - 1]
}

pub fn date(day: Day) -> Text {
  written = time.Date.from_day_number(day)
  "{weekday_name(weekday(day))} {time.month_names[written.month - 1].first_bytes(3)} {written.day}"
}

pub fn clock(minute: Int) -> Text { "{(minute / 60).zero_pad(2)}:{(minute % 60).zero_pad(2)}" }

pub fn hours(start: Int, end: Int) -> Text { "{clock(start)}–{clock(end)}" }

pub fn when(slot: Slot) -> Text { "{date(slot.day)}, {hours(slot.start, slot.end)}" }

pub fn deadline(book: Book, gap: Gap) -> Text {
  due = gap.deadline else return "No deadline"
  "Needed for unit {unit_number(book, due.unit)} on {date(due.slot.day)}"
}

pub fn obstacle(book: Book, found: Obstacle) -> Text {
  match found {
    :not_planned => "Doesn’t teach that unit"
    :off_shift => "Doesn’t fit their shifts"
    :away => "They’re away that day"
    :clash => "Clashes with another of their sessions"
    :full => "No free place"
    :needs(unit) => "Needs unit {unit_number(book, unit)} first"
  }
}

pub fn reason(book: Book, found: Reason) -> Text {
  match found {
    :needs(unit) => obstacle(book, :needs(unit))
    :suggested_to(learners) => {
      var names = learners.map(id => copy book.learners[id].profile.name)
      locale.sort_by(edit names, name => name)
      "Place suggested to {locale.list(names)}"
    }
    :clash => "Clashes with another suggestion"
    :passed_over => "Has a free place, but isn’t suggested"
  }
}

pub fn refusal(book: Book, reason: Refusal) -> Text {
  match reason {
    :gone => "That’s no longer possible, because the book has changed or the session has started."
    :changed_elsewhere => "That has been changed in another tab. Cancel, and open it again."
    :group_full => "That group has no free place."
    :too_few_places => "The group has more members than that."
    :group_in_use => "That group has members, or lessons whose attendance has been taken."
    :unit_in_use => "A session, a learner or another unit still uses that unit."
    :teacher_in_use => "That teacher has a group or a session."
    :name_taken => "Another teacher already has that name."
    :out_of_order => "A unit has to come after its prerequisites."
    :not_started => "Attendance can’t be taken before the session starts."
    :already_recorded => "That session’s attendance has been taken. Clear it first."
    :double_booked(slot) => "That group already has a lesson on {when(slot)}."
    :teacher_busy(teacher, other) => "{teacher_name(book, teacher) else "That teacher"} already has a session then: {host_name(book, other)}, {when(other.lesson.slot)}."
  }
}

pub fn unit_titles(book: Book, units: [UnitId]) -> Text {
  if units.is_empty() { return "No unit" }
  book.course.select(units).map(unit => unit_title(book, unit.id)).join(", ")
}

pub fn shift(worked: Shift) -> Text {
  days = worked.days.sorted()
  is_run = days.size > 2 and days[days.size - 1] - days[0] == days.size - 1
  named = days.map(weekday_name)
  listed = if is_run { "{named[0]}–{named[named.size - 1]}" } else { named.join(", ") }
  "{listed}, {hours(worked.start, worked.end)}"
}

pub fn leave(away: Leave) -> Text {
  if away.first == away.last { return "Away {date(away.first)}" }
  "Away {date(away.first)} to {date(away.last)}"
}

pub fn limit(hours: Limit?) -> Text {
  most = hours else return "No limit on extra sessions"
  "Up to {most.with_noun("extra hour", "extra hours")} a week"
}

pub fn duration(minutes: Int) -> Text {
  (whole, rest) =
    ((minutes / 60).with_noun("hour", "hours"), (minutes % 60).with_noun("minute", "minutes"))
  if minutes % 60 == 0 { whole } else if minutes < 60 { rest } else { "{whole} {rest}" }
}

pub table trouble(found: Trouble) -> Str {
  :away      => "is away"
  :off_hours => "doesn’t work then"
  :busy      => "has another session then"
}

pub table timing(choice: Timing) -> Str {
  :during_shifts  => "Takes lessons during shifts"
  :outside_shifts => "Takes lessons outside shifts"
}

pub fn places(free: Int) -> Text {
  if free < 0 { return "overbooked by {-free}" }
  if free == 0 { "no free place" } else { free.with_noun("free place", "free places") }
}
