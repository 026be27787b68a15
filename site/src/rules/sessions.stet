// A session is one meeting: what's planned for it, and afterward what really happened.
import json { Json }
import ./calendar { Instant, Slot }
import ./course { UnitId }
import ./people { GroupId, Learner, LearnerId, Places }
import ./teachers { TeacherId }

pub type SessionId = distinct Int

// An extra session belongs to no group, so everyone at it is a guest.
pub type Host = group(GroupId) | extra(places: Places)
pub Host is Json

pub data Attendance is Json {
  taught: List<UnitId>,
  present: List<LearnerId>,
  absent: List<LearnerId> = [],
}

pub fn Attendance.lists(self, learner: LearnerId) -> Bool {
  @present.has(learner) or @absent.has(learner)
}

pub fn Attendance.forget(edit self, learner: LearnerId) {
  @present.retain(other => other != learner)
  @absent.retain(other => other != learner)
}

// The lists are kept in order, so that marking someone and changing that back leaves them equal.
pub fn Attendance.mark(edit self, learner: LearnerId, is_present: Bool) {
  @forget(learner)
  edit list = if is_present { @present } else { @absent }
  list.push(learner)
  list.sort_by(id => Int(id))
}

pub data Lesson is Json {
  host: Host,
  slot: Slot,
  room: Text = "",
  planned: List<UnitId>,
  teacher: TeacherId? = none,
}

pub data Session is Json {
  key id: SessionId,
  lesson: Lesson,
  guests: List<LearnerId> = [],  // They're in the order that they were booked.
  attendance: Attendance? = none,
}

pub fn Session.is_of(self, group: GroupId) -> Bool { @lesson.host == :group(group) }

pub fn Session.starts_at(self) -> Instant { @lesson.slot.starts_at() }

pub fn Session.is_upcoming(self, now: Instant) -> Bool {
  @attendance is none and now < @starts_at()
}

pub fn Session.awaits_attendance(self, now: Instant) -> Bool {
  @attendance is none and @starts_at() <= now
}

// Whether this was in the book, and had started, when the learner was enrolled. Ids are given out
// in order, so a past lesson that's entered afterward, as when a book is first filled in, doesn't
// count.
fn Session.predates(self, learner: Learner) -> Bool {
  Int(@id) < Int(learner.id) and learner.enrolled_at is some(enrolled) and @starts_at() <= enrolled
}

pub fn Session.has_member(self, learner: Learner) -> Bool {
  @is_of(learner.group_at(@starts_at())) and not @predates(learner)
}

pub fn Session.expects(self, learner: Learner) -> Bool {
  @has_member(learner) or @guests.has(learner.id)
}

// What was taught, or until that's known, what's planned.
pub fn Session.units(self) -> [UnitId] {
  if @attendance is some(attendance) { attendance.taught } else { @lesson.planned }
}

pub fn Session.credits(self, learner: LearnerId, unit: UnitId) -> Bool {
  @attendance is some(attendance)
    and attendance.taught.has(unit)
    and attendance.present.has(learner)
}
