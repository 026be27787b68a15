// The register itself. Completed units aren't stored, but are read from the attendance.
import json { Json }
import ./agenda { Agenda }
import ./calendar { Instant, Slot }
import ./course { Course, Unit, UnitId }
import ./older_book { BookV1 }
import ./people { Group, GroupId, Learner, LearnerId, Places, Profile }
import ./sessions { Attendance, Lesson, Session, SessionId }
import ./teachers { Teacher, TeacherId, Terms }

pub type Refusal =
  | gone
  | changed_elsewhere
  | group_full
  | too_few_places
  | group_in_use
  | unit_in_use
  | teacher_in_use
  | name_taken
  | out_of_order
  | not_started
  | already_recorded
  | double_booked(Slot)
  | teacher_busy(TeacherId, Session)

pub type Book {
  pub readonly course: Course = Course.empty(),
  pub readonly teachers: Map<TeacherId, Teacher> = Map(),
  pub readonly groups: Map<GroupId, Group> = Map(),
  pub readonly learners: Map<LearnerId, Learner> = Map(),
  pub readonly sessions: Map<SessionId, Session> = Map(),
  next_id: Int = 1,
}
  // Each record is filed under its own id, and a new one can't take an old one's place.
  claim every id, teacher in @teachers { teacher.id == id and Int(id) < @next_id }
  claim every id, group in @groups { group.id == id and Int(id) < @next_id }
  claim every id, learner in @learners { learner.id == id and Int(id) < @next_id }
  claim every id, session in @sessions { session.id == id and Int(id) < @next_id }

  // Only attendance and a learner's own record change what's completed. Each of those methods says
  // what it may touch, and any other, even one that's added later, has to leave it all alone.
  claim every method except [record, clear_attendance, enroll, set_profile, remove_learner] {
    same_credits(self, old self)
  }

  // There's only one way to become a guest.
  claim every method except [add_guest] {
    every id, session in @sessions {
      every guest in session.guests {
        (old self).sessions.get(id) is some(was) and was.guests.has(guest)
      }
    }
  }

  // No edit gives a teacher two sessions at once, unless they had those two, at those times.
  claim every method { adds_no_clash(self, old self) }

  // A unit that someone has completed never leaves the course.
  claim every method {
    every unit in (old self).course.units {
      every learner: LearnerId {
        if (old self).has_completed(learner, unit.id) { @course.unit(unit.id) is not none }
      }
    }
  }

pub Book is Json {
  version = 2

  fn upgrade(take old: BookV1) -> Book {
    teachers = old.teachers()
    var groups = Map<GroupId, Group>(), sessions = copy old.sessions
    for id, group in old.groups {
      teacher = teachers.values().first_where(it => it.is_named(group.teacher))?.id
      groups[id] = Group { id, name: group.name, places: group.places, teacher }
    }

    for _, edit session in sessions {
      if session.lesson.host is :group(id) { session.lesson.teacher = groups.get(id)?.teacher }
    }

    Book {
      course: old.course,
      teachers,
      groups,
      learners: old.learners,
      sessions,
      next_id: old.next_id,
    }
  }
}

pub fn Book.new() -> Book { Book {} }

pub fn Book.has_completed(self, learner: LearnerId, unit: UnitId) -> Bool {
  // Only an exemption or being there when it was taught completes a unit. No plan or group does.
  claim result
    == ((@learners.get(learner) is some(found) and found.profile.exempt.has(unit))
      or any _, session in @sessions {
        session.attendance is some(taken) and taken.present.has(learner) and taken.taught.has(unit)
      })

  if @learners.get(learner) is some(found) and found.profile.exempt.has(unit) { return true }
  @sessions.any((_, session) => session.credits(learner, unit))
}

pub spec fn same_credits(after: Book, before: Book) -> Bool {
  every learner: LearnerId {
    every unit: UnitId {
      after.has_completed(learner, unit) == before.has_completed(learner, unit)
    }
  }
}

spec fn same_credits_except(after: Book, before: Book, changed: LearnerId) -> Bool {
  every learner: LearnerId {
    every unit: UnitId {
      learner == changed
        or after.has_completed(learner, unit) == before.has_completed(learner, unit)
    }
  }
}

// The learners are as they were, and so is each session's attendance, bookings, time and plan.
pub spec fn only_teachers_differ(after: Book, before: Book) -> Bool {
  after.learners == before.learners and every id: SessionId {
    match (after.sessions.get(id), before.sessions.get(id)) {
      (some(it), some(was)) => it
        == Session { ..was, lesson: Lesson { ..was.lesson, teacher: it.lesson.teacher } }
      (none, none) => true
      else => false
    }
  }
}

spec fn adds_no_clash(after: Book, before: Book) -> Bool {
  every id, session in after.sessions {
    every other_id, other in after.sessions {
      if id != other_id
          and session.lesson.teacher is not none
          and session.lesson.teacher == other.lesson.teacher
          and session.lesson.slot.overlaps(other.lesson.slot) {
        before.sessions.get(id) is some(was)
          and was.lesson.teacher == session.lesson.teacher
          and was.lesson.slot == session.lesson.slot
      }
    }
  }
}

pub fn Book.member_count(self, group: GroupId) -> Int {
  @learners.count((_, learner) => learner.group == group)
}

// The sessions that pass a test, from the earliest to the latest.
pub fn Book.sessions_where(self, is_wanted: pure fn(Session) -> Bool) -> List<Session> {
  claim every session in result { @sessions.get(session.id) == session and is_wanted(session) }
  claim every _, session in @sessions {
    if is_wanted(session) { result.has(session) }
  }

  claim every later in 0..result.size {
    every earlier in 0..later {
      result[earlier].id != result[later].id
        and result[earlier].starts_at() <= result[later].starts_at()
    }
  }

  var found = List<Session>()
  for _, session in @sessions {
    invariant every it in found { not _rest.has(it.id) }
    invariant every later in 0..found.size {
      every earlier in 0..later { found[earlier].id != found[later].id }
    }

    if is_wanted(session) { found.push(session) }
  }

  found.sort_by(session => session.starts_at())
  found
}

pub fn Book.upcoming(self, now: Instant) -> List<Session> {
  @sessions_where(session => session.is_upcoming(now))
}

pub fn Book.awaiting_attendance(self, now: Instant) -> List<Session> {
  @sessions_where(session => session.awaits_attendance(now))
}

// An id for a session that's only being tried out.
pub fn Book.unused_session_id(self) -> SessionId {
  claim not @sessions.has(result)

  SessionId(@next_id)
}

// Whether any record names a unit, a learner or a teacher by this id, even one that isn't in the
// book.
fn Book.mentions(self, id: Int) -> Bool {
  (unit, learner) = (UnitId(id), LearnerId(id))
  @course.unit(unit) is not none
    or @uses_teacher(TeacherId(id))
    or @learners.any((_, it) => it.profile.exempt.has(unit))
    or @sessions.any(
      (_, it) => it.lesson.planned.has(unit)
        or it.guests.has(learner)
        or (it.attendance is some(taken) and (taken.taught.has(unit) or taken.lists(learner)))
    )
}

// Undo turns next_id back, so a form that was open may have saved a later id. So may a backup that
// was edited by hand.
fn Book.new_id(edit self) -> Int {
  while @mentions(@next_id) { @next_id += 1 }
  @next_id += 1
  @next_id - 1
}

// Like the other `save` methods, this adds a record if it's given no id.
pub fn Book.save_unit(
  edit self,
  id: UnitId?,
  title: Str,
  prerequisites: [UnitId],
) -> ignorable UnitId {
  claim every unit in old @course.units { unit.id == id or @course.units.has(unit) }

  // Nobody has completed a new unit, and no session plans it.
  claim if succeeds and id is none {
    (every learner: LearnerId { not @has_completed(learner, result) })
      and every _, session in @sessions { not session.lesson.planned.has(result) }
  }

  if id is some(known) and @course.unit(known) is none { fail Refusal.gone }
  saved = id else UnitId(@new_id())
  @course = @course.including(Unit { id: saved, title, prerequisites }) catch _ {
    fail Refusal.out_of_order
  }

  saved
}

// Takes the course's own units, in another order.
pub fn Book.reorder_units(edit self, take units: List<Unit>) {
  if units.size != @course.units.size or not @course.units.all(unit => units.has(unit)) {
    fail Refusal.gone
  }

  @course = Course(units) catch _ { fail Refusal.out_of_order }
}

pub fn Book.remove_unit(edit self, id: UnitId) {
  claim if succeeds {
    every _, session in @sessions { not session.lesson.planned.has(id) }
  }

  is_used = @sessions.any((_, session) => session.lesson.planned.has(id) or session.units().has(id))
    or @learners.any((_, learner) => learner.profile.exempt.has(id))
  if is_used { fail Refusal.unit_in_use }
  @course = @course.without(id) catch _ { fail Refusal.unit_in_use }
}

pub fn Book.save_teacher(
  edit self,
  id: TeacherId?,
  name: Str,
  terms: Terms,
) -> ignorable TeacherId {
  claim identical(@sessions, old @sessions) and identical(@learners, old @learners)

  if id is some(known) and not @teachers.has(known) { fail Refusal.gone }
  if @teachers.any((other, it) => other != id and it.is_named(name)) { fail Refusal.name_taken }
  saved = id else TeacherId(@new_id())
  @teachers[saved] = Teacher { id: saved, name, terms }
  saved
}

pub fn Book.uses_teacher(self, id: TeacherId) -> Bool {
  @groups.any((_, group) => group.teacher == id)
    or @sessions.any((_, it) => it.lesson.teacher == id)
}

pub fn Book.remove_teacher(edit self, id: TeacherId) {
  claim identical(@sessions, old @sessions) and identical(@learners, old @learners)
  claim if succeeds {
    (every _, group in @groups { group.teacher != id })
      and every _, session in @sessions { session.lesson.teacher != id }
  }

  if @uses_teacher(id) { fail Refusal.teacher_in_use }
  if @teachers.swap_remove(id) is none { fail Refusal.gone }
}

pub fn Book.save_group(edit self, id: GroupId?, name: Str, places: Places) -> ignorable GroupId {
  claim identical(@sessions, old @sessions) and identical(@learners, old @learners)

  if id is some(known) {
    if not @groups.has(known) { fail Refusal.gone }
    if places < @member_count(known) { fail Refusal.too_few_places }
  }

  saved = id else GroupId(@new_id())
  @groups[saved] = Group { id: saved, name, places, teacher: @groups.get(saved)?.teacher }
  saved
}

spec fn Book.knows(self, teacher: TeacherId?) -> Bool {
  if teacher is some(id) { @teachers.has(id) }
}

fn Book.check_teacher(self, teacher: TeacherId?) {
  if teacher is some(id) and not @teachers.has(id) { fail Refusal.gone }
}

pub spec fn Book.teacher_is_free(self, lesson: Lesson, ignoring: SessionId?) -> Bool {
  lesson.teacher is none or every id, other in @sessions {
    id == ignoring
      or other.lesson.teacher != lesson.teacher
      or other.lesson.slot.ends_at() <= lesson.slot.starts_at()
      or lesson.slot.ends_at() <= other.lesson.slot.starts_at()
  }
}

// Another session that this lesson's teacher has at that time.
pub fn Book.clash(self, lesson: Lesson, ignoring: SessionId?) -> Session? {
  claim (result is none) == @teacher_is_free(lesson, ignoring)

  teacher = try lesson.teacher
  for id, other in @sessions {
    if other.lesson.teacher == teacher
        and id != ignoring
        and other.lesson.slot.overlaps(lesson.slot) {
      return copy other
    }
  }

  none
}

fn Book.check_teacher_is_free(self, lesson: Lesson, ignoring: SessionId?) {
  if lesson.teacher is some(teacher) and @clash(lesson, ignoring) is some(other) {
    fail Refusal.teacher_busy(teacher, other)
  }
}

// Changes a group's teacher. Lessons that have started or have a substitute stay as they are.
// If that fails, discard the book.
pub fn Book.hand_over(edit self, id: GroupId, teacher: TeacherId?, now: Instant) {
  claim only_teachers_differ(self, old self)
  claim if succeeds {
    @groups[id].teacher == teacher and every at, was in old @sessions {
      @sessions[at].lesson.teacher
        == if was.is_of(id)
            and was.attendance is none
            and now < was.starts_at()
            and was.lesson.teacher == (old @groups)[id].teacher {
              teacher
            } else {
              was.lesson.teacher
            }
    }
  }

  former = (@groups.get(id) else fail Refusal.gone).teacher
  if teacher == former { return }
  @check_teacher(teacher)
  handed =
    @sessions_where(it => it.is_of(id) and it.is_upcoming(now) and it.lesson.teacher == former)
  for done, session in handed {
    invariant every at, was in old @sessions {
      @sessions[at].lesson.teacher
        == if handed[..done].has(was) { teacher } else { was.lesson.teacher }
    }

    @reschedule(session.id, Lesson { ..session.lesson, teacher })
  }

  @groups[id].teacher = teacher
}

pub fn Book.uses_group(self, id: GroupId) -> Bool {
  @member_count(id) > 0
    or @sessions.any((_, session) => session.is_of(id) and session.attendance is not none)
}

pub fn Book.remove_group(edit self, id: GroupId) {
  // It leaves no learner or lesson without a group, and takes no other group's lesson.
  claim if succeeds {
    (every _, learner in @learners { learner.group != id })
      and every _, session in @sessions { not session.is_of(id) }
  }

  claim every other, session in old @sessions {
    session.is_of(id) or @sessions.get(other) == session
  }

  if @uses_group(id) { fail Refusal.group_in_use }
  @groups.retain((other, _) => other != id)
  @sessions.retain((_, session) => not session.is_of(id))
}

fn Book.check_room_in(self, id: GroupId) {
  group = @groups.get(id) else fail Refusal.gone
  if @member_count(id) >= group.places { fail Refusal.group_full }
}

pub fn Book.enroll(
  edit self,
  take profile: Profile,
  group: GroupId,
  now: Instant,
) -> ignorable LearnerId {
  claim if succeeds {
    not (old @learners).has(result) and same_credits_except(self, old self, result)
  } else {
    identical(self, old self)
  }

  // A new learner has completed only what they knew already, and has no bookings.
  claim if succeeds {
    (every unit: UnitId {
      @has_completed(result, unit) == (old profile).exempt.has(unit)
    }) and every _, session in @sessions { not session.guests.has(result) }
  }

  // They're expected at their group's coming lessons, and at none that was held without them.
  claim if succeeds {
    every _, session in @sessions {
      session.expects(@learners[result]) == (session.is_of(group) and now < session.starts_at())
    }
  }

  @check_room_in(group)
  id = LearnerId(@new_id())
  @learners[id] = Learner { id, profile, group, enrolled_at: now }
  id
}

pub fn Book.set_profile(edit self, id: LearnerId, take profile: Profile) {
  claim same_credits_except(self, old self, id) and identical(@sessions, old @sessions)
  claim if succeeds {
    @learners.get(id) == Learner { ..(old @learners)[id], profile: old profile }
  }

  if not @learners.has(id) { fail Refusal.gone }
  @learners[id].profile = profile
}

// Their attendance and their bookings go with them.
pub fn Book.remove_learner(edit self, id: LearnerId) {
  claim same_credits_except(self, old self, id)
  claim every other, learner in old @learners { other == id or @learners.get(other) == learner }
  claim if succeeds {
    every at, session in old @sessions {
      @sessions[at].guests == session.guests.filter(guest => guest != id)
    }
  }

  if @learners.swap_remove(id) is none { fail Refusal.gone }
  for _, edit session in @sessions {
    session.guests.retain(guest => guest != id)
    if edit session.attendance is some(attendance) { attendance.forget(id) }
  }
}

pub fn Book.schedule(edit self, take lesson: Lesson) -> ignorable SessionId {
  // Hours, days away and limits refuse nothing.
  claim succeeds
    == ((if (old lesson).host is :group(group) { (old @groups).has(group) })
      and (old self).knows((old lesson).teacher)
      and (old self).teacher_is_free(old lesson, none))

  if lesson.host is :group(group) and not @groups.has(group) { fail Refusal.gone }
  @check_teacher(lesson.teacher)
  @check_teacher_is_free(lesson, none)
  id = SessionId(@new_id())
  @sessions[id] = Session { id, lesson }
  id
}

fn Book.check_unrecorded(self, id: SessionId) {
  session = @sessions.get(id) else fail Refusal.gone
  if session.attendance is not none { fail Refusal.already_recorded }
}

pub fn Book.reschedule(edit self, id: SessionId, take lesson: Lesson) {
  claim succeeds
    == ((old @sessions).get(id) is some(session)
      and session.attendance is none
      and (((old lesson).teacher == session.lesson.teacher
          and (old lesson).slot == session.lesson.slot)
        or (old self).teacher_is_free(old lesson, id))
      and ((old lesson).teacher == session.lesson.teacher
        or (old self).knows((old lesson).teacher)))
  claim if fails { identical(self, old self) }
  claim if succeeds {
    @sessions.get(id) == Session { ..(old @sessions)[id], lesson: old lesson }
  }

  claim every other: SessionId {
    other == id or @sessions.get(other) == (old @sessions).get(other)
  }

  @check_unrecorded(id)
  was = @sessions[id].lesson
  if lesson.teacher != was.teacher { @check_teacher(lesson.teacher) }

  // An older book may hold a clash already, which doesn't stop the room or the plan from changing.
  if lesson.teacher != was.teacher or lesson.slot != was.slot { @check_teacher_is_free(lesson, id) }
  @sessions[id].lesson = lesson
}

// The rest keep their order, which settles ties between sessions that start together.
pub fn Book.remove_session(edit self, id: SessionId) {
  claim succeeds == ((old @sessions).get(id) is some(session) and session.attendance is none)
  claim if succeeds { not @sessions.has(id) }
  claim every other: SessionId {
    other == id or @sessions.get(other) == (old @sessions).get(other)
  }

  @check_unrecorded(id)
  @sessions.retain((other, _) => other != id)
}

// Takes a session's attendance, or corrects it.
pub fn Book.record(edit self, id: SessionId, attendance: Attendance, now: Instant) {
  claim succeeds == ((old @sessions).get(id) is some(session) and session.starts_at() <= now)
  claim if fails { identical(self, old self) }

  // The session credits just what was taught to just those who were there, whatever was planned.
  claim if succeeds {
    every learner: LearnerId {
      every unit: UnitId {
        @sessions[id].credits(learner, unit)
          == (attendance.present.has(learner) and attendance.taught.has(unit))
      }
    }
  }

  claim if succeeds {
    every learner in attendance.present {
      every unit in attendance.taught { @has_completed(learner, unit) }
    }
  }

  // Nobody gains a unit in any other way, and no other session's credits are touched.
  claim every learner: LearnerId {
    every unit: UnitId {
      if @has_completed(learner, unit) and not (old self).has_completed(learner, unit) {
        attendance.present.has(learner) and attendance.taught.has(unit)
      }
    }
  }

  claim every other, session in old @sessions { other == id or @sessions.get(other) == session }
  claim identical(@learners, old @learners)

  session = @sessions.get(id) else fail Refusal.gone
  if now < session.starts_at() { fail Refusal.not_started }
  @sessions[id].attendance = attendance
}

pub fn Book.clear_attendance(edit self, id: SessionId) {
  // It takes back what this session credited, and nothing that was completed in another way.
  claim if succeeds { @sessions[id].attendance is none }
  claim every other: SessionId {
    other == id or @sessions.get(other) == (old @sessions).get(other)
  }

  claim identical(@learners, old @learners)

  if not @sessions.has(id) { fail Refusal.gone }
  @sessions[id].attendance = none
}

pub fn Book.transfer(edit self, id: LearnerId, group: GroupId, now: Instant) {
  // Changing groups never erases a completed unit, or invents one, for anybody.
  claim same_credits(self, old self)
  claim succeeds
    == ((old @learners).has(id)
      and (old @groups).get(group) is some(joined)
      and (old self).member_count(group) < joined.places)
  claim if succeeds { @learners[id].group == group } else { identical(self, old self) }

  // The only bookings that go are their own, for lessons that they'll now be a member of.
  claim if succeeds {
    every at, session in old @sessions {
      @sessions[at].guests
        == if session.is_of(group) and session.is_upcoming(now) {
          session.guests.filter(guest => guest != id)
        } else {
          session.guests
        }
    }
  }

  if not @learners.has(id) { fail Refusal.gone }
  @check_room_in(group)
  @move_learner(id, group, now)
}

// The book as a transfer would leave it, even if the group is full. It's only for comparing.
pub fn Book.supposing_transfer(self, id: LearnerId, group: GroupId, now: Instant) -> Book {
  var supposed = copy self
  supposed.move_learner(id, group, now)
  supposed
}

fn Book.move_learner(edit self, id: LearnerId, group: GroupId, now: Instant) {
  @learners[id].move_to(group, now)

  // A member has a place already, so their bookings as this group's guest are given back.
  for _, edit session in @sessions {
    if session.is_of(group) and session.is_upcoming(now) {
      session.guests.retain(guest => guest != id)
    }
  }
}

// This checks nothing as it runs. A caller has to prove that it has, as `book_make_up` does.
pub fn Book.add_guest(edit self, id: SessionId, guest: Agenda, unit: UnitId, now: Instant) {
  proved require guest.may_book(self, id, unit, now)

  @sessions[id].guests.push(guest.learner.id)
}

pub fn Book.cancel_booking(edit self, id: SessionId, learner: LearnerId) {
  claim every at, session in old @sessions {
    @sessions[at].guests
      == if at == id { session.guests.filter(guest => guest != learner) } else { session.guests }
  }

  if not @sessions.has(id) { fail Refusal.gone }
  @sessions[id].guests.retain(guest => guest != learner)
}
