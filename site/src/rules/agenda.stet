// What one learner has completed and where they're expected next, and so what else they can join.
import ./book { Book, same_credits }
import ./calendar { Instant, Slot }
import ./course { Unit, UnitId }
import ./people { Learner, LearnerId }
import ./sessions { Session, SessionId }

// A session that takes up the learner's time, with the units that they can count on getting there.
pub data Visit { session: SessionId, slot: Slot, units: List<UnitId> }

pub data Agenda { learner: Learner, completed: List<UnitId>, visits: List<Visit> }

pub type Obstacle = not_planned | off_shift | away | clash | full | needs(UnitId)

pub fn visit_to(session: Session, units: [UnitId]) -> Visit {
  Visit { session: session.id, slot: session.lesson.slot, units }
}

// The places that the host's own members leave over.
pub fn guest_places(book: Book, session: Session) -> Int {
  match session.lesson.host {
    :extra(places) => places
    :group(id) => (book.groups.get(id)?.places else 0) - book.member_count(id)
  }
}

pub fn free_places(book: Book, session: Session) -> Int {
  claim match session.lesson.host {
    :extra(places) => result == places - session.guests.size
    :group(id) => if book.groups.get(id) is some(group) {
      result + session.guests.size + book.learners.count((_, other) => other.group == id)
        == group.places
    }
  }

  guest_places(book, session) - session.guests.size
}

// If a group grows after guests have been booked, those who were booked last lose their places.
fn has_place(book: Book, session: Session, learner: LearnerId) -> Bool {
  claim if not session.guests.has(learner) { result == (free_places(book, session) > 0) }
  claim if session.guests.has(learner) and free_places(book, session) >= 0 { result }
  claim if session.guests.find(learner) is some(at) {
    result == (at < session.guests.size + free_places(book, session))
  }

  (session.guests.find(learner) else session.guests.size) < guest_places(book, session)
}

// A session's own units are taught in the course's order, so one of them can prepare for the next.
pub fn Visit.leads_to(self, session: Session) -> Bool {
  @session == session.id or @slot.is_before(session.lesson.slot)
}

pub fn Agenda.will_know(self, unit: UnitId, session: Session) -> Bool {
  @completed.has(unit) or @visits.any(visit => visit.units.has(unit) and visit.leads_to(session))
}

// Says why the learner can't make up this unit at this session. Suggestions and bookings ask it.
pub fn Agenda.obstacle(self, book: Book, session: Session, unit: Unit) -> Obstacle? {
  spec hours = @learner.profile.availability
  spec is_free = every visit in @visits {
    visit.session == session.id or not visit.slot.overlaps(session.lesson.slot)
  }

  spec is_prepared = every needed in unit.prerequisites {
    @completed.has(needed) or any visit in @visits {
      visit.units.has(needed)
        and (visit.session == session.id or visit.slot.ends_at() <= session.starts_at())
    }
  }

  claim (result is none)
    == (session.lesson.planned.has(unit.id)
      and hours.fits_shifts(session.lesson.slot)
      and not hours.is_away(session.lesson.slot)
      and has_place(book, session, @learner.id)
      and is_free
      and is_prepared)
  claim (result is (none | some(:needs(_))))
    == (session.lesson.planned.has(unit.id) and @can_join(book, session))
  claim if result is none and not session.guests.has(@learner.id) { free_places(book, session) > 0 }

  slot = session.lesson.slot
  if not session.lesson.planned.has(unit.id) { return :not_planned }
  if not @learner.profile.availability.fits_shifts(slot) { return :off_shift }
  if @learner.profile.availability.is_away(slot) { return :away }
  if @visits.any(visit => visit.session != session.id and visit.slot.overlaps(slot)) {
    return :clash
  }

  if not has_place(book, session, @learner.id) { return :full }
  :needs(try unit.prerequisites.first_where(needed => not @will_know(needed, session)))
}

// The first visit that gives the learner this unit.
pub fn Agenda.visit_for(self, unit: UnitId) -> Visit? {
  claim if result is some(first) { @visits.has(first) and first.units.has(unit) }
  claim every visit in @visits {
    if visit.units.has(unit) {
      result is some(first) and first.slot.starts_at() <= visit.slot.starts_at()
    }
  }

  copy @visits.filter(visit => visit.units.has(unit)).min_by(visit => visit.slot.starts_at())
}

// Whether the learner can be at this session as a guest, whatever it teaches.
pub spec fn Agenda.can_join(self, book: Book, session: Session) -> Bool {
  @learner.profile.availability.allows(session.lesson.slot)
    and has_place(book, session, @learner.id)
    and every visit in @visits {
      visit.session == session.id or not visit.slot.overlaps(session.lesson.slot)
    }
}

// The units that the learner can count on getting at this session, as a guest.
pub fn Agenda.units_at(self, book: Book, session: Session) -> List<UnitId> {
  claim every unit in result {
    session.lesson.planned.has(unit) and @can_join(book, session)
  }

  claim every unit in book.course.units {
    if result.has(unit.id) {
      every needed in unit.prerequisites { result.has(needed) or @will_know(needed, session) }
    }
  }

  claim every unit in book.course.units {
    if @obstacle(book, session, unit) is none { result.has(unit.id) }
  }

  var units = List<UnitId>()
  for unit in book.course.select(session.lesson.planned) {
    if @obstacle(book, session, unit) is not (none | some(:needs(_))) { continue }
    if unit.prerequisites.all(needed => units.has(needed) or @will_know(needed, session)) {
      units.push(unit.id)
    }
  }

  units
}

// A booking may have stopped working since it was made. It takes up its time until it's canceled,
// but nothing later can rest on it. A lesson of their own that they can't come to does neither.
pub spec fn takes_time_of(session: Session, learner: Learner) -> Bool {
  session.attendance is none
    and if session.has_member(learner) {
      learner.profile.availability.allows(session.lesson.slot)
    } else {
      session.guests.has(learner.id)
    }
}

pub fn Agenda.is_own_lesson(self, book: Book, visit: Visit) -> Bool {
  book.sessions.get(visit.session) is some(session) and session.has_member(@learner)
}

// A booking gives a unit only if the learner can be there, and will be ready for that unit.
spec fn Agenda.booking_works(self, book: Book, session: Session, units: [UnitId]) -> Bool {
  (every unit in units {
    session.lesson.planned.has(unit)
      and @learner.profile.availability.allows(session.lesson.slot)
      and has_place(book, session, @learner.id)
      and every other in @visits {
        other.session == session.id
          or not other.slot.overlaps(session.lesson.slot)
          or (other.units.is_empty() and not @is_own_lesson(book, other))
      }
  })
    and every unit in book.course.units {
      if units.has(unit.id) {
        every needed in unit.prerequisites { @will_know(needed, session) }
      }
    }
}

spec fn is_lesson_of(book: Book, learner: Learner, visit: Visit) -> Bool {
  book.sessions.get(visit.session) is some(session)
    and session.has_member(learner)
    and takes_time_of(session, learner)
    and visit.slot == session.lesson.slot
    and visit.units == session.lesson.planned
}

pub spec fn Agenda.is_true_visit(self, book: Book, visit: Visit) -> Bool {
  book.sessions.get(visit.session) is some(session)
    and takes_time_of(session, @learner)
    and visit.slot == session.lesson.slot
    and if session.has_member(@learner) {
      visit.units == session.lesson.planned
    } else {
      @booking_works(book, session, visit.units)
    }
}

// The agenda says what the book says of its learner, and leaves nothing out.
pub spec fn Agenda.is_true_to(self, book: Book) -> Bool {
  (every unit in @completed { book.has_completed(@learner.id, unit) })
    and (every unit in book.course.units {
      if book.has_completed(@learner.id, unit.id) { @completed.has(unit.id) }
    })
    and (every visit in @visits { @is_true_visit(book, visit) })
    and every id, session in book.sessions {
      if takes_time_of(session, @learner) {
        any visit in @visits { visit.session == id }
      }
    }
}

pub fn agenda_of(book: Book, learner: Learner) -> Agenda {
  claim result.learner == learner and result.is_true_to(book)

  completed =
    book.course.units.map(unit => unit.id).filter(id => book.has_completed(learner.id, id))
  var agenda = Agenda { learner, completed, visits: [] }
  expected = book.sessions_where(session => session.attendance is none and session.expects(learner))
  for at, session in expected {
    invariant every visit in agenda.visits { is_lesson_of(book, learner, visit) }

    // No lesson that they can come to has been passed over.
    invariant every done in expected[..at] {
      if done.has_member(learner) and takes_time_of(done, learner) {
        any visit in agenda.visits { visit.session == done.id }
      }
    }

    if not session.has_member(learner) { continue }
    can_come = learner.profile.availability.allows(session.lesson.slot)
    if can_come {
      agenda.visits.push(visit_to(session, session.lesson.planned))
    }
  }

  for at, session in expected {
    invariant every visit in agenda.visits { agenda.is_true_visit(book, visit) }
    invariant every own in expected {
      if own.has_member(learner) and takes_time_of(own, learner) {
        any visit in agenda.visits { visit.session == own.id }
      }
    }

    invariant every done in expected[..at] {
      if not done.has_member(learner) {
        any visit in agenda.visits { visit.session == done.id }
      }
    }

    if not session.has_member(learner) {
      agenda.visits.push(visit_to(session, agenda.units_at(book, session)))
    }
  }

  agenda
}

// An agenda can be supposed in two ways. This one is for adding to it, as the planner and the
// choices do. It's quick, because it leaves the visits that are there as they stand. So a booking
// that lacks a prerequisite still gives nothing, even if one of the new visits has that.
pub fn Agenda.supposing_also(take self, more: [Visit]) -> Agenda {
  @visits.extend(more)
  self
}

// This one is for taking a booking away, and has the learner be a guest at just these sessions. The
// later ones may have rested on the booking that has gone, so it works out again what each gives.
pub fn Agenda.supposing_only(self, book: Book, booked: [Session]) -> Agenda {
  var supposed = Agenda { ..self, visits: @visits.filter(visit => @is_own_lesson(book, visit)) }
  for session in booked.sorted_by(it => it.starts_at()) {
    supposed.visits.push(visit_to(session, supposed.units_at(book, session)))
  }

  supposed
}

pub fn Agenda.gets(self, unit: UnitId, session: SessionId) -> Bool {
  @visits.any(visit => visit.session == session and visit.units.has(unit))
}

// What has to be true of the book for this agenda's learner to be booked in to make up a unit.
pub spec fn Agenda.may_book(self, book: Book, id: SessionId, unit: UnitId, now: Instant) -> Bool {
  book.learners.get(@learner.id) == @learner
    and @is_true_to(book)
    and book.sessions.get(id) is some(session)
    and book.course.unit(unit) is some(wanted)
    and session.attendance is none
    and now < session.lesson.slot.starts_at()
    and session.lesson.planned.has(unit)
    and not session.has_member(@learner)
    and not session.guests.has(@learner.id)
    and free_places(book, session) > 0
    and @learner.profile.availability.allows(session.lesson.slot)
    and (every _, other in book.sessions {
      not (takes_time_of(other, @learner) and other.lesson.slot.overlaps(session.lesson.slot))
    })
    and every needed in wanted.prerequisites { @will_know(needed, session) }
}

// Books a learner into a session to make up a unit. Returns false if that can't be done.
pub fn book_make_up(
  edit book: Book,
  learner: LearnerId,
  session: SessionId,
  unit: UnitId,
  now: Instant,
) -> Bool {
  claim result
    == ((old book).learners.get(learner) is some(guest)
      and agenda_of(old book, guest).may_book(old book, session, unit, now))
  claim same_credits(book, old book)
  claim if not result { identical(book, old book) }
  claim every id, was in (old book).sessions {
    book.sessions.get(id) is some(it)
      and (it == was or (id == session and it == Session { ..was, guests: it.guests }))
  }

  claim if result {
    book.sessions[session].guests == old book.sessions[session].guests + [learner]
      and free_places(book, book.sessions[session]) >= 0
      and book.learners[learner].profile.availability.allows(book.sessions[session].lesson.slot)
  }

  guest = book.learners.get(learner) else return false
  host = book.sessions.get(session) else return false
  wanted = book.course.unit(unit) else return false
  if not host.is_upcoming(now) or host.expects(guest) { return false }
  agenda = agenda_of(book, guest)
  if agenda.obstacle(book, host, wanted) is not none { return false }
  book.add_guest(session, agenda, unit, now)
  true
}
