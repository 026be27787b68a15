// Proposes extra sessions for the gaps that have nothing arranged or suggested in time.
import ./agenda { Agenda, book_make_up }
import ./assigning { are_staffed, assign, keeps_count, stays_staffed }
import ./book { Book, Refusal, same_credits }
import ./calendar { Instant, Slot, weekday }
import ./course { Unit, UnitId }
import ./extra_hours { is_usual, slots_searched }
import ./gaps { Gap }
import ./outlook { Outlook }
import ./people { LearnerId, Places }
import ./ranking { Ranking }
import ./sessions { Lesson, Session, SessionId }
import ./staffing { is_possible, staff_of, workload_of }
import ./teachers { TeacherId }

const spare_places = 2

// Someone who needs a unit, with the times that other suggestions have already asked of them.
pub data Candidate { agenda: Agenda, gap: Gap, reserved: List<Slot> }

pub data Proposal { unit: Unit, slot: Slot, guests: List<Candidate>, teacher: TeacherId? }

fn trial_session(book: Book, unit: Unit, slot: Slot) -> Session {
  Session {
    id: book.unused_session_id(),
    lesson: Lesson { host: :extra(1), slot, planned: [unit.id] },
  }
}

pub fn position_of(book: Book, unit: Unit) -> Int {
  book.course.position(unit.id) else panic("a gap's unit is in the course")
}

pub fn Candidate.is_in_time(self, slot: Slot) -> Bool { @gap.is_in_time(none, slot) }

fn Candidate.learns_during_shifts(self) -> Bool {
  @agenda.learner.profile.availability.timing == :during_shifts
}

// They're free at that time, and will be ready for the unit by what's already arranged.
spec fn suits(agenda: Agenda, unit: Unit, slot: Slot) -> Bool {
  agenda.learner.profile.availability.allows(slot)
    and (every visit in agenda.visits { not visit.slot.overlaps(slot) })
    and every needed in unit.prerequisites {
      agenda.completed.has(needed)
        or any visit in agenda.visits { visit.units.has(needed) and visit.slot.is_before(slot) }
    }
}

// Someone who has the unit arranged already would gain nothing from another late session.
fn Candidate.would_gain(self, slot: Slot) -> Bool {
  @is_in_time(slot) or @agenda.visit_for(@gap.unit.id) is none
}

pub fn Candidate.can_use(self, book: Book, unit: Unit, slot: Slot) -> Bool {
  claim if result {
    every other in @reserved { not other.overlaps(slot) }
  }

  claim if result and @agenda.is_true_to(book) { suits(@agenda, unit, slot) }
  claim if result { @would_gain(slot) }
  claim if result { is_usual(slot) or @learns_during_shifts() }

  (is_usual(slot) or @learns_during_shifts())
    and not @reserved.any(other => other.overlaps(slot))
    and @agenda.obstacle(book, trial_session(book, unit, slot), unit) is none
    and @would_gain(slot)
}

// Their gap is unmet, and the times of their suggestions are kept free.
spec fn Candidate.is_among(self, outlooks: [Outlook]) -> Bool {
  any outlook in outlooks {
    outlook.agenda == @agenda
      and outlook.gaps.has(@gap)
      and outlook.is_unmet(@gap)
      and every step in outlook.suggested { @reserved.has(step.session.lesson.slot) }
  }
}

// No hour could suit someone who has nothing arranged for a prerequisite, so none need be tried.
fn will_be_ready(agenda: Agenda, unit: Unit) -> Bool {
  unit.prerequisites.all(
    needed => agenda.completed.has(needed) or agenda.visits.any(it => it.units.has(needed))
  )
}

fn candidates_of(outlooks: [Outlook]) -> List<Candidate> {
  claim every candidate in result { candidate.is_among(outlooks) }

  outlooks.flat_map(outlook => {
    reserved = outlook.suggested.map(step => step.session.lesson.slot)
    gaps =
      outlook.gaps.filter(gap => outlook.is_unmet(gap) and will_be_ready(outlook.agenda, gap.unit))
    gaps.map(gap => Candidate { agenda: outlook.agenda, gap, reserved })
  })
}

pub fn Proposal.includes(self, agenda: Agenda) -> Bool {
  @guests.any(guest => guest.agenda.learner.id == agenda.learner.id)
}

// What the page promises of an extra session.
spec fn Proposal.is_sound(self, book: Book, outlooks: [Outlook], now: Instant) -> Bool {
  book.course.units.has(@unit)
    and now < @slot.starts_at()
    and not @guests.is_empty()
    and every guest in @guests {
      guest.gap.unit.id == @unit.id
        and guest.is_among(outlooks)
        and guest.would_gain(@slot)
        and (is_usual(@slot) or guest.learns_during_shifts())
        and (every other in guest.reserved { not other.overlaps(@slot) })
        and if guest.agenda.is_true_to(book) { suits(guest.agenda, @unit, @slot) }
    }
}

// Nobody is asked to two of them at once.
spec fn go_together(proposals: [Proposal]) -> Bool {
  every i, first in proposals {
    every j, second in proposals {
      i == j or not first.slot.overlaps(second.slot) or every guest in first.guests {
        every other in second.guests { guest.agenda.learner.id != other.agenda.learner.id }
      }
    }
  }
}

// The proposals so far are sound, and whoever is still waiting has their times reserved.
spec fn is_going_well(
  proposals: [Proposal],
  waiting: [Candidate],
  book: Book,
  outlooks: [Outlook],
  now: Instant,
) -> Bool {
  go_together(proposals)
    and (every it in waiting { it.is_among(outlooks) })
    and every made in proposals {
      made.is_sound(book, outlooks, now) and every it in waiting {
        if made.includes(it.agenda) { it.reserved.has(made.slot) }
      }
    }
}

// Those that help the most people come first. None rests on another suggestion or clashes with one,
// so any of them can be accepted, in any order.
pub fn propose_extras(book: Book, outlooks: [Outlook], now: Instant) -> List<Proposal> {
  claim every proposal in result { proposal.is_sound(book, outlooks, now) }
  claim go_together(result)
  claim are_staffed(result, book)

  // Nobody is offered a unit that they already have arranged, unless this would be in time.
  claim every proposal in result {
    every guest in proposal.guests {
      if guest.gap.deadline is some(due)
          and any visit in guest.agenda.visits { visit.units.has(proposal.unit.id) } {
        proposal.slot.ends_at() <= due.slot.starts_at()
      }
    }
  }

  // Nobody is asked to come in their own time at night or on a weekend. The hours are written out
  // here, so that a slip in `is_usual` can't change the claim too.
  claim every proposal in result {
    every guest in proposal.guests {
      guest.agenda.learner.profile.availability.timing == :during_shifts
        or (weekday(proposal.slot.day) <= 5 and 7 * 60 <= proposal.slot.start <= 19 * 60)
    }
  }

  var staff = staff_of(book)
  slots = slots_searched(now).filter(slot => is_possible(slot, staff))
  var waiting = candidates_of(outlooks), proposals = List<Proposal>()
  var ranking = Ranking(book, slots, waiting, now)
  while ranking.next() is some(offer) {
    invariant is_going_well(proposals, waiting, book, outlooks, now)

    // Each teacher is asked with all the earlier proposals counted, so those can't add up to too
    // much.
    invariant are_staffed(proposals, book) and keeps_count(staff, book, proposals)

    spec available = staff
    (unit, slot) = (book.course.units[offer.unit_position], slots[offer.slot_position])
    guests = waiting.filter(it => it.gap.unit.id == unit.id and it.can_use(book, unit, slot))
    if guests.is_empty() { panic("the ranking counts only those who can come") }
    proposal = Proposal { unit, slot, guests, teacher: assign(edit staff, edit ranking, slot) }
    proof stays_staffed(book, proposals, proposal, available, staff)
    prove proposal.is_sound(book, outlooks, now)
    prove go_together(proposals + [proposal])

    ranking.allow_for(book, proposal, waiting)
    waiting.retain(it => it.gap.unit.id != unit.id or not proposal.includes(it.agenda))
    spec before = waiting
    for at, edit candidate in waiting {
      invariant every i in 0..at {
        waiting[i].agenda == before[i].agenda
          and waiting[i].gap == before[i].gap
          and (every kept in before[i].reserved { waiting[i].reserved.has(kept) })
          and if proposal.includes(before[i].agenda) { waiting[i].reserved.has(proposal.slot) }
      }

      if proposal.includes(candidate.agenda) { candidate.reserved.push(proposal.slot) }
    }

    proposals.push(proposal)
  }

  proposals.sorted_by(it => (-it.guests.size, position_of(book, it.unit)))
}

// The unmet gaps that were left with no proposal, though some hour would do but for the teachers.
pub fn lacking_a_teacher(
  book: Book,
  outlooks: [Outlook],
  proposals: [Proposal],
  now: Instant,
) -> Set<(LearnerId, UnitId)> {
  var lacking = Set<(LearnerId, UnitId)>()
  if book.teachers.is_empty() { return lacking }
  slots = slots_searched(now)
  for candidate in candidates_of(outlooks) {
    (agenda, unit) = (candidate.agenda, candidate.gap.unit)
    if proposals.any(it => it.unit.id == unit.id and it.includes(agenda)) { continue }
    would_do = slots.any(
      slot => candidate.can_use(book, unit, slot)
        and not proposals.any(it => it.slot.overlaps(slot) and it.includes(agenda))
    )

    if would_do { lacking.add((agenda.learner.id, unit.id)) }
  }

  lacking
}

// Puts the session in the timetable and books its guests. If that fails, discard the book.
pub fn Proposal.accept(self, edit book: Book, now: Instant) -> ignorable SessionId {
  claim same_credits(book, old book)
  claim if succeeds {
    not (old book).sessions.has(result)
      and book.sessions.get(result) is some(added)
      and added.lesson.slot == @slot
      and added.lesson.planned == [@unit.id]
      and added.lesson.teacher == @teacher
      and added.guests == @guests.map(guest => guest.agenda.learner.id)
  }

  // The book may have changed since this was proposed.
  if @teacher is some(id)
      and not (book.teachers.get(id) is some(it) and workload_of(book, it).can_give(@slot)) {
    fail Refusal.gone
  }

  places = Places.of(@guests.size + spare_places) else fail Refusal.group_full
  session = book.schedule(Lesson {
    host: :extra(places),
    slot: @slot,
    planned: [@unit.id],
    teacher: @teacher,
  })

  // The session is a new one, whatever is then booked in it.
  prove not (old book).sessions.has(session)
  for guest in @guests {
    if not book_make_up(edit book, guest.agenda.learner.id, session, @unit.id, now) {
      fail Refusal.gone
    }
  }

  session
}
