// Chooses the sessions at which one learner could fill their gaps in time.
import ./agenda { Agenda, Visit, free_places, visit_to }
import ./book { Book }
import ./course { UnitId }
import ./gaps { Gap }
import ./sessions { Session }

// `units` are all that the learner can count on getting there, which may be more than the gap's.
pub data MakeUp { gap: Gap, session: Session, units: List<UnitId> }

pub fn MakeUp.visit(self) -> Visit { visit_to(@session, @units) }

// The agenda as it would be with each step of the plan booked.
pub fn supposing_booked(agenda: Agenda, plan: [MakeUp]) -> Agenda {
  agenda.supposing_also(plan.map(step => step.visit()))
}

// Whether the learner will have had a unit by this session, if they follow their agenda and plan.
pub spec fn comes_first(unit: UnitId, session: Session, agenda: Agenda, plan: [MakeUp]) -> Bool {
  agenda.completed.has(unit)
    or (any visit in agenda.visits { visit.units.has(unit) and visit.leads_to(session) })
    or any step in plan {
      step.units.has(unit)
        and (step.session.id == session.id
          or step.session.lesson.slot.is_before(session.lesson.slot))
    }
}

// What the page promises of its suggestions.
pub spec fn is_sound(plan: [MakeUp], book: Book, agenda: Agenda) -> Bool {
  every step in plan {
    step.session.lesson.planned.has(step.gap.unit.id)
      and agenda.learner.profile.availability.allows(step.session.lesson.slot)
      and free_places(book, step.session) > 0
      and (every needed in step.gap.unit.prerequisites {
        comes_first(needed, step.session, agenda, plan)
      })
      and (if book.course.units.has(step.gap.unit) { step.units.has(step.gap.unit.id) })
      and (every unit in step.units { step.session.lesson.planned.has(unit) })
      and (every unit in book.course.units {
        if step.units.has(unit.id) {
          every needed in unit.prerequisites { comes_first(needed, step.session, agenda, plan) }
        }
      })
      and (if step.gap.deadline is some(due) {
        step.session.id == due.session or step.session.lesson.slot.is_before(due.slot)
      })
  }
}

// Nobody is sent to two places at once.
pub spec fn has_no_clash(plan: [MakeUp], agenda: Agenda) -> Bool {
  every step in plan {
    (every visit in agenda.visits {
      visit.session == step.session.id or not visit.slot.overlaps(step.session.lesson.slot)
    })
      and every other in plan {
        other.session.id == step.session.id
          or not other.session.lesson.slot.overlaps(step.session.lesson.slot)
      }
  }
}

pub fn fills(session: Session, gap: Gap, book: Book, agenda: Agenda) -> Bool {
  agenda.obstacle(book, session, gap.unit) is none
    and not session.expects(agenda.learner)
    and gap.is_in_time(session.id, session.lesson.slot)
}

// A booking that lacked a prerequisite fills its gap again, once the agenda has that prerequisite.
fn booking_for(gap: Gap, book: Book, agenda: Agenda) -> Visit? {
  copy agenda.visits.first_where(
    visit => book.sessions.get(visit.session) is some(session)
      and session.guests.has(agenda.learner.id)
      and gap.is_in_time(visit.session, visit.slot)
      and agenda.obstacle(book, session, gap.unit) is none
  )
}

// The first gap that any session can fill, with the first session that can.
fn next_step(book: Book, agenda: Agenda, gaps: [Gap], offered: [Session]) -> MakeUp? {
  claim if result is some(step) {
    offered.has(step.session) and gaps.has(step.gap) and fills(step.session, step.gap, book, agenda)
  }

  for gap in gaps {
    if booking_for(gap, book, agenda) is not none { continue }
    if offered.first_where(it => fills(it, gap, book, agenda)) is some(session) {
      return MakeUp { gap, session, units: agenda.units_at(book, session) }
    }
  }

  none
}

// Each step counts as booked for the next, so it can prepare for a gap that was passed over.
fn first_fit(book: Book, agenda: Agenda, gaps: [Gap], offered: [Session]) -> List<MakeUp> {
  claim is_sound(result, book, agenda) and has_no_clash(result, agenda)
  claim every step in result { offered.has(step.session) and gaps.has(step.gap) }

  var plan = List<MakeUp>(), open = gaps.list()
  loop {
    invariant is_sound(plan, book, agenda)
    invariant has_no_clash(plan, agenda)
    invariant every gap in open { gaps.has(gap) }

    step = next_step(book, supposing_booked(agenda, plan), open, offered) else return plan
    open.retain(gap => gap != step.gap)
    plan.push(step)
  }
}

// How many gaps would be left, after the plan and the bookings that it gets working again.
fn gaps_left(plan: [MakeUp], book: Book, agenda: Agenda, gaps: [Gap]) -> Int {
  var supposed = supposing_booked(agenda, plan), left = 0
  for gap in gaps {
    if plan.any(step => step.gap == gap) { continue }
    if booking_for(gap, book, supposed) is some(visit) {
      supposed = supposed.supposing_also([Visit { ..visit, units: [gap.unit.id] }])
    } else {
      left += 1
    }
  }

  left
}

// `gaps` are in the course's order, and `offered` runs from the earliest session to the latest.
pub fn plan_make_ups(book: Book, agenda: Agenda, gaps: [Gap], offered: [Session]) -> List<MakeUp> {
  claim is_sound(result, book, agenda) and has_no_clash(result, agenda)
  claim every step in result { offered.has(step.session) and gaps.has(step.gap) }

  // A prerequisite is due no later than what needs it, so this keeps prerequisites first.
  urgent_first = gaps.sorted_by(gap => gap.due_at())
  var best = first_fit(book, agenda, urgent_first, offered)
  var fewest_left = gaps_left(best, book, agenda, gaps)

  // One gap's first chance may clash with another's only one, so try doing without each choice.
  for chosen in best.map(step => step.session.id) {
    if fewest_left == 0 { break }
    other = first_fit(book, agenda, urgent_first, offered.filter(it => it.id != chosen))
    left = gaps_left(other, book, agenda, gaps)
    if left < fewest_left {
      best = other
      fewest_left = left
    }
  }

  best
}
