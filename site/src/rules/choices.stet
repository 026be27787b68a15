// Finds the gaps that a session could fill in time, though the suggestions leave them out.
import ./agenda { Agenda, free_places, visit_to }
import ./book { Book }
import ./course { UnitId }
import ./gaps { Gap }
import ./outlook { Outlook }
import ./people { LearnerId }
import ./planner { comes_first, fills, supposing_booked }
import ./sessions { Session, SessionId }

// Why the session isn't suggested for the gap.
pub type Reason =
  | needs(UnitId)
  | suggested_to(List<LearnerId>)
  | clash
  | passed_over  // Nothing is in the way, but the planner doesn't try every plan.

pub data Choice { unit: UnitId, session: SessionId, reason: Reason }

// Only the real agenda can be in a session's way, but a prerequisite may come from the supposed
// one. A session that's booked already counts too, as it may be waiting for just such a
// prerequisite.
fn could_fill(session: Session, gap: Gap, book: Book, agenda: Agenda, supposed: Agenda) -> Bool {
  claim if every needed in gap.unit.prerequisites { supposed.will_know(needed, session) } {
    result
      == (session.lesson.planned.has(gap.unit.id)
        and agenda.can_join(book, session)
        and gap.is_in_time(session.id, session.lesson.slot))
  }

  gap.is_in_time(session.id, session.lesson.slot)
    and match agenda.obstacle(book, session, gap.unit) {
      none => true
      some(:needs(_)) => gap.unit.prerequisites.all(needed => supposed.will_know(needed, session))
      some(_) => false
    }
}

fn reason_for(
  session: Session,
  gap: Gap,
  book: Book,
  outlook: Outlook,
  everyone: [Outlook],
  earlier: [Choice],
) -> Reason {
  // A prerequisite that's arranged too late for its own deadline may still come before this
  // session.
  lacking = gap.unit.prerequisites.filter(needed => not outlook.agenda.will_know(needed, session))
  if earlier.first_where(it => lacking.has(it.unit)) is some(first) { return :needs(first.unit) }

  learner = outlook.agenda.learner.id
  has_place = session.guests.has(learner) or outlook.suggests(session.id)
  if not has_place {
    others =
      everyone.filter_map(it => if it.suggests(session.id) { it.agenda.learner.id } else { none })
    if others.size >= free_places(book, session) { return :suggested_to(others) }
  }

  elsewhere = outlook.suggested.filter(step => step.session.id != session.id)
  if elsewhere.any(step => step.session.lesson.slot.overlaps(session.lesson.slot)) { return :clash }
  if outlook.agenda.obstacle(book, session, gap.unit) is some(:needs(unit)) { return :needs(unit) }
  :passed_over
}

// Whether an earlier choice, or one at the same session, would give the learner this unit.
spec fn is_chosen_first(unit: UnitId, session: Session, book: Book, choices: [Choice]) -> Bool {
  any choice in choices {
    choice.unit == unit
      and book.sessions.get(choice.session) is some(shown)
      and (shown.id == session.id or shown.lesson.slot.is_before(session.lesson.slot))
  }
}

// The usual rules for a make-up, leaving aside the places and times that are merely suggested.
pub spec fn would_fill(
  session: Session,
  gap: Gap,
  book: Book,
  outlook: Outlook,
  choices: [Choice],
) -> Bool {
  session.lesson.planned.has(gap.unit.id)
    and outlook.agenda.can_join(book, session)
    and (if gap.deadline is some(due) {
      session.id == due.session or session.lesson.slot.is_before(due.slot)
    })
    and every needed in gap.unit.prerequisites {
      comes_first(needed, session, outlook.agenda, outlook.suggested)
        or is_chosen_first(needed, session, book, choices)
    }
}

// Any session that the planner could suggest counts, so a claim about `would_fill` covers `fills`.
pub proof fn would_fill_covers_fills(session: Session, gap: Gap, book: Book, outlook: Outlook) {
  claim if fills(session, gap, book, outlook.agenda) { would_fill(session, gap, book, outlook, []) }
}

// A choice is for a gap with nothing arranged or suggested in time, and its session would fill it.
pub spec fn is_real(choice: Choice, book: Book, outlook: Outlook, choices: [Choice]) -> Bool {
  book.sessions.get(choice.session) is some(session) and any gap in outlook.gaps {
    gap.unit.id == choice.unit
      and outlook.is_unmet(gap)
      and would_fill(session, gap, book, outlook, choices)
  }
}

// `upcoming` runs from the earliest session to the latest.
pub fn choices_of(
  book: Book,
  outlook: Outlook,
  everyone: [Outlook],
  upcoming: [Session],
) -> List<Choice> {
  proved require every session in upcoming { book.sessions.get(session.id) == session }
  claim every choice in result { is_real(choice, book, outlook, result) }
  claim every choice in result {
    any session in upcoming { session.id == choice.session }
  }

  claim every gap in outlook.gaps {
    if outlook.is_unmet(gap)
        and any session in upcoming { would_fill(session, gap, book, outlook, []) } {
      any choice in result { choice.unit == gap.unit.id }
    }
  }

  // A prerequisite may come from a suggestion, or from a choice that has been found already.
  var supposed = supposing_booked(outlook.agenda, outlook.suggested), choices = List<Choice>()

  // Gaps are in the course's order, so each one's prerequisites have been looked at already.
  for at, gap in outlook.gaps {
    invariant every done in outlook.gaps[..at] {
      if outlook.is_unmet(done)
          and any session in upcoming { would_fill(session, done, book, outlook, []) } {
        any choice in choices { choice.unit == done.unit.id }
      }
    }

    invariant supposed.completed == outlook.agenda.completed
    invariant every visit in outlook.agenda.visits { supposed.visits.has(visit) }
    invariant every step in outlook.suggested { supposed.visits.has(step.visit()) }
    invariant every visit in supposed.visits {
      outlook.agenda.visits.has(visit)
        or (any step in outlook.suggested { visit == step.visit() })
        or any choice in choices {
          book.sessions.get(choice.session) is some(shown)
            and visit.session == shown.id
            and visit.slot == shown.lesson.slot
            and every unit in visit.units { unit == choice.unit }
        }
    }

    invariant every choice in choices { is_real(choice, book, outlook, choices) }

    if not outlook.is_unmet(gap) { continue }
    prove every session in upcoming {
      if would_fill(session, gap, book, outlook, []) {
        every needed in gap.unit.prerequisites { supposed.will_know(needed, session) }
      }
    }

    session =
      upcoming.first_where(it => could_fill(it, gap, book, outlook.agenda, supposed)) else continue
    prove every needed in gap.unit.prerequisites { supposed.will_know(needed, session) }
    prove would_fill(session, gap, book, outlook, choices)

    reason = reason_for(session, gap, book, outlook, everyone, choices)
    choices.push(Choice { unit: gap.unit.id, session: session.id, reason })
    supposed = supposed.supposing_also([visit_to(session, [gap.unit.id])])
  }

  choices
}
