// Finds the gaps that a session could fill in time, though the suggestions leave them out.
import ./agenda { Agenda, free_places, visit_to }
import ./book { Book }
import ./course { UnitId }
import ./gaps { Gap }
import ./outlook { Outlook }
import ./people { LearnerId }
import ./planner { fills }
import ./sessions { Session, SessionId }

// Why the session isn't suggested for the gap.
pub type Reason =
  | needs(UnitId)
  | suggested_to(List<LearnerId>)
  | clash
  | passed_over  // Nothing is in the way, but the planner doesn't try every plan.

pub data Choice { unit: UnitId, session: SessionId, reason: Reason }

// Only the real agenda can be in a session's way, but a prerequisite may come from the hoped-for
// one. A session that's booked already counts too, as it may be waiting for just such a
// prerequisite.
fn could_fill(session: Session, gap: Gap, book: Book, agenda: Agenda, hoped: Agenda) -> Bool {
  gap.is_in_time(visit_to(session, [])) and match agenda.obstacle(book, session, gap.unit) {
    none => true
    some(:needs(_)) => gap.unit.prerequisites.all(needed => hoped.will_know(needed, session))
    some(_) => false
  }
}

fn reason_for(
  session: Session,
  gap: Gap,
  book: Book,
  outlook: Outlook,
  everyone: [Outlook],
  earlier: [Choice],
) -> Reason {
  if earlier.first_where(it => gap.unit.prerequisites.has(it.unit)) is some(first) {
    return :needs(first.unit)
  }

  learner = outlook.agenda.learner.id
  has_place = session.guests.has(learner) or outlook.suggests(session.id)
  if not has_place {
    others =
      everyone.filter_map(it => if it.suggests(session.id) { it.agenda.learner.id } else { none })
    if others.size >= free_places(book, session) { return :suggested_to(others) }
  }

  elsewhere = outlook.suggested.filter(step => step.session.id != session.id)
  if elsewhere.any(step => step.session.lesson.slot.overlaps(session.lesson.slot)) { return :clash }
  if outlook.agenda.obstacle(book, session, gap.unit) is some(:needs(unit)) { return :needs(unit) }
  :passed_over
}

// `upcoming` runs from the earliest session to the latest.
pub fn choices_of(
  book: Book,
  outlook: Outlook,
  everyone: [Outlook],
  upcoming: [Session],
) -> List<Choice> {
  claim every gap in outlook.gaps {
    if outlook.is_stranded(gap)
        and any session in upcoming { fills(session, gap, book, outlook.agenda) } {
      any choice in result { choice.unit == gap.unit.id }
    }
  }

  var hoped = copy outlook.agenda, choices = List<Choice>()
  for step in outlook.suggested { hoped.visits.push(step.visit()) }

  // Gaps are in the course's order, so each one's prerequisites have been looked at already.
  for gap in outlook.gaps {
    if not outlook.is_stranded(gap) { continue }
    session =
      upcoming.first_where(it => could_fill(it, gap, book, outlook.agenda, hoped)) else continue
    reason = reason_for(session, gap, book, outlook, everyone, choices)
    choices.push(Choice { unit: gap.unit.id, session: session.id, reason })
    hoped.visits.push(visit_to(session, [gap.unit.id]))
  }

  choices
}
