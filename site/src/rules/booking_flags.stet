// Finds the coming bookings that no longer help their learner.
import ./agenda { Obstacle }
import ./book { Book }
import ./calendar { Instant }
import ./outlook { Outlook }
import ./sessions { SessionId }

// If nothing is in the booking's way, it just doesn't fill a gap any more.
pub data BookingFlag { key session: SessionId, obstacle: Obstacle? }

// Whether the booking fills a gap, or a make-up that's booked or suggested would lose a
// prerequisite without it, even by way of other bookings.
pub fn is_needed(book: Book, outlook: Outlook, booking: SessionId) -> Bool {
  if not outlook.filled_at(booking).is_empty() { return true }
  agenda = outlook.agenda
  others = agenda.visits
    .filter(visit => visit.session != booking and not agenda.is_own_lesson(book, visit))
    .map(visit => copy book.sessions[visit.session])

  // What's arranged has to work with the other bookings alone. A suggestion may never be booked, so
  // it can't stand in for this one.
  as_booked = agenda.supposing_only(book, others)
  costs_an_arranged_gap = outlook.gaps.any(
    gap => agenda.visit_for(gap.unit.id) is some(visit)
      and not as_booked.gets(gap.unit.id, visit.session)
  )

  if costs_an_arranged_gap { return true }

  // Suggestions can rest on one another, so they need an agenda of their own, with all of them in
  // it.
  as_suggested =
    agenda.supposing_only(book, others + outlook.suggested.map(step => copy step.session))
  outlook.suggested.any(step => not as_suggested.gets(step.gap.unit.id, step.session.id))
}

pub fn booking_flags(book: Book, outlook: Outlook, now: Instant) -> List<BookingFlag> {
  booked =
    book.sessions_where(it => it.guests.has(outlook.agenda.learner.id) and it.is_upcoming(now))
  booked.filter(session => not is_needed(book, outlook, session.id)).map(session => {
    wanted = outlook.gaps.filter(gap => session.lesson.planned.has(gap.unit.id))
    obstacles = wanted.filter_map(gap => outlook.agenda.obstacle(book, session, gap.unit))
    BookingFlag { session: session.id, obstacle: obstacles.first() }
  })
}
