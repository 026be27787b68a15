// Proposes extra sessions for the gaps that have nothing arranged or suggested.
import ./agenda { Agenda, book_make_up, visit_to }
import ./book { Book, Refusal }
import ./calendar { Day, Instant, Slot, day_of, weekday }
import ./course { Unit }
import ./gaps { Gap }
import ./outlook { Outlook }
import ./people { Places }
import ./planner { comes_first }
import ./sessions { Lesson, Session, SessionId }

const days_searched = 14
const spare_places = 2

// Someone who needs a unit, with the times that other suggestions have already asked of them.
pub data Candidate { agenda: Agenda, gap: Gap, reserved: List<Slot> }

pub data Proposal { unit: Unit, slot: Slot, guests: List<Candidate> }

// No session in the book has this id.
fn trial_session(unit: Unit, slot: Slot) -> Session {
  Session { id: SessionId(0), lesson: Lesson { host: :extra(1), slot, planned: [unit.id] } }
}

pub fn Candidate.is_in_time(self, slot: Slot) -> Bool {
  @gap.is_in_time(visit_to(trial_session(@gap.unit, slot), []))
}

fn Candidate.can_attend(self, book: Book, unit: Unit, slot: Slot) -> Bool {
  not @reserved.any(other => other.overlaps(slot))
    and @agenda.obstacle(book, trial_session(unit, slot), unit) is none
}

// An hour from each half hour between 07:00 and 19:00, on the weekdays from tomorrow.
fn possible_slots(now: Instant) -> List<Slot> {
  var slots = List<Slot>()
  for ahead in 1..=days_searched {
    day = Day.of(day_of(now) + ahead) else break
    if weekday(day) > 5 { continue }
    for half_hour in 14..=38 {
      slots.push(Slot { day, start: half_hour * 30, end: half_hour * 30 + 60 })
    }
  }

  slots
}

// Everyone who can come scores a point, and a second if it's in time for them.
fn score(book: Book, unit: Unit, slot: Slot, candidates: [Candidate]) -> Int {
  candidates.sum(it => if not it.can_attend(book, unit, slot) {
    0
  } else if it.is_in_time(slot) {
    2
  } else {
    1
  })
}

// Among equals, it prefers office hours, then an hour with no other session, then the earliest.
fn propose(
  book: Book,
  unit: Unit,
  candidates: [Candidate],
  busy: [Slot],
  now: Instant,
) -> Proposal? {
  claim if result is some(proposal) {
    every guest in proposal.guests {
      guest.agenda.learner.profile.availability.allows(proposal.slot)
        and every needed in proposal.unit.prerequisites {
          comes_first(needed, trial_session(unit, proposal.slot), guest.agenda, [])
        }
    }
  }

  ranked = possible_slots(now).map(slot => {
    is_odd_hour = slot.start < 9 * 60 or slot.end > 17 * 60
    ((-score(book, unit, slot, candidates), is_odd_hour, busy.any(it => it.overlaps(slot))), slot)
  })

  (_, slot) = try ranked.min_by(it => it.0)
  guests = candidates.filter(it => it.can_attend(book, unit, slot))
  if guests.is_empty() { none } else { Proposal { unit, slot, guests } }
}

fn stranded(outlooks: [Outlook]) -> List<Candidate> {
  outlooks.flat_map(outlook => {
    reserved = outlook.suggested.map(step => step.session.lesson.slot)
    gaps = outlook.gaps.filter(gap => outlook.is_stranded(gap))
    gaps.map(gap => Candidate { agenda: outlook.agenda, gap, reserved })
  })
}

pub fn Proposal.includes(self, agenda: Agenda) -> Bool {
  @guests.any(guest => guest.agenda.learner.id == agenda.learner.id)
}

// Those that help the most people come first. None rests on another suggestion or clashes with one,
// so any of them can be accepted, in any order.
pub fn propose_extras(book: Book, outlooks: [Outlook], now: Instant) -> List<Proposal> {
  var waiting = stranded(outlooks), proposals = List<Proposal>()
  var busy = book.upcoming(now).map(session => session.lesson.slot)
  for unit in book.course.units {
    while waiting.any(it => it.gap.unit.id == unit.id) {
      candidates = waiting.filter(it => it.gap.unit.id == unit.id)
      proposal = propose(book, unit, candidates, busy, now) else break
      waiting.retain(it => it.gap.unit.id != unit.id or not proposal.includes(it.agenda))
      for edit candidate in waiting {
        if proposal.includes(candidate.agenda) { candidate.reserved.push(proposal.slot) }
      }

      busy.push(proposal.slot)
      proposals.push(proposal)
    }
  }

  proposals.sorted_by(proposal => -proposal.guests.size)
}

// Puts the session in the timetable and books its guests. If that fails, discard the book.
pub fn Proposal.accept(self, edit book: Book, now: Instant) -> ignorable SessionId {
  places = Places.of(@guests.size + spare_places) else fail Refusal.group_full
  session = book.schedule(Lesson { host: :extra(places), slot: @slot, planned: [@unit.id] })
  for guest in @guests {
    if not book_make_up(edit book, guest.agenda.learner.id, session, @unit.id, now) {
      fail Refusal.gone
    }
  }

  session
}
