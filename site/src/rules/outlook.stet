// Where every learner stands: their gaps, and what's booked or suggested for each.
import ./agenda { Agenda, Obstacle, agenda_of, book_make_up, free_places }
import ./book { Book }
import ./calendar { Instant }
import ./choices { Choice, Reason, choices_of, is_real, would_fill }
import ./gaps { Gap, gaps_of, has_taught, has_true_deadline, lists_the_gaps, starts_after }
import ./people { Learner }
import ./planner { MakeUp, fills, has_no_clash, is_sound, plan_make_ups }
import ./sessions { Session, SessionId }

// With this many gaps, someone is far enough behind that a transfer is worth a look.
pub const far_behind = 3

pub data Outlook {
  agenda: Agenda,
  gaps: List<Gap>,
  suggested: List<MakeUp> = [],
  choices: List<Choice> = [],
}

pub type Remedy =
  | own_lesson(SessionId)  // Their group is going to teach it again.
  | booked(SessionId)
  | suggested(SessionId)
  | late(SessionId)  // They're going to get it, but only after a lesson that builds on it.
  | choice(SessionId, Reason)  // It would do in time, but isn't suggested.
  | nothing

// A booking that no longer helps. If nothing is in its way, it just doesn't fill a gap any more.
pub data StaleBooking { key session: SessionId, obstacle: Obstacle? }

fn Outlook.new(book: Book, learner: Learner, now: Instant) -> Outlook {
  claim result.agenda.learner == learner
  claim if book.learners.get(learner.id) == learner { result.is_true_to(book, now) }

  agenda = agenda_of(book, learner)
  Outlook { gaps: gaps_of(book, agenda, now), agenda }
}

// Whether nothing is arranged for the gap, or only something that's too late.
fn Outlook.is_open(self, gap: Gap) -> Bool {
  not (@agenda.visit_for(gap.unit.id) is some(visit) and gap.is_in_time(visit.session, visit.slot))
}

fn Outlook.open_gaps(self) -> List<Gap> { @gaps.filter(gap => @is_open(gap)) }

// Those with the fewest sessions to choose from pick first, and then those who are most pressed.
fn Outlook.priority(self, book: Book, upcoming: [Session]) -> (Int, Int) {
  ranks =
    @open_gaps().map(gap => (upcoming.count(it => fills(it, gap, book, @agenda)), gap.due_at()))
  ranks.filter(rank => rank.0 > 0).min() else (0, 0)
}

// One learner's outlook, as if nobody else wanted the free places. It doesn't look for choices.
pub fn outlook_of(book: Book, learner: Learner, now: Instant) -> Outlook {
  outlook = Outlook(book, learner, now)
  suggested = plan_make_ups(book, outlook.agenda, outlook.open_gaps(), book.upcoming(now))
  Outlook { ..outlook, suggested }
}

// The learner, their agenda, their gaps and their deadlines are all as the book has them.
pub spec fn Outlook.is_true_to(self, book: Book, now: Instant) -> Bool {
  book.learners.get(@agenda.learner.id) == @agenda.learner
    and @agenda.is_true_to(book)
    and lists_the_gaps(@gaps, book, @agenda)
    and every gap in @gaps { has_true_deadline(gap, @gaps, book, @agenda, now) }
}

// Everyone's outlook. A free place is suggested to one person only, so all of it can be booked.
pub fn outlooks_of(book: Book, now: Instant) -> List<Outlook> {
  // Nobody drops off the page or is on it twice, and neither does a unit that they've missed.
  claim result.size == book.learners.size
  claim every id, _ in book.learners {
    any outlook in result { outlook.agenda.learner.id == id }
  }

  claim every outlook in result {
    every unit in book.course.units {
      if has_taught(book, outlook.agenda.learner.group, unit.id)
          and not book.has_completed(outlook.agenda.learner.id, unit.id) {
        any gap in outlook.gaps { gap.unit == unit }
      }
    }
  }

  // A unit that someone lacks from before their group's start is always a gap.
  claim every outlook in result {
    every at, unit in book.course.units {
      if starts_after(book, outlook.agenda.learner.group, at)
          and not book.has_completed(outlook.agenda.learner.id, unit.id) {
        any gap in outlook.gaps { gap.unit == unit }
      }
    }
  }

  claim every outlook in result {
    is_sound(outlook.suggested, book, outlook.agenda)
      and has_no_clash(outlook.suggested, outlook.agenda)
  }

  // Those promises are about the book's own learners, units and sessions.
  claim every outlook in result { outlook.is_true_to(book, now) }
  claim every outlook in result {
    every step in outlook.suggested {
      book.sessions.get(step.session.id) == step.session
        and now < step.session.lesson.slot.starts_at()
        and outlook.gaps.has(step.gap)
    }
  }

  // No session is suggested to more people than it has free places.
  claim every id, session in book.sessions {
    result.count(outlook => outlook.suggested.any(step => step.session.id == id))
      <= max(free_places(book, session), 0)
  }

  // A gap that could be booked in time is never left with nothing in time, whatever is arranged
  // for later, and whoever else wants the place.
  claim every outlook in result {
    every gap in outlook.gaps {
      if outlook.remedy(book, gap) is (:nothing | :late(_)) {
        every _, session in book.sessions {
          not (session.is_upcoming(now) and fills(session, gap, book, outlook.agenda))
        }
      }
    }
  }

  // Nor is it if the session lacks only a prerequisite that's suggested.
  claim every outlook in result {
    every gap in outlook.gaps {
      if outlook.remedy(book, gap) is (:nothing | :late(_)) {
        every _, session in book.sessions {
          not (session.is_upcoming(now) and would_fill(session, gap, book, outlook, []))
        }
      }
    }
  }

  // A gap needs a choice only if the session that's shown would fill it.
  claim every outlook in result {
    every choice in outlook.choices {
      is_real(choice, book, outlook, outlook.choices)
        and book.sessions[choice.session].is_upcoming(now)
    }
  }

  upcoming = book.upcoming(now)
  waiting = book.learners.values().map(learner => Outlook(book, learner, now))
  queue = waiting.map(outlook => (outlook.priority(book, upcoming), outlook)).sorted_by(it => it.0)

  var outlooks = List<Outlook>(), offered = copy upcoming
  for at, (_, outlook) in queue {
    invariant outlooks.size == at
      and every done in 0..at { outlooks[done].agenda == queue[done].1.agenda }
    invariant every session in offered { upcoming.has(session) }
    invariant every id, session in book.sessions {
      outlooks.count(it => it.suggests(id)) <= max(free_places(book, session), 0)
    }

    invariant every session in offered {
      outlooks.count(it => it.suggests(session.id)) < max(free_places(book, session), 1)
    }

    invariant every earlier in outlooks { earlier.is_true_to(book, now) }
    invariant every earlier in outlooks {
      every step in earlier.suggested { upcoming.has(step.session) and earlier.gaps.has(step.gap) }
    }

    suggested = plan_make_ups(book, outlook.agenda, outlook.open_gaps(), offered)
    latest = Outlook { ..outlook, suggested }
    offered.retain(
      session => not latest.suggests(session.id)
        or outlooks.count(earlier => earlier.suggests(session.id)) + 1 < free_places(book, session)
    )
    outlooks.push(latest)
  }

  outlooks.map(it => it.with_choices(book, outlooks, upcoming))
}

fn Outlook.with_choices(self, book: Book, everyone: [Outlook], upcoming: [Session]) -> Outlook {
  proved require every session in upcoming { book.sessions.get(session.id) == session }
  claim every choice in result.choices {
    is_real(choice, book, result, result.choices)
      and any session in upcoming { session.id == choice.session }
  }

  claim result.agenda == @agenda and result.gaps == @gaps and result.suggested == @suggested
  claim every gap in result.gaps {
    if result.is_unmet(gap) and not result.choices.any(it => it.unit == gap.unit.id) {
      every session in upcoming {
        not fills(session, gap, book, result.agenda)
          and not would_fill(session, gap, book, result, [])
      }
    }
  }

  Outlook { ..self, choices: choices_of(book, self, everyone, upcoming) }
}

pub fn Outlook.suggests(self, session: SessionId) -> Bool {
  @suggested.any(step => step.session.id == session)
}

pub fn Outlook.places_suggested(self) -> Int {
  Set.of(@suggested.map(step => step.session.id)).size
}

// Whether nothing in time is arranged or suggested for the gap.
pub fn Outlook.is_unmet(self, gap: Gap) -> Bool {
  spec is_suggested = any step in @suggested { step.gap == gap }
  claim if result { not is_suggested }
  claim result or is_suggested or any visit in @agenda.visits {
    visit.units.has(gap.unit.id) and gap.is_in_time(visit.session, visit.slot)
  }

  @is_open(gap) and not @suggested.any(step => step.gap == gap)
}

pub fn Outlook.remedy(self, book: Book, gap: Gap) -> Remedy {
  // What's shown for a gap is about that very gap, and is in time unless it says otherwise.
  claim match result {
    :suggested(id) => any step in @suggested { step.gap == gap and step.session.id == id }
    :choice(id, reason) => @choices.has(Choice { unit: gap.unit.id, session: id, reason })
    :own_lesson(id) | :booked(id) => any visit in @agenda.visits {
      visit.session == id
        and visit.units.has(gap.unit.id)
        and gap.is_in_time(visit.session, visit.slot)
    }
    :late(id) => any visit in @agenda.visits {
      visit.session == id
        and visit.units.has(gap.unit.id)
        and not gap.is_in_time(visit.session, visit.slot)
    }
    :nothing => every visit in @agenda.visits { not visit.units.has(gap.unit.id) }
  }

  claim (result is (:nothing | :late(_)))
    == (@is_unmet(gap) and not @choices.any(it => it.unit == gap.unit.id))

  if @suggested.first_where(step => step.gap == gap) is some(step) {
    return :suggested(step.session.id)
  }

  if @choices.first_where(it => it.unit == gap.unit.id) is some(choice) {
    return :choice(choice.session, choice.reason)
  }

  visit = @agenda.visit_for(gap.unit.id) else return :nothing
  if not gap.is_in_time(visit.session, visit.slot) { return :late(visit.session) }
  if @agenda.is_own_lesson(book, visit) {
    :own_lesson(visit.session)
  } else {
    :booked(visit.session)
  }
}

// The gaps that the learner is counting on this session to fill.
pub fn Outlook.filled_at(self, session: SessionId) -> List<Gap> {
  @gaps.filter(gap => @agenda.visit_for(gap.unit.id)?.session == session)
}

// Whether the booking fills a gap, or a make-up that's booked or suggested would lose a
// prerequisite without it, even by way of other bookings.
pub fn Outlook.relies_on(self, book: Book, booking: SessionId) -> Bool {
  if not @filled_at(booking).is_empty() { return true }
  others = @agenda.visits
    .filter(visit => visit.session != booking and not @agenda.is_own_lesson(book, visit))
    .map(visit => copy book.sessions[visit.session])
  without = @agenda.supposing_only(book, others)
  hoped = @agenda.supposing_only(book, others + @suggested.map(step => copy step.session))
  @gaps.any(
    gap => @agenda.visit_for(gap.unit.id) is some(visit)
      and not without.gets(gap.unit.id, visit.session)
  ) or @suggested.any(step => not hoped.gets(step.gap.unit.id, step.session.id))
}

pub fn Outlook.stale_bookings(self, book: Book, now: Instant) -> List<StaleBooking> {
  booked = book.sessions_where(it => it.guests.has(@agenda.learner.id) and it.is_upcoming(now))
  booked.filter(session => not @relies_on(book, session.id)).map(session => {
    wanted = @gaps.filter(gap => session.lesson.planned.has(gap.unit.id))
    obstacles = wanted.filter_map(gap => @agenda.obstacle(book, session, gap.unit))
    StaleBooking { session: session.id, obstacle: obstacles.first() }
  })
}

// Returns how many places were booked. Each is checked again, in case the book has changed.
pub fn Outlook.book_suggested(self, edit book: Book, now: Instant) -> Int {
  var booked = 0
  for step in @suggested {
    if book_make_up(edit book, @agenda.learner.id, step.session.id, step.gap.unit.id, now) {
      booked += 1
    }
  }

  booked
}
