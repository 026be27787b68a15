// Shares out the free places, by planning each learner's make-ups in turn.
import ./agenda { free_places }
import ./book { Book }
import ./calendar { Instant }
import ./choices { choices_of, is_real, would_fill }
import ./gaps { has_taught, starts_after }
import ./outlook { Outlook }
import ./people { Learner }
import ./planner { fills, has_no_clash, is_sound, plan_make_ups }
import ./sessions { Session }

// Those with the fewest sessions to choose from pick first, and then those who are most pressed.
fn priority(outlook: Outlook, book: Book, upcoming: [Session]) -> (Int, Int) {
  ranks = outlook.open_gaps()
    .map(gap => (upcoming.count(it => fills(it, gap, book, outlook.agenda)), gap.due_at()))
  ranks.filter(rank => rank.0 > 0).min() else (0, 0)
}

// One learner's outlook, as if nobody else wanted the free places. It doesn't look for choices.
pub fn outlook_of(book: Book, learner: Learner, now: Instant) -> Outlook {
  outlook = Outlook(book, learner, now)
  suggested = plan_make_ups(book, outlook.agenda, outlook.open_gaps(), book.upcoming(now))
  Outlook { ..outlook, suggested }
}

// Everyone's outlook. A free place is suggested to one person only, so all of it can be booked.
pub fn outlooks_of(book: Book, now: Instant) -> List<Outlook> {
  // Nobody drops off the page or is on it twice, and neither does a unit that they've missed.
  claim result.size == book.learners.size
  claim every id, _ in book.learners {
    any outlook in result { outlook.agenda.learner.id == id }
  }

  claim every outlook in result {
    every unit in book.course.units {
      if has_taught(book, outlook.agenda.learner.group, unit.id)
          and not book.has_completed(outlook.agenda.learner.id, unit.id) {
        any gap in outlook.gaps { gap.unit == unit }
      }
    }
  }

  // A unit that someone lacks from before their group's start is always a gap.
  claim every outlook in result {
    every at, unit in book.course.units {
      if starts_after(book, outlook.agenda.learner.group, at)
          and not book.has_completed(outlook.agenda.learner.id, unit.id) {
        any gap in outlook.gaps { gap.unit == unit }
      }
    }
  }

  claim every outlook in result {
    is_sound(outlook.suggested, book, outlook.agenda)
      and has_no_clash(outlook.suggested, outlook.agenda)
  }

  // Those promises are about the book's own learners, units and sessions.
  claim every outlook in result { outlook.is_true_to(book, now) }
  claim every outlook in result {
    every step in outlook.suggested {
      book.sessions.get(step.session.id) == step.session
        and now < step.session.lesson.slot.starts_at()
        and outlook.gaps.has(step.gap)
    }
  }

  // No session is suggested to more people than it has free places.
  claim every id, session in book.sessions {
    result.count(outlook => outlook.suggested.any(step => step.session.id == id))
      <= max(free_places(book, session), 0)
  }

  // A gap that could be booked in time is never left with nothing in time, whatever is arranged
  // for later, whoever else wants the place, and even if a prerequisite is only suggested so far.
  claim every outlook in result {
    every gap in outlook.gaps {
      if outlook.remedy(book, gap) is (:nothing | :late(_)) {
        every _, session in book.sessions {
          not (session.is_upcoming(now) and would_fill(session, gap, book, outlook, []))
        }
      }
    }
  }

  // A gap needs a choice only if the session that's shown would fill it.
  claim every outlook in result {
    every choice in outlook.choices {
      is_real(choice, book, outlook, outlook.choices)
        and book.sessions[choice.session].is_upcoming(now)
    }
  }

  upcoming = book.upcoming(now)
  waiting = book.learners.values().map(learner => Outlook(book, learner, now))
  queue = waiting.map(outlook => (priority(outlook, book, upcoming), outlook)).sorted_by(it => it.0)

  var outlooks = List<Outlook>(), offered = copy upcoming
  for at, (_, outlook) in queue {
    invariant outlooks.size == at
      and every done in 0..at { outlooks[done].agenda == queue[done].1.agenda }
    invariant every session in offered { upcoming.has(session) }
    invariant every id, session in book.sessions {
      outlooks.count(it => it.suggests(id)) <= max(free_places(book, session), 0)
    }

    invariant every session in offered {
      outlooks.count(it => it.suggests(session.id)) < max(free_places(book, session), 1)
    }

    invariant every earlier in outlooks { earlier.is_true_to(book, now) }
    invariant every earlier in outlooks {
      every step in earlier.suggested { upcoming.has(step.session) and earlier.gaps.has(step.gap) }
    }

    suggested = plan_make_ups(book, outlook.agenda, outlook.open_gaps(), offered)
    latest = Outlook { ..outlook, suggested }
    offered.retain(
      session => not latest.suggests(session.id)
        or outlooks.count(earlier => earlier.suggests(session.id)) + 1 < free_places(book, session)
    )
    outlooks.push(latest)
  }

  outlooks.map(it => with_choices(it, book, outlooks, upcoming))
}

fn with_choices(outlook: Outlook, book: Book, everyone: [Outlook], upcoming: [Session]) -> Outlook {
  proved require every session in upcoming { book.sessions.get(session.id) == session }
  claim every choice in result.choices {
    is_real(choice, book, result, result.choices)
      and any session in upcoming { session.id == choice.session }
  }

  claim result.agenda == outlook.agenda
    and result.gaps == outlook.gaps
    and result.suggested == outlook.suggested
  claim every gap in result.gaps {
    if result.is_unmet(gap) and not result.choices.any(it => it.unit == gap.unit.id) {
      every session in upcoming { not would_fill(session, gap, book, result, []) }
    }
  }

  Outlook { ..outlook, choices: choices_of(book, outlook, everyone, upcoming) }
}
