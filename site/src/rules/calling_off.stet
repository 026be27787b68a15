// Calls off a whole day, as for a snowstorm.
import ./book { Book, same_credits }
import ./calendar { Day }
import ./course { UnitId }
import ./falling_back {
  comes_after, fall_back, left_out, lessons_after, only_plan_differs, only_sessions_differ,
}
import ./sessions { Host, Session, SessionId }

// The sessions that calling off a day deletes, from the earliest. One whose attendance has been
// taken was held, and deleting it would erase completed units.
pub fn to_call_off(book: Book, day: Day) -> List<Session> {
  book.sessions_where(session => session.lesson.slot.day == day and session.attendance is none)
}

spec fn is_lost(session: Session, day: Day) -> Bool {
  session.lesson.slot.day == day and session.attendance is none
}

// Whether this is a lesson, still to be recorded, of a group that loses one on an earlier day.
spec fn follows_a_loss(book: Book, session: Session, day: Day) -> Bool {
  session.lesson.host is :group(_)
    and session.attendance is none
    and day < session.lesson.slot.day
    and any _, lost in book.sessions {
      is_lost(lost, day) and lost.lesson.host == session.lesson.host
    }
}

spec fn keeps_later_units(after: Book, before: Book, day: Day) -> Bool {
  every _, was in before.sessions {
    every unit in was.lesson.planned {
      if day < was.lesson.slot.day {
        any _, current in after.sessions {
          current.lesson.host == was.lesson.host
            and day < current.lesson.slot.day
            and current.lesson.planned.has(unit)
        }
      }
    }
  }
}

spec fn meets_after(book: Book, host: Host, day: Day) -> Bool {
  host is :group(_) and any _, it in book.sessions {
    it.lesson.host == host and it.attendance is none and day < it.lesson.slot.day
  }
}

spec fn has_unit(book: Book, host: Host, unit: UnitId) -> Bool {
  any _, it in book.sessions { it.lesson.host == host and it.units().has(unit) }
}

spec fn keeps_groups_units(after: Book, before: Book, day: Day) -> Bool {
  every _, was in before.sessions {
    every unit in was.units() {
      if meets_after(before, was.lesson.host, day) { has_unit(after, was.lesson.host, unit) }
    }
  }
}

// Deletes a day's sessions with their bookings, and has each group fall back a lesson.
pub fn call_off(edit book: Book, day: Day) {
  claim succeeds
  claim same_credits(book, old book) and only_sessions_differ(book, old book)
  claim every id, was in (old book).sessions { book.sessions.has(id) == not is_lost(was, day) }

  // Nothing else changes but the later plans of the groups that lost a lesson.
  claim every id, current in book.sessions {
    was = (old book).sessions[id]
    current == was or (follows_a_loss(old book, was, day) and only_plan_differs(current, was))
  }

  // Whatever a group planned for a later day is still planned for one of its later lessons.
  claim keeps_later_units(book, old book, day)

  // A group that has a later lesson to fall back on loses no unit, even one from this day.
  claim keeps_groups_units(book, old book, day)

  sessions = to_call_off(book, day)
  for done, lost in sessions {
    invariant same_credits(book, old book) and only_sessions_differ(book, old book)
    invariant every id, was in (old book).sessions {
      book.sessions.has(id) == not sessions[..done].has(was)
    }

    invariant every id, current in book.sessions {
      was = (old book).sessions[id]
      current == was
        or ((is_lost(was, day) or follows_a_loss(old book, was, day))
          and only_plan_differs(current, was))
    }

    invariant keeps_later_units(book, old book, day)
    invariant keeps_groups_units(book, old book, day)

    prove every host: Host {
      if meets_after(old book, host, day) { meets_after(book, host, day) }
    }

    call_off_session(edit book, lost.id)
  }
}

// This takes an id, since calling off an earlier lesson of that day may have changed the plan.
fn call_off_session(edit book: Book, id: SessionId) {
  proved require book.sessions.get(id) is some(it) and it.attendance is none
  spec lost = (old book).sessions[id]
  claim succeeds and not book.sessions.has(id)
  claim same_credits(book, old book) and only_sessions_differ(book, old book)
  claim every other, was in (old book).sessions {
    other == id
      or (book.sessions.get(other) is some(current)
        and (current == was
          or (lost.lesson.host is :group(_)
            and comes_after(was, lost)
            and only_plan_differs(current, was))))
  }

  claim keeps_later_units(book, old book, lost.lesson.slot.day)
  claim keeps_groups_units(book, old book, lost.lesson.slot.day)

  session = copy book.sessions[id]
  book.remove_session(id)
  spec without = book
  fall_back(edit book, session, [])
  prove keeps_later_units(book, without, session.lesson.slot.day)

  // The other sessions' units are all still there, so each of this one's is either theirs or moved.
  prove every _, other in without.sessions {
    every unit in other.units() { has_unit(book, other.lesson.host, unit) }
  }

  prove if meets_after(old book, session.lesson.host, session.lesson.slot.day) {
    not lessons_after(without, session).is_empty()
  }

  prove every unit in session.lesson.planned {
    if session.lesson.host is :group(_) {
      has_unit(without, session.lesson.host, unit) or left_out(without, session).has(unit)
    }
  }

  prove every unit in session.lesson.planned {
    if meets_after(old book, session.lesson.host, session.lesson.slot.day) {
      has_unit(book, session.lesson.host, unit)
    }
  }
}
