import ./agenda { book_make_up }
import ./fixtures {
  Few, Happening, birch, book_after, cedar, join, maple, march, now, plan, remedies, small_book,
  teach, units,
}
import ./sharing { outlooks_of }

// Birch and Cedar each have one free place, and Ana is first in line for it.
fn rivals() -> (Book, LearnerId, LearnerId) {
  var book = small_book()
  for group in [birch, cedar] { book.save_group(group, "Host", 1) }
  (ana, ben) = (join(edit book, "Ana", maple), join(edit book, "Ben", maple))
  (book, ana, ben)
}

test "a prerequisite's shown session has to come first, or be the same" {
  var (book, ana, ben) = rivals()
  teach(edit book, maple, [1])
  teach(edit book, maple, [2, 3], present: [ana])
  plan(edit book, cedar, march(1), 10, [3])
  both = plan(edit book, birch, march(2), 10, [1, 2])
  expect remedies(book, ben)
    == [:choice(both, :suggested_to([ana])), :choice(both, :needs(UnitId(1))), :nothing]
}

test "of two prerequisites that need a choice, the first in the course is named" {
  var (book, ana, ben) = rivals()
  book.save_unit(UnitId(6), "Pause-café", units([2, 1]))
  teach(edit book, maple, [1, 2])
  teach(edit book, maple, [6], present: [ana])
  plan(edit book, birch, march(2), 10, [1, 2])
  last = plan(edit book, cedar, march(3), 10, [6])
  expect remedies(book, ben)[2] == :choice(last, :needs(UnitId(1)))
}

test "a unit that's picked up at a suggested session counts, even if it's late for another" {
  var (book, ana, ben) = rivals()
  book.save_unit(UnitId(3), "Consignes", units([1]))
  teach(edit book, maple, [1, 6], present: [ana])
  teach(edit book, maple, [2])
  plan(edit book, maple, march(1), 10, [3])
  (first, second) =
    (plan(edit book, cedar, march(2), 10, [1, 6]), plan(edit book, birch, march(3), 10, [2]))
  expect remedies(book, ben) == [:nothing, :choice(second, :suggested_to([ana])), :suggested(first)]
}

test "a place that's suggested to someone else is the reason, even if the session clashes too" {
  var (book, ana, ben) = rivals()
  teach(edit book, maple, [1])
  teach(edit book, maple, [6], present: [ana])
  (wanted, other) =
    (plan(edit book, birch, march(2), 10, [1]), plan(edit book, cedar, march(2), 10, [6]))
  expect remedies(book, ben) == [:choice(wanted, :suggested_to([ana])), :suggested(other)]

  // A clash with a real booking leaves nothing to choose.
  expect book_make_up(edit book, ben, other, UnitId(6), now)
  expect remedies(book, ben) == [:nothing, :booked(other)]
}

test "a gap that's booked too late needs a choice, while there's a place in time" {
  var (book, ana, ben) = rivals()
  teach(edit book, maple, [1])
  wanted = plan(edit book, birch, march(1), 10, [1])
  plan(edit book, maple, march(2), 10, [2])
  late = plan(edit book, cedar, march(3), 10, [1])
  expect book_make_up(edit book, ben, late, UnitId(1), now)
  expect remedies(book, ben) == [:choice(wanted, :suggested_to([ana]))]
  expect book_make_up(edit book, ana, wanted, UnitId(1), now)
  expect remedies(book, ben) == [:late(late)]
}

test "a late prerequisite that needs a choice is the reason only for a session before it" {
  var (book, ana, ben) = rivals()
  book.save_unit(UnitId(3), "Consignes", units([1]))
  teach(edit book, maple, [1, 3])
  wanted = plan(edit book, birch, march(1), 10, [1])
  plan(edit book, maple, march(2), 10, [2])
  plan(edit book, maple, march(4), 10, [1])
  after = plan(edit book, cedar, march(5), 10, [3])
  expect remedies(book, ben)
    == [:choice(wanted, :suggested_to([ana])), :choice(after, :suggested_to([ana]))]

  before = plan(edit book, cedar, march(3), 10, [3])
  book.remove_session(after)
  expect remedies(book, ben)[1] == :choice(before, :needs(UnitId(1)))
}

test "a booking that only lacks a suggested prerequisite says so" {
  var book = small_book()
  for name in ["Yan", "Zoe"] { join(edit book, name, birch) }
  ana = join(edit book, "Ana", maple)
  teach(edit book, maple, [1, 2])
  (first, second) =
    (plan(edit book, birch, march(2), 10, [1]), plan(edit book, birch, march(3), 10, [2]))
  expect book_make_up(edit book, ana, first, UnitId(1), now)
  expect book_make_up(edit book, ana, second, UnitId(2), now)
  book.cancel_booking(first, ana)
  expect remedies(book, ana) == [:suggested(first), :choice(second, :needs(UnitId(1)))]
}

// The rule written out plainly, for the books that `book_after` makes.
fn model(book: Book, outlook: Outlook, everyone: [Outlook]) -> List<Choice> {
  (agenda, learner) = (outlook.agenda, outlook.agenda.learner)
  var choices = List<Choice>()
  var sources = agenda.visits.flat_map(it => it.units.map(unit => (unit, it.session)))
  sources.extend(outlook.suggested.map(it => (it.gap.unit.id, it.session.id)))
  for gap in outlook.gaps {
    is_in_time = sources.any(
      ((unit, id)) => unit == gap.unit.id and book.sessions[id].starts_at() < gap.due_at()
    )
    if is_in_time { continue }
    fitting = book.upcoming(now).filter(session => {
      slot = session.lesson.slot
      session.lesson.planned.has(gap.unit.id)
        and learner.profile.availability.allows(slot)
        and (free_places(book, session) > 0 or session.guests.has(learner.id))
        and not agenda.visits.any(it => it.slot == slot and it.session != session.id)
        and slot.ends_at() <= gap.due_at()
        and gap.unit.prerequisites.all(
          needed => agenda.completed.has(needed)
            or sources.any(
              ((unit, id)) => unit == needed
                and (id == session.id or book.sessions[id].starts_at() < slot.starts_at())
            )
        )
    })

    shown = fitting.min_by(it => it.starts_at()) else continue
    others = everyone.filter(it => it.agenda.learner != learner and it.suggests(shown.id))
    arranged =
      agenda.visits.filter(it => it.slot.starts_at() <= shown.starts_at()).flat_map(it => it.units)
    undecided = gap.unit.prerequisites.filter(
      needed => choices.any(it => it.unit == needed) and not arranged.has(needed)
    )
    reason: Reason = if undecided is [unit, ..] {
      :needs(unit)
    } else if shown.guests.has(learner.id) {
      :needs(gap.unit.prerequisites[0])
    } else if others.size == free_places(book, shown) {
      :suggested_to(others.map(it => it.agenda.learner.id))
    } else if outlook.suggested.any(it => it.session.lesson.slot == shown.lesson.slot) {
      :clash
    } else {
      :passed_over
    }

    choices.push(Choice { unit: gap.unit.id, session: shown.id, reason })
    sources.push((gap.unit.id, shown.id))
  }

  choices
}

test "choices agree with a plain model" (happenings: List<Happening>, already_booked: Few) {
  var book = book_after(happenings)

  // With these, Maple has its units again, but only after a lesson that builds on them.
  if each(false, true) {
    plan(edit book, maple, march(4), 9, [4])
    plan(edit book, maple, march(5), 9, [1, 2, 3])
  }

  for outlook in outlooks_of(book, now).reversed()[..already_booked] {
    _ = outlook.book_suggested(edit book, now)
  }

  outlooks = outlooks_of(book, now)
  for outlook in outlooks { expect outlook.choices == model(book, outlook, outlooks) }
}
