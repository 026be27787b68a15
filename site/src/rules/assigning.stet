// Gives each proposed extra session a teacher, and proves that the teachers can give them all.
import ./book { Book }
import ./calendar { Day, Slot }
import ./extras { Proposal }
import ./ranking { Ranking }
import ./staffing { Staff, extra_time, is_possible, least_loaded, time_in_week }
import ./teachers { TeacherId }

// Gives a possible hour to a teacher, if the book has any, and rules out the hours that this costs.
pub fn assign(edit staff: Staff, edit ranking: Ranking, slot: Slot) -> TeacherId? {
  claim was_assigned(slot, result, old staff, staff)

  if staff.is_empty() { return none }
  teacher = least_loaded(staff, slot) else panic("the ranking keeps only the possible hours")
  staff[teacher].add_extra(slot)

  // Only the hours around this one can be lost, unless it was the last within their limit.
  is_spent = not staff[teacher].has_time_for(slot)
  ranking.rule_out(other => (is_spent or other.overlaps(slot)) and not is_possible(other, staff))
  teacher
}

spec fn proposed_time(proposals: [Proposal], teacher: TeacherId, day: Day) -> Int {
  proposals.sum(it => if it.teacher == teacher { time_in_week(it.slot, day) } else { 0 })
}

// With all of them accepted, none would have a teacher who's away, not working, busy or over their
// limit. One has no teacher only if the book has none.
pub spec fn are_staffed(proposals: [Proposal], book: Book) -> Bool {
  (every it in proposals {
    if it.teacher is some(id) {
      book.teachers.get(id) is some(teacher)
        and teacher.terms.allows(it.slot)
        and (every _, session in book.sessions {
          session.lesson.teacher != id or not session.lesson.slot.overlaps(it.slot)
        })
        and if teacher.terms.limit is some(hours) {
          extra_time(book, id, it.slot.day) + proposed_time(proposals, id, it.slot.day)
            <= hours * 60
        }
    } else {
      book.teachers.is_empty()
    }
  })
    and every i, first in proposals {
      every j, second in proposals {
        i == j
          or first.teacher is none
          or first.teacher != second.teacher
          or not first.slot.overlaps(second.slot)
      }
    }
}

// Each workload holds that teacher's sessions and their proposals.
pub spec fn keeps_count(staff: Staff, book: Book, proposals: [Proposal]) -> Bool {
  staff.is_empty() == book.teachers.is_empty() and every id, workload in staff {
    book.teachers.get(id) == workload.teacher
      and (every _, session in book.sessions {
        if session.lesson.teacher == id { workload.busy.has(session.lesson.slot) }
      })
      and (every it in proposals {
        if it.teacher == id { workload.busy.has(it.slot) }
      })
      and every day: Day {
        workload.extras.sum(slot => time_in_week(slot, day))
          == extra_time(book, id, day) + proposed_time(proposals, id, day)
      }
  }
}

// The teacher could give this hour, and it has been added to their workload and to no other.
spec fn was_assigned(slot: Slot, teacher: TeacherId?, before: Staff, after: Staff) -> Bool {
  after.is_empty() == before.is_empty()
    and (if teacher is some(id) {
      before.has(id) and before[id].can_give(slot)
    } else {
      before.is_empty()
    })
    and every id, workload in after {
      before.get(id) is some(was)
        and workload.teacher == was.teacher
        and if id == teacher {
          workload.busy == was.busy + [slot] and workload.extras == was.extras + [slot]
        } else {
          workload == was
        }
    }
}

// One more proposal, whose teacher came from `assign`, leaves them all staffed.
pub proof fn stays_staffed(
  book: Book,
  made: [Proposal],
  next: Proposal,
  before: Staff,
  after: Staff,
) {
  require are_staffed(made, book) and keeps_count(before, book, made)
  require was_assigned(next.slot, next.teacher, before, after)
  claim are_staffed(made + [next], book)
  claim keeps_count(after, book, made + [next])
}
