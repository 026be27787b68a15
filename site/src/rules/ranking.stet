// Chooses the unit and the hour of the next extra session. Asking everyone about every hour again
// for each proposal would be slow, so it keeps a tally, and takes off what each proposal rules out.
import ./book { Book }
import ./calendar { Instant, Slot }
import ./extras { Candidate, Proposal, is_usual, position_of }

data Hour { slot: Slot, is_taken: Bool, is_possible: Bool = true }

// Who could use an hour. Everyone scores a point, and a second if it's in time for them.
data Help { people: Int = 0, deadlines_met: Int = 0, score: Int = 0 }

// `help` has a row for each unit of the course, with an entry for each hour.
pub type Ranking { hours: List<Hour>, help: List<List<Help>> }

pub fn Ranking.new(book: Book, slots: [Slot], waiting: [Candidate], now: Instant) -> Ranking {
  busy = book.upcoming(now).map(session => session.lesson.slot)
  var ranking = Ranking {
    hours: slots.map(slot => Hour { slot, is_taken: busy.any(it => it.overlaps(slot)) }),
    help: book.course.units.map(_ => slots.map(_ => Help {})),
  }

  for candidate in waiting { ranking.count(book, candidate, 1, (_, _) => true) }
  ranking
}

// Adds someone to those of these hours that they can use, or with a step of -1, takes them off.
fn Ranking.count(
  edit self,
  book: Book,
  candidate: Candidate,
  step: Int,
  is_among: fn(Slot, Help) -> Bool,
) {
  unit = candidate.gap.unit
  row = position_of(book, unit)
  for at, hour in @hours {
    edit help = @help[row][at]
    if not is_among(hour.slot, help) or not candidate.can_use(book, unit, hour.slot) { continue }
    help.people += step
    help.score += step
    if candidate.is_in_time(hour.slot) {
      help.score += step
      if candidate.gap.deadline is not none { help.deadlines_met += step }
    }
  }
}

// Its guests no longer need its unit, and can't use its hour for another. `waiting` is as it was
// before the proposal.
pub fn Ranking.allow_for(edit self, book: Book, proposal: Proposal, waiting: [Candidate]) {
  for candidate in waiting {
    if not proposal.includes(candidate.agenda) { continue }
    is_served = candidate.gap.unit.id == proposal.unit.id
    @count(
      book,
      candidate,
      -1,
      (slot, help) => help.people > 0 and (is_served or slot.overlaps(proposal.slot)),
    )
  }

  for edit hour in @hours {
    if hour.slot.overlaps(proposal.slot) { hour.is_taken = true }
  }
}

pub fn Ranking.rule_out(edit self, is_lost: fn(Slot) -> Bool) {
  for edit hour in @hours {
    if hour.is_possible and is_lost(hour.slot) { hour.is_possible = false }
  }
}

// The other hours are only for those whom no usual hour would help. Among equals, it prefers office
// hours, then an hour with no other session, then the earliest.
fn Ranking.best_hour(self, row: [Help]) -> Int? {
  var best: ((Bool, Int, Bool, Bool), Int)? = none
  for at, help in row {
    hour = @hours[at]
    if help.people == 0 or not hour.is_possible { continue }
    is_odd_hour = hour.slot.start < 9 * 60 or hour.slot.end > 17 * 60
    rank = (not is_usual(hour.slot), -help.score, is_odd_hour, hour.is_taken)
    if best is some((leader, _)) and leader <= rank { continue }
    best = (rank, at)
  }

  best?.1
}

// The positions of the unit and the hour. Among equals, it's the earlier unit.
pub fn Ranking.next(self) -> (Int, Int)? {
  var offers = List<(Help, Int, Int)>()
  for unit, row in @help {
    if @best_hour(row) is some(hour) { offers.push((row[hour], unit, hour)) }
  }

  (_, unit, hour) =
    try offers.min_by(((help, _, _)) => (help.people < 2, -help.deadlines_met, -help.score))
  (unit, hour)
}
