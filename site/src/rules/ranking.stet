// Chooses the unit and the hour of the next extra session. Asking everyone about every hour again
// for each proposal would be slow, so it keeps a tally, and takes off what each proposal rules out.
import ./book { Book }
import ./calendar { Instant, Slot }
import ./extra_hours { is_in_office_hours, is_usual }
import ./extras { Candidate, Proposal, position_of }

data Hour { slot: Slot, is_taken: Bool, is_possible: Bool = true }

// Who could use an hour. Everyone scores a point, and a second if it's in time for them.
data Help { people: Int = 0, deadlines_met: Int = 0, score: Int = 0 }

// `help` has a row for each unit of the course, with an entry for each hour.
pub type Ranking { hours: List<Hour>, help: List<List<Help>> }

pub fn Ranking.new(book: Book, slots: [Slot], waiting: [Candidate], now: Instant) -> Ranking {
  busy = book.upcoming(now).map(session => session.lesson.slot)
  var ranking = Ranking {
    hours: slots.map(slot => Hour { slot, is_taken: busy.any(it => it.overlaps(slot)) }),
    help: book.course.units.map(_ => slots.map(_ => Help {})),
  }

  for candidate in waiting { ranking.count(book, candidate, 1, (_, _) => true) }
  ranking
}

// Adds someone to those of these hours that they can use, or with a step of -1, takes them off.
fn Ranking.count(
  edit self,
  book: Book,
  candidate: Candidate,
  step: Int,
  is_among: fn(Slot, Help) -> Bool,
) {
  unit = candidate.gap.unit
  row = position_of(book, unit)
  for at, hour in @hours {
    edit help = @help[row][at]
    if not is_among(hour.slot, help) or not candidate.can_use(book, unit, hour.slot) { continue }
    help.people += step
    help.score += step
    if candidate.is_in_time(hour.slot) {
      help.score += step
      if candidate.gap.deadline is not none { help.deadlines_met += step }
    }
  }
}

// Its guests no longer need its unit, and can't use its hour for another. `waiting` is as it was
// before the proposal.
pub fn Ranking.allow_for(edit self, book: Book, proposal: Proposal, waiting: [Candidate]) {
  for candidate in waiting {
    if not proposal.includes(candidate.agenda) { continue }
    is_served = candidate.gap.unit.id == proposal.unit.id
    @count(
      book,
      candidate,
      -1,
      (slot, help) => help.people > 0 and (is_served or slot.overlaps(proposal.slot)),
    )
  }

  for edit hour in @hours {
    if hour.slot.overlaps(proposal.slot) { hour.is_taken = true }
  }
}

pub fn Ranking.rule_out(edit self, is_lost: fn(Slot) -> Bool) {
  for edit hour in @hours {
    if hour.is_possible and is_lost(hour.slot) { hour.is_possible = false }
  }
}

// What an hour is worth to a unit. The fields are compared in turn, and more is better.
data Merit {
  is_usual: Bool,  // The other hours are only for those whom no usual hour would help.
  score: Int,
  is_in_office_hours: Bool,
  has_no_other_session: Bool,
}

Merit is Ordered

fn Hour.merit(self, help: Help) -> Merit {
  Merit {
    is_usual: is_usual(@slot),
    score: help.score,
    is_in_office_hours: is_in_office_hours(@slot),
    has_no_other_session: not @is_taken,
  }
}

// A unit's best hour. The positions are in the course, and in the slots that the ranking was given.
pub data Offer { unit_position: Int, slot_position: Int }

// Among equals, it's the earliest.
fn Ranking.best_hour(self, unit_position: Int) -> Offer? {
  var best: Offer? = none, best_merit: Merit? = none
  for slot_position, help in @help[unit_position] {
    hour = @hours[slot_position]
    if help.people == 0 or not hour.is_possible { continue }
    merit = hour.merit(help)
    if best_merit is some(leader) and merit <= leader { continue }
    best = Offer { unit_position, slot_position }
    best_merit = merit
  }

  best
}

// How soon an offer should be made, which is compared as a Merit is.
data Urgency { helps_several: Bool, deadlines_met: Int, score: Int }

Urgency is Ordered

fn Ranking.urgency(self, offer: Offer) -> Urgency {
  help = @help[offer.unit_position][offer.slot_position]
  Urgency { helps_several: help.people >= 2, deadlines_met: help.deadlines_met, score: help.score }
}

// The offer to make next. Among equals, it's the earlier unit's.
pub fn Ranking.next(self) -> Offer? {
  var offers = List<Offer>()
  for unit_position in 0..@help.size {
    if @best_hour(unit_position) is some(offer) { offers.push(offer) }
  }

  copy offers.max_by(offer => @urgency(offer))
}
