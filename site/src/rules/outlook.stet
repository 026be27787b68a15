// Where one learner stands: their gaps, and the remedy for each.
import ./agenda { Agenda, agenda_of, book_make_up }
import ./book { Book }
import ./calendar { Instant }
import ./choices { Choice, Reason }
import ./gaps { Gap, gaps_of, has_true_deadline, lists_the_gaps }
import ./people { Learner }
import ./planner { MakeUp }
import ./sessions { SessionId }

// With this many gaps, someone is far enough behind that a transfer is worth a look.
pub const far_behind = 3

pub data Outlook {
  agenda: Agenda,
  gaps: List<Gap>,
  suggested: List<MakeUp> = [],
  choices: List<Choice> = [],
}

pub type Remedy =
  | own_lesson(SessionId)  // Their group is going to teach it again.
  | booked(SessionId)
  | suggested(SessionId)
  | late(SessionId)  // They're going to get it, but only after a lesson that builds on it.
  | choice(SessionId, Reason)  // It would do in time, but isn't suggested.
  | nothing

pub fn Outlook.new(book: Book, learner: Learner, now: Instant) -> Outlook {
  claim result.agenda.learner == learner
  claim if book.learners.get(learner.id) == learner { result.is_true_to(book, now) }

  agenda = agenda_of(book, learner)
  Outlook { gaps: gaps_of(book, agenda, now), agenda }
}

// Whether nothing is arranged for the gap, or only something that's too late.
fn Outlook.is_open(self, gap: Gap) -> Bool {
  not (@agenda.visit_for(gap.unit.id) is some(visit) and gap.is_in_time(visit.session, visit.slot))
}

pub fn Outlook.open_gaps(self) -> List<Gap> { @gaps.filter(gap => @is_open(gap)) }

// The learner, their agenda, their gaps and their deadlines are all as the book has them.
pub spec fn Outlook.is_true_to(self, book: Book, now: Instant) -> Bool {
  book.learners.get(@agenda.learner.id) == @agenda.learner
    and @agenda.is_true_to(book)
    and lists_the_gaps(@gaps, book, @agenda)
    and every gap in @gaps { has_true_deadline(gap, @gaps, book, @agenda, now) }
}

pub fn Outlook.suggests(self, session: SessionId) -> Bool {
  @suggested.any(step => step.session.id == session)
}

pub fn Outlook.places_suggested(self) -> Int {
  Set.of(@suggested.map(step => step.session.id)).size
}

// Whether nothing in time is arranged or suggested for the gap.
pub fn Outlook.is_unmet(self, gap: Gap) -> Bool {
  spec is_suggested = any step in @suggested { step.gap == gap }
  claim if result { not is_suggested }
  claim result or is_suggested or any visit in @agenda.visits {
    visit.units.has(gap.unit.id) and gap.is_in_time(visit.session, visit.slot)
  }

  @is_open(gap) and not @suggested.any(step => step.gap == gap)
}

pub fn Outlook.remedy(self, book: Book, gap: Gap) -> Remedy {
  // What's shown for a gap is about that very gap, and is in time unless it says otherwise.
  claim match result {
    :suggested(id) => any step in @suggested { step.gap == gap and step.session.id == id }
    :choice(id, reason) => @choices.has(Choice { unit: gap.unit.id, session: id, reason })
    :own_lesson(id) | :booked(id) => any visit in @agenda.visits {
      visit.session == id
        and visit.units.has(gap.unit.id)
        and gap.is_in_time(visit.session, visit.slot)
    }
    :late(id) => any visit in @agenda.visits {
      visit.session == id
        and visit.units.has(gap.unit.id)
        and not gap.is_in_time(visit.session, visit.slot)
    }
    :nothing => every visit in @agenda.visits { not visit.units.has(gap.unit.id) }
  }

  claim (result is (:nothing | :late(_)))
    == (@is_unmet(gap) and not @choices.any(it => it.unit == gap.unit.id))

  if @suggested.first_where(step => step.gap == gap) is some(step) {
    return :suggested(step.session.id)
  }

  if @choices.first_where(it => it.unit == gap.unit.id) is some(choice) {
    return :choice(choice.session, choice.reason)
  }

  visit = @agenda.visit_for(gap.unit.id) else return :nothing
  if not gap.is_in_time(visit.session, visit.slot) { return :late(visit.session) }
  if @agenda.is_own_lesson(book, visit) {
    :own_lesson(visit.session)
  } else {
    :booked(visit.session)
  }
}

// The gaps that the learner is counting on this session to fill.
pub fn Outlook.filled_at(self, session: SessionId) -> List<Gap> {
  @gaps.filter(gap => @agenda.visit_for(gap.unit.id)?.session == session)
}

// Returns how many places were booked. Each is checked again, in case the book has changed.
pub fn Outlook.book_suggested(self, edit book: Book, now: Instant) -> Int {
  var booked = 0
  for step in @suggested {
    if book_make_up(edit book, @agenda.learner.id, step.session.id, step.gap.unit.id, now) {
      booked += 1
    }
  }

  booked
}
