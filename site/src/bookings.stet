// The changes that act on the page's advice, which several screens offer.
import ./rules/agenda { book_make_up }
import ./rules/book { Refusal }
import ./rules/course { UnitId }
import ./rules/extras { Proposal }
import ./rules/outlook { Outlook }
import ./rules/people { LearnerId }
import ./rules/sessions { SessionId }
import ./store
import ./words

// Books all that was shown, or none of it.
pub fn book_suggested(outlooks: [Outlook]) {
  store.change("Booked.", (edit book) => {
    for outlook in outlooks {
      if outlook.book_suggested(edit book, store.now) < outlook.places_suggested() {
        fail Refusal.gone
      }
    }
  })
}

pub fn cancel(session: SessionId, learner: LearnerId) {
  store.change("The booking was canceled.", (edit book) => book.cancel_booking(session, learner))
}

pub action accept(proposal: Proposal) {
  skip if running

  done = "An extra session was added on {words.when(proposal.slot)}."
  store.change(done, (edit book) => proposal.accept(edit book, store.now))

  // The next proposal slides under the pointer, where a double click would accept it too.
  await sleep(500ms)
}

pub fn book_place(learner: LearnerId, session: SessionId, unit: UnitId) {
  store.change("Booked.", (edit book) => {
    if not book_make_up(edit book, learner, session, unit, store.now) { fail Refusal.gone }
  })
}
