// The page's state: the saved book, the time, and the advice that follows from them.
import json { Json }
import locale
import storage
import ./example { example_book }
import ./rules/book { Book }
import ./rules/calendar { Instant, day_of }
import ./rules/outlook { Outlook, outlooks_of }
import ./rules/people { LearnerId }

pub data Saved is Json { book: Book, is_example: Bool = false }

pub var now = read_clock()
var example = Saved { book: example_book(@now), is_example: true }

live saved = storage.slot("catch-up-book", @example)

pub live book = @saved.value.book
pub live today = day_of(@now)
pub live outlooks = by_name(outlooks_of(@book, @now))

// A session that starts while the page is open has to stop being suggested.
task follow_clock {
  loop {
    await sleep(20s)
    @now = read_clock()
  }
}

fn read_clock() -> Instant {
  moment = Clock.now()
  (moment + (locale.utc_offset(moment) else 0s)).ms().floor_div(60_000)
}

fn by_name(take unsorted: List<Outlook>) -> List<Outlook> {
  locale.sort_by(edit unsorted, it => it.agenda.learner.profile.name)
  unsorted
}

pub fn outlook_for(learner: LearnerId) -> Outlook? {
  copy @outlooks.first_where(outlook => outlook.agenda.learner.id == learner)
}
