// The page's state: the saved book, the time, and the advice that follows from them.
import json { Json }
import locale
import storage
import extra/undo
import widgets/toasts
import ./example { example_book }
import ./rules/book { Book, Refusal }
import ./rules/calendar { Instant, day_of }
import ./rules/extras { lacking_a_teacher, propose_extras }
import ./rules/outlook { Outlook }
import ./rules/people { LearnerId }
import ./rules/sharing { outlooks_of }
import ./rules/staffing { teachers_by_name }
import ./words

pub data Saved { book: Book, is_example: Bool = false }

// A backup says which version of the book it holds, as the browser's own copy does.
pub Saved is Json { is_saved = true }

pub var now = read_clock()
var example = Saved { book: example_book(@now), is_example: true }

var history = undo.History<Saved>.new(max_steps: 50)

// Undo brings back a whole book, so it would erase whatever another tab has done since.
live saved = storage.slot("catch-up-book", @example, on.outside_change: @history.clear())

pub live book = @saved.value.book
pub live is_example = @saved.value.is_example
pub live is_unreadable = @saved.is_unreadable
pub live today = day_of(@now)
pub live teachers = teachers_by_name(@book)
pub live outlooks = by_name(outlooks_of(@book, @now))
pub live proposals = propose_extras(@book, @outlooks, @now)
pub live unstaffed = lacking_a_teacher(@book, @outlooks, @proposals, @now)
pub live can_undo = @history.can_undo()
pub live can_redo = @history.can_redo()

// A session that starts while the page is open has to stop being suggested. The advice takes a
// moment to work out in a large book, so the time is only moved on when that could change it.
task follow_clock {
  loop {
    await sleep(20s)
    latest = read_clock()
    has_started = @book.sessions.any((_, it) => it.is_upcoming(@now) != it.is_upcoming(latest))
    if has_started or day_of(latest) != @today { @now = latest }
  }
}

fn read_clock() -> Instant {
  moment = Clock.now()
  (moment + (locale.utc_offset(moment) else 0s)).ms().floor_div(60_000)
}

fn by_name(take unsorted: List<Outlook>) -> List<Outlook> {
  locale.sort_by(edit unsorted, it => it.agenda.learner.profile.name)
  unsorted
}

pub fn outlook_for(learner: LearnerId) -> Outlook? {
  copy @outlooks.first_where(outlook => outlook.agenda.learner.id == learner)
}

// Changes the newest saved book, and says `done`. If that's refused, it says why and saves nothing.
pub fn change(done: Str, make_change: fn(edit Book) fails Refusal) -> ignorable Bool {
  @now = read_clock()
  @saved.read_again()
  var next = copy @saved.value
  make_change(edit next.book) catch refusal {
    toasts.show(words.refusal(next.book, refusal), kind: :error)
    return false
  }

  save(next, done)
  true
}

pub fn save(next: Saved, done: Str) {
  if next != @saved.value { @history.record(@saved.value) }
  @saved.set(next)
  if not @saved.has_failed { toasts.show(done, kind: :success) }
}

pub fn undo_change() {
  @saved.read_again()
  var current = copy @saved.value
  if not @history.undo(edit current) { return }
  @saved.set(current)
  toasts.show("The last change was undone.")
}

pub fn redo_change() {
  @saved.read_again()
  var current = copy @saved.value
  if not @history.redo(edit current) { return }
  @saved.set(current)
  toasts.show("The change was made again.")
}
