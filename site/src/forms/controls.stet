// What the forms have in common.
import router
import time
import widgets/dialog
import ../rules/book { Refusal }
import ../rules/calendar { Minute, Weekday }
import ../words

// Something wrong with what was typed, in words for the person who typed it.
pub data Mistake { message: Text }

pub fn Mistake.new(message: Str) -> Mistake { Mistake { message } }

// A form saves a whole record, which would erase whatever has been done to it since the form
// opened.
pub fn check_unchanged<T: Equal>(opened: T?, current: T?) {
  if current is not none and current != opened { fail Refusal.changed_elsewhere }
}

// A click outside doesn't close it, so a slip can't lose what has been typed.
pub view FormDialog(
  title: Str,
  problem: Str?,
  has_changes: Bool,
  children: view(),
  on.save,
  on.close,
) {
  task guard_unsaved_changes {
    run while has_changes

    await router.ask_before_leaving("Leave without saving this form?")
  }

  <dialog.AlertDialog class="form-dialog" aria-label={title} on.close={on.close()}>
    <form on.submit={on.save()}>
      <h2>{title}</h2>
      children()
      if problem is some(message) { <p class="alert danger" role="alert">{message}</p> }
      <footer>
        <button type="button" on.click={on.close()}>"Cancel"</button>
        <button class="primary">"Save"</button>
      </footer>
    </form>
  </dialog.AlertDialog>
}

pub view WeekdayPicker(label: Str, edit days: List<Weekday>) {
  fn toggle(day: Weekday) {
    if @days.has(day) { @days.retain(other => other != day) } else { @days.push(day) }
  }

  <div class="weekdays" role="group" aria-label={label}>
    for day in 1..=7 {
      <button
        type="button"
        class="small"
        aria-pressed={@days.has(Weekday(day))}
        on.click={toggle(day)}
      >
        {words.weekday_name(day)}
      </button>
    }
  </div>
}

pub fn time_of(minute: Minute) -> time.TimeOfDay {
  time.TimeOfDay.from_ms_since_midnight(minute * 60_000)
}

pub fn minute_of(entered: time.TimeOfDay) -> Minute { entered.hour * 60 + entered.minute }
