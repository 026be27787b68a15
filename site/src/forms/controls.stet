// What the forms have in common.
import router
import time
import widgets/dialog
import ../rules/book { Refusal }
import ../rules/calendar { Minute, Weekday }
import ../words

// Something wrong with what was typed, in words for the person who typed it.
pub data Mistake { message: Text }

pub fn Mistake.new(message: Str) -> Mistake { Mistake { message } }

// A form saves a whole record, which would erase whatever has been done to it since the form
// opened.
pub fn check_unchanged<T: Equal>(opened: T?, current: T?) {
  if current is not none and current != opened { fail Refusal.changed_elsewhere }
}

// Every form saves through this, and asks through it before it's left half filled. `save` fails
// with the first mistake that it finds. Otherwise it returns whether the book took the change.
pub helper form_state(
  has_changes: Bool,
  save: later nonblocking fn() -> Bool fails Mistake,
  question: Str = "Leave without saving this form?",
) {
  pub var mistake: Mistake? = none

  // What's been typed in the form's UnitPicker, if it has one, and not yet picked.
  pub var unpicked = ""

  task guard_unsaved_changes {
    run while has_changes or @unpicked != ""

    await router.ask_before_leaving(question)
  }

  pub fn set_unpicked(text: Str) { @unpicked = text }

  pub fn forget_mistake() { @mistake = none }

  // Returns whether the form was saved.
  pub fn submit() -> ignorable Bool {
    @mistake = none
    {
      // Saving now would drop a unit that was only typed.
      if @unpicked != "" {
        fail Mistake("Pick a unit from the list, or clear what you typed")
      }

      save()
    } catch found {
      @mistake = found
      false
    }
  }
}

pub view MistakeAlert(form: form_state) {
  if form.mistake is some(mistake) { <p class="alert danger" role="alert">{mistake.message}</p> }
}

// It closes once it's saved. A click outside doesn't close it, so a slip can't lose what has been
// typed.
pub view FormDialog(title: Str, form: form_state, children: view(), on.close) {
  <dialog.AlertDialog class="form-dialog" aria-label={title} on.close={on.close()}>
    <form on.submit={if form.submit() { on.close() }}>
      <h2>{title}</h2>
      children()
      <MistakeAlert form={form}/>
      <footer>
        <button type="button" on.click={on.close()}>"Cancel"</button>
        <button class="primary">"Save"</button>
      </footer>
    </form>
  </dialog.AlertDialog>
}

pub view WeekdayPicker(label: Str, edit days: List<Weekday>) {
  fn toggle(day: Weekday) {
    if @days.has(day) { @days.retain(other => other != day) } else { @days.push(day) }
  }

  <div class="weekdays" role="group" aria-label={label}>
    for day in 1..=7 {
      <button
        type="button"
        class="small"
        aria-pressed={@days.has(Weekday(day))}
        on.click={toggle(day)}
      >
        {words.weekday_name(day)}
      </button>
    }
  </div>
}

pub fn time_of(minute: Minute) -> time.TimeOfDay {
  time.TimeOfDay.from_ms_since_midnight(minute * 60_000)
}

pub fn minute_of(entered: time.TimeOfDay) -> Minute { entered.hour * 60 + entered.minute }
