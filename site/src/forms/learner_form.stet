// Enrolls a learner, or edits their details and shifts.
import icons { Icon }
import time
import unicode
import ../rules/calendar { Weekday }
import ../rules/course { UnitId }
import ../rules/people { GroupId, Learner, Profile }
import ../rules/shifts { Availability, Leave, Shift, Timing }
import ../store
import ../words
import ./controls { FormDialog, Mistake, WeekdayPicker, check_unchanged, minute_of, time_of }
import ./unit_picker { UnitPicker }

const office_hours = Shift { days: [1, 2, 3, 4, 5], start: 8 * 60, end: 16 * 60 }

data ShiftDraft { days: List<Weekday>, start: time.TimeOfDay?, end: time.TimeOfDay? }
data LeaveDraft { first: time.Date? = none, last: time.Date? = none }

data Draft {
  name: Text,
  team: Text,
  timing: Timing,
  shifts: List<ShiftDraft>,
  leaves: List<LeaveDraft>,
  exempt: List<UnitId>,
}

fn shift_draft(shift: Shift) -> ShiftDraft {
  ShiftDraft { days: shift.days, start: time_of(shift.start), end: time_of(shift.end) }
}

fn leave_draft(leave: Leave) -> LeaveDraft {
  LeaveDraft {
    first: time.Date.from_day_number(leave.first),
    last: time.Date.from_day_number(leave.last),
  }
}

fn draft_of(learner: Learner?) -> Draft {
  profile = learner?.profile
    else Profile { name: "", availability: Availability { shifts: [office_hours] } }
  Draft {
    name: profile.name,
    team: profile.team,
    timing: profile.availability.timing,
    shifts: profile.availability.shifts.map(shift_draft),
    leaves: profile.availability.leaves.map(leave_draft),
    exempt: profile.exempt,
  }
}

fn ShiftDraft.shift(self) -> Shift {
  if @days.is_empty() { fail Mistake("Choose at least one day for each shift.") }
  (some(start), some(end)) = (@start, @end) else fail Mistake("Give both times for each shift.")
  Shift { days: @days.sorted(), start: minute_of(start), end: minute_of(end) }
}

fn LeaveDraft.leave(self) -> Leave {
  (some(from), some(to)) = (@first, @last) else fail Mistake("Give both dates for the time away.")
  (first, last) = (from.day_number(), to.day_number())
  if last < first { fail Mistake("Time away can’t end before it starts.") }
  Leave { first, last }
}

fn Draft.profile(self) -> Profile {
  name = unicode.trim(@name)
  if name == "" { fail Mistake("Give the learner’s name.") }
  if @shifts.is_empty() and @timing == :during_shifts {
    fail Mistake("Add a shift, or they couldn’t come to any lesson.")
  }

  (shifts, leaves) = (@shifts.map(it => it.shift()), @leaves.map(it => it.leave()))
  availability = Availability { shifts, timing: @timing, leaves }
  Profile { name, team: unicode.trim(@team), availability, exempt: @exempt }
}

pub view LearnerForm(learner: Learner? = none, on.close) {
  var opened = copy learner?.profile
  var draft = draft_of(learner)
  var group: Int? = none
  var problem: Text? = none

  fn save() -> Bool {
    profile = @draft.profile()
    if learner is some(existing) {
      return store.change("Saved.", (edit book) => {
        check_unchanged(@opened, book.learners.get(existing.id)?.profile)
        book.set_profile(existing.id, profile)
      })
    }

    joined = GroupId(@group else fail Mistake("Choose a group."))
    store.change(
      "{profile.name} is enrolled.",
      (edit book) => book.enroll(profile, joined, store.now),
    )
  }

  fn submit() {
    @problem = none
    {
      if save() { on.close() }
    } catch mistake {
      @problem = mistake.message
    }
  }

  <FormDialog
    title={if learner is none { "New learner" } else { "Edit learner" }}
    problem={@problem}
    has_changes={@draft != draft_of(learner) or @group is not none}
    on.save={submit()}
    on.close={on.close()}
  >
    <div class="fields">
      <label>"Name" <input autofocus value={edit @draft.name}/></label>
      <label>"Team" <input value={edit @draft.team}/></label>
      if learner is none { <GroupField group={edit @group}/> }
    </div>
    <fieldset class="field">
      <legend>"Shifts"</legend>
      <select aria-label="When they take lessons" value={edit @draft.timing}>
        for timing in Timing.all {
          <option value={timing.name}>{words.timing(timing)}</option>
        }
      </select>
      <ShiftFields shifts={edit @draft.shifts}/>
      <LeaveFields leaves={edit @draft.leaves}/>
      <div class="row">
        <button
          type="button"
          class="small"
          on.click={@draft.shifts.push(shift_draft(office_hours))}
        >
          "Add a shift"
        </button>
        <button type="button" class="small" on.click={@draft.leaves.push(LeaveDraft {})}>
          "Add time away"
        </button>
      </div>
    </fieldset>
    <UnitPicker
      id="exempt"
      label="Units they already knew"
      hint="These count as completed, as after a placement test."
      among={store.book.course.units}
      chosen={@draft.exempt}
      on.choose={@draft.exempt = value}
    />
  </FormDialog>
}

view GroupField(edit group: Int?) {
  <label>
    "Group"
    <select value={edit @group}>
      <option value="">"Choose…"</option>
      for id, choice in store.book.groups {
        is_full = store.book.member_count(id) >= choice.places
        <option value="{Int(id)}" disabled={is_full}>
          "{choice.name}{if is_full { " (full)" } else { "" }}"
        </option>
      }
    </select>
  </label>
}

view ShiftFields(edit shifts: List<ShiftDraft>) {
  for index, shift in @shifts key index {
    name = "Shift {index + 1}"
    <div class="entry">
      <WeekdayPicker label="{name} days" days={edit @shifts[index].days}/>
      <input type="time" aria-label="{name} starts" value={edit @shifts[index].start}/>
      "to"
      <input type="time" aria-label="{name} ends" value={edit @shifts[index].end}/>
      if (shift.start, shift.end) is (some(start), some(end)) and end <= start {
        <small>"the next day"</small>
      }
      <Remove label="Remove shift {index + 1}" on.remove={_ = @shifts.remove(index)}/>
    </div>
  }
}

view LeaveFields(edit leaves: List<LeaveDraft>) {
  for index in 0..@leaves.size {
    <div class="entry">
      "Away"
      <input
        type="date"
        aria-label="Time away {index + 1} starts"
        min="2000-01-01"
        value={edit @leaves[index].first}
      />
      "to"
      <input
        type="date"
        aria-label="Time away {index + 1} ends"
        min="2000-01-01"
        value={edit @leaves[index].last}
      />
      <Remove label="Remove time away {index + 1}" on.remove={_ = @leaves.remove(index)}/>
    </div>
  }
}

view Remove(label: Str, on.remove) {
  <button type="button" class="ghost icon small remove" aria-label={label} on.click={on.remove()}>
    <Icon name={icons.x}/>
  </button>
}
