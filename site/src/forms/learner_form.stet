// Enrolls a learner, or edits their details and shifts.
import unicode
import ../rules/course { UnitId }
import ../rules/people { GroupId, Learner, Profile }
import ../rules/shifts { Availability, Timing }
import ../store
import ../words
import ./controls { FormDialog, Mistake, check_unchanged, form_state }
import ./hours_fields { HoursFields, LeaveDraft, ShiftDraft, leave_draft, day_shift, shift_draft }
import ./unit_picker { UnitPicker }

data Draft {
  name: Text,
  team: Text,
  timing: Timing,
  shifts: List<ShiftDraft>,
  leaves: List<LeaveDraft>,
  exempt: List<UnitId>,
  group: Int? = none,  // Only a new learner is asked for one.
}

fn draft_of(learner: Learner?) -> Draft {
  profile = learner?.profile
    else Profile { name: "", availability: Availability { shifts: [day_shift] } }
  Draft {
    name: profile.name,
    team: profile.team,
    timing: profile.availability.timing,
    shifts: profile.availability.shifts.map(shift_draft),
    leaves: profile.availability.leaves.map(leave_draft),
    exempt: profile.exempt,
  }
}

fn Draft.profile(self) -> Profile {
  name = unicode.trim(@name)
  if name == "" { fail Mistake("Give the learner’s name.") }
  if @shifts.is_empty() and @timing == :during_shifts {
    fail Mistake("Add a shift, or they couldn’t come to any lesson.")
  }

  (shifts, leaves) = (@shifts.map(it => it.shift()), @leaves.map(it => it.leave()))
  availability = Availability { shifts, timing: @timing, leaves }
  Profile { name, team: unicode.trim(@team), availability, exempt: @exempt }
}

pub view LearnerForm(learner: Learner? = none, on.close) {
  var opened = copy learner?.profile
  var draft = draft_of(learner)
  live form = form_state(@draft != draft_of(learner), () => save())

  fn save() -> Bool {
    profile = @draft.profile()
    if learner is some(existing) {
      return store.change("Saved.", (edit book) => {
        check_unchanged(@opened, book.learners.get(existing.id)?.profile)
        book.set_profile(existing.id, profile)
      })
    }

    joined = GroupId(@draft.group else fail Mistake("Choose a group."))
    store.change(
      "{profile.name} is enrolled.",
      (edit book) => book.enroll(profile, joined, store.now),
    )
  }

  <FormDialog
    title={if learner is none { "New learner" } else { "Edit learner" }}
    form={@form}
    on.close={on.close()}
  >
    <div class="fields">
      <label>"Name" <input autofocus value={edit @draft.name}/></label>
      <label>"Team" <input value={edit @draft.team}/></label>
      if learner is none { <GroupField group={edit @draft.group}/> }
    </div>
    <fieldset class="field">
      <legend>"Shifts"</legend>
      <select aria-label="When they take lessons" value={edit @draft.timing}>
        for timing in Timing.all {
          <option value={timing.name}>{words.timing(timing)}</option>
        }
      </select>
      <HoursFields shifts={edit @draft.shifts} leaves={edit @draft.leaves}/>
    </fieldset>
    <UnitPicker
      id="exempt"
      label="Units they already knew"
      hint="These count as completed, as after a placement test."
      among={store.book.course.units}
      chosen={@draft.exempt}
      form={@form}
      on.choose={@draft.exempt = value}
    />
  </FormDialog>
}

view GroupField(edit group: Int?) {
  <label>
    "Group"
    <select value={edit @group}>
      <option value="">"Choose…"</option>
      for id, choice in store.book.groups {
        is_full = store.book.member_count(id) >= choice.places
        <option value="{Int(id)}" disabled={is_full}>
          "{choice.name}{if is_full { " (full)" } else { "" }}"
        </option>
      }
    </select>
  </label>
}
