// Adds a teacher, or edits their name, their hours and their limit.
import unicode
import ../rules/teachers { Limit, Teacher, Terms }
import ../store
import ./controls { FormDialog, Mistake, check_unchanged, form_state }
import ./hours_fields { HoursFields, LeaveDraft, ShiftDraft, leave_draft, shift_draft }

data Draft { name: Text, limit: Limit?, shifts: List<ShiftDraft>, leaves: List<LeaveDraft> }

fn draft_of(teacher: Teacher?) -> Draft {
  terms = teacher?.terms else Terms {}
  Draft {
    name: teacher?.name else "",
    limit: terms.limit,
    shifts: terms.shifts.map(shift_draft),
    leaves: terms.leaves.map(leave_draft),
  }
}

fn Draft.terms(self) -> Terms {
  Terms {
    shifts: @shifts.map(it => it.shift()),
    leaves: @leaves.map(it => it.leave()),
    limit: @limit,
  }
}

pub view TeacherForm(teacher: Teacher? = none, on.close) {
  var opened = copy teacher
  var draft = draft_of(teacher)
  live form = form_state(@draft != draft_of(teacher), () => save())

  fn save() -> Bool {
    name: Text = unicode.trim(@draft.name)
    if name == "" { fail Mistake("Give the teacher’s name.") }
    terms = @draft.terms()
    store.change("{name} was saved.", (edit book) => {
      if teacher is some(existing) {
        check_unchanged(@opened, copy book.teachers.get(existing.id))
      }

      book.save_teacher(teacher?.id, name, terms)
    })
  }

  <FormDialog
    title={if teacher is none { "New teacher" } else { "Edit teacher" }}
    form={@form}
    on.close={on.close()}
  >
    <div class="fields">
      <label>"Name" <input autofocus value={edit @draft.name}/></label>
      <label>
        "Most extra hours a week"
        <input inputmode="numeric" placeholder="No limit" value={edit @draft.limit}/>
      </label>
    </div>
    <fieldset class="field">
      <legend>"Hours"</legend>
      if @draft.shifts.is_empty() {
        <small class="muted">"With no shift, any hour will do."</small>
      }
      <HoursFields shifts={edit @draft.shifts} leaves={edit @draft.leaves}/>
    </fieldset>
  </FormDialog>
}
