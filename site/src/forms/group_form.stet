// Adds a group, or edits its name, its teacher and its places.
import unicode
import ../rules/people { Group, Places }
import ../rules/teachers { TeacherId }
import ../store
import ./controls { FormDialog, Mistake, check_unchanged, form_state }
import ./teacher_field { TeacherField }

const usual_places = 8

data Draft { name: Text, teacher: TeacherId?, places: Places? }

fn draft_of(group: Group?) -> Draft {
  Draft {
    name: group?.name else "",
    teacher: group?.teacher,
    places: group?.places else usual_places,
  }
}

fn Draft.name_and_places(self) -> (Text, Places) {
  name = unicode.trim(@name)
  if name != "" and @places is some(places) { return (name, places) }
  fail Mistake("Give the group a name and a number of places.")
}

pub view GroupForm(group: Group? = none, on.close) {
  var opened = copy group
  var draft = draft_of(group)
  live form = form_state(@draft != draft_of(group), () => save())

  fn save() -> Bool {
    (name, places) = @draft.name_and_places()
    store.change("{name} was saved.", (edit book) => {
      if group is some(existing) { check_unchanged(@opened, copy book.groups.get(existing.id)) }
      id = book.save_group(group?.id, name, places)
      book.hand_over(id, @draft.teacher, store.now)
    })
  }

  <FormDialog
    title={if group is none { "New group" } else { "Edit group" }}
    form={@form}
    on.close={on.close()}
  >
    <div class="fields">
      <label>"Name" <input autofocus value={edit @draft.name}/></label>
      <TeacherField teacher={edit @draft.teacher}/>
      <label>"Places" <input inputmode="numeric" value={edit @draft.places}/></label>
    </div>
    <small class="muted">"Count everyone that a lesson can hold, guests included."</small>
    if group is some(existing) and @draft.teacher != existing.teacher {
      <small class="muted">
        "Its coming lessons change teacher too, unless they have a substitute."
      </small>
    }
  </FormDialog>
}
