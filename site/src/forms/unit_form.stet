// Adds a unit, edits its title and its prerequisites, or removes it.
import unicode
import ../rules/course { Unit, UnitId }
import ../store
import ./controls { FormDialog, Mistake, check_unchanged, form_state }
import ./unit_picker { UnitPicker }

data Draft { title: Text, prerequisites: List<UnitId> }

fn draft_of(unit: Unit?) -> Draft {
  Draft { title: unit?.title else "", prerequisites: unit?.prerequisites else [] }
}

pub view UnitForm(unit: Unit? = none, on.close) {
  var opened = copy unit
  var draft = draft_of(unit)
  live form = form_state(@draft != draft_of(unit), () => save())

  fn save() -> Bool {
    title: Text = unicode.trim(@draft.title)
    if title == "" { fail Mistake("Give the unit a title.") }
    store.change("{title} was saved.", (edit book) => {
      if unit is some(existing) { check_unchanged(@opened, copy book.course.unit(existing.id)) }
      book.save_unit(unit?.id, title, @draft.prerequisites)
    })
  }

  fn remove(id: UnitId) {
    if store.change("The unit was removed.", (edit book) => book.remove_unit(id)) { on.close() }
  }

  units = store.book.course.units
  position = units.find_where(other => other.id == unit?.id) else units.size

  <FormDialog
    title={if unit is none { "New unit" } else { "Edit unit" }}
    form={@form}
    on.close={on.close()}
  >
    <label>"Title" <input autofocus lang="fr" value={edit @draft.title}/></label>
    <UnitPicker
      id="prerequisites"
      label="Prerequisites"
      hint="Any of the units that come before this one."
      among={units[..position]}
      chosen={@draft.prerequisites}
      form={@form}
      on.choose={@draft.prerequisites = value}
    />
    if unit is some(existing) {
      <div>
        <button type="button" class="link" on.click={remove(existing.id)}>
          "Remove this unit"
        </button>
      </div>
    }
  </FormDialog>
}
