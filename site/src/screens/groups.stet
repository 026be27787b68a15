// The groups, and how far each has got.
import icons { Icon }
import unicode
import widgets/dialog
import ../forms/controls { FormDialog, check_unchanged }
import ../forms/teacher_field { TeacherField }
import ../parts/layout { Layout }
import ../rules/gaps { progress_of }
import ../rules/people { Group, GroupId, Places }
import ../store
import ../words

pub view Groups() at "/groups" in Layout {
  var is_adding = false

  <title>"Groups · French Catch-Up Book"</title>
  <header>
    <hgroup>
      <h1>"Groups"</h1><p>"Each moves at its own pace. Its spare places are open to guests."</p>
    </hgroup>
    <button class="primary" on.click={@is_adding = true}>
      <Icon name={icons.plus}/>"Add a group"
    </button>
  </header>
  if @is_adding { <GroupForm on.close={@is_adding = false}/> }
  if store.book.groups.is_empty() { <div class="empty">"There are no groups yet."</div> }
  <div class="groups">
    for group in store.book.groups.values() { <GroupCard group={group}/> }
  </div>
}

action remove(group: Group) {
  skip if running

  detail = "Its planned lessons go too."
  if await dialog.confirm(
    "Remove {group.name}?",
    detail: detail,
    accept: "Remove it",
    is_destructive: true,
  ) {
    store.change("{group.name} was removed.", (edit book) => book.remove_group(group.id))
  }
}

view GroupCard(group: Group) {
  var is_editing = false

  members = store.outlooks.map(it => copy it.agenda.learner).filter(it => it.group == group.id)

  <article class="card stack">
    <div class="row tools">
      <hgroup>
        <h2>{group.name}</h2>
        <p>
          if words.teacher_name(store.book, group.teacher) is some(name) { "{name} · " }
          "{members.size} of {group.places.with_noun("place", "places")} taken"
        </p>
      </hgroup>
      <button class="ghost icon end" aria-label="Edit {group.name}" on.click={@is_editing = true}>
        <Icon name={icons.pencil}/>
      </button>
      if not store.book.uses_group(group.id) {
        <button class="ghost icon" aria-label="Remove {group.name}" on.click={remove(group)}>
          <Icon name={icons.trash_2}/>
        </button>
      }
    </div>
    <Pace group={group.id}/>
    <div class="row members">
      for member in members {
        <a href="/learners/{Int(member.id)}">{member.profile.name}</a>
      }
    </div>
    if @is_editing {
      <GroupForm key={group.id} group={group} on.close={@is_editing = false}/>
    }
  </article>
}

view Pace(group: GroupId) {
  progress = progress_of(store.book, group)

  <div class="pace" aria-hidden="true">
    for number, unit in store.book.course.units {
      <span class="mark" class.taught={progress.taught.has(unit.id)} data-tip={unit.title}>
        "{number + 1}"
      </span>
    }
  </div>
  <p class="next">
    "{progress.taught.size.with_noun("unit", "units")} taught. "
    if store.book.upcoming(store.now).first_where(it => it.is_of(group)) is some(next) {
      "Next lesson: "
      <a href="/timetable/{Int(next.id)}">{words.when(next.lesson.slot)}</a>
    } else {
      "No lessons are planned."
    }
  </p>
}

const usual_places = 8

view GroupForm(group: Group? = none, on.close) {
  var opened = copy group
  var name: Text = group?.name else ""
  var teacher = group?.teacher
  var places: Places? = group?.places else usual_places
  var problem: Text? = none

  fn save() {
    trimmed = unicode.trim(@name)
    @problem = if trimmed == "" or @places is none {
      "Give the group a name and a number of places."
    } else {
      none
    }

    if @problem is not none { return }
    count = @places else return
    is_saved = store.change("{trimmed} was saved.", (edit book) => {
      if group is some(existing) { check_unchanged(@opened, copy book.groups.get(existing.id)) }
      id = book.save_group(group?.id, trimmed, count)
      book.hand_over(id, @teacher, store.now)
    })

    if is_saved { on.close() }
  }

  <FormDialog
    title={if group is none { "New group" } else { "Edit group" }}
    problem={@problem}
    has_changes={
      @name != (group?.name else "")
        or @teacher != group?.teacher
        or @places != (group?.places else usual_places)
    }
    on.save={save()}
    on.close={on.close()}
  >
    <div class="fields">
      <label>"Name" <input autofocus value={edit @name}/></label>
      <TeacherField teacher={edit @teacher}/>
      <label>"Places" <input inputmode="numeric" value={edit @places}/></label>
    </div>
    <small class="muted">"Count everyone that a lesson can hold, guests included."</small>
    if group is some(existing) and @teacher != existing.teacher {
      <small class="muted">
        "Its coming lessons change teacher too, unless they have a substitute."
      </small>
    }
  </FormDialog>
}
