// The groups, and how far each has got.
import icons { Icon }
import widgets/dialog
import ../forms/group_form { GroupForm }
import ../parts/layout { Layout }
import ../rules/gaps { progress_of }
import ../rules/people { Group, GroupId }
import ../store
import ../words

pub view Groups() at "/groups" in Layout {
  var is_adding = false

  <title>"Groups · French Catch-Up Book"</title>
  <header>
    <hgroup>
      <h1>"Groups"</h1><p>"Each moves at its own pace. Its spare places are open to guests."</p>
    </hgroup>
    <button class="primary" on.click={@is_adding = true}>
      <Icon name={icons.plus}/>"Add a group"
    </button>
  </header>
  if @is_adding { <GroupForm on.close={@is_adding = false}/> }
  if store.book.groups.is_empty() { <div class="empty">"There are no groups yet."</div> }
  <div class="groups">
    for group in store.book.groups.values() { <GroupCard group={group}/> }
  </div>
}

action remove(group: Group) {
  skip if running

  detail = "Its planned lessons go too."
  if await dialog.confirm(
    "Remove {group.name}?",
    detail: detail,
    accept: "Remove it",
    is_destructive: true,
  ) {
    store.change("{group.name} was removed.", (edit book) => book.remove_group(group.id))
  }
}

view GroupCard(group: Group) {
  var is_editing = false

  members = store.outlooks.map(it => copy it.agenda.learner).filter(it => it.group == group.id)

  <article class="card stack">
    <div class="row tools">
      <hgroup>
        <h2>{group.name}</h2>
        <p>
          if words.teacher_name(store.book, group.teacher) is some(name) { "{name} · " }
          "{members.size} of {group.places.with_noun("place", "places")} taken"
        </p>
      </hgroup>
      <button class="ghost icon end" aria-label="Edit {group.name}" on.click={@is_editing = true}>
        <Icon name={icons.pencil}/>
      </button>
      if not store.book.uses_group(group.id) {
        <button class="ghost icon" aria-label="Remove {group.name}" on.click={remove(group)}>
          <Icon name={icons.trash_2}/>
        </button>
      }
    </div>
    <Pace group={group.id}/>
    <div class="row members">
      for member in members {
        <a href="/learners/{Int(member.id)}">{member.profile.name}</a>
      }
    </div>
    if @is_editing {
      <GroupForm key={group.id} group={group} on.close={@is_editing = false}/>
    }
  </article>
}

view Pace(group: GroupId) {
  progress = progress_of(store.book, group)

  <div class="pace" aria-hidden="true">
    for number, unit in store.book.course.units {
      <span class="mark" class.taught={progress.taught.has(unit.id)} data-tip={unit.title}>
        "{number + 1}"
      </span>
    }
  </div>
  <p class="next">
    "{progress.taught.size.with_noun("unit", "units")} taught. "
    if store.book.upcoming(store.now).first_where(it => it.is_of(group)) is some(next) {
      "Next lesson: "
      <a href="/timetable/{Int(next.id)}">{words.when(next.lesson.slot)}</a>
    } else {
      "No lessons are planned."
    }
  </p>
}
