// The teachers, when each can teach, and what they've been given.
import icons { Icon }
import widgets/dialog
import ../forms/teacher_form { TeacherForm }
import ../parts/advice { SessionLink }
import ../parts/layout { Layout }
import ../rules/staffing { workload_of }
import ../rules/teachers { Teacher }
import ../store
import ../words

pub view Teachers() at "/teachers" in Layout {
  var is_adding = false

  <title>"Teachers · French Catch-Up Book"</title>
  <header>
    <hgroup>
      <h1>"Teachers"</h1><p>"Their hours, and how much extra time each can give."</p>
    </hgroup>
    <button class="primary" on.click={@is_adding = true}>
      <Icon name={icons.plus}/>"Add a teacher"
    </button>
  </header>
  if @is_adding { <TeacherForm on.close={@is_adding = false}/> }
  if store.teachers.is_empty() { <div class="empty">"There are no teachers yet."</div> }
  <div class="teachers">
    for teacher in store.teachers { <TeacherCard teacher={teacher}/> }
  </div>
}

action remove(teacher: Teacher) {
  skip if running

  if await dialog.confirm("Remove {teacher.name}?", accept: "Remove them", is_destructive: true) {
    store.change("{teacher.name} was removed.", (edit book) => book.remove_teacher(teacher.id))
  }
}

view TeacherCard(teacher: Teacher) {
  var is_editing = false

  terms = teacher.terms

  <article class="card stack">
    <div class="row tools">
      <hgroup><h2>{teacher.name}</h2><p>{words.limit(terms.limit)}</p></hgroup>
      <button class="ghost icon end" aria-label="Edit {teacher.name}" on.click={@is_editing = true}>
        <Icon name={icons.pencil}/>
      </button>
      if not store.book.uses_teacher(teacher.id) {
        <button class="ghost icon" aria-label="Remove {teacher.name}" on.click={remove(teacher)}>
          <Icon name={icons.trash_2}/>
        </button>
      }
    </div>
    <ul class="hours">
      if terms.shifts.is_empty() { <li>"Any hour"</li> }
      for index, shift in terms.shifts key index { <li>{words.shift(shift)}</li> }
      for index, leave in terms.leaves key index { <li>{words.leave(leave)}</li> }
    </ul>
    <ExtraTime teacher={teacher}/>
    <ComingSessions teacher={teacher}/>
    if @is_editing {
      <TeacherForm key={teacher.id} teacher={copy teacher} on.close={@is_editing = false}/>
    }
  </article>
}

view ExtraTime(teacher: Teacher) {
  workload = workload_of(store.book, teacher)

  <dl class="weeks">
    for (week, ahead) in [("this week", 0), ("next week", 7)] key ahead {
      minutes = workload.extra_minutes(store.today + ahead)
      <div>
        <dt>"Extra time {week}"</dt>
        <dd>{words.duration(minutes)}</dd>
        if teacher.terms.is_over_limit(minutes) { <dd class="badge danger">"Over the limit"</dd> }
      </div>
    }
  </dl>
}

view ComingSessions(teacher: Teacher) {
  sessions = store.book.upcoming(store.now).filter(it => it.lesson.teacher == teacher.id)

  <h3>{sessions.size.with_noun("coming session", "coming sessions")}</h3>
  if sessions.is_empty() { return }
  <ul class="coming">
    for session in sessions { <li><SessionLink id={session.id}/></li> }
  </ul>
}
