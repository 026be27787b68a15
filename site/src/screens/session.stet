// One session: who's expected, and once it has started, its attendance.
import avatar { Avatar }
import icons { Icon }
import router
import time
import widgets/dialog
import ../bookings
import ../forms/attendance { AttendanceSheet }
import ../forms/session_form { SessionForm }
import ../parts/layout { Layout, Missing }
import ../rules/agenda { free_places }
import ../rules/falling_back { left_out, lessons_after, push_back }
import ../rules/outlook { Outlook }
import ../rules/sessions { Session, SessionId }
import ../store
import ../words

pub view SessionScreen(id: Int) at "/timetable/{id}" in Layout {
  if store.book.sessions.get(SessionId(id)) is some(session) {
    <Heading session={session}/>
    if session.is_upcoming(store.now) {
      <Roster session={session}/>
    } else {
      <LeftOut session={session}/>
      <AttendanceSheet key={session.id} session={session}/>
    }
  } else {
    <Missing what="session"/>
  }
}

action delete(session: Session) {
  skip if running

  detail = if session.guests.is_empty() { "" } else { "Its guests will lose their bookings." }
  if not await dialog.confirm(
    "Delete this session?",
    detail: detail,
    accept: "Delete it",
    is_destructive: true,
  ) {
    return
  }

  if store.change("The session was deleted.", (edit book) => book.remove_session(session.id)) {
    router.push("/timetable?week={time.Date.from_day_number(session.lesson.slot.day)}")
  }
}

view Heading(session: Session) {
  var is_editing = false

  lesson = session.lesson
  name = "{words.host_name(store.book, session)}, {words.when(lesson.slot)}"

  <title>"{name} · French Catch-Up Book"</title>
  <a class="row back" href="/timetable?week={time.Date.from_day_number(lesson.slot.day)}">
    <Icon name={icons.arrow_left}/>
    "Back to the week"
  </a>
  <header>
    <hgroup>
      <h1>{name}</h1>
      <p>
        if words.teacher_name(store.book, lesson.teacher) is some(teacher) { "{teacher} · " }
        if lesson.room != "" { "{lesson.room} · " }
        "Planned: {words.unit_titles(store.book, lesson.planned)}"
      </p>
    </hgroup>
    if session.attendance is none {
      <button on.click={@is_editing = true}>"Edit"</button>
      <button class="ghost" on.click={delete(session)}>"Delete"</button>
    }
  </header>
  if @is_editing {
    <SessionForm
      key={session.id}
      day={lesson.slot.day}
      session={copy session}
      on.close={@is_editing = false}
    />
  }
}

view LeftOut(session: Session) {
  fn push_plans_back() {
    store.change(
      "The group’s plans were moved back.",
      (edit book) => push_back(edit book, session.id),
    )
  }

  units = left_out(store.book, session)

  if units.is_empty() { return }
  <div class="notice waiting">
    <p>
      <strong>"Planned but not taught: {words.unit_titles(store.book, units)}. "</strong>
      "No other lesson of this group has it."
    </p>
    if not lessons_after(store.book, session).is_empty() {
      <button class="small" on.click={push_plans_back()}>
        "Teach it next, and push the rest back"
      </button>
    }
  </div>
}

view Roster(session: Session) {
  expected = store.outlooks.filter(outlook => session.expects(outlook.agenda.learner))

  <div class="card stack roster">
    <hgroup>
      <h2>"{expected.size} expected, {words.places(free_places(store.book, session))}"</h2>
      <p>"Attendance can be taken once the session has started."</p>
    </hgroup>
    <ul class="list">
      for outlook in expected key outlook.agenda.learner.id {
        <Seat session={session} outlook={outlook}/>
      }
    </ul>
  </div>
}

view Seat(session: Session, outlook: Outlook) {
  learner = outlook.agenda.learner

  <li>
    <Avatar name={learner.profile.name}/>
    <div>
      <a href="/learners/{Int(learner.id)}">{learner.profile.name}</a>
      if session.guests.has(learner.id) {
        <small>"Guest from {words.group_name(store.book, learner.group)}"</small>
      }
    </div>
    if not learner.profile.availability.allows(session.lesson.slot) {
      <span class="badge warning">"Can’t come"</span>
    }
    if session.guests.has(learner.id) {
      <button
        class="small ghost"
        aria-label="Cancel booking for {learner.profile.name}"
        on.click={bookings.cancel(session.id, learner.id)}
      >
        "Cancel booking"
      </button>
    }
  </li>
}
