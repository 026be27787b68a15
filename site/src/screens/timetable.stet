// One week's sessions, day by day.
import icons { Icon }
import time
import widgets/dialog
import widgets/toasts
import ../forms/session_form { SessionForm }
import ../parts/layout { Layout }
import ../parts/marks { HostBadge }
import ../rules/agenda { free_places }
import ../rules/book { Refusal }
import ../rules/calendar { Day, monday_of, weekday }
import ../rules/calling_off { call_off, to_call_off }
import ../rules/sessions { Session }
import ../store
import ../words

pub view Timetable(edit week: time.Date? = none) at "/timetable" in Layout {
  var is_adding = false
  live monday = monday_of(@week?.day_number() else store.today)
  live days = List.filled_by(7, index => @monday + index).filter_map(day => Day.of(day))

  fn turn(weeks: Int) {
    @week = time.Date.from_day_number(Day.of(@monday + 7 * weeks) else return)
  }

  <title>"Timetable · French Catch-Up Book"</title>
  <header>
    <hgroup>
      <h1>"Timetable"</h1>
      <p>"Week of {words.date(@days[0])}, {time.Date.from_day_number(@days[0]).year}"</p>
    </hgroup>
    <div class="row tools">
      <button class="ghost icon" aria-label="Previous week" on.click={turn(-1)}>
        <Icon name={icons.chevron_left}/>
      </button>
      <button class="ghost" on.click={@week = none}>"This week"</button>
      <button class="ghost icon" aria-label="Next week" on.click={turn(1)}>
        <Icon name={icons.chevron_right}/>
      </button>
    </div>
    <button class="primary" on.click={@is_adding = true}>
      <Icon name={icons.plus}/>"Add sessions"
    </button>
  </header>
  if @is_adding {
    <SessionForm
      day={if @days.has(store.today) { store.today } else { @days[0] }}
      on.close={@is_adding = false}
      on.schedule={@week = value}
    />
  }
  <div class="week">
    for day in @days { <DayColumn day={day}/> }
  </div>
}

action ask_to_call_off(day: Day) {
  skip if running

  lost = to_call_off(store.book, day)
  if lost.is_empty() {
    toasts.show("That day’s attendance has been taken. Clear it first.", kind: :error)
    return
  }

  bookings = lost.sum(session => session.guests.size)
  held = store.book.sessions.count((_, session) => session.lesson.slot.day == day) - lost.size
  var notes = List<Text>()
  if bookings > 0 {
    notes.push("{bookings.with_noun("booking", "bookings")} will be lost")
  }

  if held > 0 {
    notes.push("{held.with_noun("session", "sessions")} with attendance taken will stay")
  }

  if not await dialog.confirm(
    "Call off {lost.size.with_noun("session", "sessions")} on {words.date(day)}?",
    detail: notes.join(", and "),
    accept: "Call off",
    is_destructive: true,
  ) {
    return
  }

  store.change("{words.date(day)} was called off.", (edit book) => {
    // Another tab may have changed the day while the question was open.
    if to_call_off(book, day) != lost { fail Refusal.gone }
    call_off(edit book, day)
  })
}

view DayColumn(day: Day) {
  shown = day
  sessions = store.book.sessions_where(session => session.lesson.slot.day == shown)

  if weekday(day) > 5 and sessions.is_empty() { return }
  <section class="day" aria-current={if day == store.today { "date" }}>
    <header class="top">
      <h2>{words.date(day)}</h2>
      if not sessions.is_empty() {
        <button
          class="small"
          aria-label="Call off {words.date(day)}"
          on.click={ask_to_call_off(day)}
        >
          "Call off"
        </button>
      }
    </header>
    for session in sessions { <SessionCard session={session}/> }
    if sessions.is_empty() { <small class="muted">"No sessions"</small> }
  </section>
}

view SessionCard(session: Session) {
  <a class="session" href="/timetable/{Int(session.id)}">
    <span class="top">
      <small>{words.hours(session.lesson.slot.start, session.lesson.slot.end)}</small>
      <HostBadge host={session.lesson.host}/>
    </span>
    <strong lang="fr">{words.unit_titles(store.book, session.units())}</strong>
    if words.teacher_name(store.book, session.lesson.teacher) is some(name) {
      <small class="teacher">{name}</small>
    }
    if session.attendance is some(attendance) {
      if Set.of(attendance.taught) != Set.of(session.lesson.planned) {
        <small>
          "Planned: " <s lang="fr">{words.unit_titles(store.book, session.lesson.planned)}</s>
        </small>
      }
      <small class="state">
        "{attendance.present.size} present, {attendance.absent.size} absent"
      </small>
    } else if session.awaits_attendance(store.now) {
      <span class="state badge warning">"Take attendance"</span>
    } else {
      <small class="state">
        if not session.guests.is_empty() { "{session.guests.size.with_noun("guest", "guests")}, " }
        {words.places(free_places(store.book, session))}
      </small>
    }
  </a>
}
