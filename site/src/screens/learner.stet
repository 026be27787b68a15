// One learner: their gaps, every session that could fill each, and their history.
import icons { Icon }
import router
import widgets/dialog
import widgets/toasts
import ../bookings
import ../forms/learner_form { LearnerForm }
import ../parts/advice { BookingFlags, GapLine, ProposalCard, SessionLink }
import ../parts/comparison { Comparison }
import ../parts/fortnight { Fortnight }
import ../parts/layout { Layout, Missing }
import ../parts/marks { GroupBadge, Legend, Strip }
import ../rules/agenda { free_places }
import ../rules/book { Book }
import ../rules/booking_flags { is_needed }
import ../rules/calendar { Instant }
import ../rules/gaps { Cause, Gap }
import ../rules/outlook { Outlook }
import ../rules/people { Learner, LearnerId }
import ../rules/sessions { Session }
import ../rules/shifts { Availability }
import ../store
import ../words

pub view LearnerScreen(id: Int) at "/learners/{id}" in Layout {
  if store.outlook_for(LearnerId(id)) is some(outlook) {
    <Heading outlook={outlook}/>
    <Strip outlook={outlook}/>
    <Legend/>
    <BookingFlags outlook={outlook}/>
    <div class="with-aside">
      <div class="stack sections">
        <Gaps outlook={outlook}/>
        <Fortnight outlook={outlook}/>
        <Comparison outlook={outlook}/>
      </div>
      <div class="stack sections">
        <Extras outlook={outlook}/>
        <Shifts hours={outlook.agenda.learner.profile.availability}/>
        <History outlook={outlook}/>
      </div>
    </div>
  } else {
    <Missing what="learner"/>
  }
}

// What the coordinator sends the learner, if they have a make-up booked.
fn invitation(book: Book, outlook: Outlook, now: Instant) -> Text? {
  learner = outlook.agenda.learner
  var lines = List<Text>()
  for session in book.upcoming(now) {
    if not session.guests.has(learner.id) or not is_needed(book, outlook, session.id) { continue }
    filled = outlook.filled_at(session.id).map(gap => gap.unit.id)
    units = if filled.is_empty() { session.lesson.planned } else { filled }
    place = [words.host_name(book, session), session.lesson.room].filter(it => it != "").join(", ")
    lines.push("- {words.when(session.lesson.slot)} ({place}): {words.unit_titles(book, units)}")
  }

  if lines.is_empty() { return none }
  "Bonjour {learner.profile.name}! Here are your French make-ups:\n{lines.join("\n")}"
}

action remove(learner: Learner) {
  skip if running

  name = learner.profile.name
  detail = "Their attendance and their bookings go too."
  is_sure = await dialog.confirm(
    "Remove {name}?",
    detail: detail,
    accept: "Remove them",
    is_destructive: true,
  )
  if is_sure
      and store.change("{name} was removed.", (edit book) => book.remove_learner(learner.id)) {
    router.push("/learners")
  }
}

view Heading(outlook: Outlook) {
  var is_editing = false

  action copy_message(message: Text) {
    skip if running

    is_copied = await Clipboard.write(message)
    toasts.show(if is_copied { "Copied, ready to send." } else { "This browser wouldn’t copy it." })
  }

  learner = outlook.agenda.learner

  <title>"{learner.profile.name} · French Catch-Up Book"</title>
  <header>
    <hgroup>
      <h1>{learner.profile.name}</h1>
      <p>
        <GroupBadge group={learner.group}/>
        if learner.profile.team != "" { " {learner.profile.team} ·" }
        " {outlook.agenda.completed.size} of {store.book.course.units.size.with_noun("unit", "units")} completed"
      </p>
    </hgroup>
    <button class="ghost" on.click={remove(learner)}>"Remove"</button>
    <button on.click={@is_editing = true}>"Edit"</button>
    if invitation(store.book, outlook, store.now) is some(message) {
      <button on.click={copy_message(message)}>
        <Icon name={icons.copy_icon}/>"Copy invitation"
      </button>
    }
    if not outlook.suggested.is_empty() {
      <button class="primary" on.click={bookings.book_suggested([outlook])}>
        "Book {outlook.places_suggested().with_noun("suggested place", "suggested places")}"
      </button>
    }
  </header>
  if @is_editing {
    <LearnerForm key={learner.id} learner={copy learner} on.close={@is_editing = false}/>
  }
}

table explain(cause: Cause) -> Str {
  :missed        => "Their group had this unit without them."
  :cannot_attend => "Their group has this unit only when they can’t be there."
  :assumed       => "Their group builds on this unit without teaching it first."
  :before_start  => "Their group starts later in the course than this unit."
}

view Gaps(outlook: Outlook) {
  <section class="stack">
    <h2>"Units to make up"</h2>
    if outlook.gaps.is_empty() { <p class="muted">"None. They’re level with their group."</p> }
    for gap in outlook.gaps key gap.unit.id {
      sessions = store.book.upcoming(store.now).filter(it => it.lesson.planned.has(gap.unit.id))
      <article class="card stack">
        <GapLine outlook={outlook} gap={gap}/>
        <details>
          <summary>
            "Unit {words.unit_number(store.book, gap.unit.id)} is in {sessions.size.with_noun("upcoming session", "upcoming sessions")}"
          </summary>
          <small class="muted">{explain(gap.cause)}</small>
          <ul class="list options">
            for session in sessions {
              <Option outlook={outlook} gap={gap} session={session}/>
            }
          </ul>
        </details>
      </article>
    }
  </section>
}

// A session that teaches a gap's unit, with its button or the reason why it won't do.
view Option(outlook: Outlook, gap: Gap, session: Session) {
  learner = outlook.agenda.learner
  name = "{words.host_name(store.book, session)} on {words.date(session.lesson.slot.day)}"

  <li>
    <div><SessionLink id={session.id}/></div>
    if session.guests.has(learner.id) {
      <button
        class="small ghost"
        aria-label="Cancel booking with {name}"
        on.click={bookings.cancel(session.id, learner.id)}
      >
        "Cancel booking"
      </button>
    } else if session.has_member(learner) {
      <small>"Their own group"</small>
    } else if outlook.agenda.obstacle(store.book, session, gap.unit) is some(obstacle) {
      <small>{words.obstacle(store.book, obstacle)}</small>
    } else {
      <small>
        {words.places(free_places(store.book, session))}
        if not gap.is_in_time(session.id, session.lesson.slot) { ", but after it’s needed" }
      </small>
      <button
        class="small"
        aria-label="Book with {name}"
        on.click={bookings.book_place(learner.id, session.id, gap.unit.id)}
      >
        "Book"
      </button>
    }
  </li>
}

view Extras(outlook: Outlook) {
  proposals = store.proposals.filter(proposal => proposal.includes(outlook.agenda))

  if proposals.is_empty() { return }
  <section class="stack">
    <h2>"Extra sessions"</h2>
    for proposal in proposals key (proposal.unit.id, proposal.slot) {
      <ProposalCard proposal={proposal}/>
    }
  </section>
}

view Shifts(hours: Availability) {
  <section class="stack">
    <hgroup><h2>"Shifts"</h2><p>{words.timing(hours.timing)}</p></hgroup>
    <ul class="list shifts">
      for index, shift in hours.shifts key index { <li>{words.shift(shift)}</li> }
      for index, leave in hours.leaves key index { <li>{words.leave(leave)}</li> }
    </ul>
  </section>
}

view History(outlook: Outlook) {
  (id, exempt) = (outlook.agenda.learner.id, outlook.agenda.learner.profile.exempt)
  sessions = store.book.sessions_where(it => it.attendance is some(taken) and taken.lists(id))

  <section class="stack">
    <h2>"Attendance"</h2>
    if sessions.is_empty() { <p class="muted">"None has been taken yet."</p> }
    <ul class="list history">
      for session in sessions.reversed() {
        attendance = session.attendance else continue
        <li>
          <div>
            <a lang="fr" href="/timetable/{Int(session.id)}">
              {words.unit_titles(store.book, attendance.taught)}
            </a>
            <small>
              "{words.date(session.lesson.slot.day)} · {words.host_name(store.book, session)}"
            </small>
          </div>
          if attendance.present.has(id) {
            <span class="badge">"Present"</span>
          } else {
            <span class="badge danger">"Absent"</span>
          }
        </li>
      }
    </ul>
    if not exempt.is_empty() {
      <small class="muted">"Already knew {words.unit_titles(store.book, exempt)}"</small>
    }
  </section>
}
