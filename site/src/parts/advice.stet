// The pieces of advice that both the first screen and a learner's own screen show.
import icons { Icon }
import locale
import ../bookings
import ../rules/booking_flags { booking_flags }
import ../rules/extra_hours { is_usual }
import ../rules/extras { Proposal }
import ../rules/gaps { Gap }
import ../rules/outlook { Outlook }
import ../rules/sessions { SessionId }
import ../store
import ../words
import ./marks { Mark, standing }

pub view SessionLink(id: SessionId) {
  session = store.book.sessions.get(id) else return

  <a href="/timetable/{Int(id)}">
    "{words.host_name(store.book, session)}, {words.when(session.lesson.slot)}"
  </a>
}

fn has_started(id: SessionId) -> Bool {
  store.book.sessions.get(id) is some(session) and session.awaits_attendance(store.now)
}

pub view GapLine(outlook: Outlook, gap: Gap) {
  <div class="gap">
    <Mark unit={gap.unit.id} state={standing(store.book, outlook, gap.unit.id)}/>
    <div class="need">
      <span lang="fr">{gap.unit.title}</span>
      <small class="muted">{words.deadline(store.book, gap)}</small>
    </div>
    <div class="remedy">
      match outlook.remedy(store.book, gap) {
        :own_lesson(id) if has_started(id) => <Place
          id={id}
          tone="success"
          label="Awaiting attendance"
        />
        :own_lesson(id) => <Place id={id} tone="success" label="Their own group has it again"/>
        :booked(id) => <Place id={id} tone="success" label="Booked"/>
        :suggested(id) => <Place id={id} tone="warning" label="Suggested"/>
        :late(id) => <Place id={id} tone="danger" label="Arranged, but after it’s needed"/>
        :choice(id, reason) => {
          <Place id={id} tone="undecided" label={words.reason(store.book, reason)}/>
          if outlook.agenda.visit_for(gap.unit.id) is some(late) {
            <small class="muted">"Also arranged, but after it’s needed"</small>
            <small><SessionLink id={late.session}/></small>
          }
        }
        :nothing if gap.deadline is none => <span class="danger">"No session fits"</span>
        :nothing => <span class="danger">"No session fits in time"</span>
      }
      if store.unstaffed.has((outlook.agenda.learner.id, gap.unit.id)) {
        <small class="muted">"No teacher is free for an extra session"</small>
      }
    </div>
  </div>
}

view Place(id: SessionId, tone: Literal, label: Str) {
  <SessionLink id={id}/>
  <small class={tone}>{label}</small>
}

pub view BookingFlags(outlook: Outlook) {
  learner = outlook.agenda.learner

  for flag in booking_flags(store.book, outlook, store.now) {
    reason = flag.obstacle.map(it => words.obstacle(store.book, it)) else "Doesn’t fill a gap"
    <div class="notice booking-flag">
      <Icon name={icons.triangle_alert}/>
      <p>
        <strong>"{learner.profile.name}’s booking no longer works. "</strong>
        <SessionLink id={flag.session}/>
        ". {reason}."
      </p>
      <button class="small" on.click={bookings.cancel(flag.session, learner.id)}>
        "Cancel booking"
      </button>
    </div>
  }
}

pub view ProposalCard(proposal: Proposal) {
  title = words.unit_title(store.book, proposal.unit.id)
  late = proposal.guests.filter(guest => not guest.is_in_time(proposal.slot))

  <article class="card stack proposal">
    <hgroup>
      <h3 lang="fr">{title}</h3>
      <p>{words.when(proposal.slot)}</p>
    </hgroup>
    <p class="guests">
      "For {locale.list(proposal.guests.map(guest => copy guest.agenda.learner.profile.name))}"
    </p>
    if words.teacher_name(store.book, proposal.teacher) is some(name) {
      <p class="teacher">"With {name}"</p>
    }
    if late.is_empty() {
      <small class="success">"In time for the lessons that need it"</small>
    } else {
      <small class="warning">
        "Later than it’s needed for {locale.list(late.map(guest => copy guest.agenda.learner.profile.name))}"
      </small>
    }
    if not is_usual(proposal.slot) { <small class="warning">"Outside the usual hours"</small> }
    <button aria-label="Add and book {title}" on.click={bookings.accept(proposal)}>
      <Icon name={icons.calendar_plus}/>
      "Add and book"
    </button>
  </article>
}
