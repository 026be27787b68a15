// The first screen: who has gaps, and what can be done about them.
import avatar { Avatar }
import icons { Icon }
import ../bookings
import ../parts/advice { BookingFlags, GapLine, ProposalCard, SessionLink }
import ../parts/layout { Layout }
import ../parts/marks { GroupBadge, Standing, standing }
import ../parts/setup { Setup, is_set_up }
import ../rules/outlook { Outlook, far_behind }
import ../rules/staffing { teacher_flags }
import ../rules/transfers { compare_groups, recommended }
import ../store
import ../words

const flags_at_first = 3

live behind = store.outlooks.filter(it => not it.gaps.is_empty()).sorted_by(it => -it.gaps.size)

pub view CatchUp() at "/" in Layout {
  live places = @behind.sum(outlook => outlook.places_suggested())

  <title>"French Catch-Up Book"</title>
  <header>
    <hgroup>
      <h1>"Who needs to catch up"</h1>
      <p>
        {words.date(store.today)}
        if not @behind.is_empty() {
          " · {@behind.size} of {store.outlooks.size.with_noun("learner", "learners")} with gaps"
        }
      </p>
    </hgroup>
    if @places > 0 {
      <button class="primary" on.click={bookings.book_suggested(@behind)}>
        <Icon name={icons.calendar_check}/>
        "Book {@places.with_noun("suggested place", "suggested places")}"
      </button>
    }
  </header>
  if not @behind.is_empty() { <Tally/> }
  <div class="stack notices">
    <AttendanceToTake/>
    <TeacherFlags/>
    for outlook in store.outlooks key outlook.agenda.learner.id {
      <BookingFlags outlook={outlook}/>
    }
  </div>
  if not is_set_up(store.book) {
    <Setup book={store.book}/>
  } else if @behind.is_empty() {
    <div class="empty">
      <Icon name={icons.party_popper}/>
      <h2 lang="fr">"Tout le monde est à jour"</h2>
      <p>"Nobody has a unit to make up."</p>
    </div>
  } else {
    <div class="with-aside">
      <section class="stack">
        <h2>"Make-ups"</h2>
        for outlook in @behind key outlook.agenda.learner.id { <LearnerCard outlook={outlook}/> }
      </section>
      <Extras/>
    </div>
  }
}

// Each gap is one segment of the bar, which turns green as they're dealt with.
view Tally() {
  live standings = @behind.flat_map(it => it.gaps.map(gap => standing(store.book, it, gap.unit.id)))

  <div class="tally">
    for (state, label) in [
      (Standing.booked, "arranged"),
      (:suggested, "ready to book"),
      (:choice, "needing a choice"),
      (:unfilled, "with nothing in time"),
    ]
        key state {
      count = @standings.count(it => it == state)
      if count == 0 { continue }
      <div class="share share-{state.name}" style.flex-grow="{count}">
        <div class="segments">
          for segment in 0..min(count, 40) { <span></span> }
        </div>
        <p>
          <strong>"{count}"</strong> if count == 1 { " gap {label}" } else { " gaps {label}" }
        </p>
      </div>
    }
  </div>
}

view AttendanceToTake() {
  waiting = store.book.awaiting_attendance(store.now)
  oldest = waiting.first() else return

  <div class="notice waiting">
    <Icon name={icons.clipboard_list}/>
    <p>
      <strong>"{waiting.size.with_noun("session needs", "sessions need")} attendance. "</strong>
      "Start with {words.host_name(store.book, oldest)}, {words.when(oldest.lesson.slot)}."
    </p>
    <a class="button small" href="/timetable/{Int(oldest.id)}">"Take attendance"</a>
  </div>
}

view TeacherFlags() {
  var shows_all = false
  live flags = teacher_flags(store.book, store.now)
  live shown = if @shows_all { @flags.size } else { min(@flags.size, flags_at_first) }

  for flag in @flags[..@shown] {
    <div class="notice teacher-flag">
      <Icon name={icons.triangle_alert}/>
      <p>
        <strong>"{flag.teacher.name} {words.trouble(flag.trouble)}. "</strong>
        <SessionLink id={flag.session}/>
      </p>
    </div>
  }
  if @shown < @flags.size {
    <button class="small more" on.click={@shows_all = true}>"Show all {@flags.size}"</button>
  }
}

view LearnerCard(outlook: Outlook) {
  learner = outlook.agenda.learner

  <article class="card stack learner">
    <header class="row">
      <Avatar name={learner.profile.name}/>
      <h3><a href="/learners/{Int(learner.id)}">{learner.profile.name}</a></h3>
      <GroupBadge group={learner.group}/>
      if not outlook.suggested.is_empty() {
        label = "Book {outlook.places_suggested().with_noun("place", "places")}"
        <button
          class="small end"
          aria-label="{label} for {learner.profile.name}"
          on.click={bookings.book_suggested([outlook])}
        >
          {label}
        </button>
      }
    </header>
    for gap in outlook.gaps key gap.unit.id { <GapLine outlook={outlook} gap={gap}/> }
    if outlook.gaps.size >= far_behind { <TransferHint outlook={outlook}/> }
  </article>
}

view TransferHint(outlook: Outlook) {
  live best = recommended(compare_groups(store.book, outlook.agenda.learner, store.now))

  <div class="notice transfer">
    <Icon name={icons.arrow_right_left}/>
    <p>
      <strong>"Far behind. "</strong>
      if @best is some(best) {
        "In {best.group.name} they’d miss {words.unit_count(best.missed)} and repeat {words.unit_count(best.repeated)}."
      } else {
        "No other group would suit them better."
      }
    </p>
    <a href="/learners/{Int(outlook.agenda.learner.id)}#groups">"Compare groups"</a>
  </div>
}

view Extras() {
  live shared = store.proposals.filter(proposal => proposal.guests.size >= 2)

  <section class="stack">
    <h2>"Extra sessions"</h2>
    for proposal in @shared key (proposal.unit.id, proposal.slot) {
      <ProposalCard proposal={proposal}/>
    }
    if @shared.is_empty() {
      <p class="muted">
        "None would help several people just now. If one would help a single learner, it’s on their page."
      </p>
    } else if store.teachers.is_empty() {
      <small class="muted">
        "Each fits the shifts of everyone listed. Check that a teacher is free."
      </small>
    }
  </section>
}
