// The sheet on which a session's attendance is taken or corrected.
import text_search
import unicode
import widgets/combobox { Combobox }
import widgets/dialog
import ../rules/book { Book }
import ../rules/course { UnitId }
import ../rules/people { Learner, LearnerId }
import ../rules/sessions { Attendance, Session }
import ../store
import ../words
import ./controls { MistakeAlert, form_state }
import ./unit_picker { UnitPicker }

// A new sheet supposes that all went as planned, so only the exceptions need entering.
fn starting_sheet(book: Book, session: Session) -> Attendance {
  if session.attendance is some(taken) { return taken }
  var sheet = Attendance { taught: session.lesson.planned, present: [] }
  for id, learner in book.learners {
    if not session.expects(learner) { continue }
    sheet.mark(id, learner.profile.availability.allows(session.lesson.slot))
  }

  sheet
}

// What has been entered and not yet saved. It's kept apart from the starting sheet, so that it
// outlasts a change to the book by an edit, Undo or another tab.
data Entries { taught: List<UnitId>? = none, is_present: Map<LearnerId, Bool> = Map() }

fn Entries.sheet(self, book: Book, session: Session) -> Attendance {
  var sheet = starting_sheet(book, session)
  if @taught is some(taught) {
    sheet.taught = book.course.select(taught).map(unit => unit.id)
  }

  for id, is_present in @is_present {
    learner = book.learners.get(id) else continue

    // Only someone who was expected can be absent.
    if is_present or session.expects(learner) {
      sheet.mark(id, is_present)
    } else {
      sheet.forget(id)
    }
  }

  sheet
}

pub view AttendanceSheet(session: Session) {
  var entries = Entries {}
  live sheet = @entries.sheet(store.book, session)
  live learners = store.outlooks.map(outlook => copy outlook.agenda.learner)
  live others = @learners.filter(learner => not @sheet.lists(learner.id))
  live form = form_state(
    @sheet != starting_sheet(store.book, session),
    () => save(),
    question: "Leave without saving the attendance?",
  )

  fn save() -> Bool {
    is_saved =
      store.change("Attendance saved.", (edit book) => book.record(session.id, @sheet, store.now))
    if is_saved { @entries = Entries {} }
    is_saved
  }

  action clear() {
    skip if running

    is_sure = await dialog.confirm(
      "Clear this attendance?",
      detail: "This takes back the units that the session credited.",
      accept: "Clear it",
      is_destructive: true,
    )
    if is_sure
        and store.change("Attendance cleared.", (edit book) => book.clear_attendance(session.id)) {
      @entries = Entries {}
    }
  }

  <form class="card sheet" on.submit={@form.submit()}>
    <h2>
      "Attendance " if session.attendance is not none { <span class="badge success">"Taken"</span> }
    </h2>
    <UnitPicker
      id="taught"
      label="Units actually taught"
      hint="These are what’s credited, whatever was planned."
      among={store.book.course.units}
      chosen={@sheet.taught}
      form={@form}
      on.choose={@entries.taught = value}
      on.clear={@form.forget_mistake()}
    />
    <fieldset>
      <legend>"Who was there"</legend>
      <div class="roll">
        for learner in @learners if @sheet.lists(learner.id) {
          <RollCall
            session={session}
            learner={learner}
            is_present={@sheet.present.has(learner.id)}
            on.mark={@entries.is_present[learner.id] = value}
          />
        }
      </div>
    </fieldset>
    if not @others.is_empty() {
      <WalkIn among={@others} on.add={@entries.is_present[value] = true}/>
    }
    <p class="outcome" role="status">
      if @sheet.taught.is_empty() or @sheet.present.is_empty() {
        "Nobody is credited with anything."
      } else {
        "Credit for {@sheet.present.size.with_noun("learner", "learners")}: "
        <strong lang="fr">{words.unit_titles(store.book, @sheet.taught)}</strong>
      }
    </p>
    <MistakeAlert form={@form}/>
    <footer>
      if session.attendance is not none {
        <button type="button" class="ghost" on.click={clear()}>"Clear attendance"</button>
      }
      <button class="primary" disabled={session.attendance == @sheet and @form.unpicked == ""}>
        "Save attendance"
      </button>
    </footer>
  </form>
}

// A <select> won't do here, since it takes each key that's pressed for a choice.
view WalkIn(among: [Learner], on.add: LearnerId) {
  var typed = ""
  live wanted = text_search.fold(unicode.trim(@typed))

  // Enter picks the first, so "Ana" has to come before "Adriana".
  live matches = among
    .filter(it => text_search.contains(it.profile.name, @wanted))
    .sorted_by(it => not text_search.fold(it.profile.name).starts_with(@wanted))

  fn add(learner: Learner) {
    @typed = ""
    on.add(learner.id)
  }

  // An Enter that picks nobody mustn't go on to save the sheet.
  <Combobox
    aria-label="Add someone else who came"
    placeholder="Add someone else who came…"
    text={@typed}
    options={@matches}
    mode={if @wanted == "" { :suggest } else { :auto_highlight }}
    no_options="Nobody else has that name"
    on.input={@typed = value}
    on.pick={add(value)}
    on.keydown.enter={event.prevent_default()}
  >
    view row(learner) { {learner.profile.name} }
  </Combobox>
}

view RollCall(session: Session, learner: Learner, is_present: Bool, on.mark: Bool) {
  <label class.absent={not is_present}>
    <input
      type="checkbox"
      aria-label={learner.profile.name}
      checked={is_present}
      on.change={on.mark(checked)}
    />
    <span>
      {learner.profile.name}
      if not session.has_member(learner) { " " <span class="badge">"Guest"</span> }
    </span>
  </label>
}
