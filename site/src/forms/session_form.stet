// Adds a session or a whole run of them, or edits one.
import time
import ../rules/calendar { Day, Slot, Weekday }
import ../rules/course { UnitId }
import ../rules/people { GroupId, Places }
import ../rules/scheduling { add_lessons, change_lesson, series }
import ../rules/sessions { Host, Lesson, Session }
import ../rules/teachers { TeacherId }
import ../store
import ../words
import ./controls {
  FormDialog, Mistake, WeekdayPicker, check_unchanged, form_state, minute_of, time_of,
}
import ./teacher_field { TeacherField }
import ./unit_picker { UnitPicker }

data Draft {
  group: Int?,  // It's none for an extra session.
  places: Places?,
  teacher: TeacherId?,
  date: time.Date?,
  start: time.TimeOfDay?,
  end: time.TimeOfDay?,
  room: Text,
  planned: List<UnitId>,
  repeat_on: List<Weekday> = [],
}

fn draft_of(lesson: Lesson) -> Draft {
  Draft {
    group: if lesson.host is :group(id) { Int(id) } else { none },
    places: if lesson.host is :extra(places) { places } else { 6 },
    teacher: lesson.teacher,
    date: time.Date.from_day_number(lesson.slot.day),
    start: time_of(lesson.slot.start),
    end: time_of(lesson.slot.end),
    room: lesson.room,
    planned: lesson.planned,
  }
}

fn Draft.lesson(self) -> Lesson {
  (some(date), some(from), some(to)) =
    (@date, @start, @end) else fail Mistake("Give the date and both times.")
  (start, end) = (minute_of(from), minute_of(to))
  if end <= start { fail Mistake("The session has to end after it starts.") }

  host: Host = if @group is some(id) {
    :group(GroupId(id))
  } else {
    :extra(@places else fail Mistake("Give the number of places."))
  }

  Lesson {
    host,
    slot: Slot { day: date.day_number(), start, end },
    room: @room.trim(),
    planned: @planned,
    teacher: @teacher,
  }
}

fn blank_lesson(day: Day) -> Lesson {
  group = copy store.book.groups.values().first()
  host = group.map(it => Host.group(it.id)) else :extra(6)
  Lesson {
    host,
    slot: Slot { day, start: 10 * 60, end: 11 * 60 },
    planned: [],
    teacher: group?.teacher,
  }
}

fn teacher_of(group: Int?) -> TeacherId? { store.book.groups.get(GroupId(try group))?.teacher }

pub view SessionForm(day: Day, session: Session? = none, on.close, on.schedule: time.Date?) {
  var opened = copy session?.lesson
  var first_draft = draft_of(@opened else blank_lesson(day))
  var draft = copy @first_draft
  live form = form_state(@draft != @first_draft, () => save())

  fn save() -> Bool {
    lesson = @draft.lesson()
    if session is some(existing) {
      return store.change("Session saved.", (edit book) => {
        check_unchanged(@opened, book.sessions.get(existing.id)?.lesson)
        change_lesson(edit book, existing.id, lesson)
      })
    }

    lessons = series(store.book.course, lesson, @draft.repeat_on)
    done = "{lessons.size.with_noun("session", "sessions")} added."
    is_saved = store.change(done, (edit book) => add_lessons(edit book, lessons))
    if is_saved { on.schedule(@draft.date) }
    is_saved
  }

  <FormDialog
    title={if session is none { "New sessions" } else { "Edit session" }}
    form={@form}
    on.close={on.close()}
  >
    <div class="fields">
      <label>
        "Group"
        <select
          disabled={session is not none}
          value={edit @draft.group}
          on.change={@draft.teacher = teacher_of(@draft.group)}
        >
          for id, group in store.book.groups { <option value="{Int(id)}">{group.name}</option> }
          <option value="">"None: an extra session"</option>
        </select>
      </label>
      if @draft.group is none {
        <label>"Places" <input inputmode="numeric" value={edit @draft.places}/></label>
      }
      <TeacherField teacher={edit @draft.teacher}/>
      <label>"Room" <input value={edit @draft.room}/></label>
    </div>
    <div class="fields">
      <label>
        "Date" <input type="date" min="2000-01-01" max="9999-01-01" value={edit @draft.date}/>
      </label>
      <label>"Starts" <input type="time" value={edit @draft.start}/></label>
      <label>"Ends" <input type="time" value={edit @draft.end}/></label>
    </div>
    <UnitPicker
      id="planned"
      label="Units planned"
      hint="Leave it empty for a review or a conversation hour."
      among={store.book.course.units}
      chosen={@draft.planned}
      form={@form}
      on.choose={@draft.planned = value}
    />
    if session is none {
      <fieldset class="field">
        <legend>"Then go on through the course, a unit a lesson, every"</legend>
        <WeekdayPicker label="Days to repeat on" days={edit @draft.repeat_on}/>
        <SeriesPreview draft={@draft}/>
      </fieldset>
    }
  </FormDialog>
}

view SeriesPreview(draft: Draft) {
  first = draft.lesson() catch _ { return }
  lessons = series(store.book.course, first, draft.repeat_on)

  <small class="muted preview">
    if lessons is [_, .., last] {
      "{lessons.size} sessions, ending on {words.date(last.slot.day)}."
    } else {
      "Just this one session."
    }
  </small>
}
