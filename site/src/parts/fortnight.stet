// A learner's next two weeks, with their lessons and make-ups drawn over their shifts.
import time
import ../rules/book { Book }
import ../rules/calendar { Day, minutes_a_day, weekday }
import ../rules/outlook { Outlook }
import ../rules/sessions { Session }
import ../rules/shifts { Availability }
import ../store
import ../words

table Kind  | label: Str {
  own       | "Own group"
  booked    | "Booked"
  suggested | "Suggested"
}

data Entry { session: Session, kind: Kind }

// The whole hours that the chart covers.
data Hours { first: Int, last: Int }

// How far down the chart a minute of the day is, as a percentage.
fn Hours.percent(self, minute: Int) -> F64 {
  shown = (@last - @first) * 60
  F64((minute - @first * 60).clamp(0, shown)) * 100.0 / F64(shown)
}

fn kind_of(session: Session, outlook: Outlook) -> Kind? {
  if session.has_member(outlook.agenda.learner) { return :own }
  if session.guests.has(outlook.agenda.learner.id) { return :booked }
  if outlook.suggests(session.id) { :suggested } else { none }
}

fn entries_on(days: [Day], book: Book, outlook: Outlook) -> List<Entry> {
  sessions = book.sessions_where(session => days.has(session.lesson.slot.day))
  sessions.filter_map(session => Entry { session, kind: try kind_of(session, outlook) })
}

// A working day, stretched to take in any early or late session, and the rest of any night off.
fn hours_for(entries: [Entry], days: [Day], availability: Availability) -> Hours {
  var hours = Hours { first: 8, last: 18 }
  for until in days.map(day => availability.away_until(day)) {
    if 0 < until < minutes_a_day {
      hours = Hours { first: 0, last: max(hours.last, until.ceil_div(60)) }
    }
  }

  for entry in entries {
    hours.first = min(hours.first, entry.session.lesson.slot.start / 60)
    hours.last = max(hours.last, entry.session.lesson.slot.end.ceil_div(60))
  }

  hours
}

pub view Fortnight(outlook: Outlook) {
  days = List.filled_by(14, ahead => store.today + ahead).filter_map(day => Day.of(day))
  entries = entries_on(days, store.book, outlook)
  availability = outlook.agenda.learner.profile.availability
  hours = hours_for(entries, days, availability)

  <section class="stack">
    <h2>"The next two weeks"</h2>
    <div class="chart">
      <div class="day" aria-hidden="true">
        <small></small>
        <div class="axis">
          for hour in hours.first..=hours.last by 2 {
            <span style.top="{hours.percent(hour * 60)}%">{words.clock(hour * 60)}</span>
          }
        </div>
      </div>
      for day in days {
        <DayColumn
          day={day}
          hours={hours}
          availability={availability}
          entries={entries.filter(it => it.session.lesson.slot.day == day)}
        />
      }
    </div>
    <div class="row key">
      <span><i class="shift"></i>"Shift"</span>
      for kind in Kind.all { <span><i class="is-{kind.name}"></i>{kind.label}</span> }
    </div>
  </section>
}

view DayColumn(day: Day, hours: Hours, availability: Availability, entries: [Entry]) {
  away_until = availability.away_until(day)

  <div class="day">
    <small>
      {words.weekday_name(weekday(day)).first_bytes(2)}<b>"{time.Date.from_day_number(day).day}"</b>
    </small>
    <div class="hours">
      if away_until > 0 {
        <span class="away" style.bottom="{100.0 - hours.percent(away_until)}%">"Away"</span>
      }
      for index, (start, end) in availability.shifts.flat_map(shift => shift.stretches_on(day))
          key index {
        if end <= away_until { continue }
        <span
          class="shift"
          style.top="{hours.percent(max(start, away_until))}%"
          style.bottom="{100.0 - hours.percent(end)}%"
        ></span>
      }
      for entry in entries key entry.session.id { <Block entry={entry} hours={hours}/> }
    </div>
  </div>
}

view Block(entry: Entry, hours: Hours) {
  (slot, units) = (entry.session.lesson.slot, entry.session.units())
  description = "{entry.kind.label}, {words.when(slot)}: {words.unit_titles(store.book, units)}"

  <a
    class="block is-{entry.kind.name}"
    href="/timetable/{Int(entry.session.id)}"
    aria-label={description}
    data-tip={description}
    style.top="{hours.percent(slot.start)}%"
    style.bottom="{100.0 - hours.percent(slot.end)}%"
  >
    {units.map(unit => words.unit_number(store.book, unit)).join("+")}
  </a>
}
