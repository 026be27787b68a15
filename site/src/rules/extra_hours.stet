// The hours at which an extra session can be proposed, and which of them are the better ones.
import ./calendar { Day, Instant, Slot, day_of, weekday }

const days_searched = 14

// These are in minutes, and the times are counted from midnight.
const length = 60
const between_starts = 30
const last_start = 22 * 60 + 30  // A session has to end before midnight.
const first_usual_start = 7 * 60
const last_usual_start = 19 * 60
const office_opens = 9 * 60
const office_closes = 17 * 60

// An hour from each half hour, from tomorrow.
pub fn slots_searched(now: Instant) -> List<Slot> {
  claim every slot in result { now < slot.starts_at() }

  var slots = List<Slot>()
  for ahead in 1..=days_searched {
    day = Day.of(day_of(now) + ahead) else break
    for start in 0..=last_start by between_starts {
      slots.push(Slot { day, start, end: start + length })
    }
  }

  slots
}

// The usual hours are tried first, and they're the only ones that anyone is asked to in their own
// time.
pub fn is_usual(slot: Slot) -> Bool {
  weekday(slot.day) <= 5 and first_usual_start <= slot.start <= last_usual_start
}

// Office hours only break a tie. They aren't a part of the usual hours, as a weekend has them too.
pub fn is_in_office_hours(slot: Slot) -> Bool {
  office_opens <= slot.start and slot.end <= office_closes
}
