// When someone works, and so when they can come to a lesson.
import json { Json }
import ./calendar { Day, Minute, Slot, Weekday, minutes_a_day, weekday }

// A shift begins on each of its days. Unless it ends later than it starts, it runs past midnight.
pub data Shift is Json { days: List<Weekday>, start: Minute, end: Minute }

// Some people are released from work for lessons, and others can't leave their post.
pub type Timing = during_shifts | outside_shifts
pub Timing is Json

// A holiday, or a stretch when work is too busy for lessons.
pub data Leave is Json { first: Day, last: Day } where first <= last

pub data Availability is Json {
  shifts: List<Shift>,
  timing: Timing = :during_shifts,
  leaves: List<Leave> = [],
}

spec fn is_working(shift: Shift, day: Day, minute: Int) -> Bool {
  end = if shift.start < shift.end { shift.end } else { shift.end + minutes_a_day }
  (shift.days.has(weekday(day)) and shift.start <= minute < end)
    or (shift.days.has(weekday(day - 1)) and minute + minutes_a_day < end)
}

// The parts of one day that the shift takes up. A night shift may have one at each end.
pub fn Shift.stretches_on(self, day: Day) -> List<(Int, Int)> {
  claim every minute: Minute {
    is_working(self, day, minute) == any stretch in result { stretch.0 <= minute < stretch.1 }
  }

  is_overnight = @end <= @start
  var stretches = List<(Int, Int)>()
  if is_overnight and @days.has(weekday(day - 1)) { stretches.push((0, @end)) }
  if @days.has(weekday(day)) {
    stretches.push((@start, if is_overnight { minutes_a_day } else { @end }))
  }

  stretches
}

// If the shift is under way at this minute, returns when it stops, which is midnight at the latest.
fn Shift.runs_until(self, day: Day, minute: Minute) -> Int? {
  claim (result is none) == not is_working(self, day, minute)
  claim if result is some(stop) {
    minute < stop and every later in minute..stop { is_working(self, day, later) }
  }

  is_overnight = @end <= @start
  if @days.has(weekday(day)) and @start <= minute {
    if is_overnight { return minutes_a_day }
    if minute < @end { return @end }
  }

  if is_overnight and @days.has(weekday(day - 1)) and minute < @end { return @end }
  none
}

fn Shift.overlaps(self, slot: Slot) -> Bool {
  claim result == any minute in slot.start..slot.end { is_working(self, slot.day, minute) }

  @runs_until(slot.day, slot.start) is not none
    or (slot.start <= @start < slot.end and @runs_until(slot.day, @start) is not none)
}

// Shifts that follow one another with no break count as one.
fn cover(shifts: [Shift], slot: Slot) -> Bool {
  claim result == every minute in slot.start..slot.end {
    any shift in shifts { is_working(shift, slot.day, minute) }
  }

  var reached: Int = slot.start
  while reached < slot.end {
    reached =
      shifts.filter_map(shift => shift.runs_until(slot.day, reached)).first() else return false
  }

  true
}

pub fn Availability.fits_shifts(self, slot: Slot) -> Bool {
  // Every minute of the slot is working time, or none of it is, as this person's timing asks.
  claim result == every minute in slot.start..slot.end {
    (any shift in @shifts { is_working(shift, slot.day, minute) }) == (@timing == :during_shifts)
  }

  match @timing {
    :during_shifts => cover(@shifts, slot)
    :outside_shifts => not @shifts.any(shift => shift.overlaps(slot))
  }
}

fn Availability.has_day_away(self, day: Int) -> Bool {
  @leaves.any(leave => leave.first <= day <= leave.last)
}

// They're away from this day's start until this minute. That's all of a day away, and on the next
// morning, what's left of any shift that started on it.
pub fn Availability.away_until(self, day: Day) -> Int {
  if @has_day_away(day) { return minutes_a_day }
  if not @has_day_away(day - 1) { return 0 }
  overnight = @shifts.filter(shift => shift.end <= shift.start and shift.days.has(weekday(day - 1)))
  overnight.map(shift => Int(shift.end)).max() else 0
}

// Whether the shift starts on that day, and takes up some of the slot.
spec fn falls_in(slot: Slot, shift: Shift, day: Int) -> Bool {
  end = if shift.start < shift.end { shift.end } else { shift.end + minutes_a_day }
  shift.days.has(weekday(day))
    and day * minutes_a_day + shift.start < slot.ends_at()
    and slot.starts_at() < day * minutes_a_day + end
}

pub fn Availability.is_away(self, slot: Slot) -> Bool {
  // No shift is longer than a day, so only yesterday's can reach into this one.
  spec was_taken_off = any shift in @shifts { falls_in(slot, shift, slot.day - 1) }
  claim result == (@has_day_away(slot.day) or (@has_day_away(slot.day - 1) and was_taken_off))

  slot.start < @away_until(slot.day)
}

// Suggestions, extra sessions, bookings and a learner's own lessons all go by this.
pub fn Availability.allows(self, slot: Slot) -> Bool {
  // A day away covers that whole day, and all of any shift that starts on it.
  spec is_around = every leave in @leaves {
    (slot.day < leave.first or leave.last < slot.day) and every day in leave.first..=leave.last {
      every shift in @shifts { not falls_in(slot, shift, day) }
    }
  }

  claim result == (@fits_shifts(slot) and is_around)

  @fits_shifts(slot) and not @is_away(slot)
}
