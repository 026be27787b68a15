// Days and times as the clock on the workplace's wall shows them, with no time zone.
import json { Json }
import time

pub const minutes_a_day = 1440

// Days are counted from Thursday, January 1, 1970.
pub type Day = time.DayNumber

// Monday is 1 and Sunday is 7.
pub type Weekday = Int where 1 <= it <= 7

// Minutes are counted from midnight.
pub type Minute = Int where 0 <= it < minutes_a_day

// An instant is a count of minutes from the start of day 0.
pub type Instant = Int

pub fn weekday(day: Int) -> Weekday { (day + 3).floor_mod(7) + 1 }

pub fn monday_of(day: Int) -> Int { day - weekday(day) + 1 }

pub fn day_of(instant: Instant) -> Int { instant.floor_div(minutes_a_day) }

// A stretch of one day, from `start` up to but not including `end`.
pub data Slot is Json { day: Day, start: Minute, end: Minute } where start < end

pub fn Slot.starts_at(self) -> Instant { @day * minutes_a_day + @start }

pub fn Slot.ends_at(self) -> Instant { @day * minutes_a_day + @end }

pub fn Slot.minutes(self) -> Int { @end - @start }

// Whether this is over by the time that the other begins.
pub fn Slot.is_before(self, other: Slot) -> Bool {
  claim result == (@ends_at() <= other.starts_at())

  @day < other.day or (@day == other.day and @end <= other.start)
}

pub fn Slot.overlaps(self, other: Slot) -> Bool {
  claim result == not (@is_before(other) or other.is_before(self))

  @day == other.day and @start < other.end and other.start < @end
}

test "weekdays agree with the calendar's" (day: Day) {
  expect weekday(day) == time.Date.from_day_number(day).weekday()
  expect weekday(monday_of(day)) == 1 and 0 <= day - monday_of(day) < 7
}
