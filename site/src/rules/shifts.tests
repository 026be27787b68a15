// Day 4 is a Monday.
fn monday(start_hour: Int, end_hour: Int) -> Slot {
  Slot { day: 4, start: start_hour * 60, end: end_hour * 60 }
}

fn shift(day: Weekday, start_hour: Int, end_hour: Int) -> Shift {
  Shift { days: [day], start: start_hour * 60, end: end_hour * 60 }
}

test "a lesson on work time has to lie wholly inside a shift" {
  hours = Availability { shifts: [shift(1, 8, 16)] }
  expect hours.allows(monday(8, 9)) and hours.allows(monday(15, 16))
  expect not hours.allows(monday(7, 9)) and not hours.allows(monday(15, 17))
  expect not hours.allows(Slot { ..monday(8, 9), day: 5 })
}

test "a lesson on one's own time may touch a shift but not overlap it" {
  hours = Availability { shifts: [shift(1, 8, 16)], timing: :outside_shifts }
  expect hours.allows(monday(7, 8)) and hours.allows(monday(16, 17))
  expect not hours.allows(monday(15, 17)) and not hours.allows(monday(7, 17))
}

test "Sunday's night shift runs on into Monday morning" {
  hours = Availability { shifts: [shift(7, 22, 8)] }
  expect hours.allows(monday(7, 8))
  expect not hours.allows(monday(8, 9)) and not hours.allows(monday(22, 23))
}

test "a lesson can straddle two shifts, but not a break between them" {
  expect Availability { shifts: [shift(1, 12, 16), shift(1, 8, 12)] }.allows(monday(11, 14))
  expect not Availability { shifts: [shift(1, 13, 16), shift(1, 8, 12)] }.allows(monday(11, 14))
}

test "time away includes its first and last days" {
  hours = Availability {
    shifts: [],
    timing: :outside_shifts,
    leaves: [Leave { first: 4, last: 6 }],
  }

  expect [3, 4, 6, 7].map(day => hours.allows(Slot { ..monday(8, 9), day }))
    == [true, false, false, true]
}

test "a day away covers the shifts that start on it, to the last minute of the longest" {
  shifts = [shift(7, 22, 4), shift(7, 23, 6), shift(1, 5, 12)]
  hours = Availability { shifts, leaves: [Leave { first: 3, last: 3 }] }
  expect not hours.allows(Slot { ..monday(5, 7), start: 6 * 60 - 1 })
  expect hours.allows(monday(6, 7))
}

test "a shift of 24 hours is covered to its end, and one that ends at midnight adds nothing" {
  leaves: List<Leave> = [Leave { first: 3, last: 3 }]
  expect Availability { shifts: [shift(7, 10, 10)], leaves }.away_until(4) == 10 * 60
  expect Availability { shifts: [shift(7, 16, 0), shift(1, 0, 8)], leaves }.allows(monday(0, 1))
}
