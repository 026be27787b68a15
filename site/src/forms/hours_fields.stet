// The part of a form that holds someone's weekly shifts and their time away.
import icons { Icon }
import time
import ../rules/calendar { Weekday }
import ../rules/shifts { Leave, Shift }
import ./controls { Mistake, WeekdayPicker, minute_of, time_of }

pub const day_shift = Shift { days: [1, 2, 3, 4, 5], start: 8 * 60, end: 16 * 60 }

pub data ShiftDraft { days: List<Weekday>, start: time.TimeOfDay?, end: time.TimeOfDay? }
pub data LeaveDraft { first: time.Date? = none, last: time.Date? = none }

pub fn shift_draft(shift: Shift) -> ShiftDraft {
  ShiftDraft { days: shift.days, start: time_of(shift.start), end: time_of(shift.end) }
}

pub fn leave_draft(leave: Leave) -> LeaveDraft {
  LeaveDraft {
    first: time.Date.from_day_number(leave.first),
    last: time.Date.from_day_number(leave.last),
  }
}

pub fn ShiftDraft.shift(self) -> Shift {
  if @days.is_empty() { fail Mistake("Choose at least one day for each shift.") }
  (some(start), some(end)) = (@start, @end) else fail Mistake("Give both times for each shift.")
  Shift { days: @days.sorted(), start: minute_of(start), end: minute_of(end) }
}

pub fn LeaveDraft.leave(self) -> Leave {
  (some(from), some(to)) = (@first, @last) else fail Mistake("Give both dates for the time away.")
  (first, last) = (from.day_number(), to.day_number())
  if last < first { fail Mistake("Time away can’t end before it starts.") }
  Leave { first, last }
}

pub view HoursFields(edit shifts: List<ShiftDraft>, edit leaves: List<LeaveDraft>) {
  <ShiftFields shifts={edit @shifts}/>
  <LeaveFields leaves={edit @leaves}/>
  <div class="row">
    <button type="button" class="small" on.click={@shifts.push(shift_draft(day_shift))}>
      "Add a shift"
    </button>
    <button type="button" class="small" on.click={@leaves.push(LeaveDraft {})}>
      "Add time away"
    </button>
  </div>
}

view ShiftFields(edit shifts: List<ShiftDraft>) {
  for index, shift in @shifts key index {
    name = "Shift {index + 1}"
    <div class="entry">
      <WeekdayPicker label="{name} days" days={edit @shifts[index].days}/>
      <input type="time" aria-label="{name} starts" value={edit @shifts[index].start}/>
      "to"
      <input type="time" aria-label="{name} ends" value={edit @shifts[index].end}/>
      if (shift.start, shift.end) is (some(start), some(end)) and end <= start {
        <small>"the next day"</small>
      }
      <Remove label="Remove shift {index + 1}" on.remove={_ = @shifts.remove(index)}/>
    </div>
  }
}

view LeaveFields(edit leaves: List<LeaveDraft>) {
  for index in 0..@leaves.size {
    <div class="entry">
      "Away"
      <input
        type="date"
        aria-label="Time away {index + 1} starts"
        min="2000-01-01"
        value={edit @leaves[index].first}
      />
      "to"
      <input
        type="date"
        aria-label="Time away {index + 1} ends"
        min="2000-01-01"
        value={edit @leaves[index].last}
      />
      <Remove label="Remove time away {index + 1}" on.remove={_ = @leaves.remove(index)}/>
    </div>
  }
}

view Remove(label: Str, on.remove) {
  <button type="button" class="ghost icon small remove" aria-label={label} on.click={on.remove()}>
    <Icon name={icons.x}/>
  </button>
}
