// Teachers, and when they work.
import json { Json }
import unicode
import ./calendar { Slot }
import ./shifts { Availability, Leave, Shift }

pub type TeacherId = distinct Int

pub type Limit = Int where 0 <= it, "Give a whole number of hours from 0, or leave it blank."

pub data Terms is Json {
  shifts: List<Shift> = [],  // With none, any hour will do.
  leaves: List<Leave> = [],
  limit: Limit? = none,  // It's the most hours of extra sessions from Monday to Sunday.
}

fn Terms.availability(self) -> Availability { Availability { shifts: @shifts, leaves: @leaves } }

pub fn Terms.is_away(self, slot: Slot) -> Bool { @availability().is_away(slot) }

pub fn Terms.covers(self, slot: Slot) -> Bool {
  @shifts.is_empty() or @availability().fits_shifts(slot)
}

pub fn Terms.allows(self, slot: Slot) -> Bool { @covers(slot) and not @is_away(slot) }

pub fn Terms.is_over_limit(self, extra_minutes: Int) -> Bool {
  claim result == (@limit is some(hours) and extra_minutes > hours * 60)

  @limit is some(hours) and extra_minutes.ceil_div(60) > hours
}

pub data Teacher is Json { key id: TeacherId, name: Text, terms: Terms = Terms {} }

pub fn Teacher.is_named(self, name: Str) -> Bool {
  unicode.name_key(@name) == unicode.name_key(name)
}
