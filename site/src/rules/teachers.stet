// Teachers, and when they work.
import json { Json }
import unicode
import ./shifts { Leave, Shift }

pub type TeacherId = distinct Int

pub type Limit = Int where 0 <= it, "Give a whole number of hours from 0, or leave it blank."

pub data Terms is Json {
  shifts: List<Shift> = [],  // With none, any hour will do.
  leaves: List<Leave> = [],
  limit: Limit? = none,  // It's the most hours of extra sessions from Monday to Sunday.
}

pub data Teacher is Json { key id: TeacherId, name: Text, terms: Terms = Terms {} }

pub fn Teacher.is_named(self, name: Str) -> Bool {
  unicode.name_key(@name) == unicode.name_key(name)
}
