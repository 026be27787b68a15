// The units of the course, in teaching order, with their prerequisites.
import json { Json }

pub type UnitId = distinct Int

pub data Unit is Json { key id: UnitId, title: Text, prerequisites: List<UnitId> = [] }

pub data OutOfOrder {}

pub type Course { pub readonly units: List<Unit> }
  // A unit's prerequisites all come before it, so they can never go round in a circle.
  claim is_in_order(@units)

pub Course is Json

fn is_in_order(units: [Unit]) -> Bool {
  claim result == every at in 0..units.size {
    (every earlier in units[..at] { earlier.id != units[at].id })
      and every needed in units[at].prerequisites {
        any earlier in units[..at] { earlier.id == needed }
      }
  }

  for at, unit in units {
    earlier = units[..at]
    if earlier.any(other => other.id == unit.id) { return false }
    if not unit.prerequisites.all(needed => earlier.any(other => other.id == needed)) {
      return false
    }
  }

  true
}

pub fn Course.empty() -> Course { Course { units: [] } }

pub fn Course.new(take units: List<Unit>) -> Course {
  if not is_in_order(units) { fail OutOfOrder {} }
  Course { units }
}

pub fn Course.unit(self, id: UnitId) -> read Unit? {
  claim if result is some(found) {
    found.id == id and @units.has(found)
  } else {
    every unit in @units { unit.id != id }
  }

  @units.first_where(unit => unit.id == id)
}

pub fn Course.position(self, id: UnitId) -> Int? { @units.find_where(unit => unit.id == id) }

// The units that have these ids, in teaching order.
pub fn Course.select(self, ids: [UnitId]) -> List<Unit> { @units.filter(unit => ids.has(unit.id)) }

// Replaces the unit that has this id, or adds it at the end.
pub fn Course.including(self, take unit: Unit) -> Course {
  var units = copy @units
  if @position(unit.id) is some(at) { units[at] = unit } else { units.push(unit) }
  Course(units)
}

pub fn Course.without(self, id: UnitId) -> Course { Course(@units.filter(unit => unit.id != id)) }
