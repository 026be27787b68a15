// Learners, and the groups that they're in.
import json { Json }
import ./calendar { Instant }
import ./course { UnitId }
import ./shifts { Availability }
import ./teachers { TeacherId }

pub type GroupId = distinct Int
pub type LearnerId = distinct Int

pub type Places = Int where 1 <= it <= 999, "Give a number of places from 1 to 999."

// Members and guests share a group's places.
pub data Group is Json { key id: GroupId, name: Text, places: Places, teacher: TeacherId? = none }

pub data Profile is Json {
  name: Text,
  team: Text = "",
  availability: Availability,
  // The units that they knew already, as from a placement test.
  exempt: List<UnitId> = [],
}

pub data Move is Json { at: Instant, left: GroupId }

pub data Learner is Json {
  key id: LearnerId,
  profile: Profile,
  group: GroupId,
  moves: List<Move> = [],        // The oldest is first.
  enrolled_at: Instant? = none,  // Older books didn't record it.
}

// Attendance may be taken after a transfer, and has to list the group as it was on the day.
pub fn Learner.group_at(self, instant: Instant) -> GroupId {
  @moves.first_where(move => instant <= move.at)?.left else @group
}

pub fn Learner.move_to(edit self, group: GroupId, now: Instant) {
  @moves.push(Move { at: now, left: @group })
  @group = group
}
