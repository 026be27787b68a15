// The book as it was saved while a group's teacher was only a name.
import json { Json }
import unicode
import ./course { Course }
import ./people { GroupId, Learner, LearnerId, Places }
import ./sessions { Session, SessionId }
import ./teachers { Teacher, TeacherId }

pub data GroupV1 is Json { key id: GroupId, name: Text, teacher: Text, places: Places }

pub type BookV1 {
  pub readonly course: Course = Course.empty(),
  pub readonly groups: Map<GroupId, GroupV1> = Map(),
  pub readonly learners: Map<LearnerId, Learner> = Map(),
  pub readonly sessions: Map<SessionId, Session> = Map(),
  pub readonly next_id: Int = 1,
}
  claim every id, group in @groups { group.id == id and Int(id) < @next_id }
  claim every id, learner in @learners { learner.id == id and Int(id) < @next_id }
  claim every id, session in @sessions { session.id == id and Int(id) < @next_id }

pub BookV1 is Json

// One for each different name. Each borrows the number of their first group, so no new id is
// needed.
pub fn BookV1.teachers(self) -> Map<TeacherId, Teacher> {
  var found = Map<TeacherId, Teacher>()
  for _, group in @groups {
    teacher = Teacher { id: TeacherId(Int(group.id)), name: unicode.trim(group.teacher) }
    if teacher.name != "" and not found.any((_, it) => it.is_named(teacher.name)) {
      found[teacher.id] = teacher
    }
  }

  found
}
