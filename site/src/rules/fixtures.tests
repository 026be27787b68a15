// A small book for tests to build on. Its six units form a chain, in which each needs the one
// before, except that unit 6 needs nothing.
import ./book { Book }
import ./calendar { Day, Instant, Slot, minutes_a_day }
import ./course { UnitId }
import ./people { GroupId, LearnerId, Profile }
import ./sessions { Attendance, Lesson, SessionId }
import ./shifts { Availability, Leave, Shift }

// Every test takes place on Monday, March 1, 2027. Books are built and rules are asked at 07:00,
// and a page's clock starts at 09:00.
pub const monday: Day = 20_878
pub const now: Instant = monday * minutes_a_day + 7 * 60

pub fn february(day: Int) -> Day { march(day - 28) }

pub fn march(day: Int) -> Day { monday + day - 1 }

pub fn april(day: Int) -> Day { march(day + 31) }

pub fn hour_at(day: Day, hour: Int) -> Slot { Slot { day, start: hour * 60, end: hour * 60 + 60 } }

pub fn days_away(first: Day, last: Day) -> List<Leave> { [Leave { first, last }] }

pub const maple = GroupId(7)
pub const birch = GroupId(8)
pub const cedar = GroupId(9)

pub fn units(numbers: [Int]) -> List<UnitId> { numbers.map(number => UnitId(number)) }

pub fn small_book() -> Book {
  var book = Book()
  for at, title in ["Bonjour", "Horaires", "Consignes", "Sécurité", "Téléphone", "Pause-café"] {
    book.save_unit(none, title, if 1 <= at <= 4 { units([at]) } else { [] })
  }

  for name in ["Maple", "Birch", "Cedar"] { book.save_group(none, name, 3) }
  book
}

pub fn works(name: Str, from: Int, to: Int) -> Profile {
  shift = Shift { days: [1, 2, 3, 4, 5], start: from * 60, end: to * 60 }
  Profile { name, availability: Availability { shifts: [shift] } }
}

pub fn join(
  edit book: Book,
  name: Str,
  group: GroupId,
  from: Int = 8,
  to: Int = 16,
) -> ignorable LearnerId {
  book.enroll(works(name, from, to), group, now)
}

pub fn plan(
  edit book: Book,
  group: GroupId,
  day: Day,
  hour: Int,
  planned: [Int],
) -> ignorable SessionId {
  book.schedule(Lesson { host: :group(group), slot: hour_at(day, hour), planned: units(planned) })
}

// Records a lesson that the group had last Friday.
pub fn teach(
  edit book: Book,
  group: GroupId,
  taught: [Int],
  present: [LearnerId] = [],
) -> ignorable SessionId {
  id = plan(edit book, group, february(26), 10, taught)
  book.record(id, Attendance { taught: units(taught), present }, now)
  id
}

pub fn completed(book: Book, learner: LearnerId) -> List<Int> {
  book.course.units.filter(unit => book.has_completed(learner, unit.id)).map(unit => Int(unit.id))
}

// Generated books draw on few groups, units and times, so that their sessions often compete.
pub type Few = Int where 0 <= it < 3
pub data Happening { group: Few, unit: Few, day: Few, hour: Few, also_unit_6: Bool }

// Each group has two members and one spare place. Everyone missed what their group has taught.
pub fn book_after(happenings: [Happening]) -> Book {
  var book = small_book()
  groups = [maple, birch, cedar]
  for group in groups {
    join(edit book, "All day", group)
    join(edit book, "Early", group, to: 11)
  }

  teach(edit book, maple, [1, 2, 3, 6])
  teach(edit book, birch, [1, 6])
  for it in happenings {
    planned: List<Int> = if it.also_unit_6 { [it.unit + 1, 6] } else { [it.unit + 1] }
    plan(edit book, groups[it.group], monday + it.day, 9 + it.hour, planned)
  }

  book
}
