// The kit that every test builds its book with, whether it tests a rule or a screen.
import ./book { Book }
import ./calendar { Day, Instant, Slot, minutes_a_day }
import ./course { UnitId }
import ./outlook { Outlook, Remedy }
import ./people { GroupId, LearnerId, Places, Profile }
import ./sessions { Attendance, Lesson, SessionId }
import ./sharing { outlooks_of }
import ./shifts { Availability, Leave, Shift }
import ./teachers { TeacherId }

// Every test takes place on Monday, March 1, 2027. Books are built and rules are asked at 07:00,
// and a page's clock starts at 09:00.
pub const monday: Day = 20_878
pub const now: Instant = monday * minutes_a_day + 7 * 60

pub fn february(day: Int) -> Day { march(day - 28) }

pub fn march(day: Int) -> Day { monday + day - 1 }

pub fn april(day: Int) -> Day { march(day + 31) }

pub fn hour_at(day: Day, hour: Int) -> Slot { Slot { day, start: hour * 60, end: hour * 60 + 60 } }

pub fn days_away(first: Day, last: Day) -> List<Leave> { [Leave { first, last }] }

pub fn units(numbers: [Int]) -> List<UnitId> { numbers.map(number => UnitId(number)) }

// A book with just a course, whose units each need the one before if `is_chain`.
pub fn course_of(size: Int, is_chain: Bool) -> Book {
  var book = Book()
  for number in 1..=size {
    book.save_unit(none, "Unité", if is_chain and number > 1 { units([number - 1]) } else { [] })
  }

  book
}

// It has three empty groups, and six units. Each needs the one before, except that unit 6 needs
// nothing.
pub fn small_book() -> Book {
  var book = Book()
  for at, title in ["Bonjour", "Horaires", "Consignes", "Sécurité", "Téléphone", "Pause-café"] {
    book.save_unit(none, title, if 1 <= at <= 4 { units([at]) } else { [] })
  }

  for name in ["Maple", "Birch", "Cedar"] { book.save_group(none, name, 3) }
  book
}

pub const maple = group_named(small_book(), "Maple")
pub const birch = group_named(small_book(), "Birch")
pub const cedar = group_named(small_book(), "Cedar")

pub fn group_named(book: Book, name: Str) -> GroupId {
  book.groups.values().first_where(it => it.name == name)?.id else panic("no group has that name")
}

pub fn teacher_named(book: Book, name: Str) -> TeacherId {
  book.teachers.values().first_where(it => it.name == name)?.id
    else panic("no teacher has that name")
}

pub fn works(name: Str, from: Int, to: Int) -> Profile {
  shift = Shift { days: [1, 2, 3, 4, 5], start: from * 60, end: to * 60 }
  Profile { name, availability: Availability { shifts: [shift] } }
}

pub fn join(
  edit book: Book,
  name: Str,
  group: GroupId,
  from: Int = 8,
  to: Int = 16,
  knew: [Int] = [],
  away: [Leave] = [],
) -> ignorable LearnerId {
  var profile = Profile { ..works(name, from, to), exempt: units(knew) }
  profile.availability.leaves = away.list()
  book.enroll(profile, group, now)
}

pub fn plan(
  edit book: Book,
  group: GroupId,
  day: Day,
  hour: Int,
  planned: [Int],
  teacher: TeacherId? = none,
) -> ignorable SessionId {
  slot = hour_at(day, hour)
  book.schedule(Lesson { host: :group(group), slot, planned: units(planned), teacher })
}

pub fn plan_extra(
  edit book: Book,
  day: Day,
  hour: Int,
  planned: [Int],
  teacher: TeacherId? = none,
  places: Places = 2,
  minutes: Int = 60,
) -> ignorable SessionId {
  slot = Slot { day, start: hour * 60, end: hour * 60 + minutes }
  book.schedule(Lesson { host: :extra(places), slot, planned: units(planned), teacher })
}

// Records a past lesson that went as planned. Unless it's told otherwise, that was last Friday.
pub fn teach(
  edit book: Book,
  group: GroupId,
  taught: [Int],
  present: [LearnerId] = [],
  absent: [LearnerId] = [],
  day: Day = february(26),
  hour: Int = 10,
  teacher: TeacherId? = none,
) -> ignorable SessionId {
  id = plan(edit book, group, day, hour, taught, teacher: teacher)
  book.record(id, Attendance { taught: units(taught), present, absent }, now)
  id
}

pub fn completed(book: Book, learner: LearnerId) -> List<Int> {
  book.course.units.filter(unit => book.has_completed(learner, unit.id)).map(unit => Int(unit.id))
}

pub fn outlook_for(book: Book, learner: LearnerId) -> Outlook {
  copy outlooks_of(book, now).first_where(it => it.agenda.learner.id == learner)
    else panic("no outlook")
}

pub fn remedies(book: Book, learner: LearnerId) -> List<Remedy> {
  outlook = outlook_for(book, learner)
  outlook.gaps.map(gap => outlook.remedy(book, gap))
}

// Generated books draw on few groups, units and times, so that their sessions often compete.
pub type Few = Int where 0 <= it < 3
pub data Happening { group: Few, unit: Few, day: Few, hour: Few, also_unit_6: Bool }

// Each group has two members and one spare place. Everyone missed what their group has taught.
pub fn book_after(happenings: [Happening]) -> Book {
  var book = small_book()
  groups = [maple, birch, cedar]
  for group in groups {
    join(edit book, "All day", group)
    join(edit book, "Early", group, to: 11)
  }

  teach(edit book, maple, [1, 2, 3, 6])
  teach(edit book, birch, [1, 6])
  for it in happenings {
    planned: List<Int> = if it.also_unit_6 { [it.unit + 1, 6] } else { [it.unit + 1] }
    plan(edit book, groups[it.group], monday + it.day, 9 + it.hour, planned)
  }

  book
}
