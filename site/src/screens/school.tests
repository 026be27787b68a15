// The small school that the tests of teachers start from, at 09:00 on Monday, March 1, 2027.
import test_tabs { BrowserTab, css }
import ../rules/book { Book }
import ../rules/calendar { Slot }
import ../rules/fixtures { february, hour_at, march, now, units, works }
import ../rules/people { GroupId, LearnerId, Profile }
import ../rules/sessions { Attendance, Host, Lesson, SessionId }
import ../rules/shifts { Shift }
import ../rules/teachers { TeacherId, Terms }

pub const gagnon = TeacherId(4)
pub const erable = GroupId(5)

pub const midweek = Terms { shifts: [Shift { days: [3, 4], start: 10 * 60, end: 15 * 60 }] }

pub fn meet(
  edit book: Book,
  host: Host,
  slot: Slot,
  teacher: TeacherId?,
  planned: [Int] = [],
) -> ignorable SessionId {
  book.schedule(Lesson { host, slot, planned: units(planned), teacher })
}

// Unit 3 needs unit 2, which Ana and Ben missed on Thursday, February 25. They're Érable's only
// members, and it plans unit 3 on March 4. Gagnon teaches it, and is the only teacher. It starts at
// unit 2, as they both knew unit 1.
pub fn school(terms: Terms = midweek, shift: (Int, Int) = (8, 16), meets_at: Int = 10) -> Book {
  var book = Book()
  for title in ["Bonjour", "Horaires"] { book.save_unit(none, title, []) }
  book.save_unit(none, "Consignes", units([2]))
  book.save_teacher(none, "Gagnon", terms)
  book.hand_over(book.save_group(none, "Érable", 2), gagnon, now)
  absent = ["Ana", "Ben"].map(
    name => book.enroll(
      Profile { ..works(name, shift.0, shift.1), exempt: units([1]) },
      erable,
      now,
    )
  )
  missed = meet(edit book, :group(erable), hour_at(february(25), meets_at), gagnon, planned: [2])
  book.record(missed, Attendance { taught: units([2]), present: [], absent }, now)
  meet(edit book, :group(erable), hour_at(march(4), meets_at), gagnon, planned: [3])
  book
}

pub fn add_bouleau(edit book: Book) -> ignorable Host {
  :group(book.save_group(none, "Bouleau", 4))
}

// A book with just a course, whose units each need the one before if `is_chain`.
pub fn course_of(size: Int, is_chain: Bool) -> Book {
  var book = Book()
  for number in 1..=size {
    book.save_unit(none, "Unité", if is_chain and number > 1 { units([number - 1]) } else { [] })
  }

  book
}

pub fn add_member(
  edit book: Book,
  group: GroupId,
  name: Str,
  knew: [Int] = [],
) -> ignorable LearnerId {
  book.enroll(Profile { ..works(name, 8, 16), exempt: units(knew) }, group, now)
}

// The teachers that the timetable names in the weeks of February 22, March 1 and March 8.
pub fn who_teaches(tab: BrowserTab) -> List<Text> {
  tab.click("Timetable")
  tab.click("Previous week")
  List.filled_by(3, _ => {
    names = tab.texts(css(".session .teacher")).join(", ")
    tab.click("Next week")
    names
  })
}

pub fn change_teacher(tab: BrowserTab, group: Str, teacher: Str) {
  tab.click("Groups")
  tab.click("Edit {group}")
  tab.type("Teacher", teacher)
  tab.click("Save")
}

pub fn flags(tab: BrowserTab) -> List<Text> {
  tab.click("Catch-up")
  tab.texts(css(".flag p"))
}

// Each teacher's extra time this week and next, with any marks.
pub fn extra_time(tab: BrowserTab) -> List<Text> {
  tab.click("Teachers")
  tab.texts(css(".weeks dd"))
}

// Each proposal's unit, its time, its guests, its teacher and its notes.
pub fn cards(tab: BrowserTab) -> List<Text> { tab.texts(css(".proposal :is(h3, p, small)")) }

pub const in_time = "In time for the lessons that need it"
