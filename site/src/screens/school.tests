// A school with one teacher and one group, for the tests of teachers and extra sessions.
import ../rules/book { Book }
import ../rules/fixtures {
  february, group_named, join, march, now, plan, teach, teacher_named, units,
}
import ../rules/people { GroupId }
import ../rules/shifts { Shift }
import ../rules/teachers { Terms }

pub const midweek = Terms { shifts: [Shift { days: [3, 4], start: 10 * 60, end: 15 * 60 }] }

// Unit 3 needs unit 2, which Ana and Ben missed on Thursday, February 25. They're Érable's only
// members, and it plans unit 3 on March 4. Gagnon teaches it, and is the only teacher. It starts at
// unit 2, as they both knew unit 1.
pub fn school(terms: Terms = midweek, shift: (Int, Int) = (8, 16), meets_at: Int = 10) -> Book {
  var book = Book()
  for title in ["Bonjour", "Horaires"] { book.save_unit(none, title, []) }
  book.save_unit(none, "Consignes", units([2]))
  teacher = book.save_teacher(none, "Gagnon", terms)
  group = book.save_group(none, "Érable", 2)
  book.hand_over(group, teacher, now)
  absent =
    ["Ana", "Ben"].map(name => join(edit book, name, group, from: shift.0, to: shift.1, knew: [1]))
  teach(edit book, group, [2], absent: absent, day: february(25), hour: meets_at, teacher: teacher)
  plan(edit book, group, march(4), meets_at, [3], teacher: teacher)
  book
}

pub const gagnon = teacher_named(school(), "Gagnon")
pub const erable = group_named(school(), "Érable")

pub fn add_bouleau(edit book: Book) -> ignorable GroupId { book.save_group(none, "Bouleau", 4) }
