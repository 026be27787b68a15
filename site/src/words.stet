// How the page writes days, times, units and sessions.
import ./rules/book { Book }
import ./rules/course { UnitId }
import ./rules/people { GroupId }

// A unit's number is its place in the course, so it changes if the units are reordered.
pub fn unit_number(book: Book, unit: UnitId) -> Text {
  if book.course.position(unit) is some(position) { "{position + 1}" } else { "?" }
}

pub fn unit_title(book: Book, unit: UnitId) -> Text {
  "{unit_number(book, unit)}. {book.course.unit(unit)?.title else "Unknown unit"}"
}

pub fn group_name(book: Book, group: GroupId) -> Text {
  book.groups.get(group)?.name else "No group"
}
