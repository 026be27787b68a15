import ./rules/extras { propose_extras }
import ./rules/fixtures
import ./rules/outlook { far_behind }
import ./rules/sharing { outlooks_of }
import ./rules/staffing { teacher_flags }
import ./rules/transfers { compare_groups, recommended }

test "the example shows each kind of advice, whenever it's opened" {
  now = fixtures.now + each(0..28) * 6 * 60
  book = example_book(now)
  outlooks = outlooks_of(book, now)
  expect outlooks.count(it => not it.suggested.is_empty()) >= 3
  expect propose_extras(book, outlooks, now)[0].guests.size >= 2
  expect teacher_flags(book, now).is_empty()
  expect book.sessions.count((_, it) => it.awaits_attendance(now)) == 1
  expect outlooks.filter(it => it.gaps.size >= far_behind) is [marcus]
    and recommended(compare_groups(book, marcus.agenda.learner, now))?.group.name == "Sapin"
}
