// A group that starts partway through the course, at 09:00 on Monday, March 1, 2027.
import test_tabs { BrowserTab, css }
import ../rules/book { Book }
import ../rules/fixtures { course_of, february, join, march, plan, plan_extra, teach }
import ./steps { advice, go_to_learner, open_book }

with test_tabs

// Érable has taught units 1 to 7, and plans 8. Bouleau has had no lesson, and plans 5 to 8.
fn late_start(ana_attended: [Int], cam_knew: [Int]) -> Book {
  var book = course_of(8, false)
  (erable, bouleau) = (book.save_group(none, "Érable", 3), book.save_group(none, "Bouleau", 3))
  (ana, ben) = (join(edit book, "Ana", erable), join(edit book, "Ben", erable))
  join(edit book, "Cam", bouleau, knew: cam_knew)
  for at, day in [4, 9, 11, 16, 18, 23, 25] {
    present = [ana, ben].filter(it => it == ben or ana_attended.has(at + 1))
    absent = [ana].filter(it => not present.has(it))
    teach(edit book, erable, [at + 1], present: present, absent: absent, day: february(day))
  }

  plan(edit book, erable, march(2), 10, [8])
  for at, day in [3, 5, 10, 12] { plan(edit book, bouleau, march(day), 13, [at + 5]) }

  book
}

// What the learner would repeat and miss in Bouleau, and whether it's their best fit.
fn in_bouleau(tab: BrowserTab, name: Str) -> (Text, Text, Bool) {
  go_to_learner(tab, name)
  row = "#groups tr:has(.hue-2)"
  (
    tab.texts(css("{row} .repeated > *")).join(" "),
    tab.texts(css("{row} .missed > *")).join(" "),
    tab.is_visible(css("{row} .badge", text: "Best fit")),
  )
}

fn gaps(tab: BrowserTab, name: Str) -> List<Text> {
  go_to_learner(tab, name)
  tab.texts(css(".gap .mark"))
}

test "the units before a group's start aren't repeats" {
  tab = open_book(late_start([1, 2, 3, 4], [1, 2, 3, 4]))
  expect tab.texts(css(".transfer p"))
    == ["Far behind. In Bouleau they’d miss nothing and repeat nothing."]
  expect in_bouleau(tab, "Ana") == ("None", "None", true)
  expect in_bouleau(tab, "Cam") == ("None", "None", false) and gaps(tab, "Cam").is_empty()
}

test "a unit that's lacking from before a group's start is a gap, before a move and after it" {
  tab = open_book(late_start([1, 3, 4], [1, 2, 3]))
  expect in_bouleau(tab, "Ana") == ("None", "2", true)
  tab.click("Move to Bouleau")
  tab.click("Move them")
  expect gaps(tab, "Ana") == ["2"] and gaps(tab, "Cam") == ["4"]
  expect advice(tab, "Ana", 2) == ["No session fits"]
    and advice(tab, "Cam", 4) == ["No session fits"]
}

test "such a gap says why, and gets an extra session or a make-up like any other" {
  var book = late_start([1, 2, 3, 4], [1, 2, 3])
  tab = open_book(book)
  go_to_learner(tab, "Cam")
  tab.click("Unit 4 is in 0 upcoming sessions")
  expect tab.is_visible("Their group starts later in the course than this unit.")
  expect tab.texts(css(".proposal h3")) == ["4. Unité"]

  plan_extra(edit book, march(4), 14, [4], places: 1)
  expect advice(open_book(book), "Cam", 4) == ["Extra session, Thu Mar 4, 14:00–15:00", "Suggested"]
}
