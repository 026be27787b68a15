// A group that has fallen two lessons behind, at 09:00 on Monday, March 1, 2027.
import test_tabs { BrowserTab, css }
import ../rules/book { Book }
import ../rules/fixtures { course_of, february, join, march, now, plan, units }
import ../rules/sessions { Attendance }
import ./steps { call_off, open_book, plans }

with test_tabs

const march_plans: List<(Int, List<Int>)> = [(2, [4]), (4, [5]), (9, []), (11, [])]

// Érable planned units 1, 2 and 3 on February 18, 23 and 25, and taught only unit 1 each time.
fn behind(march_lessons: Int = 4, is_chain: Bool = true, met_on_23rd: Bool = true) -> Book {
  var book = course_of(5, is_chain)
  erable = book.save_group(none, "Érable", 3)
  present = ["Ana", "Ben"].map(name => join(edit book, name, erable))
  for (day, unit) in [(18, 1), (23, 2), (25, 3)] {
    id = plan(edit book, erable, february(day), 10, [unit])
    if unit != 2 or met_on_23rd {
      book.record(id, Attendance { taught: units([1]), present }, now)
    }
  }

  for (day, planned) in march_plans[..march_lessons] {
    plan(edit book, erable, march(day), 10, planned)
  }

  book
}

fn teach_next(tab: BrowserTab, february: [Int]) {
  for day in february {
    tab.click("Timetable")
    tab.click("Previous week")
    tab.click(css(".day:nth-child({day - 21}) .session"))
    tab.click("Teach it next, and push the rest back")
  }
}

fn expect_in_order(tab: BrowserTab) {
  expect plans(tab, "Érable") == ["2: 2. Unité", "4: 3. Unité", "9: 4. Unité", "11: 5. Unité"]
  tab.click("Catch-up")
  expect tab.is_visible("Nobody has a unit to make up.")
}

test "two lessons that fell behind are planned in order, whichever is pushed back first" {
  tab = open_book(behind())
  teach_next(tab, each([23, 25], [25, 23]))
  expect_in_order(tab)
}

test "they're in order too if the older one is called off" {
  tab = open_book(behind(met_on_23rd: false))
  call_off(tab, "Tue Feb 23")
  teach_next(tab, [25])
  expect_in_order(tab)
}

test "a unit that has to wait for the last lesson joins its plan" {
  for (lessons, planned) in [
    (2, "2: 2. Unité | 4: 3. Unité, 4. Unité, 5. Unité"),
    (1, "2: 2. Unité, 3. Unité, 4. Unité"),
  ] {
    tab = open_book(behind(march_lessons: lessons))
    teach_next(tab, [23, 25])
    expect plans(tab, "Érable").join(" | ") == planned
  }
}

test "a unit that needs nothing goes next" {
  tab = open_book(behind(is_chain: false))
  teach_next(tab, [23, 25])
  expect plans(tab, "Érable") == ["2: 3. Unité", "4: 2. Unité", "9: 4. Unité", "11: 5. Unité"]
}

test "a unit goes next if waiting would put it behind one that needs it" {
  var book = course_of(5, true)
  erable = book.save_group(none, "Érable", 3)
  for name in ["Ana", "Ben"] { join(edit book, name, erable, knew: [1]) }
  for (day, unit) in [(2, 2), (4, 3), (9, 1)] { plan(edit book, erable, march(day), 10, [unit]) }

  plan(edit book, erable, march(11), 10, [])
  tab = open_book(book)
  call_off(tab, "Tue Mar 2")
  expect plans(tab, "Érable") == ["4: 2. Unité", "9: 3. Unité", "11: 1. Unité"]
}
