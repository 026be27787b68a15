// README.md's example, step by step.
import test_tabs { BrowserTab, css, open_blank_tab, open_tab, wait }
import ./screens/steps { completed_by }

with test_tabs

fn follow_the_example(tab: BrowserTab) {
  expect not tab.is_visible("Tuan Pham")

  tab.click("Take attendance")
  expect tab.has_text(css("h1"), "Cèdre") and tab.texts(css(".chip")) == ["7. Au téléphone ×"]
  tab.click("Tuan Pham")
  expect tab.texts(css(".outcome")) == ["Credit for 3 learners: 7. Au téléphone"]
  tab.click("Save attendance")

  tab.click("Catch-up")
  card = ".learner:has(a[href='{tab.attribute("Tuan Pham", "href") else ""}'])"
  expect tab.texts(css("{card} .need span")) == ["Au téléphone"]
  expect tab.has_text(css("{card} .need"), "Needed for unit 11")
  [lesson, state] = tab.texts(css("{card} .remedy > *")) else panic("there's no one suggestion")
  expect lesson.starts_with("Bouleau") and lesson.ends_with("13:00–14:00") and state == "Suggested"

  tab.click(css("{card} button", text: "Book 1 place"))
  expect tab.texts(css("{card} .remedy > *")) == [lesson, "Booked"]
  sheet = tab.attribute(css("{card} .remedy a"), "href") else panic("the lesson has no link")

  tab.click("Tuan Pham")
  tab.click("Copy invitation")
  expect tab.copied()?.ends_with("13:00–14:00 (Bouleau, Salle Nelligan): 7. Au téléphone") == true

  tab.close()
  wait(24h * 7)
  later = open_tab(sheet)
  expect later.texts(css(".roll label")).has("Tuan Pham Guest")
  later.click("Save attendance")
  expect completed_by(later, "Tuan Pham") == "1 2 3 4 5 6 7" and later.count(css(".gap")) == 0
}

// The made-up company's lessons start at 08:00, 10:00, 13:00 and 16:00. From 09:00 on a Monday,
// these waits reach each stretch between them, on each day of the week.
test "a missed lesson is made up as README.md shows, on any day and at any hour" {
  tab = open_blank_tab()
  wait(24h * each(0..7) + each(0h, 2h, 5h, 8h, 22h))
  tab.visit("/")
  follow_the_example(tab)
}

test "the example can be followed again, once the made-up company has been loaded afresh" {
  tab = open_tab("/")
  for button in ["Book 8 suggested places", "Backups", "Load the example", "Replace this book"] {
    tab.click(button)
  }

  follow_the_example(tab)
}
