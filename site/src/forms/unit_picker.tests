// What typing does in a field for choosing units, at 09:00 on Monday, March 1, 2027.
import random
import test_tabs { BrowserTab, css, open_tab }
import ../screens/steps { completed_by, fill_in, open_sheet }
import ./every_form { every_form }

with test_tabs

const taught = "Units actually taught"
const refusal = "Pick a unit from the list, or clear what you typed"

fn enter(tab: BrowserTab, field: Str, text: Str) {
  tab.type(field, text)
  tab.press("enter")
}

fn number_of(label: Text) -> Int { label.cut('.').0.to_int() else panic("no number") }

fn chosen(tab: BrowserTab) -> List<Int> { tab.texts(css(".chip")).map(number_of) }

fn has_saved(tab: BrowserTab) -> Bool { tab.is_enabled("Undo") }

test "a sheet isn't saved until the unit that was typed is picked" {
  tab = open_sheet()
  tab.click("Tuan Pham")
  tab.type(taught, "8")
  tab.press("tab")
  tab.click("Save attendance")
  expect not has_saved(tab) and tab.is_visible(refusal)
  expect not tab.is_checked("Tuan Pham") and tab.value(taught) == "8"

  tab.click(taught)
  tab.click(css("[role=option]", text: "8. Demander un congé"))
  tab.click("Save attendance")
  expect not tab.is_visible(refusal)
  expect completed_by(tab, "Diego Ramírez") == "1 2 4 5 6 7 8"
  expect completed_by(tab, "Grace Okafor") == "1 3 4 5 6 7 8"
  expect completed_by(tab, "Sofia Costa") == "1 2 3 4 5 7 8"
  expect completed_by(tab, "Tuan Pham") == "1 2 3 4 5 6"
}

test "Enter saves nothing if there's nothing to pick, until the field is cleared" {
  tab = open_sheet()
  enter(tab, taught, each("unit 6", "7"))
  expect not has_saved(tab) and tab.is_visible(refusal)
  while tab.value(taught) != "" { tab.press("backspace") }
  tab.press("enter")
  expect completed_by(tab, "Tuan Pham") == "1 2 3 4 5 6 7"
}

test "a number picks its unit, or nothing if that's already chosen" {
  tab = open_sheet()
  enter(tab, taught, "1")
  expect chosen(tab) == [1, 7]
  enter(tab, taught, "1")
  expect chosen(tab) == [1, 7] and not has_saved(tab)
}

test "the list says why it has nothing to offer" {
  tab = open_sheet()
  tab.type(taught, "7")
  expect tab.is_visible("That unit is already chosen")
  tab.type(taught, "99")
  expect tab.is_visible("No unit matches")
}

test "a number picks its unit even once the list has closed, and the field is ready for the next" {
  tab = open_sheet()
  tab.type(taught, "8")
  tab.press("tab")
  tab.press_in(taught, "enter")
  expect chosen(tab) == [7, 8] and not has_saved(tab)
  expect tab.value(taught) == "" and tab.is_focused(taught)
}

test "the list can still be looked through, after a pick or with a number typed" {
  tab = open_sheet()
  tab.type(taught, "1")
  for key in ["down", "enter"] { tab.press(key) }
  expect chosen(tab) == [7, 10]
  if each(false, true) { tab.click(taught) } else { tab.press("down") }
  expect tab.count(css("[role=option]")) == 10
}

fn rename_first_unit(tab: BrowserTab, title: Str) {
  tab.click("Units")
  tab.click("Edit Se présenter")
  tab.type("Title", title)
  tab.click("Save")
}

test "a number picks its unit, though an earlier title has that number too" {
  tab = open_tab("/")
  rename_first_unit(tab, "Les nombres de 1 à 20")
  tab.click("Catch-up")
  tab.click("Take attendance")
  enter(tab, taught, "2")
  expect chosen(tab) == [2, 7]
}

test "a run of sessions isn't added until its first unit is picked" {
  tab = open_tab("/timetable")
  tab.click("Add sessions")
  fill_in(tab, [
    ("Group", "Érable"), ("Date", "2027-03-16"), ("Starts", "18:00"), ("Ends", "19:00"),
    ("Units planned", "9"),
  ])

  tab.press("tab")
  tab.click("Tue")
  tab.click("Save")
  expect tab.is_visible(refusal)

  tab.click("Units planned")
  tab.click(css("[role=option]"))
  tab.click("Save")
  expect tab.is_visible("4 sessions added.")
  for unit in 9..=12 {
    expect tab.texts(css(".day:nth-child(2) .session strong")).last()?.starts_with("{unit}. ")
      == true
    tab.click("Next week")
  }
}

test "no form saves over unpicked text, or loses what else was entered" {
  set_time_limit(120s)
  (form, field) = every_form(it => it.unit_field)
  tab = form.open()
  enter(tab, field, "2")
  picked = chosen(tab)
  expect picked.has(2)
  for text in ["8", "courriel", "unit 6", "2"] {
    tab.type(field, text)
    tab.press("tab")
    tab.click(form.save)
    expect not has_saved(tab) and tab.is_visible(refusal) and tab.value(field) == text
  }

  for text in ["unit 6", "2", "99"] {
    enter(tab, field, text)
    expect not has_saved(tab) and tab.is_visible(refusal) and tab.value(field) == text
  }

  expect chosen(tab) == picked
  tab.type(field, "")
  tab.press("tab")
  tab.click(form.save)
  expect has_saved(tab)
}

test "unpicked text is enough to be told about, on saving and on leaving" {
  set_time_limit(120s)
  (form, field) = every_form(it => it.unit_field)
  tab = form.open()
  tab.type(field, "8")
  tab.press("tab")
  tab.click(form.save)
  expect tab.is_visible(refusal)
  tab.back()
  expect tab.browser_messages().any(it => it.contains("Leave without saving"))
}

test "the number of a unit that can't be a prerequisite picks no other" {
  tab = open_tab("/")
  rename_first_unit(tab, "Le 5 à 7")
  tab.click("Edit À la pause-café")
  tab.click(css(".chip-remove"))
  enter(tab, "Prerequisites", "7")
  expect chosen(tab).is_empty() and tab.is_visible(refusal)
}

const keys: List<Text> = [
  "1", "1", "2", "7", "e", "space", "backspace", "backspace", "backspace", "down", "escape", "tab",
  "enter", "enter", "enter",
]

test "whatever keys are pressed, only Enter picks, and just the unit that was meant" {
  set_time_limit(120s)
  var rng = random.new(each(1, 2, 3)), has_used_arrow = false
  tab = open_tab("/")
  rename_first_unit(tab, "Les nombres de 1 à 20")
  tab.click("Catch-up")
  tab.click("Take attendance")
  for _ in 0..80 {
    if tab.value(taught).size > 2 { tab.type(taught, "") }
    (key, text, before) = (keys[rng.below(keys.size)], tab.value(taught), chosen(tab))
    shown = tab.texts(css("[role=option][aria-selected=true]")).map(number_of)
    saved = tab.stored(:local, "catch-up-book")
    tab.press_in(taught, key)

    meant: List<Int> = if key != "enter" {
      []
    } else if has_used_arrow and not shown.is_empty() {
      shown
    } else if text.trim().to_int() is some(number) and 1 <= number <= 12 {
      [number].filter(it => not before.has(it))
    } else if text.is_blank() {
      []
    } else {
      shown
    }

    expect chosen(tab).filter(it => not before.has(it)) == meant
    if tab.stored(:local, "catch-up-book") != saved {
      expect key == "enter" and text.is_blank() and meant.is_empty()
    }

    has_used_arrow = key == "down"
      or (has_used_arrow and key == "backspace" and text == "" and not shown.is_empty())
  }
}
