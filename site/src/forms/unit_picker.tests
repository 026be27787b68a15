// What typing does in a field for choosing units, at 09:00 on Monday, March 1, 2027.
import test_tabs { BrowserTab, css, open_tab }
import ../screens/steps { completed_by, open_sheet }

with test_tabs

const taught = "Units actually taught"
const refusal = "Pick a unit from the list, or clear what you typed"

fn enter(tab: BrowserTab, field: Str, text: Str) {
  tab.type(field, text)
  tab.press("enter")
}

// The numbers of the units that are chosen.
fn chosen(tab: BrowserTab) -> List<Int> {
  tab.texts(css(".chip")).map(label => label.cut('.').0.to_int() else panic("no number"))
}

fn has_saved(tab: BrowserTab) -> Bool { tab.is_enabled("Undo") }

test "a sheet isn't saved until the unit that was typed is picked" {
  tab = open_sheet()
  tab.click("Tuan Pham")
  tab.type(taught, "8")
  tab.press("tab")
  tab.click("Save attendance")
  expect not has_saved(tab) and tab.is_visible(refusal)
  expect not tab.is_checked("Tuan Pham") and tab.value(taught) == "8"

  tab.click(taught)
  tab.click(css("[role=option]", text: "8. Demander un congé"))
  tab.click("Save attendance")
  expect not tab.is_visible(refusal)
  expect completed_by(tab, "Diego Ramírez") == "1 2 4 5 6 7 8"
  expect completed_by(tab, "Grace Okafor") == "1 3 4 5 6 7 8"
  expect completed_by(tab, "Sofia Costa") == "1 2 3 4 5 7 8"
  expect completed_by(tab, "Tuan Pham") == "1 2 3 4 5 6"
}

test "Enter saves nothing if there's nothing to pick, until the field is cleared" {
  tab = open_sheet()
  enter(tab, taught, each("unit 6", "7"))
  expect not has_saved(tab) and tab.is_visible(refusal)
  while tab.value(taught) != "" { tab.press("backspace") }
  tab.press("enter")
  expect completed_by(tab, "Tuan Pham") == "1 2 3 4 5 6 7"
}

test "a number picks its unit, or nothing if that's already chosen" {
  tab = open_sheet()
  enter(tab, taught, "1")
  expect chosen(tab) == [1, 7]
  enter(tab, taught, "1")
  expect chosen(tab) == [1, 7] and not has_saved(tab)
}

fn rename_first_unit(tab: BrowserTab, title: Str) {
  tab.click("Units")
  tab.click("Edit Se présenter")
  tab.type("Title", title)
  tab.click("Save")
}

test "a number picks its unit, though an earlier title has that number too" {
  tab = open_tab("/")
  rename_first_unit(tab, "Les nombres de 1 à 20")
  tab.click("Catch-up")
  tab.click("Take attendance")
  enter(tab, taught, "2")
  expect chosen(tab) == [2, 7]
}

test "a run of sessions isn't added until its first unit is picked" {
  tab = open_tab("/timetable")
  tab.click("Add sessions")
  for (label, text) in [
    ("Group", "Érable"), ("Date", "2027-03-16"), ("Starts", "18:00"), ("Ends", "19:00"),
    ("Units planned", "9"),
  ] {
    tab.type(label, text)
  }

  tab.press("tab")
  tab.click("Tue")
  tab.click("Save")
  expect tab.is_visible(refusal)

  tab.click("Units planned")
  tab.click(css("[role=option]"))
  tab.click("Save")
  expect tab.is_visible("4 sessions added.")
  for unit in 9..=12 {
    expect tab.texts(css(".day:nth-child(2) .session strong")).last()?.starts_with("{unit}. ")
      == true
    tab.click("Next week")
  }
}
