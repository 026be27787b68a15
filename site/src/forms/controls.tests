// What every form has to do, so that nothing that was typed is lost without a word.
import test_tabs { BrowserTab, css, open_tab }
import ../screens/steps { open_learner }

with test_tabs

// Each form that edits a record, with the link and the button that lead to it, and a text field.
table Form | link: Str                       | button: Str         | field: Str {
  learner  | "Priya Nair"                    | "Edit"              | "Team"
  session  | "Sapin, Mon Mar 1, 16:00–17:00" | "Edit"              | "Room"
  group    | "Groups"                        | "Edit Sapin"        | "Name"
  teacher  | "Teachers"                      | "Edit Mme Gagnon"   | "Name"
  unit     | "Units"                         | "Edit Se présenter" | "Title"
}

fn every_form() -> Form { Form.all[each(0..Form.all.size)] }

fn Form.open(self) -> BrowserTab {
  tab = open_tab("/")
  tab.click(@link)
  tab.click(@button)
  tab
}

test "a form that was left open doesn't erase a unit that another tab has marked as known" {
  (stale, other) = (open_learner("Priya Nair"), open_learner("Priya Nair"))
  for tab in [stale, other] { tab.click("Edit") }
  other.type("Units they already knew", "courriel")
  other.click(css("[role=option]"))
  other.click("Save")
  stale.type("Team", "Payroll")
  stale.click("Save")
  expect other.texts(css(".strip .mark-completed")).has("9")
}

test "no form saves over a change that was made since it opened" {
  form = every_form()
  (stale, other) = (form.open(), form.open())
  other.type(form.field, "Newer")
  other.click("Save")
  stale.type(form.field, "Older")
  stale.click("Save")
  expect other.has_text(css("main"), "Newer")
  expect stale.has_text(css("body"), "has been changed in another tab")
  expect stale.value(form.field) == "Older"
}

test "a form still saves after another tab has changed something else" {
  form = every_form()
  tab = form.open()
  open_tab("/").click("Book 8 suggested places")
  tab.type(form.field, "Newer")
  tab.click("Save")
  expect tab.count(css("dialog form")) == 0 and tab.has_text(css("main"), "Newer")
}

test "going back from a form asks first, but only if something has been typed" {
  (form, has_typed) = (every_form(), each(false, true))
  tab = form.open()
  if has_typed { tab.type(form.field, "Half done") }
  tab.back()
  expect tab.browser_messages().any(it => it.contains("Leave without saving")) == has_typed
}
