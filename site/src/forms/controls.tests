// What every form has to do, so that nothing that was typed is lost without a word.
import test_tabs { css, open_tab }
import ../screens/steps { open_learner }
import ./every_form { every_form }

with test_tabs

test "a form that was left open doesn't erase a unit that another tab has marked as known" {
  (stale, other) = (open_learner("Priya Nair"), open_learner("Priya Nair"))
  for tab in [stale, other] { tab.click("Edit") }
  other.type("Units they already knew", "courriel")
  other.click(css("[role=option]"))
  other.click("Save")
  stale.type("Team", "Payroll")
  stale.click("Save")
  expect other.texts(css(".strip .mark-completed")).has("9")
}

test "no form saves over a change that was made since it opened" {
  (form, field) = every_form(it => it.text_field)
  (stale, other) = (form.open(), form.open())
  other.type(field, "Newer")
  other.click("Save")
  stale.type(field, "Older")
  stale.click("Save")
  expect other.has_text(css("main"), "Newer")
  expect stale.has_text(css("body"), "has been changed in another tab")
  expect stale.value(field) == "Older"
}

test "a form still saves after another tab has changed something else" {
  (form, field) = every_form(it => it.text_field)
  tab = form.open()
  open_tab("/").click("Book 8 suggested places")
  tab.type(field, "Newer")
  tab.click("Save")
  expect tab.count(css("dialog form")) == 0 and tab.has_text(css("main"), "Newer")
}

test "going back from a form asks first, but only if something has been typed" {
  (form, field) = every_form(it => it.text_field)
  has_typed = each(false, true)
  tab = form.open()
  if has_typed { tab.type(field, "Half done") }
  tab.back()
  expect tab.browser_messages().any(it => it.contains("Leave without saving")) == has_typed
}
