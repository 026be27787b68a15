// What every form has to do, so that nothing that was typed is lost without a word.
import test_tabs { css, open_tab }
import ../screens/steps { open_learner }

with test_tabs

test "a form that was left open doesn't erase a unit that another tab has marked as known" {
  (stale, other) = (open_learner("Priya Nair"), open_learner("Priya Nair"))
  for tab in [stale, other] { tab.click("Edit") }
  other.type("Units they already knew", "courriel")
  other.click(css("[role=option]"))
  other.click("Save")
  stale.type("Team", "Payroll")
  stale.click("Save")
  expect other.texts(css(".strip .mark-completed")).has("9")
}
