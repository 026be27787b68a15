// What a gap's line says when nothing is suggested for it. It's 09:00 on Monday, March 1, 2027.
import test_tabs { BrowserTab, css, open_tab }
import ../screens/steps { go_to_learner }

with test_tabs

// What's shown beside one gap, which has to be the same on Catch-up and on the learner's page.
fn advice(tab: BrowserTab, name: Str, unit: Int) -> List<Text> {
  go_to_learner(tab, name)
  row = tab.texts(css(".gap .mark")).find("{unit}") else panic("that unit isn't a gap")
  shown = tab.texts(css("article:nth-of-type({row + 1}) .remedy > *"))
  link = "a[href='{tab.address()}']"
  tab.click("Catch-up")
  expect tab.texts(css(".learner:has({link}) .gap:nth-of-type({row + 1}) .remedy > *")) == shown
  shown
}

// That leaves Bouleau one free place.
fn open_with_5_places() -> BrowserTab {
  tab = open_tab("/groups")
  tab.click("Edit Bouleau")
  tab.type("Places", "5")
  tab.click("Save")
  tab.click("Catch-up")
  tab
}

test "a gap whose only place is suggested to someone else says who" {
  tab = open_with_5_places()
  expect advice(tab, "Sofia Costa", 6)
    == ["Bouleau, Mon Mar 1, 13:00–14:00", "Place suggested to Priya Nair"]
  expect advice(tab, "Marcus Reid", 7)
    == ["Bouleau, Wed Mar 3, 13:00–14:00", "Place suggested to Priya Nair"]
  expect advice(tab, "Marcus Reid", 6) == ["No session fits in time"]
}
