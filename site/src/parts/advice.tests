// What a gap's line says when nothing is suggested for it. It's 09:00 on Monday, March 1, 2027.
import test_tabs { BrowserTab, css, open_tab }
import ../screens/steps { go_to_learner, tally }

with test_tabs

// What's shown beside one gap, which has to be the same on Catch-up and on the learner's page.
fn advice(tab: BrowserTab, name: Str, unit: Int) -> List<Text> {
  go_to_learner(tab, name)
  row = tab.texts(css(".gap .mark")).find("{unit}") else panic("that unit isn't a gap")
  shown = tab.texts(css("article:nth-of-type({row + 1}) .remedy > *"))
  link = "a[href='{tab.address()}']"
  tab.click("Catch-up")
  expect tab.texts(css(".learner:has({link}) .gap:nth-of-type({row + 1}) .remedy > *")) == shown
  shown
}

// That leaves Bouleau one free place.
fn open_with_5_places() -> BrowserTab {
  tab = open_tab("/groups")
  tab.click("Edit Bouleau")
  tab.type("Places", "5")
  tab.click("Save")
  tab.click("Catch-up")
  tab
}

test "a gap whose only place is suggested to someone else says who" {
  tab = open_with_5_places()
  expect advice(tab, "Sofia Costa", 6)
    == ["Bouleau, Mon Mar 1, 13:00–14:00", "Place suggested to Priya Nair"]
  expect advice(tab, "Marcus Reid", 7)
    == ["Bouleau, Wed Mar 3, 13:00–14:00", "Place suggested to Priya Nair"]
  expect advice(tab, "Marcus Reid", 6) == ["No session fits in time"]
  expect tally(tab)
    == ["6 gaps ready to book", "2 gaps needing a choice", "6 gaps with nothing in time"]
}

test "a gap that needs a choice has its own square, and still gets an extra session" {
  tab = open_with_5_places()
  expect tab.texts(css(".gap .mark-choice")) == ["7", "6"]
  go_to_learner(tab, "Sofia Costa")
  expect tab.attribute(css(".strip .mark-choice"), "aria-label")
    == "6. Santé et sécurité: Needs a choice"
  expect tab.texts(css(".legend li:has(.mark-choice)")) == ["Needs a choice"]
  expect tab.texts(css(".proposal hgroup > *"))
    == ["6. Santé et sécurité", "Tue Mar 2, 12:00–13:00"]
  expect tab.texts(css("#groups td small"))[0] == "1 of 1 can be made up in time"
}

test "booking the suggestions books no choice, and uses up the places" {
  tab = open_with_5_places()
  tab.click("Book 6 suggested places")
  expect advice(tab, "Sofia Costa", 6) == ["No session fits in time"]
  expect advice(tab, "Marcus Reid", 7) == ["No session fits in time"]
  expect tally(tab) == ["6 gaps arranged", "8 gaps with nothing in time"]
}

test "making a choice shares the other places out again" {
  tab = open_with_5_places()
  go_to_learner(tab, "Sofia Costa")
  tab.click("Unit 6 is in 2 upcoming sessions")
  tab.click("Book with Bouleau on Mon Mar 1")
  expect advice(tab, "Priya Nair", 6) == ["No session fits in time"]
  expect advice(tab, "Priya Nair", 7)
    == ["Bouleau, Wed Mar 3, 13:00–14:00", "Place suggested to Marcus Reid"]
  expect tally(tab) == [
    "1 gap arranged",
    "5 gaps ready to book",
    "1 gap needing a choice",
    "7 gaps with nothing in time",
  ]
}

test "only a gap with a deadline says that nothing fits in time" {
  tab = open_tab("/")
  expect advice(tab, "Diego Ramírez", 3) == ["No session fits"]
  expect advice(tab, "Grace Okafor", 2) == ["No session fits in time"]
  expect tally(tab) == ["8 gaps ready to book", "6 gaps with nothing in time"]
  go_to_learner(tab, "Diego Ramírez")
  expect tab.texts(css(".need small")) == ["No deadline"]
}
