import test_tabs { BrowserTab, css, open_tab }

with test_tabs

fn move_up(tab: BrowserTab, number: Int) {
  tab.press_in(css(".units li:nth-child({number}) > button"), "space")
  tab.press("up")
  tab.press("space")
}

test "units show their prerequisites and how many people lack them" {
  tab = open_tab("/units")
  expect tab.texts(css(".unit small"))[10] == "Needs 5. À la pause-café, 7. Au téléphone"
  expect tab.texts(css(".unit .badge")).map(it => it.first_bytes(1)).join(" ") == "2 3 1 2 3 2 1"

  // The last arc joins unit 9 to unit 12.
  expect tab.count(css(".arcs path")) == 13
  expect tab.attribute(css(".arcs path:last-of-type"), "d") == "M 544 132 A 96 72 0 0 1 736 132"
}

test "a unit can be moved, but not ahead of its prerequisite" {
  tab = open_tab("/units")
  move_up(tab, 2)
  expect tab.is_visible("A unit has to come after its prerequisites.")
  move_up(tab, 3)
  expect tab.texts(css(".unit strong"))[..3]
    == ["1. Se présenter", "2. Les lieux de travail", "3. L’heure et les horaires"]
}

test "a new unit can be removed, but one that has been taught can't" {
  tab = open_tab("/units")
  tab.click("Add a unit")
  tab.type("Title", "Le 5 à 7")
  tab.type("Prerequisites", "cafe")
  tab.click(css("[role=option]"))
  tab.click("Save")
  expect tab.texts(css(".unit small")).last() == "Needs 5. À la pause-café"
  for title in ["Le 5 à 7", "Se présenter"] {
    tab.click("Edit {title}")
    tab.click("Remove this unit")
  }

  expect tab.is_visible("A session, a learner or another unit still uses that unit.")
  tab.click("Cancel")
  expect tab.count(css(".unit")) == 12
}
