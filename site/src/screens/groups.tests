import test_tabs { css, open_tab }

with test_tabs

test "each group shows its places, its pace and its next lesson" {
  tab = open_tab("/groups")
  expect tab.texts(css("article hgroup p"))[0] == "Mme Gagnon · 5 of 6 places taken"
  expect tab.texts(css(".next")) == [
    "8 units taught. Next lesson: Tue Mar 2, 10:00–11:00",
    "6 units taught. Next lesson: Wed Mar 3, 08:00–09:00",
    "5 units taught. Next lesson: Mon Mar 1, 13:00–14:00",
    "3 units taught. Next lesson: Mon Mar 1, 16:00–17:00",
  ]
  expect tab.texts(css("article:last-child .taught")) == ["1", "2", "3"]
}

test "a group can't shrink below its members, and a full one hosts no make-ups" {
  tab = open_tab("/groups")
  tab.click("Edit Bouleau")
  tab.type("Places", "3")
  tab.click("Save")
  expect tab.is_visible("The group has more members than that.")
  tab.type("Places", "4")
  tab.click("Save")
  tab.click("Catch-up")
  expect tab.texts(css(".remedy a")).map(place => place.first_bytes(5))
    == ["Sapin", "Sapin", "Sapin"]
}

test "only a group with no members and no history can be removed" {
  tab = open_tab("/groups")
  tab.click("Add a group")
  tab.type("Name", "Mélèze")
  tab.click("Save")
  expect tab.count(css("article")) == 5 and not tab.is_visible("Remove Sapin")
  tab.click("Remove Mélèze")
  tab.click("Remove it")
  expect tab.count(css("article")) == 4
}
