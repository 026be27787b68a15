import test_tabs { css, open_tab }

with test_tabs

test "a week shows its sessions in order, with their guests and free places" {
  tab = open_tab("/")
  tab.click("Book 8 suggested places")
  tab.click("Timetable")
  expect tab.texts(css(".day h2"))
    == ["Mon Mar 1", "Tue Mar 2", "Wed Mar 3", "Thu Mar 4", "Fri Mar 5"]
  expect tab.texts(css(".day:nth-child(3) .badge")) == ["Cèdre", "Bouleau"]
  expect tab.texts(css(".day[aria-current] .state"))
    == ["2 guests, 1 free place", "1 guest, 2 free places"]
}

test "a past week shows what was taught, and what had been planned instead" {
  tab = open_tab("/timetable")
  tab.click("Previous week")
  expect tab.is_visible("Week of Mon Feb 22, 2027")
  expect tab.texts(css(".session strong"))[0] == "4. Comprendre les consignes"
  expect tab.texts(css(".session s")) == ["5. À la pause-café", "3. Les lieux de travail"]
  states = tab.texts(css(".state"))
  expect states[2] == "3 present, 2 absent" and states.last() == "Take attendance"
  tab.click("This week")
  expect tab.is_visible("Week of Mon Mar 1, 2027")
}
