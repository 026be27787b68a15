import test_tabs { css, open_tab }

with test_tabs

test "a week shows its sessions in order, with their guests and free places" {
  tab = open_tab("/")
  tab.click("Book 8 suggested places")
  tab.click("Timetable")
  expect tab.texts(css(".day h2"))
    == ["Mon Mar 1", "Tue Mar 2", "Wed Mar 3", "Thu Mar 4", "Fri Mar 5"]
  expect tab.texts(css(".day:nth-child(3) .badge")) == ["Cèdre", "Bouleau"]
  expect tab.texts(css(".day[aria-current] .state"))
    == ["2 guests, 1 free place", "1 guest, 2 free places"]
}

test "a past week shows what was taught, and what had been planned instead" {
  tab = open_tab("/timetable")
  tab.click("Previous week")
  expect tab.is_visible("Week of Mon Feb 22, 2027")
  expect tab.texts(css(".session strong"))[0] == "4. Comprendre les consignes"
  expect tab.texts(css(".session s")) == ["5. À la pause-café", "3. Les lieux de travail"]
  states = tab.texts(css(".state"))
  expect states[2] == "3 present, 2 absent" and states.last() == "Take attendance"
  tab.click("This week")
  expect tab.is_visible("Week of Mon Mar 1, 2027")
}

test "a run of lessons goes on through the course on the chosen days" {
  tab = open_tab("/timetable")
  tab.click("Add sessions")
  tab.type("Date", "2027-06-01")
  tab.type("Units planned", "signaler")
  tab.click(css("[role=option]"))
  for day in ["Sat", "Tue"] { tab.click(day) }
  expect tab.is_visible("3 sessions, ending on Tue Jun 8.")
  tab.click("Save")
  expect tab.texts(css(".day:has(.session) h2")) == ["Tue Jun 1", "Sat Jun 5"]
  expect tab.texts(css(".session strong")) == ["10. Signaler un problème", "11. Servir un client"]
}

test "a lesson can't end before it starts, or overlap another of its group" {
  tab = open_tab("/timetable")
  tab.click("Add sessions")
  tab.type("Date", "2027-03-02")
  tab.type("Starts", "11:00")
  tab.click("Save")
  expect tab.is_visible("The session has to end after it starts.")
  tab.type("Starts", "10:30")
  tab.click("Save")
  expect tab.is_visible("That group already has a lesson on Tue Mar 2, 10:00–11:00.")
  tab.type("Group", "None: an extra session")
  tab.type("Places", "4")
  tab.click("Save")
  expect tab.texts(css(".day:nth-child(2) .state")) == ["1 free place", "4 free places"]
}
