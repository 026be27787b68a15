import test_tabs { css, open_tab, wait }
import ./steps { open_learner }

with test_tabs

test "the register counts each learner's completed units and gaps" {
  tab = open_tab("/learners")
  expect tab.count(css("tbody tr")) == 16
  tab.type(css("input[type=search]"), "priya")
  wait(1s)
  cells = tab.texts(css("tbody td"))
  expect cells[..3] == ["Priya Nair", "Accounting", "Érable"] and cells[4..] == ["6", "2"]
  expect tab.texts(css("tbody .mark-completed")) == ["1", "2", "3", "4", "5", "8"]
  expect tab.texts(css("tbody .mark-suggested")) == ["6", "7"]
  expect tab.texts(css("tbody .mark-to_come")) == ["9", "10", "11", "12"]
}

test "a late joiner has gaps for what they didn't already know" {
  tab = open_tab("/learners")
  tab.click("Add a learner")
  tab.click("Save")
  expect tab.is_visible("Give the learner’s name.")
  tab.type("Name", " Inès Dubé ")
  tab.click("Save")
  expect tab.is_visible("Choose a group.")
  tab.type(css("dialog label select"), "Bouleau")
  tab.type("Units they already knew", "presenter")
  tab.click(css("[role=option]"))
  tab.click("Save")
  tab.click("Inès Dubé")
  expect tab.texts(css(".strip .mark-completed")) == ["1"]
  expect tab.texts(css(".gap .mark")) == ["2", "3", "4", "5"]
}

test "suggestions follow a change of shifts, timing or time away" {
  tab = open_learner("Amir Haddad")
  expect tab.texts(css(".remedy a")) == ["Sapin, Thu Mar 4, 16:00–17:00"]
  tab.click("Edit")
  tab.type("Shift 1 starts", "22:00")
  tab.type("Shift 1 ends", "06:00")
  expect tab.is_visible("the next day")
  tab.click("Save")
  expect tab.count(css(".remedy a")) == 0

  tab.click("Edit")
  tab.type("When they take lessons", "Takes lessons outside shifts")
  tab.click("Save")
  expect tab.texts(css(".remedy a")) == ["Sapin, Thu Mar 4, 16:00–17:00"]

  tab.click("Edit")
  tab.click("Add time away")
  tab.type("Time away 1 starts", "2027-03-04")
  tab.type("Time away 1 ends", "2027-03-03")
  tab.click("Save")
  expect tab.is_visible("Time away can’t end before it starts.")
  tab.type("Time away 1 ends", "2027-03-04")
  tab.click("Save")
  expect tab.count(css(".remedy a")) == 0
}

test "a canceled edit is forgotten" {
  tab = open_learner("Amir Haddad")
  tab.click("Edit")
  tab.type("Name", "Someone else")
  tab.click("Remove shift 1")
  tab.click("Save")
  expect tab.is_visible("Add a shift, or they couldn’t come to any lesson.")
  tab.click("Cancel")
  tab.click("Edit")
  expect tab.value("Name") == "Amir Haddad" and tab.value("Shift 1 ends") == "17:00"
}

test "removing a learner gives back their places" {
  tab = open_learner("Amir Haddad")
  tab.click("Book 1 suggested place")
  tab.click("Remove")
  tab.click("Remove them")
  expect tab.count(css("tbody tr")) == 15
  tab.click("Timetable")
  expect tab.texts(css(".day:nth-child(4) .state")) == ["1 free place", "3 free places"]
  tab.click("Previous week")
  expect tab.texts(css(".state"))[0] == "3 present, 0 absent"
}
