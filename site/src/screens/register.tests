import test_tabs { css, open_tab, wait }

with test_tabs

test "the register counts each learner's completed units and gaps" {
  tab = open_tab("/learners")
  expect tab.count(css("tbody tr")) == 16
  tab.type(css("input[type=search]"), "priya")
  wait(1s)
  cells = tab.texts(css("tbody td"))
  expect cells[..3] == ["Priya Nair", "Accounting", "Érable"] and cells[4..] == ["6", "2"]
  expect tab.texts(css("tbody .mark-completed")) == ["1", "2", "3", "4", "5", "8"]
  expect tab.texts(css("tbody .mark-suggested")) == ["6", "7"]
  expect tab.texts(css("tbody .mark-to_come")) == ["9", "10", "11", "12"]
}
