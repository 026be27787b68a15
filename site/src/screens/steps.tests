// Steps that the tests of several screens share.
import test_tabs { BrowserTab, css, open_tab }

pub fn open_learner(name: Str) -> BrowserTab {
  tab = open_tab("/")
  go_to_learner(tab, name)
  tab
}

pub fn go_to_learner(tab: BrowserTab, name: Str) {
  tab.visit("/learners")
  tab.click(name)
}

pub fn enroll(tab: BrowserTab, name: Str, group: Str) {
  tab.click("Learners")
  tab.click("Add a learner")
  tab.type("Name", name)
  tab.type(css("dialog label select"), group)
  tab.click("Save")
}

pub fn tally(tab: BrowserTab) -> List<Text> { tab.texts(css(".tally p")) }
