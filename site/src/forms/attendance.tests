// Adding someone to a sheet who wasn't expected.
import test_tabs { BrowserTab, css }
import ../screens/steps { open_sheet }

with test_tabs

const field = "Add someone else who came"
const expected: List<Text> = ["Diego Ramírez", "Grace Okafor", "Sofia Costa", "Tuan Pham"]

fn added(tab: BrowserTab) -> List<Text> {
  names = tab.texts(css(".roll label")).map(it => Text(it.strip_suffix(" Guest") else it))
  names.filter(name => not expected.has(name))
}

test "looking through the list adds nobody, and typing a name adds just the one that's confirmed" {
  tab = open_sheet()
  tab.focus("Tuan Pham")
  for key in ["tab", "down", "down", "down", "tab"] { tab.press(key) }
  expect tab.texts(css(".outcome")) == ["Credit for 4 learners: 7. Au téléphone"]

  for key in ["M", "e", "i"] { tab.press_in(field, key) }
  expect added(tab).is_empty()
  tab.press("enter")
  expect tab.texts(css(".outcome")) == ["Credit for 5 learners: 7. Au téléphone"]
  expect added(tab) == ["Mei Tanaka"] and tab.is_disabled("Undo")
}
