// Adding someone to a sheet who wasn't expected.
import random
import test_tabs { BrowserTab, css }
import ../screens/steps { add_to_sheet, completed_by, open_sheet }

with test_tabs

const field = "Add someone else who came"
const expected: List<Text> = ["Diego Ramírez", "Grace Okafor", "Sofia Costa", "Tuan Pham"]

fn added(tab: BrowserTab) -> List<Text> {
  names = tab.texts(css(".roll label")).map(it => Text(it.strip_suffix(" Guest") else it))
  names.filter(name => not expected.has(name))
}

test "looking through the list adds nobody, and typing a name adds just the one that's confirmed" {
  tab = open_sheet()
  tab.focus("Tuan Pham")
  for key in ["tab", "down", "down", "down", "tab"] { tab.press(key) }
  expect tab.texts(css(".outcome")) == ["Credit for 4 learners: 7. Au téléphone"]

  for key in ["M", "e", "i"] { tab.press_in(field, key) }
  expect added(tab).is_empty()
  tab.press("enter")
  expect tab.texts(css(".outcome")) == ["Credit for 5 learners: 7. Au téléphone"]
  expect added(tab) == ["Mei Tanaka"] and tab.is_disabled("Undo")
}

test "someone can be found and confirmed with only a mouse, or only a finger" {
  tab = open_sheet()
  by_touch = each(false, true)
  for target in [Text(field), css("[role=option]", text: "Hannah Clarke")] {
    expect added(tab).is_empty()
    if by_touch { tab.tap(target) } else { tab.click(target) }
  }

  expect added(tab) == ["Hannah Clarke"] and tab.is_disabled("Undo")
}

test "a name that begins with what's typed comes before one that only has it inside" {
  tab = open_sheet()
  add_to_sheet(tab, "ma")
  expect added(tab) == ["Marcus Reid"]
}

test "a name that isn't confirmed isn't credited" {
  tab = open_sheet()
  tab.type(field, "Mei")
  tab.press("tab")
  tab.click("Save attendance")
  expect completed_by(tab, "Mei Tanaka") == "1 2 4 5"
}

test "someone who's on the sheet already isn't offered, and Enter then does nothing" {
  tab = open_sheet()
  tab.type(field, "diego")
  expect tab.is_visible("Nobody else has that name")
  tab.press("enter")
  expect tab.texts(css(".roll label")) == expected and tab.is_disabled("Undo")
}

const keys: List<Text> = [
  "m", "a", "r", "space", "backspace", "backspace", "down", "down", "up", "home", "end", "escape",
  "tab", "enter", "enter",
]

test "whatever keys are pressed, only Enter adds anyone, just who's highlighted, and never saves" {
  set_time_limit(120s)
  var rng = random.new(each(1, 2))
  tab = open_sheet()
  for _ in 0..60 {
    (key, before) = (keys[rng.below(keys.size)], added(tab))
    shown = tab.texts(css("[role=option][aria-selected=true]"))
    tab.press_in(field, key)
    expect added(tab).filter(name => not before.has(name))
      == if key == "enter" { shown } else { [] }
    if tab.value(field).size > 2 { tab.type(field, "") }
  }

  expect not added(tab).is_empty() and tab.is_disabled("Undo")
}
