// Books that were saved while a group's teacher was only a name.
import test_tabs { BrowserTab, css, open_tab }
import ./steps { cards, in_time, teacher_flags, who_teaches }

with test_tabs

// The tests' usual school, where Bouleau also meets on March 4 at 10:00, and there's an extra
// session on March 12.
fn older_book(erable: Str, bouleau: Str) -> Text {
  [
    `{"book":{"course":{"units":[{"id":1,"title":"Bonjour"},{"id":2,"title":"Horaires"},`,
    `{"id":3,"title":"Consignes","prerequisites":[2]}]},"groups":[`,
    `[4,{"id":4,"name":"Érable","teacher":"FIRST","places":2}],`.replace("FIRST", erable),
    `[5,{"id":5,"name":"Bouleau","teacher":"SECOND","places":4}]],`.replace("SECOND", bouleau),
    `"learners":[[6,{"id":6,"group":4,"profile":{"name":"Ana","exempt":[1],"availability":`,
    `{"shifts":[{"days":[1,2,3,4,5],"start":480,"end":960}]}}}],`,
    `[7,{"id":7,"group":4,"profile":{"name":"Ben","exempt":[1],"availability":`,
    `{"shifts":[{"days":[1,2,3,4,5],"start":480,"end":960}]}}}]],"sessions":[`,
    `[8,{"id":8,"lesson":{"host":{"group":4},"slot":{"day":20874,"start":600,"end":660},`,
    `"planned":[2]},"attendance":{"taught":[2],"present":[],"absent":[6,7]}}],`,
    `[9,{"id":9,"lesson":{"host":{"group":4},"slot":{"day":20881,"start":600,"end":660},`,
    `"planned":[3]}}],`,
    `[10,{"id":10,"lesson":{"host":{"group":5},"slot":{"day":20881,"start":600,"end":660},`,
    `"planned":[]}}],`,
    `[11,{"id":11,"lesson":{"host":{"extra":3},"slot":{"day":20889,"start":600,"end":660},`,
    `"planned":[]}}]],"next_id":12},"is_example":false}`,
  ].join("")
}

// Opens it both as a backup and as the browser's own book.
fn open_older(erable: Str, bouleau: Str) -> BrowserTab {
  tab = open_tab("/")
  if each(false, true) {
    tab.store(:local, "catch-up-book", older_book(erable, bouleau))
    tab.reload()
  } else {
    tab.add_file("backup.json", "application/json", older_book(erable, bouleau).bytes)
    tab.click("Backups")
    tab.type(css("input[type=file]"), "backup.json")
    tab.click("Replace this book")
  }

  tab
}

fn teachers_shown(tab: BrowserTab) -> List<Text> {
  tab.click("Teachers")
  tab.texts(css("article :is(hgroup > *, .hours li)"))
}

test "a name in an older book becomes one teacher, who has those groups' lessons" {
  tab = open_older("Gagnon", each("Gagnon", "gagnon "))
  expect teachers_shown(tab) == ["Gagnon", "No limit on extra sessions", "Any hour"]
  expect who_teaches(tab) == ["Gagnon", "Gagnon, Gagnon", ""]
  expect teacher_flags(tab) == ["Érable", "Bouleau"].map(
    group => "Gagnon has another session then. {group}, Thu Mar 4, 10:00–11:00"
  )
  expect cards(tab)
    == ["2. Horaires", "Tue Mar 2, 09:00–10:00", "For Ana and Ben", "With Gagnon", in_time]
}

test "different names become different teachers, who outlast a save and a reload" {
  tab = open_older("Gagnon", "Roy")
  tab.click("Teachers")
  tab.click("Add a teacher")
  tab.type("Name", "Bélanger")
  tab.click("Save")
  tab.reload()
  expect tab.texts(css("article h2")) == ["Bélanger", "Gagnon", "Roy"]
  expect who_teaches(tab) == ["Gagnon", "Gagnon, Roy", ""]
  tab.click("Groups")
  expect tab.texts(css("article hgroup p"))
    == ["Gagnon · 2 of 2 places taken", "Roy · 0 of 4 places taken"]
}

test "an older book that names no teacher has none" {
  tab = open_older("", " ")
  expect teachers_shown(tab).is_empty() and who_teaches(tab) == ["", "", ""]
  expect teacher_flags(tab).is_empty()
  expect cards(tab) == ["2. Horaires", "Tue Mar 2, 09:00–10:00", "For Ana and Ben", in_time]
}

test "a clash in an older book lets either lesson's room be edited, but not its time" {
  tab = open_older("Gagnon", "Gagnon")
  tab.visit("/timetable/{each(9, 10)}")
  tab.click("Edit")
  tab.type("Room", "Salle B")
  tab.click("Save")
  expect tab.has_text(css("main > header"), "Gagnon · Salle B")
  tab.click("Edit")
  tab.type("Starts", "10:30")
  tab.click("Save")
  expect tab.has_text(css("body"), "Gagnon already has a session then")
}
