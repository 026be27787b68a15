// The page's forms, for the tests that each of them has to pass.
import test_tabs { BrowserTab, open_tab }

// The link and the button lead to the form in the made-up company. The other columns are the labels
// of a field for text, a field for units and the button that saves.
pub table Form | link: Str                       | button: Str               | text_field: Str? | unit_field: Str?          | save: Str {
  learner      | "Priya Nair"                    | "Edit"                    | "Team"           | "Units they already knew" | "Save"
  session      | "Sapin, Mon Mar 1, 16:00–17:00" | "Edit"                    | "Room"           | "Units planned"           | "Save"
  group        | "Groups"                        | "Edit Sapin"              | "Name"           | none                      | "Save"
  teacher      | "Teachers"                      | "Edit Mme Gagnon"         | "Name"           | none                      | "Save"
  unit         | "Units"                         | "Edit Servir un client"   | "Title"          | "Prerequisites"           | "Save"
  sheet        | "Catch-up"                      | "Take attendance"         | none             | "Units actually taught"   | "Save attendance"
  taken        | "Priya Nair"                    | "3. Les lieux de travail" | none             | "Units actually taught"   | "Save attendance"
}

// Runs the test once for each form that has such a field. Returns the form, and that field's label.
pub fn every_form(field_of: fn(Form) -> Text?) -> (Form, Text) {
  forms = Form.all.filter_map(form => some((form, try field_of(form))))
  copy forms[each(0..forms.size)]
}

pub fn Form.open(self) -> BrowserTab {
  tab = open_tab("/")
  tab.click(@link)
  tab.click(@button)
  tab
}
