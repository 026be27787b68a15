// A field for choosing any number of units.
import text_search
import unicode
import widgets/combobox { MultiSelect, Option }
import ../rules/book { Book }
import ../rules/course { Unit, UnitId }
import ../store
import ../words
import ./controls { form_state }

fn unit_numbered(book: Book, text: Str) -> UnitId? {
  number = try (text.strip_suffix(".") else text).bytes.parse_digits(10)
  book.course.units.get(number - 1)?.id
}

// Enter picks the first of these. So a number puts its own unit first, or else offers nothing.
fn matches(book: Book, open: [Unit], text: Str) -> List<Unit> {
  found = open.filter(unit => text_search.contains(words.unit_title(book, unit.id), text))
  numbered = unit_numbered(book, text) else return found
  first = open.first_where(unit => unit.id == numbered) else return []
  [copy first] + found.filter(unit => unit.id != numbered)
}

// It tells its form what's typed in it, without the spaces around that, so a form can have only
// one. `on.clear` runs whenever that leaves nothing.
pub view UnitPicker(
  id: HtmlName,
  label: Str,
  hint: Str,
  among: [Unit],
  chosen: [UnitId],
  form: form_state,
  on.choose: List<UnitId>,
  on.clear,
) {
  // A field that has been cleared lists nothing until it's asked to, or Enter would pick unit 1.
  var was_cleared = false

  // MultiSelect keeps its text to itself, and empties it only when it makes a pick. The only way to
  // empty it from outside is to draw a new one, which a change of key does.
  var field_key = 0

  live numbered = unit_numbered(store.book, form.unpicked)
  live offered = if @was_cleared {
    []
  } else {
    matches(store.book, among.filter(unit => not chosen.has(unit.id)), form.unpicked)
  }

  fn option_for(unit: Unit) -> Option {
    Option { value: "{Int(unit.id)}", label: words.unit_title(store.book, unit.id) }
  }

  fn search(text: Str) {
    form.set_unpicked(unicode.trim(text))
    @was_cleared = form.unpicked == ""
    if @was_cleared { on.clear() }
  }

  fn empty_the_field() {
    search("")
    @field_key += 1
    Window.focus(id)
  }

  // Enter goes to MultiSelect first, and then bubbles up to here. If the list was open, MultiSelect
  // has picked from it and emptied the field, which leaves no number to pick. But it ignores Enter
  // once the list has closed, as after Tab or Escape, and a number has to pick its unit then too.
  fn pick_from_closed_list(event: KeyEvent) {
    if not event.in_text_field or @numbered is none or @offered.is_empty() { return }
    event.prevent_default()  // Otherwise this Enter would go on to save the form.
    on.choose(among.map(unit => unit.id).filter(it => it == @numbered or chosen.has(it)))
    empty_the_field()
  }

  <div class="field" on.keydown.enter={pick_from_closed_list(event)}>
    <label for={id}>{label}</label>
    <MultiSelect
      key={@field_key}
      id={id}
      chosen={among.filter(unit => chosen.has(unit.id)).map(unit => option_for(unit))}
      options={@offered.map(unit => option_for(unit))}
      placeholder="Type a number or a title"
      no_options={
        if @numbered is some(unit) and chosen.has(unit) {
          "That unit is already chosen"
        } else {
          "No unit matches"
        }
      }
      on.click={@was_cleared = false}
      on.keydown={if event.key is ("ArrowDown" | "ArrowUp") { @was_cleared = false }}
      on.search={search(value)}
      on.change={on.choose(among.filter(unit => value.has(option_for(unit))).map(unit => unit.id))}
    />
    <small class="muted">{hint}</small>
  </div>
}
