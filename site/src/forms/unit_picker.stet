// A field for choosing any number of units.
import text_search
import unicode
import widgets/combobox { MultiSelect, Option }
import ../rules/book { Book }
import ../rules/course { Unit, UnitId }
import ../store
import ../words
import ./controls { form_state }

fn unit_numbered(book: Book, text: Str) -> UnitId? {
  number = try (text.strip_suffix(".") else text).bytes.parse_digits(10)
  book.course.units.get(number - 1)?.id
}

// Enter picks the first of these. So a number puts its own unit first, or else offers nothing.
fn matches(book: Book, open: [Unit], text: Str) -> List<Unit> {
  found = open.filter(unit => text_search.contains(words.unit_title(book, unit.id), text))
  numbered = unit_numbered(book, text) else return found
  first = open.first_where(unit => unit.id == numbered) else return []
  [copy first] + found.filter(unit => unit.id != numbered)
}

// It tells its form what's typed in it, without the spaces around that, so a form can have only
// one. `on.clear` runs whenever that leaves nothing.
pub view UnitPicker(
  id: HtmlName,
  label: Str,
  hint: Str,
  among: [Unit],
  chosen: [UnitId],
  form: form_state,
  on.choose: List<UnitId>,
  on.clear,
) {
  // A field that has been cleared lists nothing until it's asked to, or Enter would pick unit 1.
  var was_cleared = false
  var times_replaced = 0
  live numbered = unit_numbered(store.book, form.unpicked)
  live offered = if @was_cleared {
    []
  } else {
    matches(store.book, among.filter(unit => not chosen.has(unit.id)), form.unpicked)
  }

  fn option_for(unit: Unit) -> Option {
    Option { value: "{Int(unit.id)}", label: words.unit_title(store.book, unit.id) }
  }

  fn search(text: Str) {
    form.set_unpicked(unicode.trim(text))
    @was_cleared = form.unpicked == ""
    if @was_cleared { on.clear() }
  }

  // MultiSelect picks only from an open list, and only a new one has an empty field.
  fn pick_by_number(event: KeyEvent) {
    if not event.in_text_field or @numbered is none or @offered.is_empty() { return }
    event.prevent_default()
    on.choose(among.map(unit => unit.id).filter(it => it == @numbered or chosen.has(it)))
    search("")
    @times_replaced += 1
    Window.focus(id)
  }

  <div class="field" on.keydown.enter={pick_by_number(event)}>
    <label for={id}>{label}</label>
    <MultiSelect
      key={@times_replaced}
      id={id}
      chosen={among.filter(unit => chosen.has(unit.id)).map(unit => option_for(unit))}
      options={@offered.map(unit => option_for(unit))}
      placeholder="Type a number or a title"
      no_options={
        if @numbered is some(unit) and chosen.has(unit) {
          "That unit is already chosen"
        } else {
          "No unit matches"
        }
      }
      on.click={@was_cleared = false}
      on.keydown={if event.key is ("ArrowDown" | "ArrowUp") { @was_cleared = false }}
      on.search={search(value)}
      on.change={on.choose(among.filter(unit => value.has(option_for(unit))).map(unit => unit.id))}
    />
    <small class="muted">{hint}</small>
  </div>
}
