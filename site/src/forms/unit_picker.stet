// A field for choosing any number of units.
import text_search
import widgets/combobox { MultiSelect, Option }
import ../rules/course { Unit, UnitId }
import ../store
import ../words

pub view UnitPicker(
  id: HtmlName,
  label: Str,
  hint: Str,
  among: [Unit],
  chosen: [UnitId],
  on.choose: List<UnitId>,
) {
  var search = ""

  fn option_for(unit: Unit) -> Option {
    Option { value: "{Int(unit.id)}", label: words.unit_title(store.book, unit.id) }
  }

  <div class="field">
    <label for={id}>{label}</label>
    <MultiSelect
      id={id}
      chosen={among.filter(unit => chosen.has(unit.id)).map(unit => option_for(unit))}
      options={among
        .map(unit => option_for(unit))
        .filter(it => text_search.contains(it.label, @search))}
      placeholder="Type a number or a title"
      no_options="No unit matches"
      on.search={@search = value}
      on.change={on.choose(among.filter(unit => value.has(option_for(unit))).map(unit => unit.id))}
    />
    <small class="muted">{hint}</small>
  </div>
}
