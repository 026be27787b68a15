// The course: its units in teaching order, and what each one needs first.
import icons { Icon }
import extra/sortable { Sortable }
import ../forms/unit_form { UnitForm }
import ../parts/layout { Layout }
import ../rules/course { Course, Unit, UnitId }
import ../store
import ../words

pub view Units() at "/units" in Layout {
  var is_adding = false
  var editing: Unit? = none

  <title>"Units · French Catch-Up Book"</title>
  <header>
    <hgroup>
      <h1>"Units"</h1>
      <p>"Drag them into teaching order. A unit always comes after its prerequisites."</p>
    </hgroup>
    <button class="primary" on.click={@is_adding = true}>
      <Icon name={icons.plus}/>"Add a unit"
    </button>
  </header>
  if @is_adding { <UnitForm on.close={@is_adding = false}/> }
  if @editing is some(unit) {
    <UnitForm key={unit.id} unit={unit} on.close={@editing = none}/>
  }
  if store.book.course.units.is_empty() {
    <div class="empty">"There are no units yet."</div>
  } else {
    <Arcs course={store.book.course}/>
    <Sortable
      class="units"
      label="Units"
      items={store.book.course.units}
      id={unit => unit.id}
      name={unit => unit.title}
      on.move={reorder(value)}
    >
      view row(unit) { <UnitRow unit={unit} on.open={@editing = unit}/> }
    </Sortable>
  }
}

fn reorder(move: sortable.Move<UnitId>) {
  store.change("The unit was moved.", (edit book) => {
    var units = copy book.course.units
    move.apply(edit units, unit => unit.id)
    book.reorder_units(units)
  })
}

const spacing = 64

// The units stand in a line, and an arc joins each to every prerequisite.
view Arcs(course: Course) {
  width = course.units.size * spacing

  <div class="arcs">
    <svg viewBox="0 0 {width} 170" width="{width}" aria-hidden="true">
      for to, unit in course.units {
        for from in unit.prerequisites.filter_map(needed => course.position(needed)) {
          (left, right) = (from * spacing + spacing / 2, to * spacing + spacing / 2)
          rise = min(24 * (to - from), 125)
          <path d="M {left} 132 A {(right - left) / 2} {rise} 0 0 1 {right} 132"/>
        }
        <g transform="translate({to * spacing + spacing / 2} 148)" data-tip={unit.title}>
          <rect x="-17" y="-17" width="34" height="34" rx="8"/>
          <text y="5">"{to + 1}"</text>
        </g>
      }
    </svg>
    <small class="muted">"Each arc joins a unit to an earlier one that it needs."</small>
  </div>
}

view UnitRow(unit: Unit, on.open) {
  missing = store.outlooks.count(outlook => outlook.gaps.any(gap => gap.unit.id == unit.id))

  <div class="unit">
    <div>
      <strong lang="fr">{words.unit_title(store.book, unit.id)}</strong>
      <small class="muted">
        if unit.prerequisites.is_empty() {
          "No prerequisites"
        } else {
          "Needs {words.unit_titles(store.book, unit.prerequisites)}"
        }
      </small>
    </div>
    if missing > 0 { <span class="badge warning">"{missing} to catch up"</span> }
    <button class="ghost icon" aria-label="Edit {unit.title}" on.click={on.open()}>
      <Icon name={icons.pencil}/>
    </button>
  </div>
}
