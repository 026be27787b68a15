// The table of groups that a learner could move to.
import fields
import extra/data_table
import widgets/dialog
import ../rules/course { UnitId }
import ../rules/outlook { Outlook }
import ../rules/people { Group, Learner }
import ../rules/transfers { Placement, compare_groups, recommended }
import ../store
import ../words
import ./marks { GroupBadge }

pub data Row { id: Int, group: Text }
pub Row is fields.Fields

fn row_for(placement: Placement) -> Row {
  Row { id: Int(placement.group.id), group: placement.group.name }
}

action transfer(learner: Learner, group: Group) {
  skip if running

  name = learner.profile.name
  detail = "They keep every unit that they’ve completed."
  if await dialog.confirm("Move {name} to {group.name}?", detail: detail, accept: "Move them") {
    store.change(
      "{name} is now in {group.name}.",
      (edit book) => book.transfer(learner.id, group.id, store.now),
    )
  }
}

pub view Comparison(outlook: Outlook) {
  live placements = compare_groups(store.book, outlook.agenda.learner, store.now)
  live columns = [
    data_table.column("group", "Group", sortable: false),
    data_table.column("repeated", "Would repeat", cell_class: "wrap", has_data: false),
    data_table.column("missed", "Would miss", cell_class: "wrap", has_data: false),
    data_table.column("verdict", "Transfer", has_data: false),
  ]
  live table = data_table.table(@placements.map(row_for), row => "{row.id}", @columns)

  <section class="stack" id="groups">
    <hgroup>
      <h2>"Would another group suit?"</h2>
      <p>"Completed units go with them, whichever group they join."</p>
    </hgroup>
    <data_table.Table table={@table} label="Groups compared">
      view cell(row, field) {
        placement = @placements.first_where(it => Int(it.group.id) == row.id) else return
        match field {
          "group" => <div><GroupBadge group={placement.group.id}/></div>
          "repeated" => <Units units={placement.repeated} kind="repeated"/>
          "missed" => {
            <Units units={placement.missed} kind="missed"/>
            if not placement.missed.is_empty() and placement.verdict != :off_shift {
              recoverable = placement.recoverable(store.book, outlook.agenda.learner, store.now)
              <small class="muted">
                "{recoverable} of {placement.missed.size} can be made up in time"
              </small>
            }
          }
          else => <Choice
            learner={outlook.agenda.learner}
            placement={placement}
            is_best={recommended(@placements) == placement}
          />
        }
      }
    </data_table.Table>
    if @table.page_count > 1 { <data_table.Footer table={@table}/> }
  </section>
}

view Units(units: [UnitId], kind: Literal) {
  <span class="units {kind}">
    if units.is_empty() { <span class="muted">"None"</span> }
    for unit in units {
      title = words.unit_title(store.book, unit)
      <span class="mark" role="img" aria-label={title} data-tip={title}>
        {words.unit_number(store.book, unit)}
      </span>
    }
  </span>
}

view Choice(learner: Learner, placement: Placement, is_best: Bool) {
  <span class="choice">
    match placement.verdict {
      :current => <span class="muted">"Their group now"</span>
      :full => <span class="muted">"No free place"</span>
      :off_shift => <span class="muted">"Doesn’t fit their shifts"</span>
      :no_lessons => <span class="muted">"No lessons planned"</span>
      :open => if is_best { <span class="badge success">"Best fit"</span> }
    }

    // Only a lack of places forbids a move, since the coordinator may know of changes to come.
    if placement.verdict is not (:current | :full) {
      <button
        class="small"
        class.ghost={placement.verdict != :open}
        aria-label="Move to {placement.group.name}"
        on.click={transfer(learner, placement.group)}
      >
        "Move"
      </button>
    }
  </span>
}
