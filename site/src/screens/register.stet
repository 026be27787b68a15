// Every learner against every unit.
import fields
import icons { Icon }
import extra/data_table { DataTable }
import ../forms/learner_form { LearnerForm }
import ../parts/layout { Layout }
import ../parts/marks { GroupBadge, Legend, Strip }
import ../rules/book { Book }
import ../rules/outlook { Outlook }
import ../rules/people { LearnerId }
import ../store
import ../words

pub data Row { id: Int, name: Text, team: Text, group: Text, completed: Int, gaps: Int }
pub Row is fields.Fields

fn row_for(book: Book, outlook: Outlook) -> Row {
  learner = outlook.agenda.learner
  Row {
    id: Int(learner.id),
    name: learner.profile.name,
    team: learner.profile.team,
    group: words.group_name(book, learner.group),
    completed: outlook.agenda.completed.size,
    gaps: outlook.gaps.size,
  }
}

pub view Register() at "/learners" in Layout {
  var is_adding = false
  live columns = [
    data_table.column("name", "Learner"),
    data_table.column("team", "Team", filter: true),
    data_table.column("group", "Group", filter: true),
    data_table.column("units", "Units", cell_class: "wrap", has_data: false),
    data_table.column("completed", "Done"),
    data_table.column("gaps", "Gaps"),
  ]
  live rows = store.outlooks.map(outlook => row_for(store.book, outlook))
  live table = data_table.table(@rows, row => "{row.id}", @columns, default_sort: "group,name")

  <title>"Learners · French Catch-Up Book"</title>
  <header>
    <hgroup>
      <h1>"Learners"</h1><p>"The units that each person has really had, in any group."</p>
    </hgroup>
    if store.book.groups.is_empty() {
      <a class="button" href="/groups">"Add a group first"</a>
    } else {
      <button class="primary" on.click={@is_adding = true}>
        <Icon name={icons.plus}/>"Add a learner"
      </button>
    }
  </header>
  if @is_adding { <LearnerForm on.close={@is_adding = false}/> }
  <Legend/>
  <DataTable table={@table} label="Learners" empty="Nobody is enrolled yet.">
    view cell(row, field) {
      outlook = store.outlook_for(LearnerId(row.id)) else return
      match field {
        "name" => <a href="/learners/{row.id}">{row.name}</a>
        "group" => <GroupBadge group={outlook.agenda.learner.group}/>
        "units" => <Strip outlook={outlook}/>
        else => "{@table.cell_text(row, field)}"
      }
    }
  </DataTable>
}
