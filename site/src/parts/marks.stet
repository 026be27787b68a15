// The numbered squares that show where a learner stands on each unit.
import ../rules/book { Book }
import ../rules/course { UnitId }
import ../rules/outlook { Outlook }
import ../rules/people { GroupId }
import ../rules/sessions { Host }
import ../store
import ../words

pub table Standing | label: Str {
  completed        | "Completed"
  booked           | "Make-up arranged"
  suggested        | "Make-up found"
  choice           | "Needs a choice"
  unfilled         | "Nothing in time"
  to_come          | "Still to come"
}

pub fn standing(book: Book, outlook: Outlook, unit: UnitId) -> Standing {
  if outlook.agenda.completed.has(unit) { return :completed }
  gap = outlook.gaps.first_where(it => it.unit.id == unit) else return :to_come
  match outlook.remedy(book, gap) {
    :own_lesson(_) | :booked(_) => :booked
    :suggested(_) => :suggested
    :choice(_, _) => :choice
    :late(_) | :nothing => :unfilled
  }
}

pub view Mark(unit: UnitId, state: Standing) {
  description = "{words.unit_title(store.book, unit)}: {state.label}"

  <span class="mark mark-{state.name}" role="img" aria-label={description} data-tip={description}>
    {words.unit_number(store.book, unit)}
  </span>
}

pub view Strip(outlook: Outlook) {
  <span class="strip">
    for unit in store.book.course.units {
      <Mark unit={unit.id} state={standing(store.book, outlook, unit.id)}/>
    }
  </span>
}

pub view Legend() {
  <ul class="legend" aria-label="What the squares mean">
    for state in Standing.all {
      <li><span class="mark mark-{state.name}"></span>{state.label}</li>
    }
  </ul>
}

// One of the look's six colors.
pub fn hue_of(book: Book, group: GroupId) -> Int { (book.groups.position(group) else 0) % 6 + 1 }

pub view GroupBadge(group: GroupId) {
  <span class="badge hue-{hue_of(store.book, group)}">{words.group_name(store.book, group)}</span>
}

pub view HostBadge(host: Host) {
  if host is :group(group) {
    <GroupBadge group={group}/>
  } else {
    <span class="badge">"Extra"</span>
  }
}
