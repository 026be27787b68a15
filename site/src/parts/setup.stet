// What the first screen shows until a new book has something of each kind in it.
import icons { Icon }
import ../rules/book { Book }

pub fn is_set_up(book: Book) -> Bool {
  not (book.course.units.is_empty() or book.learners.is_empty() or book.sessions.is_empty())
}

pub view Setup(book: Book) {
  <section class="card stack">
    <h2><span lang="fr">"Bienvenue! "</span>"Four steps set up your book."</h2>
    <ol class="list steps">
      <Step
        to="/units"
        label="List the units and their prerequisites"
        count={book.course.units.size}
      />
      <Step to="/groups" label="Add the groups" count={book.groups.size}/>
      <Step
        to="/learners"
        label="Enroll the learners, with their shifts"
        count={book.learners.size}
      />
      <Step to="/timetable" label="Schedule each group’s lessons" count={book.sessions.size}/>
    </ol>
    <p class="muted">
      "Then take attendance after each lesson, and the make-ups will appear here."
    </p>
  </section>
}

view Step(to: Href, label: Str, count: Int) {
  <li>
    <Icon name={if count > 0 { icons.circle_check } else { icons.circle_dashed }}/>
    <div><a href={to}>{label}</a></div>
    if count > 0 { <span class="badge success">"{count} added"</span> }
  </li>
}
