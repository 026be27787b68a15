// The frame around every screen.
import icons { Icon }
import router
import widgets/tooltips

pub view Layout(children: view()) {
  <div class="shell side">
    <header>
      <a class="brand" href="/"><img src="/icon.svg" alt=""/>"Catch-Up Book"</a>
      <nav>
        <Link section="learners" icon={icons.user_round} label="Learners"/>
      </nav>
    </header>
    <main class="flow">children()</main>
    <tooltips.Tooltips/>
  </div>
}

view Link(section: Str, icon: icons.Drawing, label: Str) {
  is_current = (router.segments().first() else "") == section

  <a href="/{section}" aria-current={if is_current { "page" }}>
    <Icon name={icon}/>{label}
  </a>
}

pub view Missing(what: Str) {
  <title>"Not found · French Catch-Up Book"</title>
  <div class="empty">
    <h1>"That {what} isn’t in the book"</h1>
    <a href="/">"Back to the first page"</a>
  </div>
}
