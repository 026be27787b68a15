// The frame around every screen.
import icons { Icon }
import router
import widgets/dialog
import widgets/toasts
import widgets/tooltips
import ../store
import ./book_menu { BookMenu, BookNotice }

pub view Layout(children: view()) {
  <div class="shell side">
    <header>
      <a class="brand" href="/"><img src="/icon.svg" alt=""/>"Catch-Up Book"</a>
      <nav>
        <Link section="" icon={icons.sparkles} label="Catch-up"/>
        <Link section="timetable" icon={icons.calendar_days} label="Timetable"/>
        <Link section="learners" icon={icons.user_round} label="Learners"/>
        <Link section="teachers" icon={icons.graduation_cap} label="Teachers"/>
        <Link section="groups" icon={icons.users_round} label="Groups"/>
        <Link section="units" icon={icons.book_open} label="Units"/>
      </nav>
      <div class="row tools">
        <button
          class="ghost icon"
          aria-label="Undo"
          data-tip="Undo"
          disabled={not store.can_undo}
          on.click={store.undo_change()}
        >
          <Icon name={icons.undo_2}/>
        </button>
        <button
          class="ghost icon"
          aria-label="Redo"
          data-tip="Redo"
          disabled={not store.can_redo}
          on.click={store.redo_change()}
        >
          <Icon name={icons.redo_2}/>
        </button>
        <BookMenu/>
      </div>
    </header>
    <main class="flow"><BookNotice/>children()</main>
    <dialog.ConfirmDialog/>
    <toasts.ToastList/>
    <tooltips.Tooltips/>
  </div>
}

view Link(section: Str, icon: icons.Drawing, label: Str) {
  is_current = (router.segments().first() else "") == section

  <a href={if section == "" { "/" } else { "/{section}" }} aria-current={if is_current { "page" }}>
    <Icon name={icon}/>{label}
  </a>
}

pub view Missing(what: Str) {
  <title>"Not found · French Catch-Up Book"</title>
  <div class="empty">
    <h1>"That {what} isn’t in the book"</h1>
    <a href="/">"Back to the first page"</a>
  </div>
}
