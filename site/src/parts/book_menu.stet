// What's done to the book as a whole: backing it up, restoring it and starting over.
import browser
import icons { Icon }
import json
import router
import time
import uploads
import widgets/dialog
import widgets/menus
import widgets/toasts
import ../example { example_book }
import ../rules/book { Book }
import ../store { Saved }

fn download() {
  name = "catch-up-book-{time.Date.from_day_number(store.today)}.json"
  Files.download(File([json.encode(Saved { book: store.book })], name))
}

action replace_book(question: Text, next: Saved) {
  skip if running

  menus.close_popover()
  detail = "It takes the place of the book that’s here. Undo brings that back, until you close or reload the page."
  if await dialog.confirm(
    question,
    detail: detail,
    accept: "Replace this book",
    is_destructive: true,
  ) {
    store.save(next, "The book was replaced.")
    router.push("/")
  }
}

action open_backup(file: File) {
  skip if running

  if json.try_decode<Saved>(await Files.read_text(file) else "") is some(backup) {
    replace_book(
      "Open a backup with {backup.book.learners.size.with_noun("learner", "learners")}?",
      backup,
    )
  } else {
    toasts.show("That file isn’t a backup of a catch-up book.", kind: :error)
  }
}

fn start_empty() { replace_book("Start an empty book?", Saved { book: Book() }) }

fn load_example() {
  replace_book("Load the example?", Saved { book: example_book(store.now), is_example: true })
}

pub view BookMenu() {
  <menus.Popover class="ghost icon" aria-label="Backups" data-tip="Backups" popup_label="Your book">
    view label() { <Icon name={icons.hard_drive_download}/> }
    <div class="stack book-menu">
      <small class="muted">
        "The book is kept only in this browser, so download a backup now and then."
      </small>
      <button on.click={download()}>"Download a backup"</button>
      <uploads.FileButton
        accept=".json"
        multiple={false}
        on.files={for file in value { open_backup(file) }}
      >
        "Open a backup"
      </uploads.FileButton>
      <button class="ghost" on.click={start_empty()}>"Start an empty book"</button>
      <button class="ghost" on.click={load_example()}>"Load the example"</button>
    </div>
  </menus.Popover>
}

pub view BookNotice() {
  if store.is_unreadable {
    <p class="alert danger" role="alert">
      "The book that was saved here can’t be read, so this is the example. Open a backup to get yours back."
    </p>
  } else if store.is_example {
    <div class="notice example">
      <p>"This is a made-up company. Try anything you like."</p>
      <button class="small" on.click={start_empty()}>"Start my own book"</button>
    </div>
  }
}
