// One pass of the interface: it draws a screen, hands any key to whatever is in front, and saves.
import extra/term_ui as ui
import ./app { App, is_taken_over }
import ./book { Book, brief_wait, is_untouched, last_wait }
import ./dialogs
import ./keyboard { is_typed }
import ./page_view
import ./playing
import ./replay
import ./screen
import ./take_over { on_screen }

// Saving after every key would slow a held one down. A kill mustn't lose more than a second.
const save_period = 500ms

// This runs again after every key or timer, so it changes the run only inside a handler. The book
// then follows each change once.
pub fn show(edit app: App, edit book: Book) {
  claim leaves_a_replay_alone(app, old app)
  claim the_page_takes_no_time(app, old app, old book)

  // She takes over without a yes only if the book says that no other run would be discarded.
  claim before App.take_over(_) {
    (old app.question is some(:take_over) and is_typed('y') returned true)
      or last Book.would_discard_a_run returned false
  }

  // The machine never runs by the clock. It takes a key to change the run at all.
  claim app.history == old app.history or ui.is_pressed returned true

  // She quits without being asked only if the book says that no run would be lost.
  claim before ui.quit() {
    old app.question is some(:quit) or last Book.would_lose_a_run returned false
  }

  if edit book.page is some(page) {
    page_view.draw(edit page, book.is_failing)
  } else {
    screen.draw(app, book.is_failing)
  }

  respond(edit app, edit book, ui.elapsed())
  keep_saving(edit app, edit book)
}

// While a run is replayed, no timer and no key but c changes it, or moves the replay on by more
// than a tick. The only question that they can open is whether to quit.
spec fn leaves_a_replay_alone(app: App, before: App) -> Bool {
  if before.phase is :replay(tick) and before.question is none | some(:quit) {
    is_still_watching(app, before, tick) or is_typed('c') returned true
  } else {
    true
  }
}

spec fn is_still_watching(app: App, before: App, tick: Int) -> Bool {
  app.history == before.history
    and app.question is none | some(:quit)
    and if app.phase is :replay(shown) { shown == tick or shown == tick + 1 } else { true }
}

// Nothing on the book's page moves her machine on, though Enter or c can open another run.
spec fn the_page_takes_no_time(app: App, before: App, book: Book) -> Bool {
  if book.page is not none
      and before.question is none | some(:quit)
      and before.phase is :playing | :served {
    app.history == before.history or Book.turn_to called or Book.take_over called
  } else {
    true
  }
}

// Whether a replay is on the screen, with no question open but one that it can ask.
spec fn is_replaying(app: App, book: Book) -> Bool {
  replayed = on_screen(app, book)
  replayed.phase is :replay(_)
    and (book.page is none or app.phase is :playing | :served)
    and match app.question {
      none | some(:quit) => true
      some(:take_over) => replayed.can_take_over() and replayed.stepped_at is none
      else => false
    }
}

fn keep_saving(edit app: App, edit book: Book) {
  claim is_untouched(app, old app)

  book.follow(edit app)
  if book.has_unsaved() and ui.every("save", save_period) { book.save(edit app, brief_wait) }

  // Ctrl-Z goes on to suspend the game, and its timer with it.
  ui.intercept_keys(event => {
    if event is :key(:char('z'), :ctrl) { book.save(edit app, last_wait) }
    false
  })
}

fn respond(edit app: App, edit book: Book, now: Duration) {
  // If her run changes during any replay, then she has taken over just what was drawn.
  claim if old is_replaying(app, book) and app.history != old app.history {
    is_taken_over(app, old on_screen(app, book), old on_screen(app, book).drawn_tick(now))
  }

  // The same claims of `show` can't be proved without these.
  claim leaves_a_replay_alone(app, old app)
  claim the_page_takes_no_time(app, old app, old book)

  if app.is_reading_help { return dialogs.show_help(edit app, edit book) }
  if app.question is some(question) { return dialogs.confirm(edit app, edit book, question) }
  if is_typed('q') { dialogs.quit(edit app, edit book) }
  match app.phase {
    :playing | :served if book.page is not none => page_view.respond(edit app, edit book, now)
    :playing => playing.respond(edit app, edit book)
    :cracked => if ui.after("cracked", replay.pause) or ui.is_pressed(:enter) { app.start_replay() }
    :replay(_) => if replay.drive(edit app, now) { take_over.ask(edit app, edit book) }
    :served => dialogs.breakfast(edit app, edit book)
  }
}
