// What the screen shows, and what each key does.
import extra/term_ui as ui
import ./app { App, is_taken_over }
import ./book { Book, brief_wait, is_untouched, last_wait }
import ./controls
import ./dialogs
import ./hud
import ./keyboard { is_typed }
import ./layout { Direction }
import ./page { Page }
import ./palette { danger, plain, run }
import ./replay
import ./screen
import ./take_over { on_screen }

// A screen of 24 rows shows three floors.
const floors_to_scroll = 2

// Saving after every key would slow a held one down. A kill mustn't lose more than a second.
const save_period = 500ms

// This runs again after every key or timer, so it changes the run only inside a handler. The book
// then follows each change once.
pub fn show(edit app: App, edit book: Book) {
  // While a run is replayed, no timer and no key but c changes it, or moves the replay on by more
  // than a tick. The only question that they can open is whether to quit.
  claim if old app.phase is :replay(tick) and old app.question is none | some(:quit) {
    is_still_watching(app, old app, tick) or is_typed('c') returned true
  }

  // She takes over without a yes only if the book says that no other run would be discarded.
  claim before App.take_over(_) {
    (old app.question is some(:take_over) and is_typed('y') returned true)
      or last Book.would_discard_a_run returned false
  }

  // The machine never runs by the clock. It takes a key to change the run at all.
  claim app.history == old app.history or ui.is_pressed returned true

  // She quits without being asked only if the book says that no run would be lost.
  claim before ui.quit() {
    old app.question is some(:quit) or last Book.would_lose_a_run returned false
  }

  // Nothing on the book's page moves her machine on, though Enter or c can open another run.
  claim if old book.page is not none
      and old app.question is none | some(:quit)
      and old app.phase is :playing | :served {
    app.history == old app.history or Book.turn_to called or Book.take_over called
  }

  if edit book.page is some(page) {
    draw_page(edit page, book.is_failing)
  } else {
    screen.draw(app, book.is_failing)
  }

  respond(edit app, edit book, ui.elapsed())
  keep_saving(edit app, edit book)
}

spec fn is_still_watching(app: App, before: App, tick: Int) -> Bool {
  app.history == before.history
    and app.question is none | some(:quit)
    and if app.phase is :replay(shown) { shown == tick or shown == tick + 1 } else { true }
}

// Whether a replay is on the screen, with no question open but one that it can ask.
spec fn is_replaying(app: App, book: Book) -> Bool {
  replayed = on_screen(app, book)
  replayed.phase is :replay(_)
    and (book.page is none or app.phase is :playing | :served)
    and match app.question {
      none | some(:quit) => true
      some(:take_over) => replayed.can_take_over() and replayed.stepped_at is none
      else => false
    }
}

fn keep_saving(edit app: App, edit book: Book) {
  claim is_untouched(app, old app)

  book.follow(edit app)
  if book.has_unsaved() and ui.every("save", save_period) { book.save(edit app, brief_wait) }

  // Ctrl-Z goes on to suspend the game, and its timer with it.
  ui.intercept_keys(event => {
    if event is :key(:char('z'), :ctrl) { book.save(edit app, last_wait) }
    false
  })
}

fn respond(edit app: App, edit book: Book, now: Duration) {
  // If her run changes during any replay, then she has taken over just what was drawn.
  claim if old is_replaying(app, book) and app.history != old app.history {
    is_taken_over(app, old on_screen(app, book), old on_screen(app, book).drawn_tick(now))
  }

  // The claims of `show` rest on these two.
  claim if old app.phase is :replay(tick) and old app.question is none | some(:quit) {
    is_still_watching(app, old app, tick) or is_typed('c') returned true
  }

  claim if old book.page is not none
      and old app.question is none | some(:quit)
      and old app.phase is :playing | :served {
    app.history == old app.history or Book.turn_to called or Book.take_over called
  }

  if app.is_reading_help { return dialogs.show_help(edit app, edit book) }
  if app.question is some(question) { return dialogs.confirm(edit app, edit book, question) }
  if is_typed('q') { dialogs.quit(edit app, edit book) }
  match app.phase {
    :playing | :served if book.page is not none => page_keys(edit app, edit book, now)
    :playing => playing_keys(edit app, edit book)
    :cracked => if ui.after("cracked", replay.pause) or ui.is_pressed(:enter) { app.start_replay() }
    :replay(_) => if replay.drive(edit app, now) { take_over.ask(edit app, edit book) }
    :served => dialogs.breakfast(edit app, edit book)
  }
}

fn draw_page(edit page: Page, is_not_saved: Bool) {
  if page.replay is some(best) { return screen.draw(best, is_not_saved) }
  screen.line([screen.title(is_not_saved), run("The breakfast book", plain)])
  ui.panel("", () => {
    if page.rows.is_empty() { ui.label("It has no run and no best yet.") }
    chosen = ui.list("machines", page.rows.size, page.selected, at => {
      ui.styled_text(page.rows[at].line(), wraps: false)
    })

    page.select(chosen)
  })

  screen.line([run(page.remark else page.notice, danger)])
  screen.line(hud.keys([
    ("↑↓", "choose"),
    ("Enter", "open"),
    ("p", "replay its best"),
    ("Esc", "close"),
  ]))
}

fn page_keys(edit app: App, edit book: Book, now: Duration) {
  claim if old book.page?.replay is some(best)
      and best.phase is :replay(_)
      and app.history != old app.history {
    is_taken_over(app, best, best.drawn_tick(now))
  }

  claim app.history == old app.history or Book.turn_to called or Book.take_over called

  var page = book.page.take() else return
  if edit page.replay is some(best) {
    if replay.drive(edit best, now) {
      book.page = page
      return take_over.ask(edit app, edit book)
    }

    if best.phase is not :replay(_) { page.replay = none }
  } else if ui.is_pressed(:escape) {
    return
  } else if page.rows.get(page.selected) is some(row) {
    if ui.is_pressed(:enter) { return book.turn_to(edit app, row.id) }
    if is_typed('p') {
      page.replay = book.replay_of_best(row.id)
      page.remark = if page.replay is not none {
        none
      } else if row.best is none and not row.is_best_unreadable {
        "That machine has no best yet."
      } else {
        "The book can't read that best."
      }
    }
  }

  book.page = page
}

fn playing_keys(edit app: App, edit book: Book) {
  for direction in Direction.all {
    if keyboard.is_walking(direction) { app.play(:walk(direction)) }
  }

  if is_typed(' ') and controls.natural_move(app.game()) is some(move) { app.play(move) }
  if is_typed('1') { app.play(controls.hand_move(app.game(), :first)) }
  if is_typed('2') { app.play(controls.hand_move(app.game(), :second)) }
  if is_typed('t') { app.play(:scavenge) }
  if is_typed('g') { app.play(:pick_up) }
  if is_typed('.') { app.play(:wait) }
  if is_typed('[') or ui.is_pressed(:page_up) { app.look(-floors_to_scroll) }
  if is_typed(']') or ui.is_pressed(:page_down) { app.look(floors_to_scroll) }
  if is_typed('h') { app.ask_for_hint() }
  if is_typed('?') { app.is_reading_help = true }
  if is_typed('b') { book.open_page() }
  if is_typed('u') or ui.is_pressed(:backspace) { app.rewind() }
  if is_typed('r') { dialogs.ask_if_mid_run(edit app, edit book, :restart) }
  if is_typed('n') {
    dialogs.ask_if_mid_run(edit app, edit book, :another_machine)
  }

  if is_typed('p') { app.start_replay() }
  if ui.is_pressed(:enter) { app.stand_back() }
}
