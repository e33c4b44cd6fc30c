// How the book's page is drawn, and what its keys do.
import extra/term_ui as ui
import ./app { App, is_taken_over }
import ./book { Book }
import ./hud
import ./keyboard { is_typed }
import ./page { Page, Row }
import ./palette { danger, plain, run }
import ./replay
import ./screen
import ./take_over

pub fn draw(edit page: Page, is_not_saved: Bool) {
  if page.replay is some(best) { return screen.draw(best, is_not_saved) }
  screen.line([screen.title(is_not_saved), run("The breakfast book", plain)])
  ui.panel("", () => {
    if page.rows.is_empty() { ui.label("It has no run and no best yet.") }
    chosen = ui.list("machines", page.rows.size, page.selected, at => {
      ui.styled_text(page.rows[at].line(), wraps: false)
    })

    page.select(chosen)
  })

  screen.line([run(page.remark else page.notice else "", danger)])
  screen.line(hud.keys([
    ("↑↓", "choose"),
    ("Enter", "open"),
    ("p", "replay its best"),
    ("Esc", "close"),
  ]))
}

pub fn respond(edit app: App, edit book: Book, now: Duration) {
  claim if old book.page?.replay is some(best)
      and best.phase is :replay(_)
      and app.history != old app.history {
    is_taken_over(app, best, best.drawn_tick(now))
  }

  claim app.history == old app.history or Book.turn_to called or Book.take_over called

  edit page = book.page else return
  if edit page.replay is some(best) {
    if replay.drive(edit best, now) { return take_over.ask(edit app, edit book) }
    if best.phase is not :replay(_) { page.replay = none }
  } else if ui.is_pressed(:escape) {
    book.close_page()
  } else if page.rows.get(page.selected) is some(row) {
    if ui.is_pressed(:enter) {
      book.close_page()
      book.turn_to(edit app, row.id)
    } else if is_typed('p') {
      replay_best(edit book, row)
    }
  }
}

// Starts the replay of this row's best, or says why it can't.
fn replay_best(edit book: Book, row: Row) {
  best = book.replay_of_best(row.id)
  edit page = book.page else panic("the row is on it")
  page.remark = if best is not none {
    none
  } else if row.best is none and not row.is_best_unreadable {
    "That machine has no best yet."
  } else {
    "The book can't read that best."
  }

  page.replay = best
}
