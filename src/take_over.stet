// Playing on from a replay.
import ./app { App, is_taken_over }
import ./book { Book }

// The machine that's drawn, which is a best's own while the page replays one.
pub fn on_screen(app: App, book: Book) -> read App {
  if book.page is some(page) and page.replay is some(best) { best } else { app }
}

// Takes over the replay that's on the screen, or asks first if that would discard a run.
pub fn ask(edit app: App, edit book: Book) {
  claim if old on_screen(app, book).can_take_over() and app.history != old app.history {
    is_taken_over(app, old on_screen(app, book), old on_screen(app, book).shown_tick())
  }

  if book.would_discard_a_run(app, on_screen(app, book)) {
    app.question = :take_over
  } else {
    carry_out(edit app, edit book)
  }
}

pub fn carry_out(edit app: App, edit book: Book) {
  claim if old on_screen(app, book).can_take_over() {
    is_taken_over(app, old on_screen(app, book), old on_screen(app, book).shown_tick())
  }

  // This closes the book's page, if that's where the replay is.
  if book.page.take()?.replay is some(best) {
    book.take_over(edit app, best)
  } else {
    app.take_over()
  }
}
