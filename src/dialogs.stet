// The dialogs and their keys: breakfast, the help page and the questions.
import extra/term_ui as ui
import extra/tui { Run }
import ./app { App, Question }
import ./book { Book, Verdict, last_wait }
import ./help
import ./hud
import ./keyboard { is_typed }
import ./palette { danger, good, plain, run, star_style }
import ./report { Report }
import ./take_over

pub fn breakfast(edit app: App, edit book: Book) {
  ui.dialog("served", "Breakfast is served", width: :fixed(58), () => {
    for row in report.fried_egg() { ui.styled_text(row, wraps: false, align: :center) }
    ui.label("")
    for text in Report.new(app.history).lines() { ui.label(text, align: :center) }
    ui.label("")
    ui.label(app.score().text(), style: star_style, align: :center)
    ui.styled_text([verdict(book.verdict)], align: :center)
    ui.label("")
    next = app.day.next()?.title() else "A new week"
    keys =
      hud.keys([("n", next), ("p", "replay"), ("r", "play again"), ("b", "book"), ("q", "quit")])
    ui.styled_text(keys, align: :center)
    if is_typed('n') { book.turn_to(edit app, app.id().next()) }
    if is_typed('p') { app.start_replay() }
    if is_typed('r') { app.restart() }
    if is_typed('b') { book.open_page() }
    if is_typed('q') { quit(edit app, edit book) }
  })
}

fn verdict(outcome: Verdict) -> Run {
  match outcome {
    :new_best => run("New best!", good)
    :stands(best) => run("The best stands: {best.text()}", plain)
    :unknown => run("The book can't read the best.", danger)
  }
}

pub fn show_help(edit app: App, edit book: Book) {
  ui.dialog("help", "Ahead of the Egg", width: :fixed(help.width), () => {
    for row in help.page() { ui.styled_text(row, wraps: false) }
    if ui.is_pressed(:enter) or ui.is_pressed(:escape) or is_typed(' ') or is_typed('?') {
      app.is_reading_help = false
    }

    if is_typed('q') {
      app.is_reading_help = false
      quit(edit app, edit book)
    }
  })
}

pub fn quit(edit app: App, edit book: Book) {
  claim before ui.quit() { Book.save called }

  book.save(edit app, last_wait)
  if book.would_lose_a_run(app) { app.question = :quit } else { ui.quit() }
}

// The keys that give up a run are close to the others, and easy to press by mistake.
pub fn ask_if_mid_run(edit app: App, edit book: Book, question: Question) {
  if app.is_mid_run() { app.question = question } else { carry_out(edit app, edit book, question) }
}

table wording(question: Question) -> Str {
  :quit            => "Quit, and give up on this egg?"
  :restart         => "Start this machine again?"
  :another_machine => "Give up on this machine, and try another?"
  :take_over       => "Discard this machine's unfinished run?"
}

pub fn confirm(edit app: App, edit book: Book, question: Question) {
  ui.dialog("confirm", wording(question), () => {
    ui.styled_text(hud.keys([("y", "yes"), ("n", "no")]), align: :center)
    if is_typed('n') or ui.is_pressed(:escape) { app.question = none }
    if is_typed('y') { carry_out(edit app, edit book, question) }
  })
}

// Does what the question is about, after a yes or if there was no need to ask.
fn carry_out(edit app: App, edit book: Book, question: Question) {
  app.question = none
  match question {
    :quit => ui.quit()
    :restart => app.restart()
    :another_machine => {
      // Only a run that she was asked about is discarded.
      if app.is_mid_run() { app.restart() }
      book.turn_to(edit app, app.id().another())
    }
    :take_over => take_over.carry_out(edit app, edit book)
  }
}
