// What each key does while she's in the machine.
import extra/term_ui as ui
import ./app { App }
import ./book { Book }
import ./controls
import ./dialogs
import ./keyboard { is_typed }
import ./layout { Direction }

// A screen of 24 rows shows three floors.
const floors_to_scroll = 2

pub fn respond(edit app: App, edit book: Book) {
  for direction in Direction.all {
    if keyboard.is_walking(direction) { app.play(:walk(direction)) }
  }

  if is_typed(' ') and controls.natural_move(app.game()) is some(move) { app.play(move) }
  if is_typed('1') { app.play(controls.hand_move(app.game(), :first)) }
  if is_typed('2') { app.play(controls.hand_move(app.game(), :second)) }
  if is_typed('t') { app.play(:scavenge) }
  if is_typed('g') { app.play(:pick_up) }
  if is_typed('.') { app.play(:wait) }
  if is_typed('[') or ui.is_pressed(:page_up) { app.look(-floors_to_scroll) }
  if is_typed(']') or ui.is_pressed(:page_down) { app.look(floors_to_scroll) }
  if is_typed('h') { app.ask_for_hint() }
  if is_typed('?') { app.is_reading_help = true }
  if is_typed('b') { book.open_page() }
  if is_typed('u') or ui.is_pressed(:backspace) { app.rewind() }
  if is_typed('r') { dialogs.ask_if_mid_run(edit app, edit book, :restart) }
  if is_typed('n') {
    dialogs.ask_if_mid_run(edit app, edit book, :another_machine)
  }

  if is_typed('p') { app.start_replay() }
  if ui.is_pressed(:enter) { app.stand_back() }
}
