// What the screen shows, and what each key does.
import extra/term_ui as ui
import extra/tui { Key }
import ./app { App }
import ./controls
import ./layout { Direction }
import ./scene

// This runs again after every key or timer, so it changes the state only inside a handler.
pub fn show(edit app: App) {
  ui.canvas((edit frame) => scene.draw(edit frame, app.game(), app.game().spot))
  playing_keys(edit app)
  if is_typed('q') { ui.quit() }
}

table walking_keys(direction: Direction) -> (Key, Char) {
  :left  => (:left, 'a')
  :right => (:right, 'd')
  :up    => (:up, 'w')
  :down  => (:down, 's')
}

fn playing_keys(edit app: App) {
  for direction in Direction.all {
    (arrow, letter) = walking_keys(direction)
    if ui.is_pressed(arrow) or is_typed(letter) { app.play(:walk(direction)) }
  }

  if is_typed(' ') { app.play(controls.natural_move(app.game())) }
  if is_typed('1') { app.play(controls.hand_move(app.game(), :first)) }
  if is_typed('2') { app.play(controls.hand_move(app.game(), :second)) }
  if is_typed('t') { app.play(:scavenge) }
  if is_typed('g') { app.play(:pick_up) }
  if is_typed('.') { app.play(:wait) }
  if is_typed('u') or ui.is_pressed(:backspace) { app.rewind() }
  if is_typed('r') { app.restart() }
}

fn is_typed(char: Char) -> Bool { ui.is_pressed(:char(char)) }
