// What the screen shows, and what each key does.
import extra/term_ui as ui
import extra/tui { Key, Run, Style }
import ./app { App }
import ./controls
import ./forecast { Forecast }
import ./hud
import ./layout { Direction }
import ./palette { danger, faint, plain, run, strong }
import ./scene
import ./words

// This runs again after every key or timer, so it changes the state only inside a handler.
pub fn show(edit app: App) {
  game = app.game()
  forecast = Forecast.new(game)
  line([run("Ahead of the Egg", strong), run("   tick {app.history.tick()}", faint)])
  line(hud.overview(game, forecast))
  ui.canvas((edit frame) => scene.draw(edit frame, game, game.spot))
  line(hud.next_faults(game, forecast))
  line(hud.hands(game) + hud.offers(game))
  line([message(app, forecast)])
  line(hud.keys([
    ("←↑↓→", "walk"),
    ("Space", "take/fit"),
    (".", "wait"),
    ("u", "rewind"),
    ("q", "quit"),
  ]))
  playing_keys(edit app)
  if is_typed('q') { ui.quit() }
}

// On a wide screen the lines stay with the building, which is in the middle.
fn line(take runs: List<Run>) {
  ui.canvas(height: :fixed(1), (edit frame) => {
    frame.put_row(max((frame.columns - scene.building_width) / 2, 0), 0, runs)
  })
}

fn message(app: App, forecast: Forecast) -> Run {
  game = app.game()
  if app.refusal is some(reason) {
    run(words.refusal(reason, game), Style { color: :yellow })
  } else if game.reaction.status is :jammed {
    run("Jammed! {words.jam(game)}", danger)
  } else {
    run(words.stage_here(game, forecast), plain)
  }
}

table walking_keys(direction: Direction) -> (Key, Char) {
  :left  => (:left, 'a')
  :right => (:right, 'd')
  :up    => (:up, 'w')
  :down  => (:down, 's')
}

fn playing_keys(edit app: App) {
  for direction in Direction.all {
    (arrow, letter) = walking_keys(direction)
    if ui.is_pressed(arrow) or is_typed(letter) { app.play(:walk(direction)) }
  }

  if is_typed(' ') { app.play(controls.natural_move(app.game())) }
  if is_typed('1') { app.play(controls.hand_move(app.game(), :first)) }
  if is_typed('2') { app.play(controls.hand_move(app.game(), :second)) }
  if is_typed('t') { app.play(:scavenge) }
  if is_typed('g') { app.play(:pick_up) }
  if is_typed('.') { app.play(:wait) }
  if is_typed('u') or ui.is_pressed(:backspace) { app.rewind() }
  if is_typed('r') { app.restart() }
}

fn is_typed(char: Char) -> Bool { ui.is_pressed(:char(char)) }
