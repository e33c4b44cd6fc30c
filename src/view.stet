// What the screen shows, and what each key does.
import extra/term_ui as ui
import ./game { Game }
import ./scene

pub fn show(game: Game) {
  ui.canvas((edit frame) => scene.draw(edit frame, game, game.spot))
  if ui.is_pressed(:char('q')) { ui.quit() }
}
