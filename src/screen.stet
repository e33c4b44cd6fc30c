// Draws a machine, with the lines above and below it. It changes nothing.
import extra/term_ui as ui
import extra/tui { Run, Style }
import ./app { App }
import ./forecast { Forecast }
import ./hud
import ./palette { danger, faint, good, hook_style, plain, run, star_style, strong }
import ./scene
import ./words

pub fn draw(app: App, is_not_saved: Bool) {
  game = app.game()
  forecast = Forecast.new(game)
  is_playing = app.phase is :playing
  line([
    title(is_not_saved),
    run("{app.day.title()}'s breakfast", plain),
    run("   seed {app.seed}   tick {app.shown_tick()}", faint),
    run("   {app.slate.text()}", star_style),
  ])
  line(hud.overview(game, forecast))
  ui.canvas((edit frame) => scene.draw(edit frame, game, app.focus()))
  line(hud.next_faults(game, forecast))
  line(if is_playing { hud.hands(game) + hud.offers(game) } else { hud.hands(game) })
  line([message(app, forecast)])
  line(hud.keys(key_help(app)))
}

// With a long seed, the top line has no room for both.
pub fn title(is_not_saved: Bool) -> Run {
  if is_not_saved { run("Not saved          ", danger) } else { run("Ahead of the Egg   ", strong) }
}

// On a wide screen the lines stay with the building, which is in the middle.
pub fn line(take runs: List<Run>) {
  ui.canvas(height: :fixed(1), (edit frame) => {
    frame.put_row(max((frame.columns - scene.building_width) / 2, 0), 0, runs)
  })
}

fn message(app: App, forecast: Forecast) -> Run {
  game = app.game()
  if app.notice is some(notice) {
    run(notice, danger)
  } else if app.hint() is some(advice) {
    run("Hint: {advice}", hook_style)
  } else if game.reaction.status is :jammed {
    run("Jammed! {words.jam(game)}", danger)
  } else if game.reaction.status is :cracked {
    run("Crack! The egg is in the pan.", good)
  } else if app.phase is :replay(_) {
    run("▶ Replay, from the marble on", strong)
  } else if app.refusal is some(reason) {
    run(words.refusal(reason, game), Style { color: :yellow })
  } else if app.can_stand_back() {
    run("Every link is sound. Press Enter to stand back and watch.", good)
  } else {
    run(words.stage_here(game, forecast), plain)
  }
}

fn key_help(app: App) -> List<(Str, Str)> {
  match app.phase {
    :playing if app.game().is_running() => {
      [
        ("←↑↓→", "walk"),
        ("Space", "take/fit"),
        (".", "wait"),
        ("u", "rewind"),
        ("h", "hint"),
        ("[ ]", "look"),
        ("b", "book"),
        ("?", "help"),
      ]
    }
    :playing => [
      ("u", "rewind"),
      ("h", "hint"),
      ("r", "start again"),
      ("n", "new machine"),
      ("p", "replay"),
      ("b", "book"),
      ("q", "quit"),
    ]
    :cracked => [("Enter", "skip"), ("q", "quit")]
    :replay(_) => [("c", "take over"), ("Enter", "skip"), ("q", "quit")]
    :served => []
  }
}
