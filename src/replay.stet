// The timers and keys of a replay, whether it's her own run or a best on the book's page.
import extra/term_ui as ui
import ./app { App }
import ./keyboard { is_typed }

pub const replay_tick = 160ms

// How long the marble and the egg stay on the screen, at the ends of a replay.
pub const pause = 1200ms

// Moves the replay on, or ends it. Returns true instead if she asks to take over, and can.
pub fn drive(edit replayed: App, now: Duration) -> Bool {
  :replay(tick) = replayed.phase else return false
  if wants_to_take_over(edit replayed, now) { return true }
  run_replay(edit replayed, tick, now)
  false
}

fn run_replay(edit app: App, tick: Size, now: Duration) {
  claim app.history == old app.history and app.question == old app.question
  claim if old app.phase is :replay(from) and app.phase is :replay(to) {
    to == from or to == from + 1
  }

  is_at_an_end = tick == 0 or tick == app.history.tick()
  is_due = if is_at_an_end {
    ui.after("hold {tick}", pause)
  } else {
    ui.every("replay", replay_tick)
  }

  if is_due {
    app.advance_replay()
    app.stepped_at = now
  }

  if ui.is_pressed(:enter) or ui.is_pressed(:escape) { app.end_replay() }
}

fn wants_to_take_over(edit replayed: App, now: Duration) -> Bool {
  claim is_typed('c') returned true or (not result and identical(replayed, old replayed))

  if not is_typed('c') { return false }
  replayed.undo_unseen_step(now)
  replayed.can_take_over()
}
