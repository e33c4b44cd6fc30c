// The state of the interface, and what the player can do to it. It knows nothing of keys or cells.
import ./game { Game, Move, Refusal }
import ./history { History }
import ./puzzle { Puzzle }

pub type App {
  pub readonly puzzle: Puzzle,
  pub readonly history: History,
  pub readonly refusal: Refusal? = none,  // Why the last thing that she tried didn't happen.
}

pub fn App.new(take puzzle: Puzzle) -> App {
  App { history: History.new(Game.new(puzzle.stages)), puzzle }
}

pub fn App.game(self) -> read Game { @history.now }

pub fn App.play(edit self, move: Move) {
  @refusal = none
  @history.play(move) catch refusal { @refusal = refusal }
}

pub fn App.rewind(edit self) {
  if @history.tick() > 0 { @rewind_to(@history.tick() - 1) }
}

pub fn App.restart(edit self) { @rewind_to(0) }

fn App.rewind_to(edit self, tick: Size) {
  @history.rewind_to(tick)
  @refusal = none
}
