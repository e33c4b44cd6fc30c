// One run of a machine, kept tick by tick, for rewinding and for the replay.
import ./game { Game, Move }

// `moves[i]` was made in `past[i]`.
pub type History {
  pub readonly past: List<Game>,
  pub readonly moves: List<Move>,
  pub readonly now: Game,
}
  claim @past.size == @moves.size

pub fn History.new(take start: Game) -> History {
  claim result.tick() == 0 and result.at(0) == old start

  History { past: [], moves: [], now: start }
}

pub fn History.tick(self) -> Size { @past.size }

// The game as it stood after this many ticks.
pub fn History.at(self, tick: Size) -> read Game {
  require tick <= @tick()

  if tick == @past.size { @now } else { @past[tick] }
}

// It fails with a game.Refusal.
pub fn History.play(edit self, move: Move) {
  // **Replay.** Each move adds one tick, and what has happened stays as it happened.
  claim if succeeds { @tick() == (old self).tick() + 1 } else { identical(self, old self) }
  claim every tick in 0..=(old self).tick() { @at(tick) == (old self).at(tick) }

  before = copy @now
  @now.play(move)
  @past.push(before)
  @moves.push(move)
}

// Goes back to just how things were at an earlier tick.
pub fn History.rewind_to(edit self, tick: Size) {
  require tick <= @tick()

  claim @tick() == tick
  claim every earlier in 0..=tick { @at(earlier) == (old self).at(earlier) }

  if tick < @past.size { @now = @past[tick] }
  @past.truncate(tick)
  @moves.truncate(tick)
}
