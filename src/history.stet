// One run of a machine, kept tick by tick, for rewinding and for the replay.
import ./game { Game, Move }
import ./rules

// `moves[i]` was made in `past[i]`.
pub type History {
  pub readonly past: List<Game>,
  pub readonly moves: List<Move>,
  pub readonly now: Game,
}
  claim @past.size == @moves.size

  // Whatever has been played or rewound, each tick is what one move made of the tick before it.
  claim every tick in 0..@past.size {
    after = if tick + 1 == @past.size { @now } else { @past[tick + 1] }
    rules.is_move(@past[tick], @moves[tick], after)
  }

pub fn History.new(take start: Game) -> History {
  claim result.tick() == 0 and result.at(0) == old start

  History { past: [], moves: [], now: start }
}

pub fn History.tick(self) -> Size {
  claim result == @moves.size

  @past.size
}

// The game as it stood after this many ticks.
pub fn History.at(self, tick: Size) -> read Game {
  require tick <= @tick()

  claim result == if tick < @past.size { @past[tick] } else { @now }

  if tick == @past.size { @now } else { @past[tick] }
}

// Whether `longer` is the run `shorter`, and then perhaps more.
pub spec fn continues(longer: History, shorter: History) -> Bool {
  shorter.moves.is_prefix_of(longer.moves)
    and every tick in 0..=shorter.tick() { longer.at(tick) == shorter.at(tick) }
}

// It fails with a game.Refusal.
pub fn History.play(edit self, move: Move) {
  // **Replay.** Each move adds one tick, and what has happened stays as it happened.
  claim succeeds == rules.is_allowed(old @now, move)
  claim if succeeds { @tick() == (old self).tick() + 1 } else { identical(self, old self) }
  claim if succeeds {
    @moves == old @moves + [move] and rules.is_move(old @now, move, @now)
  }

  claim every tick in 0..=(old self).tick() { @at(tick) == (old self).at(tick) }

  before = copy @now
  @now.play(move)
  @past.push(before)
  @moves.push(move)
}

// Goes back to just how things were at an earlier tick.
pub fn History.rewind_to(edit self, tick: Size) {
  require tick <= @tick()

  claim @tick() == tick and @moves == (old @moves)[..tick]
  claim every earlier in 0..=tick { @at(earlier) == (old self).at(earlier) }

  if tick < @past.size { @now = @past[tick] }
  @past.truncate(tick)
  @moves.truncate(tick)
}
