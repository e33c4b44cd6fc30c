// Small machines and moves that several modules' tests share.
import ./game { Game, Move }
import ./history { History }
import ./machine { Stage, bolted, gap, hook }
import ./parts { Part }
import ./puzzle { Puzzle }
import ./record { Record }
import ./score { Slate }

// On Monday's seed 1, these keys finish at ticks 35 and 36. After Enter, the egg cracks at 47.
pub const win = "dd.....tddddsgaaa2a1aawddddtddssaa1"
pub const slow_win = "dd.....tddddsgaaa2a1aawddddtddssaa.1"

// Each letter is a move: < > ^ v walk, t takes, g grabs from the floor, 1 and 2 fit, ! and @ drop,
// and a dot waits.
table move_of(letter: Char) -> Move {
  '<'  => :walk(:left)
  '>'  => :walk(:right)
  '^'  => :walk(:up)
  'v'  => :walk(:down)
  't'  => :scavenge
  'g'  => :pick_up
  '1'  => :fit(:first)
  '2'  => :fit(:second)
  '!'  => :drop(:first)
  '@'  => :drop(:second)
  else => :wait
}

pub fn moves_of(letters: Str) -> List<Move> { letters.char_list().map(move_of) }

pub fn history_after(stages: List<Stage>, letters: Str) -> History {
  var history = History.new(Game.new(stages))
  for move in moves_of(letters) { history.play(move) }
  history
}

pub fn after(stages: List<Stage>, letters: Str) -> Game { history_after(stages, letters).now }

// Returns how many ticks that took.
pub fn wait_until_stopped(edit game: Game) -> Int {
  var ticks = 0
  while game.is_running() {
    game.play(:wait)
    ticks += 1
  }

  ticks
}

// Whether all of the moves can be made, and then the egg cracks.
pub fn saves_the_egg(take game: Game, moves: [Move]) -> Bool {
  for move in moves {
    game.play(move) catch _ { return false }
  }

  _ = wait_until_stopped(edit game)
  game.reaction.status is :cracked
}

// The first skittle has fired after 5 ticks, and the reaction comes to the gap after 10.
pub fn missing_skittle() -> List<Stage> {
  [
    bolted(:marble),
    bolted(:skittle),
    bolted(:dominoes),
    bolted(:spoon),
    gap(:skittle),
    bolted(:egg),
  ]
}

// The skittle can't be brought to the gap in time, unless the tortoise goes on the hook first.
pub fn needs_detour() -> List<Stage> {
  [
    Stage { ..bolted(:marble), spare: :tortoise },
    bolted(:skittle),
    hook(:push),
    bolted(:spoon),
    gap(:skittle),
    bolted(:egg),
  ]
}

// It has a fuse, a gap for another, and a spare one on the floor.
pub fn two_fuses() -> List<Stage> {
  [
    bolted(:marble),
    Stage { ..bolted(:seesaw), spare: :fuse },
    Stage { ..bolted(:lighter), spare: :boot },
    Stage { ..bolted(:fuse), spare: :mug },
    gap(:fuse),
    bolted(:kettle),
    bolted(:egg),
  ]
}

// She has time to fill her hands with two useless parts, which lie before the skittle.
pub fn useless_spares() -> List<Stage> {
  [
    Stage { ..bolted(:marble), spare: :boot },
    Stage { ..bolted(:honey), spare: :mug },
    Stage { ..bolted(:honey), spare: :skittle },
    gap(:skittle),
    bolted(:egg),
  ]
}

// "g>>1" saves it at tick 4, the reaction comes to the gap at 14, and the egg cracks at 19.
pub fn time_to_spare() -> List<Stage> {
  [Stage { ..bolted(:marble), spare: :skittle }, bolted(:honey), gap(:skittle), bolted(:egg)]
}

pub fn record_of(stages: List<Stage>, letters: Str) -> Record {
  Record { played_at: 0, slate: :clean, moves: moves_of(letters), stages }
}

// A run of `time_to_spare` that cracks its egg.
pub fn won(slate: Slate, finish: Int) -> Record {
  letters = "g>>{".".repeat(finish - 4)}1{".".repeat(19 - finish)}"
  Record { ..record_of(time_to_spare(), letters), slate }
}

// Gaps and hooks that stand close together, so that a part in one changes what the next gets. The
// honey gives her time to walk to any of them.
pub fn crowded_machines() -> List<List<Stage>> {
  middles: List<List<Stage>> = [
    [gap(:ramp), hook(:roll), gap(:skittle)],
    [gap(:skittle), gap(:toaster), gap(:kettle)],
    [hook(:roll), gap(:skittle), bolted(:spoon), gap(:skittle)],
  ]
  middles.map(middle => [bolted(:marble), bolted(:honey)] + middle + [bolted(:egg)])
}

pub const loose_parts: List<Part> = Part.all.filter(part => part.life is not :fixture)

// The machine with any part, or none, in each of its gaps and hooks.
pub fn every_filling(stages: List<Stage>) -> List<List<Stage>> {
  var fillings: List<List<Stage>> = [stages]
  for at, stage in stages {
    if stage.mount is :bolted { continue }
    for index in 0..fillings.size {
      for part in loose_parts {
        var filled = copy fillings[index]
        filled[at].part = part
        fillings.push(filled)
      }
    }
  }

  fillings
}

// The solution is in the letters of `move_of`.
pub fn puzzle_of(stages: List<Stage>, solution: Str) -> Puzzle {
  whole = stages.map(stage => {
    if stage.missing_part() is some(part) { Stage { ..stage, mount: :bolted, part } } else { stage }
  })

  Puzzle.checked(whole, stages, moves_of(solution)) else panic("it can't be played")
}
