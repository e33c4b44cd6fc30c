// A faulty machine that's fit to be played. The builder and the planner only propose one, and this
// module decides.
import ./game { Game, Move }
import ./machine { Stage }
import ./parts { Part }
import ./reaction

pub type Puzzle {
  pub readonly whole: List<Stage>,
  pub readonly stages: List<Stage>,
  pub readonly solution: List<Move>,
}
  claim not @stages.is_empty() and is_made_from(@stages, @whole)
  claim runs_to_the_egg(@whole)
  claim is_repaired_by(@stages, @solution)

// Returns none unless `stages` is a working machine less some parts, and the solution saves it.
pub fn Puzzle.checked(whole: [Stage], stages: [Stage], solution: [Move]) -> Puzzle? {
  if stages.is_empty() or not is_made_from(stages, whole) { return none }
  if not runs_to_the_egg(whole) or not is_repaired_by(stages, solution) { return none }
  Puzzle { whole: copy whole, stages: copy stages, solution: copy solution }
}

pub fn Puzzle.fault_count(self) -> Int { @stages.count(stage => stage.mount is :gap(_)) }

// A part that was removed may be lying on the floor, but none has been added.
fn is_made_from(stages: [Stage], whole: [Stage]) -> Bool {
  stages.size == whole.size
    and Part.all.all(part => stock(stages, part) <= stock(whole, part))
    and every at in 0..stages.size { is_same_or_emptied(stages[at], whole[at]) }
}

fn is_same_or_emptied(stage: Stage, original: Stage) -> Bool {
  (stage.mount == original.mount and stage.part == original.part)
    or (stage.part is none and original.part is some(part) and stage.mount == :gap(part))
}

fn stock(stages: [Stage], part: Part) -> Int {
  stages.count(stage => stage.part == some(part)) + stages.count(stage => stage.spare == some(part))
}

fn runs_to_the_egg(stages: [Stage]) -> Bool {
  not stages.is_empty() and reaction.run_untouched(stages).status is :cracked
}

fn is_repaired_by(stages: [Stage], moves: [Move]) -> Bool {
  if stages.is_empty() { return false }
  var game = Game.new(copy stages)
  for move in moves {
    game.play(move) catch _ { return false }
  }

  while game.is_running() {
    game.play(:wait) catch _ { return false }
  }

  game.reaction.status is :cracked
}
