// A faulty machine that's fit to be played. The builder and the planner only propose one, and this
// module decides.
import ./game { Game, Move }
import ./machine { Stage }
import ./reaction

pub type Puzzle {
  pub readonly whole: List<Stage>,
  pub readonly stages: List<Stage>,
  pub readonly solution: List<Move>,
}
  claim not @stages.is_empty() and is_made_from(@stages, @whole)
  claim runs_to_the_egg(@whole)
  claim is_repaired_by(@stages, @solution)

// Returns none unless `stages` is a working machine less some parts, and the solution saves it.
pub fn Puzzle.checked(whole: [Stage], stages: [Stage], solution: [Move]) -> Puzzle? {
  if stages.is_empty() or not is_made_from(stages, whole) { return none }
  if not runs_to_the_egg(whole) or not is_repaired_by(stages, solution) { return none }
  Puzzle { whole: copy whole, stages: copy stages, solution: copy solution }
}

pub fn Puzzle.fault_count(self) -> Int { @stages.count(stage => stage.mount is :gap(_)) }

fn is_made_from(stages: [Stage], whole: [Stage]) -> Bool {
  stages.size == whole.size and every at in 0..stages.size {
    (stages[at].mount, stages[at].part) == (whole[at].mount, whole[at].part)
      or (stages[at].part is none and stages[at].missing_part() == whole[at].part)
  }
}

fn runs_to_the_egg(stages: [Stage]) -> Bool {
  not stages.is_empty() and reaction.run_untouched(stages).status is :cracked
}

fn is_repaired_by(stages: [Stage], moves: [Move]) -> Bool {
  if stages.is_empty() { return false }
  var game = Game.new(copy stages)
  for move in moves {
    game.play(move) catch _ { return false }
  }

  while game.is_running() {
    game.play(:wait) catch _ { return false }
  }

  game.reaction.status is :cracked
}
