// A faulty machine that's fit to be played. The builder and the planner only propose one, and this
// module decides.
import ./game { Game, Move }
import ./history { History }
import ./machine { Stage }
import ./parts { Part }
import ./reaction
import ./rules

pub type Puzzle {
  pub readonly whole: List<Stage>,
  pub readonly stages: List<Stage>,
  pub readonly solution: List<Move>,
  rescue: ProofOnly<History>,  // The run in which the solution was tried.
}
  // The whole machine works, from a marble at one end to an egg at the other.
  claim goes_from_marble_to_egg(@whole) and reaction.links_hold(@whole, @whole.size - 1)

  // The one that she plays is the same, less some parts.
  claim goes_from_marble_to_egg(@stages) and is_less_some_parts(@stages, @whole)

  // If she makes the solution's moves and then waits, the egg cracks.
  claim is_run_of(@rescue, @stages, @solution) and @rescue.now.reaction.status is :cracked

spec fn goes_from_marble_to_egg(stages: [Stage]) -> Bool {
  stages.size >= 2 and every at, stage in stages {
    (stage.part is some(:marble)) == (at == 0)
      and (stage.part is some(:egg)) == (at == stages.size - 1)
      and stage.spare is not some(:marble | :egg)
  }
}

spec fn is_less_some_parts(stages: [Stage], whole: [Stage]) -> Bool {
  stages.size == whole.size
    and every part: Part { copies(stages, part) <= copies(whole, part) }
    and every at, stage in stages {
      stage.has_ladder == whole[at].has_ladder and match stage.mount {
        :gap(missing) => stage.part is none and whole[at].part == some(missing)
        else => stage.mount == whole[at].mount and stage.part == whole[at].part
      }
    }
}

spec fn copies(stages: [Stage], part: Part) -> Int {
  stages.count(stage => stage.part == some(part)) + stages.count(stage => stage.spare == some(part))
}

spec fn is_run_of(run: History, stages: [Stage], moves: [Move]) -> Bool {
  rules.is_start(run.at(0), stages)
    and moves.is_prefix_of(run.moves)
    and every tick in moves.size..run.moves.size { run.moves[tick] is :wait }
}

// Returns none unless `stages` is a working machine less some parts, and the solution saves it.
pub fn Puzzle.checked(whole: [Stage], stages: [Stage], solution: [Move]) -> Puzzle? {
  if not has_both_ends(whole) or not has_both_ends(stages) { return none }
  if not is_made_from(stages, whole) or not runs_to_the_egg(whole) { return none }
  run = try play_out(stages, solution)
  if run.now.reaction.status is not :cracked { return none }
  Puzzle {
    whole: copy whole,
    stages: copy stages,
    solution: copy solution,
    rescue: proof_only(run),
  }
}

pub fn Puzzle.fault_count(self) -> Int { @stages.count(stage => stage.mount is :gap(_)) }

// The marble and the egg are in their places, and there's no other of either.
fn has_both_ends(stages: [Stage]) -> Bool {
  [first, .., last] = stages else return false
  first.part is some(:marble)
    and last.part is some(:egg)
    and stages[1..stages.size - 1].all(stage => stage.part?.life != some(:fixture))
    and stages.all(stage => stage.spare?.life != some(:fixture))
}

// A part that was removed may be lying on the floor, but none has been added.
fn is_made_from(stages: [Stage], whole: [Stage]) -> Bool {
  claim if result { is_less_some_parts(stages, whole) }

  stages.size == whole.size
    and Part.all.all(part => stock(stages, part) <= stock(whole, part))
    and every at in 0..stages.size { is_same_or_emptied(stages[at], whole[at]) }
}

fn is_same_or_emptied(stage: Stage, original: Stage) -> Bool {
  if stage.has_ladder != original.has_ladder { return false }
  if stage.missing_part() is some(part) {
    return stage.part is none and original.part == some(part)
  }

  stage.mount == original.mount and stage.part == original.part
}

fn stock(stages: [Stage], part: Part) -> Int {
  claim result == copies(stages, part)

  stages.count(stage => stage.part == some(part)) + stages.count(stage => stage.spare == some(part))
}

fn runs_to_the_egg(stages: [Stage]) -> Bool { reaction.run_untouched(stages).status is :cracked }

// Makes the moves, and then waits for the machine to stop. It's none if a move is refused.
fn play_out(stages: [Stage], moves: [Move]) -> History? {
  claim if result is some(run) { is_run_of(run, stages, moves) }

  var run = History.new(Game.new(copy stages))
  for at, move in moves {
    invariant rules.is_start(run.at(0), stages) and run.moves == moves[..at]

    run.play(move) catch _ { return none }
  }

  while run.now.is_running() {
    run.play(:wait) catch _ { return none }
  }

  run
}
