// Follows a motion down the chain, to tell whether the stages ahead can work with it. A gap that
// wasn't built for that motion can only do so with a part that's to be had.
import ./game { Game }
import ./parts { Motion, Part }

// The motion that a stage is going to get, and the stage whose part sends it.
pub data Feed { motion: Motion, sender: Size }

// What the stage just ahead of the reaction is going to get.
pub fn Feed.from_reaction(game: Game) -> Feed {
  sender =
    game.stages[..game.reaction.front + 1].find_last_where(stage => not stage.is_empty_hook())
  Feed { motion: game.reaction.motion, sender: sender else panic("the marble comes first") }
}

// What comes out of this part, in stage `at`. On a hook, a part that leaves the motion as it is
// doesn't become the sender, since the bare hook would do as well.
pub fn Feed.through(self, game: Game, at: Size, part: Part) -> Feed {
  if game.stages[at].mount is :hook(_) and part.delivers == @motion { return self }
  Feed { motion: part.delivers, sender: at }
}

// Whether this part does its job in stage `at`. It may deliver another motion than the stage was
// built to, if those after it make that good.
pub fn Feed.works_with(self, game: Game, at: Size, part: Part) -> Bool {
  part.accepts == @motion
    and (part.delivers == game.stages[at].built_to_deliver(@motion)
      or @through(game, at, part).can_run_on(game, at + 1))
}

// Whether the stages from `at` on can start from this motion.
fn Feed.can_run_on(self, game: Game, at: Size) -> Bool {
  stage = game.stages.get(at) else return true
  match (stage.part, stage.mount) {
    (some(part), :hook(_)) => {
      part.accepts == @motion and @through(game, at, part).can_run_on(game, at + 1)
    }
    (none, :hook(_)) => @can_run_on(game, at + 1)
    (some(part), _) => @works_with(game, at, part)
    (none, _) => @can_mend_gap(game, at)
  }
}

// A gap that gets another motion than it was built for needs a part that's to be had.
pub fn Feed.can_mend_gap(self, game: Game, gap: Size) -> Bool {
  missing = game.stages[gap].missing_part() else return false
  missing.accepts == @motion
    or Part.all.any(
      part => part.turns(@motion, missing.delivers) and @is_to_be_had(game, part, gap)
    )
}

// Whether she could get this part before the reaction reaches the gap, however far away it is. The
// sender's doesn't count, since the gap gets its motion from that.
fn Feed.is_to_be_had(self, game: Game, part: Part, gap: Size) -> Bool {
  for at, stage in game.stages {
    if at == @sender or stage.part != part or not game.is_running() { continue }
    if game.why_stuck(at) is none or (at < gap and part.life is :reusable) { return true }
  }

  game.hands.has(part) or game.stages.any(stage => stage.spare == part)
}
