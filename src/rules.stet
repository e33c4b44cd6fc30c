// The rules of a move, written out in full for the proofs. None of this runs. It spells each rule
// out from the fields, since a helper that it shared with game.stet could be wrong in both.
import ./game { Game, Move }
import ./layout
import ./machine { Stage }
import ./parts { Part }
import ./reaction

// She stands empty-handed beside the marble, which has just been released.
pub spec fn is_start(game: Game, stages: [Stage]) -> Bool {
  game.stages == stages
    and game.spot == 0
    and game.hands[0] is none
    and game.hands[1] is none
    and reaction.is_just_released(game.reaction)
}

pub spec fn is_allowed(game: Game, move: Move) -> Bool {
  here = game.stages[game.spot]
  is_open = here.part is none and game.spot > game.reaction.front
  has_free_hand = game.hands[0] is none or game.hands[1] is none
  game.reaction.status is :running and match move {
    :walk(direction) => any to in 0..game.stages.size {
      layout.is_step(game.stages, game.spot, direction, to)
    }
    :wait => true
    :scavenge => has_free_hand and is_loose(here, game.spot, game.reaction.front)
    :pick_up => has_free_hand and here.spare is not none
    :fit(hand) => game.hands[Int(hand)] is not none and is_open
    :drop(hand) => game.hands[Int(hand)] is not none and here.spare is none and not is_open
  }
}

// Whether the part in stage `at` can be taken, while stage `front` is firing.
spec fn is_loose(stage: Stage, at: Size, front: Size) -> Bool {
  match stage.part {
    none | some(:marble | :egg) => false
    some(:fuse | :candle) => at > front and stage.mount is not :bolted
    else => at < front or (at > front and stage.mount is not :bolted)
  }
}

// Whether she may make this move, and `after` is just what comes of it.
pub spec fn is_move(before: Game, move: Move, after: Game) -> Bool {
  is_allowed(before, move)
    and is_handling(before, move, after)
    and reaction.is_one_tick(before.reaction, after.reaction, after.stages)
    and match move {
      :walk(direction) => layout.is_step(before.stages, before.spot, direction, after.spot)
      else => after.spot == before.spot
    }
}

// One part passes between one hand and the stage or the floor where she stands, or none does.
spec fn is_handling(before: Game, move: Move, after: Game) -> Bool {
  here = before.stages[before.spot]
  free = if before.hands[0] is none { 0 } else { 1 }
  match move {
    :walk(_) | :wait => after.stages == before.stages and after.hands == before.hands
    :scavenge => only_changes(before, after, Stage { ..here, part: none }, free, here.part)
    :pick_up => only_changes(before, after, Stage { ..here, spare: none }, free, here.spare)
    :fit(hand) => {
      only_changes(before, after, Stage { ..here, part: before.hands[Int(hand)] }, Int(hand), none)
    }
    :drop(hand) => {
      only_changes(before, after, Stage { ..here, spare: before.hands[Int(hand)] }, Int(hand), none)
    }
  }
}

// Her stage becomes `stage`, and one hand comes to hold `held`.
spec fn only_changes(before: Game, after: Game, stage: Stage, hand: Int, held: Part?) -> Bool {
  after.stages == before.stages.with_item_at(before.spot, stage)
    and after.hands[0] == (if hand == 0 { held } else { before.hands[0] })
    and after.hands[1] == (if hand == 1 { held } else { before.hands[1] })
}
