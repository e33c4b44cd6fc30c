// The sentences that tell the player what's going on.
import ./controls
import ./forecast { Fault, Forecast }
import ./game { Game, Move, Refusal }
import ./parts { Motion, Part }
import ./reaction

pub table motion_noun(motion: Motion) -> Str {
  :roll => "a marble"
  :push => "a push"
  :pull => "a pull"
  :heat => "heat"
}

fn job(accepts: Motion, delivers: Motion) -> Text {
  "takes {motion_noun(accepts)} and gives {motion_noun(delivers)}"
}

pub fn refusal(reason: Refusal, game: Game) -> Str {
  match reason {
    :run_is_over => "The machine has stopped."
    :no_way => "She can't go that way. Only a ladder leads to another floor."
    :nothing_there if has_only_wrong_parts(game) => {
      "Nothing that she holds belongs here. Press 1 or 2 to fit a part anyway."
    }
    :nothing_there => "There's nothing here to take."
    :hands_full if action(game, :drop(:first)) is none => {
      "Her hands are full, and a part can't be put down here. Try another spot."
    }
    :hands_full => "Her hands are full. Press 1 or 2 to put a part down."
    :hand_empty => "That hand is empty."
    :not_fired | :firing if game.here().part?.life == :burns => {
      "That burns as it fires, so it can never be taken."
    }
    :not_fired => "That can't be taken until it has fired. Press . to wait a tick."
    :firing => "That's still firing. Press . to wait a tick."
    :spent => "It's only ash now. What has burnt stays burnt."
    :built_in => "That's built into the machine."
    :stage_taken => "There's a part in that stage already."
    :too_late => "The reaction has already been through here."
    :floor_taken => "There's a part on the floor here already."
    :stage_open => "A part can't be put down in front of an open stage."
  }
}

fn has_only_wrong_parts(game: Game) -> Bool {
  game.is_open_here()
    and game.hands.any(held => held is not none)
    and controls.natural_move(game) is not some(:fit(_))
}

// A gap goes by the name of its missing part, unless that wouldn't work there now.
pub fn gap_name(fault: Fault, missing: Part) -> Str {
  if fault.is_mended_by(missing) { missing.name } else { "?" }
}

// What the stage that she's at is for.
pub fn stage_here(game: Game, forecast: Forecast) -> Text {
  stage = game.here()
  fault = forecast.fault_at(game.spot)
  match stage.part {
    _ if fault?.need is some(:lost_gap(_)) =>
      "Nothing can mend this gap in time now. Press u to rewind."
    some(part) if fault is some(wrong) and part.accepts != wrong.receives => {
      mismatch(part, wrong.receives)
    }
    some(part) if fault is some(wrong) => {
      wanted = stage.built_to_deliver(wrong.receives)
      "The {part.name} stage gives {motion_noun(part.delivers)}, but should give {motion_noun(wanted)}."
    }
    some(part) => describe(part, game.reaction.has_fired(game.spot))
    none if fault is some(open) and open.need is :part(missing) => {
      "This gap needs a part that {job(open.receives, missing.delivers)}."
    }
    _ if forecast.detour_at(game.spot) is some(detour) => {
      "A hook for a detour. The {detour.name} would buy {detour.ticks - reaction.hook_ticks} ticks here."
    }
    else => "This stage is empty, and the reaction has no more need of it."
  }
}

fn describe(part: Part, has_fired: Bool) -> Text {
  match part {
    :marble => "The marble is away! Nothing can stop it now."
    :egg => "The egg. All that it wants is one good push."
    _ if part.life is :burns and has_fired => "The {part.name} has burnt, and is spent for good."
    else => "The {part.name} stage {job(part.accepts, part.delivers)}, in {part.ticks} ticks."
  }
}

fn mismatch(part: Part, motion: Motion) -> Text {
  "The {part.name} stage needs {motion_noun(part.accepts)}, but gets {motion_noun(motion)}."
}

// Why a machine that has jammed did so.
pub fn jam(game: Game) -> Text {
  next = game.stages[game.reaction.front + 1]
  if next.part is some(part) { return mismatch(part, game.reaction.motion) }
  missing = next.missing_part() else panic("an empty hook never jams")
  "The reaction died in the gap for the {missing.name}."
}

// What a move would do, or none if it would be refused.
pub fn action(game: Game, move: Move) -> Text? {
  var after = copy game
  after.play(move) catch _ { return none }
  match move {
    :walk(direction) => "go {direction.name}"
    :wait => "wait"
    :scavenge => "take the {(try game.here().part).name}"
    :pick_up => "pick up the {(try game.here().spare).name}"
    :fit(hand) => "fit the {(try game.held(hand)).name}"
    :drop(hand) => "put down the {(try game.held(hand)).name}"
  }
}
