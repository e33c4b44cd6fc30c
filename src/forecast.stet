// What lies ahead of the reaction: when it will reach each stage, and what has to be put right.
import ./feed { Feed }
import ./game { Game, Move }
import ./machine { Stage }
import ./parts { Motion, Part }
import ./reaction { hook_ticks }
import ./rules

// How many faults ahead a player is expected to think.
const faults_in_mind = 3

// What a fault asks of her. A gap's cases have the part that was removed from it.
pub type Need =
  | part(Part)      // That part, or another that does its job with the motion that's coming.
  | bare_hook       // What she has hung there has to come off.
  | lost_gap(Part)  // A rewind, since a wrong part has fired and none to follow it is to be had.
  | lost_stage      // A rewind, since a wrong part has fired before one that came with the machine.

// A stage that has to be put right, and is going to get `receives`.
pub data Fault { at: Size, receives: Motion, need: Need }

fn Fault.new(game: Game, at: Size, feed: Feed) -> Fault {
  need: Need = match game.stages[at].mount {
    :gap(missing) => if feed.can_mend_gap(game, at) { :part(missing) } else { :lost_gap(missing) }
    :hook(_) => :bare_hook
    :bolted => :lost_stage
  }

  Fault { at, receives: feed.motion, need }
}

// Whether this part would do the job here, even if she can't get it.
pub fn Fault.is_mended_by(self, part: Part) -> Bool {
  @need is :part(missing) | :lost_gap(missing) and part.turns(@receives, missing.delivers)
}

// It looks past each fault as if that had been put right.
pub type Forecast {
  pub readonly faults: List<Fault>,
  arrivals: List<Int>,
  detours: Map<Size, Part>,
}

spec fn duration(stage: Stage) -> Int {
  if stage.part is some(part) {
    part.ticks
  } else if stage.mount is :gap(part) {
    part.ticks
  } else {
    1
  }
}

// What's left of the stage that's firing, and then all of those between it and this one.
pub spec fn countdown(game: Game, at: Size) -> Int {
  from = game.reaction.front + 1
  if from <= at <= game.stages.size {
    game.reaction.ticks_left + game.stages[from..at].sum(duration)
  } else {
    0
  }
}

// While she walks or waits, a countdown goes down by one a tick. The reaction fires a stage, or
// jams at it, on the move that she makes when it says 1.
pub proof fn countdowns_keep_time(before: Game, move: Move, after: Game, at: Size) {
  require move is :walk(_) | :wait, rules.is_move(before, move, after)
  require before.reaction.front < at < before.stages.size

  claim if after.reaction.status is :running {
    countdown(after, at) == countdown(before, at) - 1
      and (at == after.reaction.front) == (countdown(before, at) == 1)
  }

  claim if after.reaction.status is :jammed { countdown(before, before.reaction.front + 1) == 1 }
}

pub fn Forecast.new(game: Game) -> Forecast {
  claim every at in 0..=game.stages.size { result.ticks_to_reach(at) == countdown(game, at) }

  ahead = game.reaction.front + 1
  var faults = List<Fault>(), arrivals = List.filled(ahead, 0), detours = Map<Size, Part>()
  var feed = Feed.from_reaction(game), ticks: Int = game.reaction.ticks_left
  arrivals.reserve(game.stages.size + 1 - ahead)
  for at in ahead..game.stages.size {
    invariant arrivals.size == at and ticks == countdown(game, at)

    arrivals.push(ticks)
    stage = game.stages[at]
    if stage.is_empty_hook() { detours[at] = parts.detour_for(feed.motion) }
    ticks += if (stage.part else stage.missing_part()) is some(part) {
      part.ticks
    } else {
      hook_ticks
    }

    if stage.part is some(part) and feed.works_with(game, at, part) {
      feed = feed.through(game, at, part)
    } else if not stage.is_empty_hook() {
      faults.push(Fault.new(game, at, feed))
      feed.motion = stage.built_to_deliver(feed.motion)
    }
  }

  arrivals.push(ticks)
  Forecast { faults, arrivals, detours }
}

pub fn is_all_repaired(game: Game) -> Bool {
  // The claims about stars share this function with the code, so it says what it has to mean.
  claim result == (Forecast.new(game).faults.size == 0)

  Forecast.new(game).faults.is_empty()
}

// How many moves she has before the reaction reaches this stage. The last of them can be the
// repair.
pub fn Forecast.ticks_to_reach(self, at: Size) -> Int { @arrivals[at] }

pub fn Forecast.ticks_until_fired(self, at: Size) -> Int { @arrivals[at + 1] }

pub fn Forecast.ticks_to_crack(self) -> Int { @arrivals[@arrivals.size - 1] }

// The detour that would work at this stage, if it's an empty hook that's ahead of the reaction. It
// goes by the motion that's coming, which her repairs may have changed.
pub fn Forecast.detour_at(self, at: Size) -> Part? { @detours.get(at) }

// Whether this part would mend one of the next few faults.
pub fn Forecast.wants(self, part: Part) -> Bool {
  @next_faults().any(fault => fault.is_mended_by(part))
}

pub fn Forecast.next_faults(self) -> [Fault] { @faults.first_items(faults_in_mind) }

pub fn Forecast.fault_at(self, at: Size) -> Fault? { @faults.first_where(fault => fault.at == at) }
