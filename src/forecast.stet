// What lies ahead of the reaction: when it will reach each stage, and where it would stop.
import ./game { Game }
import ./parts { Motion, Part }
import ./reaction { hook_ticks }

// How many faults ahead a player is expected to think.
const faults_in_mind = 3

// A stage that won't fire. It's going to get `receives`, and ought to deliver `delivers`.
pub data Fault { at: Size, receives: Motion, delivers: Motion }

pub fn Fault.is_mended_by(self, part: Part) -> Bool {
  part.life is not :fixture and part.accepts == @receives and part.delivers == @delivers
}

// It looks past each fault as if that had been mended, with the part that was removed.
pub type Forecast { pub readonly faults: List<Fault>, arrivals: List<Int> }

pub fn Forecast.new(game: Game) -> Forecast {
  ahead = game.reaction.front + 1
  var faults = List<Fault>(), arrivals = List.filled(ahead, 0)
  var motion = game.reaction.motion, ticks: Int = game.reaction.ticks_left
  for at in ahead..game.stages.size {
    arrivals.push(ticks)
    stage = game.stages[at]
    part = stage.part else stage.missing_part() else {
      ticks += hook_ticks
      continue
    }

    if stage.part is none or part.accepts != motion {
      faults.push(Fault { at, receives: motion, delivers: part.delivers })
    }

    motion = part.delivers
    ticks += part.ticks
  }

  arrivals.push(ticks)
  Forecast { faults, arrivals }
}

// How many moves she has before the reaction reaches this stage. The last of them can be the
// repair.
pub fn Forecast.ticks_to_reach(self, at: Size) -> Int { @arrivals[at] }

pub fn Forecast.ticks_until_fired(self, at: Size) -> Int { @arrivals[at + 1] }

pub fn Forecast.ticks_to_crack(self) -> Int { @arrivals[@arrivals.size - 1] }

// Whether this part would mend one of the next few faults.
pub fn Forecast.wants(self, part: Part) -> Bool {
  @next_faults().any(fault => fault.is_mended_by(part))
}

pub fn Forecast.next_faults(self) -> [Fault] { @faults.first_items(faults_in_mind) }

pub fn Forecast.fault_at(self, at: Size) -> Fault? { @faults.first_where(fault => fault.at == at) }
