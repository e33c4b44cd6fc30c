// A machine is a list of stages in the order that they fire, from the marble to the egg.
import ./parts { Motion, Part }

pub type Mount =
  | bolted        // Its part came with the machine.
  | gap(Part)     // This part was removed from it.
  | hook(Motion)  // It's left free for a detour. The machine was built to send this motion through.

pub data Stage {
  mount: Mount,
  part: Part? = none,
  spare: Part? = none,       // What's lying on the floor in front of it.
  has_ladder: Bool = false,  // Whether a ladder leads down from here.
}

pub fn bolted(part: Part) -> Stage { Stage { mount: :bolted, part } }

pub fn gap(missing: Part) -> Stage { Stage { mount: :gap(missing) } }

pub fn hook(motion: Motion) -> Stage { Stage { mount: :hook(motion) } }

pub fn Stage.is_empty_hook(self) -> Bool { @part is none and @mount is :hook(_) }

pub fn Stage.missing_part(self) -> Part? {
  if @mount is :gap(part) { part } else { none }
}

// What a stage that's still to fire is meant to deliver, whatever she has fitted in it.
pub fn Stage.built_to_deliver(self, received: Motion) -> Motion {
  match @mount {
    :bolted => (@part else panic("a bolted part stays until it has fired")).delivers
    :gap(missing) => missing.delivers
    :hook(_) => received
  }
}

// Whether she has fitted a part here that doesn't do what the machine was built to do.
pub fn Stage.holds_misfit(self) -> Bool {
  part = @part else return false
  match @mount {
    :bolted => false
    :gap(missing) => part.accepts != missing.accepts or part.delivers != missing.delivers
    :hook(motion) => part.accepts != motion or part.delivers != motion
  }
}
