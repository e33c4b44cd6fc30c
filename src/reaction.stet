// The chain reaction, which passes from each stage to the next.
import ./machine { Stage }
import ./parts { Motion, Part }

pub type Status = running | cracked | jammed

// How long motion takes to cross an empty hook.
pub const hook_ticks = 1

// `front` is the last stage that the reaction has reached, and `motion` is what that stage delivers
// once `ticks_left` has run out.
pub type Reaction {
  pub readonly front: Size,
  pub readonly motion: Motion,
  pub readonly ticks_left: Size,
  pub readonly status: Status,
}
  claim (@status is :running) == (@ticks_left > 0)

pub spec fn is_just_released(reaction: Reaction) -> Bool {
  reaction.front == 0 and reaction.motion is :roll and reaction.ticks_left == Part.marble.ticks
}

pub fn Reaction.new() -> Reaction {
  claim is_just_released(result)

  Reaction {
    front: 0,
    motion: Part.marble.delivers,
    ticks_left: Part.marble.ticks,
    status: :running,
  }
}

pub fn Reaction.has_reached(self, at: Int) -> Bool { at <= @front }

pub fn Reaction.has_fired(self, at: Int) -> Bool {
  at < @front or (at == @front and @status is not :running)
}

pub spec fn accepts(stage: Stage, motion: Motion) -> Bool {
  if stage.part is some(part) { part.accepts == motion } else { stage.mount is :hook(_) }
}

// Whether `after` is `before` one tick later, in the words of the rules.
pub spec fn is_one_tick(before: Reaction, after: Reaction, stages: [Stage]) -> Bool {
  next = before.front + 1
  if before.ticks_left > 1 {
    after.front == before.front
      and after.motion == before.motion
      and after.ticks_left == before.ticks_left - 1
  } else if before.front < stages.size and stages[before.front].part is some(:egg) {
    after.front == before.front and after.motion == before.motion and after.status is :cracked
  } else if next < stages.size and accepts(stages[next], before.motion) {
    after.front == next and match stages[next].part {
      some(part) => after.motion == part.delivers and after.ticks_left == part.ticks
      none => after.motion == before.motion and after.ticks_left == 1
    }
  } else {
    after.front == before.front and after.motion == before.motion and after.status is :jammed
  }
}

pub fn Reaction.tick(edit self, stages: [Stage]) {
  require @status is :running, @front < stages.size

  claim is_one_tick(old self, self, stages)

  if @ticks_left > 1 {
    @ticks_left -= 1
  } else if stages[@front].part is some(:egg) {
    self = Reaction { ..self, ticks_left: 0, status: :cracked }
  } else if stages.get(@front + 1) is some(next)
      and response(next, @motion) is some((motion, ticks)) {
    self = Reaction { front: @front + 1, motion, ticks_left: ticks, status: :running }
  } else {
    self = Reaction { ..self, ticks_left: 0, status: :jammed }
  }
}

// What a stage delivers when it gets this motion, and how long it takes. It's none if it won't
// fire.
fn response(stage: Stage, motion: Motion) -> (Motion, parts.Ticks)? {
  match stage.part {
    some(part) if part.accepts == motion => (part.delivers, part.ticks)
    none if stage.is_empty_hook() => (motion, hook_ticks)
    else => none
  }
}

// The motion that leaves this stage, if the reaction gets that far.
pub spec fn motion_from(stages: [Stage], at: Int) -> Motion {
  if at <= 0 or at >= stages.size { return :roll }
  if stages[at].part is some(part) { part.delivers } else { motion_from(stages, at - 1) }
}

// Whether every stage up to `last` accepts what its neighbor delivers.
pub spec fn links_hold(stages: [Stage], last: Int) -> Bool {
  last < stages.size and every at in 1..=last { accepts(stages[at], motion_from(stages, at - 1)) }
}

// Releases the marble, and lets the machine run with nobody touching it.
pub fn run_untouched(stages: [Stage]) -> Reaction {
  require not stages.is_empty()

  // It stops at the egg, or else at the first link that doesn't hold.
  claim result.status is not :running and links_hold(stages, result.front)
  claim (result.status is :cracked) == (stages[result.front].part is some(:egg))
  claim result.status is :cracked or not links_hold(stages, result.front + 1)
  claim terminates

  var reaction = Reaction.new()
  while reaction.status is :running {
    invariant reaction.status is not :running
      or reaction.motion == motion_from(stages, reaction.front)
    decreases (stages.size - reaction.front, reaction.ticks_left)

    reaction.tick(stages)
  }

  reaction
}
