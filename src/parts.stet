// The kinds of motion, and the parts that turn one into another.

pub type Motion = roll | push | pull | heat

// What's left of a part after it has fired. A fixture is built into the machine.
pub type Life = reusable | burns | fixture

pub type Ticks = Int where 1 <= it <= 14

// Two parts of one kind are interchangeable, so a part is just its kind.
pub table Part | accepts: Motion | delivers: Motion | ticks: Ticks | life: Life {
  marble       | :push           | :roll            | 3            | :fixture
  ramp         | :roll           | :roll            | 2            | :reusable
  skittle      | :roll           | :push            | 2            | :reusable
  seesaw       | :roll           | :pull            | 2            | :reusable
  dominoes     | :push           | :push            | 3            | :reusable
  spoon        | :push           | :roll            | 2            | :reusable
  mug          | :push           | :pull            | 2            | :reusable
  toaster      | :push           | :heat            | 3            | :reusable
  pulley       | :pull           | :pull            | 2            | :reusable
  trapdoor     | :pull           | :roll            | 2            | :reusable
  boot         | :pull           | :push            | 2            | :reusable
  lighter      | :pull           | :heat            | 2            | :reusable
  fuse         | :heat           | :heat            | 3            | :burns
  cannon       | :heat           | :roll            | 2            | :reusable
  kettle       | :heat           | :push            | 3            | :reusable
  balloon      | :heat           | :pull            | 3            | :reusable
  honey        | :roll           | :roll            | 11           | :reusable
  tortoise     | :push           | :push            | 11           | :reusable
  teabag       | :pull           | :pull            | 11           | :reusable
  candle       | :heat           | :heat            | 14           | :burns
  egg          | :push           | :push            | 3            | :fixture
}

// The slow part that passes this motion on unchanged.
pub table detour_for(motion: Motion) -> Part {
  :roll => :honey
  :push => :tortoise
  :pull => :teabag
  :heat => :candle
}

pub fn Part.is_detour(self) -> Bool { self == detour_for(@accepts) }

// Whether this is a part that she can fit, which turns the one motion into the other.
pub fn Part.turns(self, from: Motion, into: Motion) -> Bool {
  @life is not :fixture and @accepts == from and @delivers == into
}

// A detour changes nothing but the time, and is slower than any ordinary part.
claim every motion: Motion {
  detour_for(motion).accepts == motion and detour_for(motion).delivers == motion
}

claim every motion: Motion, part: Part { part.is_detour() or part.ticks < detour_for(motion).ticks }

test "every motion can be turned into a push, for the egg" {
  motion = each(Motion.all)
  expect Part.all.any(part => {
    part.life is :reusable and part.accepts == motion and part.delivers == Part.egg.accepts
  })
}
