// Invents a whole machine, with nothing missing.
import random { Rng }
import ./layout { floor_width }
import ./machine { Stage }
import ./parts { Motion, Part }

pub type Floors = Int where 2 <= it <= 11

// These come up twice as often as the other parts.
const favorites: List<Part> = [:ramp, :dominoes, :seesaw, :fuse]

// The hooks are spread over the floors, and a detour lies somewhere before each that needs one.
pub fn build(floors: Floors, hooks: Size, edit rng: Rng) -> List<Stage> {
  require hooks < floors

  size = floors * floor_width
  hook_spots = List
    .filled_by(hooks, i => (i + 1) * (size - floor_width) / (hooks + 1))
    .map(at => at + rng.below(3))

  var stages: List<Stage> = [machine.bolted(:marble)], motion = Part.marble.delivers
  for at in 1..size - 1 {
    if hook_spots.has(at) {
      lay_detour(edit stages, parts.detour_for(motion), edit rng)
      stages.push(machine.hook(motion))
    } else {
      part = next_part(motion, stages[at - 1].part, at == size - 2, edit rng)
      stages.push(machine.bolted(part))
      motion = part.delivers
    }
  }

  stages.push(machine.bolted(:egg))
  for floor in 0..floors - 1 {
    stages[layout.spot_at(floor, rng.between(0, 2))].has_ladder = true
    stages[layout.spot_at(floor, rng.between(4, floor_width - 1))].has_ladder = true
  }

  stages
}

fn next_part(motion: Motion, previous: Part?, is_before_egg: Bool, edit rng: Rng) -> Part {
  choices = (copy Part.all[..] + favorites).filter(part => {
    part.accepts == motion
      and part.life is not :fixture
      and not part.is_detour()
      and if is_before_egg { part.delivers == Part.egg.accepts } else { some(part) != previous }
  })

  rng.choice(choices) else panic("every motion has parts that take it, and one that gives a push")
}

// A reusable detour that's already lying about has to be carried on from its last hook.
fn lay_detour(edit stages: List<Stage>, detour: Part, edit rng: Rng) {
  if detour.life is :reusable and stages.any(stage => stage.spare == some(detour)) { return }
  is_laid = scatter(edit stages, detour, stages.size - floor_width, stages.size, edit rng)
  if not is_laid {
    panic("hooks are too far apart for their detours to fill a floor")
  }
}

// Leaves a part on a clear spot in `from..to`, and returns false if there's none.
pub fn scatter(edit stages: List<Stage>, part: Part, from: Int, to: Int, edit rng: Rng) -> Bool {
  spots = List.filled_by(stages.size, at => at)
  at = rng.choice(spots.filter(at => from <= at < to and stages[at].spare is none))
    else return false
  stages[at].spare = part
  true
}
