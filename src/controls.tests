import ./machine { Stage, bolted, gap, hook }
import ./parts { Part }
import ./reaction
import ./samples {
  after, crowded_machines, every_filling, loose_parts, missing_skittle, needs_detour, two_fuses,
}

test "it fits whichever part works, and no other" {
  expect natural_move(after(two_fuses(), ">>g<g>>>")) == :fit(:second)
  expect natural_move(after(needs_detour(), "g>>")) == :fit(:first)
  expect natural_move(after(two_fuses(), ">>g>>")) == :scavenge
}

test "it picks up a spare, unless the part above it is the one that's wanted" {
  var stages = missing_skittle()
  stages[1].spare = :boot
  expect natural_move(after(stages, ">")) == :pick_up
  expect natural_move(after(stages, ">....")) == :scavenge
}

test "a hand's key fits any part in an open stage, and drops it elsewhere" {
  expect hand_move(after(two_fuses(), ">>g>>"), :first) == :fit(:first)
  expect hand_move(after(two_fuses(), ">>g"), :first) == :drop(:first)
}

test "a second press doesn't undo a repair, but it does take back a mistake" {
  expect natural_move(after(two_fuses(), ">g>>>1")) is none
  expect natural_move(after(two_fuses(), ">>g>>1")) == :scavenge
}

test "of all the parts, Space fits just those that do the job" {
  held = each(Part.all.filter(part => part.life is not :fixture))
  (stage, working) = each<(Stage, List<Part>)>(
    (gap(:ramp), [:ramp, :honey]),
    (gap(:skittle), [:skittle]),
    (hook(:roll), [:honey]),
  )
  stages = [Stage { ..bolted(:marble), spare: held }, stage, bolted(:egg)]
  expect (natural_move(after(stages, "g>")) == :fit(:first)) == working.has(held)
}

test "nor does it undo a repair that works by other motions than the machine was built with" {
  stages: List<Stage> = [
    bolted(:marble),
    Stage { ..gap(:ramp), part: :skittle },
    Stage { ..gap(:skittle), part: :dominoes },
    bolted(:egg),
  ]
  expect natural_move(after(stages, ">>")) is none
}

test "the detour for a hook is the one for the motion that it's going to get" {
  stages: List<Stage> = [
    Stage { ..bolted(:marble), spare: each(:honey, :tortoise) },
    Stage { ..gap(:ramp), part: :skittle },
    hook(:roll),
    Stage { ..gap(:skittle), part: :dominoes },
    bolted(:egg),
  ]
  expect (natural_move(after(stages, "g>>")) == :fit(:first)) == (stages[0].spare == :tortoise)
}

test "Space never spoils a sound machine, wherever she stands and whatever she holds" {
  for stages in every_filling(crowded_machines()[each(0..3)]).filter(is_sound) {
    for held in loose_parts {
      var supplied = copy stages
      supplied[0].spare = held
      var game = after(supplied, "g")
      for _ in 1..stages.size - 1 {
        game.play(:walk(:right))
        move = natural_move(game) else continue
        var pressed = copy game
        pressed.play(move) catch _ { continue }

        // She's welcome to what has fired.
        expect game.reaction.has_fired(game.spot) or is_sound(pressed.stages)
      }
    }
  }
}

fn is_sound(stages: [Stage]) -> Bool { reaction.run_untouched(stages).status is :cracked }
