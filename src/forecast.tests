import ./game { Hand }
import ./machine { Stage, bolted, gap, hook }
import ./reaction
import ./samples {
  after, crowded_machines, every_filling, missing_skittle, needs_detour, two_fuses,
  wait_until_stopped,
}
import ./week { Day }

test "a gap is a fault, with a countdown" {
  forecast = Forecast.new(after(missing_skittle(), ">."))
  expect forecast.faults == [Fault { at: 4, receives: :roll, need: :part(:skittle) }]
  expect forecast.ticks_to_reach(4) == 8 and forecast.ticks_until_fired(1) == 3
  expect forecast.ticks_to_crack() == 13
}

test "a detour adds to the countdown" {
  expect Forecast.new(after(needs_detour(), "g>>.")).ticks_to_reach(4) == 4
  expect Forecast.new(after(needs_detour(), "g>>1")).ticks_to_reach(4) == 14
}

test "the wrong part is still a fault, and the sound stage after it isn't" {
  expect Forecast.new(after(two_fuses(), ">>g>>1")).faults.map(fault => fault.at) == [4]
}

test "a part that would send on the wrong motion is the fault, and not the stage after it" {
  var stages = missing_skittle()
  stages[4].part = :seesaw
  forecast = Forecast.new(Game.new(stages))
  expect forecast.faults.map(fault => fault.at) == [4]
  expect Part.all.filter(part => forecast.wants(part)) == [:skittle]
}

test "a detour on the hook before a gap is to be had for it, but not the part that it follows" {
  var stages = copy crowded_machines()[0]
  (stages[2].part, stages[3].part) = (:skittle, :tortoise)
  expect Forecast.new(Game.new(stages)).faults.map(fault => fault.at) == [4]

  // Only the dominoes could follow the dominoes.
  stages = [
    bolted(:marble),
    bolted(:skittle),
    gap(:spoon),
    hook(:roll),
    gap(:skittle),
    bolted(:egg),
  ]
  stages[2].part = :dominoes
  expect Forecast.new(Game.new(stages)).faults.map(fault => fault.at) == [2, 4]
}

test "a candle can stand in for a fuse" {
  fault = Forecast.new(Game.new(two_fuses())).faults[0]
  expect Part.all.filter(part => fault.is_mended_by(part)) == [:fuse, :candle]
}

test "whatever she has fitted, putting right just the faults that are shown saves the egg" {
  for stages in every_filling(crowded_machines()[each(0..3)]) {
    forecast = Forecast.new(Game.new(stages))
    expect forecast.faults.is_empty() == (reaction.run_untouched(stages).status is :cracked)

    // A gap gets a part that's asked for, and a hook is cleared. She can't change any other stage.
    var mended = copy stages
    for fault in forecast.faults {
      asked_for = Part.all.first_where(part => fault.is_mended_by(part))
      expect stages[fault.at].mount is not :bolted
      expect (asked_for is none) == (stages[fault.at].mount is :hook(_))
      mended[fault.at].part = asked_for
    }

    expect reaction.run_untouched(mended).status is :cracked
  }
}

type Link = fitting(u8) | misfit(Part) | missing | free

// Most links take what the one before delivers, so that the reaction gets somewhere.
fn machine_of(links: [Link]) -> List<Stage> {
  var stages: List<Stage> = [bolted(:marble)], motion = Motion.roll
  for link in links {
    choices = Part.all.filter(part => part.accepts == motion and part.life is not :fixture)
    stage = match link {
      :fitting(choice) => bolted(choices[choice % choices.size])
      :misfit(part) => bolted(if part is :egg { :ramp } else { part })
      :missing => gap(choices[0])
      :free => hook(motion)
    }

    if stage.part is some(part) { motion = part.delivers }
    stages.push(stage)
  }

  stages + [bolted(:egg)]
}

test "left alone, the machine does what the forecast says, on the very tick" (links: List<Link>) {
  expect_as_forecast(Game.new(machine_of(links)))
}

test "so does each day's machine, after every move of its solution or a wrong part" {
  set_time_limit(120s)
  puzzle = week.make_puzzle(each(Day.all), 4)
  var game = Game.new(puzzle.stages)
  for move in puzzle.solution {
    for hand in Hand.all {
      var astray = copy game
      astray.play(:fit(hand)) catch _ { continue }
      if astray.is_running() { expect_as_forecast(astray) }
    }

    game.play(move)
    expect_as_forecast(game)
  }
}

fn expect_as_forecast(take game: Game) {
  forecast = Forecast.new(game)
  ticks = wait_until_stopped(edit game)
  if forecast.faults.first() is some(fault) {
    stopped_at = game.reaction.front + 1
    expect game.reaction.status is :jammed and ticks == forecast.ticks_to_reach(stopped_at)

    // A wrong part that takes the right motion fires, and jams the machine further on.
    does_fire = game.stages[fault.at].part?.accepts == some(fault.receives)
    expect if does_fire { stopped_at > fault.at } else { stopped_at == fault.at }
  } else {
    expect game.reaction.status is :cracked and ticks == forecast.ticks_to_crack()
  }
}
