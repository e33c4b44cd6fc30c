import ./controls
import ./game { Hand }
import ./samples { after, crowded_machines, missing_skittle, moves_of, needs_detour, two_fuses }
import ./week { Day }

fn said_at(game: Game) -> Text { stage_here(game, Forecast.new(game)) }

test "a gap and a hook say what they're for" {
  expect said_at(after(two_fuses(), ">>>>"))
    == "This gap needs a part that takes heat and gives heat."
  expect said_at(after(needs_detour(), ">>")).ends_with("The tortoise would buy 10 ticks here.")
}

test "a hook names the detour for the motion that it's going to get" {
  var stages = copy crowded_machines()[0]
  (stages[0].spare, stages[2].part) = (:dominoes, :skittle)
  expect said_at(after(stages, ">>>")).ends_with("The tortoise would buy 10 ticks here.")
}

test "the wrong part is pointed out, before and after it jams the machine" {
  complaint = "The boot stage needs a pull, but gets heat."
  expect said_at(after(two_fuses(), ">>g>>1")) == complaint
  expect jam(after(two_fuses(), ">>g>>1....")) == complaint
}

test "so is a part that would send on the wrong motion" {
  var stages = missing_skittle()
  stages[4].part = :seesaw
  expect said_at(after(stages, ">>>>")) == "The seesaw stage gives a pull, but should give a push."
}

test "a fuse is said to be spent only once it has burnt" {
  expect said_at(after(two_fuses(), ">g>>>1<."))
    == "The fuse stage takes heat and gives heat, in 3 ticks."
  expect said_at(after(two_fuses(), ">g>>>1<...")) == "The fuse has burnt, and is spent for good."
}

// What she's told when this move is refused.
fn told(take game: Game, move: Move) -> Text {
  game.play(move) catch reason { return "{refusal(reason, game)}" }
  ""
}

test "she isn't told to wait for a fuse, which can never be taken" {
  expect told(after(two_fuses(), each(">>>", ">>>....")), :scavenge)
    == "That burns as it fires, so it can never be taken."
}

test "she isn't told to press 1 or 2 where that would fit a part, or be refused" {
  var stages = two_fuses()
  stages[4].spare = :ramp
  expect told(after(stages, each(">g>g>", ">g>g>>")), :pick_up)
    == "Her hands are full, and a part can't be put down here. Try another spot."
}

test "she isn't told that the right part won't work" {
  expect told(after(two_fuses(), ">>g>>"), :scavenge)
    .starts_with("Nothing that she holds belongs here.")
  expect told(after(two_fuses(), ">g>>>"), each(:scavenge, :pick_up))
    == "There's nothing here to take."
}

fn expect_true_advice(game: Game, advice: Str) {
  if advice.contains("Press . to wait") {
    var later = copy game
    while later.is_running() and not later.reaction.has_fired(game.spot) { later.play(:wait) }
    expect game.here().part?.life == :reusable
    expect not later.is_running() or later.why_stuck(game.spot) is none
  }

  for hand in Hand.all {
    outcome = action(game, controls.hand_move(game, hand)) else ""
    if advice.contains("Press 1 or 2 to put") { expect outcome.starts_with("put down") }
    if advice.contains("Nothing that she holds") and game.held(hand) is some(part) {
      expect outcome.starts_with("fit")
      expect Forecast.new(game).fault_at(game.spot)?.is_mended_by(part) != true
      expect Forecast.new(game).detour_at(game.spot) != some(part)
    }
  }
}

test "what a refusal tells her is true, all through a day's run" {
  set_time_limit(120s)
  puzzle = week.make_puzzle(each(Day.tuesday, :thursday, :saturday), each(1, 2))
  var game = Game.new(puzzle.stages)
  for move in puzzle.solution {
    for tried in moves_of("<>^vtg12!@") { expect_true_advice(game, told(game, tried)) }
    game.play(move)
  }
}
