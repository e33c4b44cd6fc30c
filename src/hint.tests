import ./game { Game }
import ./player { Player }
import ./samples { history_after, missing_skittle, moves_of, saves_the_egg, useless_spares }
import ./week { Day, Seed }

fn first_advice(history: History, solution: Str) -> Text {
  moves = moves_of(solution)
  advice(history, replan(history, Plan.new(moves), moves)) else panic("a new plan has advice")
}

fn advice_after(letters: Str) -> Text {
  first_advice(history_after(missing_skittle(), letters), ">....t>>>1")
}

test "it gives one errand at a time" {
  expect advice_after("") == "go →, wait 4 ticks, then take the skittle."
  expect advice_after(">....") == "take the skittle."
  expect advice_after(">....t>") == "go →→, then fit the skittle."
  expect advice_after(">....t>>>1<") == "there's nothing left to repair."
}

test "it finds a new way if she has left the known one" {
  expect advice_after(">>>") == "go ←←, then take the skittle."
}

test "if it's too late, it says how far to rewind" {
  expect advice_after(">>>>>").starts_with("rewind 2 ticks")
  expect advice_after("..........").starts_with("rewind 6 ticks")
}

test "it never says to put a part down where the hand's key would fit it" {
  history = history_after(useless_spares(), "g>g>>")
  expect first_advice(history, ">>g>1") == "go →, then put down the boot."
}

test "after a wrong part is fitted, it says to take that out, if there's time" {
  puzzle = week.make_puzzle(:tuesday, 22)
  var history = History.new(Game.new(puzzle.stages))
  for move in copy puzzle.solution[..22] + [:fit(:first)] { history.play(move) }
  plan = replan(history, Plan.new(puzzle.solution), puzzle.solution)
  expect advice(history, plan) == "take the ramp."
}

test "it never says to rewind after dawdling, if the rest of the solution would still work" {
  set_time_limit(120s)
  puzzle = week.make_puzzle(each(Day.tuesday, :thursday, :friday), each(3, 6))
  var history = History.new(Game.new(puzzle.stages)), tried = 0
  for tick, move in puzzle.solution {
    for letters in [".", "<>", ".."] {
      dawdling = moves_of(letters)
      if not saves_the_egg(history.now, dawdling + copy puzzle.solution[tick..]) { continue }
      var late = copy history
      for wasted in dawdling { late.play(wasted) }
      plan = replan(late, Plan.new(puzzle.solution), puzzle.solution)
      expect advice(late, plan)?.starts_with("rewind") == false
      expect saves_the_egg(late.now, plan.moves[late.tick()..])
      tried += 1
    }

    history.play(move)
  }

  expect tried > 0
}

test "after any blunders, following the plan saves the egg" (seed: Seed, blunders: List<Move>) {
  puzzle = week.make_puzzle(:tuesday, seed)
  var history = History.new(Game.new(puzzle.stages))
  for move in puzzle.solution.first_items(seed % 40) { history.play(move) }
  for move in blunders {
    history.play(move) catch _ {}
  }

  plan = replan(history, Plan.new(puzzle.solution), puzzle.solution)
  history.rewind_to(plan.followed_until(history) else panic("a new plan has advice"))
  for move in plan.moves[history.tick()..] {
    expect advice(history, plan)?.starts_with("rewind") == false
    history.play(move)
  }

  expect saves_the_egg(history.now, [])
}

// ## Hints on the screen

test "a hint stays up while she follows it, and goes when she doesn't" {
  var player = Player()
  expect player.press("h").contains("Hint: go →, wait 4 ticks, then take the skittle.")
  expect player.press("d..").contains("Hint: wait 2 ticks, then take the skittle.")
  expect not player.press("d").contains("Hint")
}

test "after a jam, a hint counts down the ticks to rewind" {
  var player = Player()
  expect player.press("{".".repeat(10)}h").contains("Hint: rewind 6 ticks")
  expect player.press("uuuuu").contains("Hint: rewind 1 tick ")
  expect player.press("u").contains("Hint: go →, then take the skittle.")
}

test "a hint never tells her to repeat a mistake that she has rewound" {
  var player = Player.on(:tuesday, 5)
  expect player.press("dddgdgdd2h").contains("Hint: take the tortoise.")
  expect not player.press("u").contains("Hint: fit the tortoise.")
  expect not player.press("h").contains("Hint: fit the tortoise.")
  expect player.screen().contains("Hint: ")
}

test "one wasted tick with time in hand doesn't make a hint give up" {
  set_time_limit(120s)
  var player = Player.on(:sunday, 3)
  expect player.press(".h").contains("Hint: pick up the lighter.")
}
