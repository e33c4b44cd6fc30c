import ./controls
import ./reaction
import ./samples { wait_until_stopped }

// Plays the solution, and checks the rules from the outside at each tick.
fn expect_solved(puzzle: Puzzle) {
  var game = Game.new(puzzle.stages)
  for move in puzzle.solution {
    if move is :fit(hand) | :drop(hand) { expect controls.hand_move(game, hand) == move }
    game.play(move)
    expect inventory(game) == inventory(Game.new(puzzle.stages))
  }

  _ = wait_until_stopped(edit game)
  expect game.reaction.status is :cracked and game.reaction.front == game.stages.size - 1
}

fn inventory(game: Game) -> List<Int> {
  places = game.stages.flat_map(stage => [stage.part, stage.spare]) + [game.hands[0], game.hands[1]]
  places.filter_map(place => place.map(part => Int(part))).sorted()
}

test "each day's machine is broken, and its solution saves the egg" {
  set_time_limit(120s)
  day = each(Day.all)
  puzzle = make_puzzle(day, each(1, 2))
  expect puzzle.stages.size == day.floors * floor_width and puzzle.fault_count() == day.faults
  expect reaction.run_untouched(puzzle.stages).status is :jammed
  expect_solved(puzzle)
}

test "any seed makes a machine" (seed: Seed) { expect_solved(make_puzzle(:tuesday, seed)) }

test "each missing fuse is lying on the floor" {
  set_time_limit(120s)
  var missing = 0
  for day in Day.all {
    for seed in 10..13 {
      stages = make_puzzle(day, Seed(seed)).stages
      gaps = stages.count(stage => stage.mount is :gap(:fuse))
      expect stages.count(stage => stage.spare is some(:fuse)) == gaps
      missing += gaps
    }
  }

  expect missing >= 10
}

test "the seeds whose solutions once put a part down at an open stage can be played with the keys" {
  set_time_limit(120s)
  (day, seed) = each((Day.wednesday, Seed(3670)), (Day.sunday, Seed(553)))
  expect_solved(make_puzzle(day, seed))
}

test "a seed always makes the same machine, and another seed makes another" {
  expect make_puzzle(:monday, 7).stages == make_puzzle(:monday, 7).stages
  expect make_puzzle(:monday, 7).stages != make_puzzle(:monday, 8).stages
}

// Players pass seeds on, so a change to the builder or the planner shouldn't alter them unnoticed.
test "Tuesday's seed 5 is the machine that README.md shows, and Sunday's seed 3 hasn't changed" {
  set_time_limit(120s)
  expect gaps_of(make_puzzle(:tuesday, 5))
    == "6 skittle, 10 trapdoor, 11 seesaw, 16 ramp, 17 seesaw"
  expect gaps_of(make_puzzle(:sunday, 3)).ends_with("63 mug, 70 lighter, 71 fuse, 75 boot")
}

fn gaps_of(puzzle: Puzzle) -> Text {
  var gaps = List<Text>()
  for at, stage in puzzle.stages {
    if stage.missing_part() is some(part) { gaps.push("{at} {part.name}") }
  }

  gaps.join(", ")
}

test "the week ends on Sunday" {
  expect Day.monday.next() == :tuesday and Day.sunday.next() is none
}

test "Monday's gaps are all for different parts" (seed: Seed) {
  missing = make_puzzle(:monday, seed).stages.filter_map(stage => stage.missing_part())
  expect Set.of(missing).size == 3
}
