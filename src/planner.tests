import ./machine { Stage, bolted, gap }
import ./samples { after, missing_skittle, needs_detour, saves_the_egg, two_fuses, useless_spares }

fn plan_for(game: Game, margin: Int = 0) -> List<Move>? {
  plan(game, Routes.new(game.stages), margin)
}

fn is_saved_by_plan(game: Game) -> Bool {
  plan_for(game) is some(moves) and saves_the_egg(game, moves)
}

test "it scavenges, fetches spares and hangs detours" {
  expect is_saved_by_plan(Game.new(each(missing_skittle(), two_fuses(), needs_detour())))
}

test "a whole machine needs no moves" {
  expect plan_for(Game.new([bolted(:marble), bolted(:skittle), bolted(:egg)])) == some([])
}

test "there's no plan if the part can't be had, or not in time" {
  expect plan_for(Game.new([bolted(:marble), gap(:skittle), bolted(:egg)])) is none
  expect plan_for(after(missing_skittle(), "......")) is none
  expect plan_for(after(missing_skittle(), "..........")) is none
}

test "a margin rules out a repair that's made at the last moment" {
  expect plan_for(Game.new(missing_skittle()), margin: 1) is none
}

test "it frees a hand to take out a wrong part, even if it needs all that she holds" {
  stages: List<Stage> = [
    Stage { ..bolted(:marble), spare: :skittle },
    Stage { ..bolted(:honey), spare: :skittle },
    bolted(:honey),
    Stage { ..gap(:skittle), part: :boot },
    bolted(:egg),
  ]
  expect is_saved_by_plan(after(stages, "g>g"))
}

test "it takes out a wrong part, and puts down a useless one" {
  expect is_saved_by_plan(after(useless_spares(), each("g>>>1", "g>g", "g>g>>2")))
}
