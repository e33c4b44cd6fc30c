import ./samples { after, missing_skittle, needs_detour, two_fuses }
import ./week

fn drawn(game: Game, focus: Size = 0, size: (Int, Int) = (80, 18)) -> Text {
  var frame = Frame.new(size)
  draw(edit frame, game, focus)
  frame.text()
}

test "each part is shown between the motions that it accepts and delivers" {
  expect drawn(Game.new(two_fuses())).contains("●─seesaw─§›§lighter─▲›▲──fuse──▲")
}

test "a gap shows what's missing, and counts down" {
  screen = drawn(after(missing_skittle(), ">.."))
  expect screen.contains("╎  in 7  ╎") and screen.count("skittle") == 2
}

test "a part leaves the picture when she takes it, and a burnt fuse is ash" {
  screen = drawn(after(missing_skittle(), ">....t"))
  expect screen.count("skittle") == 1 and screen.contains("◘Ö╮")
  expect drawn(after(two_fuses(), ">g>>>1....")).contains("▲──ash───▲")
}

test "hooks and spares are shown" {
  screen = drawn(after(needs_detour(), ">"))
  expect screen.contains("■──hook──■") and screen.contains("tortoise")
}

test "a tall machine scrolls to the focus" {
  game = Game.new(week.make_puzzle(:thursday, 1).stages)
  expect drawn(game).contains("marble") and not drawn(game).contains("egg")
  expect drawn(game, 34).contains("egg") and not drawn(game, 34).contains("marble")
}

test "she stays in sight on a small screen" {
  expect drawn(after(two_fuses(), ">>>>>>"), 6, (30, 8)).contains("Ö")
}

test "she doesn't hide the part at her feet" {
  expect drawn(Game.new(needs_detour())).contains("▟█▙tortoise")
}

// One row of one stage's picture, on a frame that the whole building just fills.
fn row_of(screen: [Str], at: Size, row: Size) -> Text {
  left = 1 + column_of(at) * stage_width
  line = screen[floor_of(at) * floor_height + row].pad_end(building_width + 1).char_list()
  line[left..left + stage_width].map(char => "{char}").join("")
}

test "on every floor, each part, spare, ladder and countdown is drawn at its own stage" {
  set_time_limit(120s)
  puzzle = week.make_puzzle(:sunday, 3)
  var game = Game.new(puzzle.stages)
  for move in puzzle.solution.first_items(each(0, 80, 160)) { game.play(move) }
  text = drawn(game, size: (building_width + 1, 11 * floor_height))
  (screen, forecast) = (text.lines(), Forecast.new(game))
  for at, stage in game.stages {
    (shelf_text, catwalk) = (row_of(screen, at, shelf_row), row_of(screen, at, catwalk_row))
    if stage.part is some(part) {
      is_ash = part.life is :burns and game.reaction.has_fired(at)
      expect shelf_text.contains(if is_ash { "ash" } else { part.name })
    } else if stage.mount is :gap(_) and at > game.reaction.front {
      expect row_of(screen, at, 1).contains(" in {forecast.ticks_to_reach(at)} ")
    }

    expect Part.all.filter(part => catwalk.contains(part.name)).first() == stage.spare
    expect at == game.spot or catwalk.starts_with("╓╖") == stage.has_ladder
  }
}
