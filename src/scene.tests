import ./samples { after, missing_skittle, needs_detour, two_fuses }
import ./week

fn drawn(game: Game, focus: Size = 0, size: (Int, Int) = (80, 18)) -> Text {
  var frame = Frame.new(size)
  draw(edit frame, game, focus)
  frame.text()
}

test "each part is shown between the motions that it accepts and delivers" {
  expect drawn(Game.new(two_fuses())).contains("●─seesaw─§›§lighter─▲›▲──fuse──▲")
}

test "a gap shows what's missing, and counts down" {
  screen = drawn(after(missing_skittle(), ">.."))
  expect screen.contains("╎  in 7  ╎") and screen.count("skittle") == 2
}

test "a part leaves the picture when she takes it, and a burnt fuse is ash" {
  screen = drawn(after(missing_skittle(), ">....t"))
  expect screen.count("skittle") == 1 and screen.contains("◘Ö╮")
  expect drawn(after(two_fuses(), ">g>>>1....")).contains("▲──ash───▲")
}

test "hooks and spares are shown" {
  screen = drawn(after(needs_detour(), ">"))
  expect screen.contains("■──hook──■") and screen.contains("tortoise")
}

test "a tall machine scrolls to the focus" {
  game = Game.new(week.make_puzzle(:thursday, 1).stages)
  expect drawn(game).contains("marble") and not drawn(game).contains("egg")
  expect drawn(game, 34).contains("egg") and not drawn(game, 34).contains("marble")
}

test "she stays in sight on a small screen" {
  expect drawn(after(two_fuses(), ">>>>>>"), 6, (30, 8)).contains("Ö")
}

test "she doesn't hide the part at her feet" {
  expect drawn(Game.new(needs_detour())).contains("▟█▙tortoise")
}
