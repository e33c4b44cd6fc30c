// A Session runs the view with no terminal.
import ./samples { missing_skittle, puzzle_of }

const right = "\x1b[C"

type Player { app: App, session: ui.Session }

// Her machine is saved by ">....t>>>1".
fn Player.new() -> Player {
  Player {
    app: App.new(puzzle_of(missing_skittle(), ">....t>>>1")),
    session: ui.Session.new((80, 24)),
  }
}

fn Player.screen(edit self) -> Text {
  @session.render((edit provider) => with ui.View = edit provider { show(edit @app) }).text()
}

fn Player.press(edit self, keys: Str) -> Text {
  @session.send_keys(keys)
  @screen()
}

test "the arrows or the letters walk, and Space takes and fits" {
  var player = Player()
  step = each(right, "d")
  expect player.press("{step}.... {step.repeat(3)}").contains("in 1")
  expect not player.press(" ").contains("in 1")
  expect player.app.game().stages[4].part == :skittle
}

test "the machine stands still until she moves, and a refused move costs nothing" {
  var player = Player()
  expect player.screen().contains("in 10")
  player.session.advance(1h)
  expect player.press("awx t1").contains("in 10")
}

test "u rewinds a tick, even after a jam, and r starts again" {
  var player = Player()
  _ = player.press(".".repeat(12))
  expect player.app.game().reaction.status is :jammed
  expect player.press("uu").contains("in 2")
  expect player.press("ru").contains("in 10")
}

test "the lines say what's needed, what she holds and what Space would do" {
  var player = Player()
  screen = player.press("d....")
  expect screen.contains("Needs  ●skittle■ in 5") and screen.contains("Space: take the skittle")
  expect screen.contains("·Ö■─×0")
  expect player.press(" ").contains("1 ●skittle■    2 empty")
}

test "a refusal is explained, until her next move" {
  var player = Player()
  expect player.press("d ").contains("can't be taken until it has fired")
  expect player.press(".")
    .contains("The skittle stage takes a marble and gives a push, in 2 ticks.")
}

test "a jam is explained" {
  var player = Player()
  expect player.press(".".repeat(10))
    .contains("Jammed! The reaction died in the gap for the skittle.")
}
