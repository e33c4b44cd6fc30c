import system { FakeDisk }
import ./player { Player, key_for, right, winning_keys }
import ./week { MachineId }

with Fs, Disk, FileInfo, FileControl = FakeDisk.new()

test "the arrows or the letters walk, and Space takes and fits" {
  var player = Player()
  step = each(right, "d")
  expect player.press("{step}.... {step.repeat(3)}").contains("in 1")
  expect not player.press(" ").contains("in 1")
  expect player.app.game().stages[4].part == :skittle
}

test "each arrow does what its letter does" {
  set_time_limit(120s)
  var player = Player.on_sunday(0)
  moves = player.app.puzzle.solution
  for move in moves {
    player.session.send_keys(match move {
      :walk(:up) => "\x1b[A"
      :walk(:down) => "\x1b[B"
      :walk(:right) => right
      :walk(:left) => "\x1b[D"
      else => key_for(move)
    })
  }

  expect player.screen().contains("Every link is sound") and player.app.history.moves == moves
  expect Direction.all.all(direction => moves.has(:walk(direction)))
}

test "u rewinds a tick, even after a jam, and r starts again" {
  var player = Player()
  _ = player.press(".".repeat(12))
  expect player.app.game().reaction.status is :jammed
  expect player.press("uu").contains("in 2")
  expect player.press("ryu").contains("in 10")
}

test "Enter lets the machine run only once it's sound" {
  var player = Player()
  expect player.press("\r").contains("in 10")
  expect player.press(winning_keys).contains("Every link is sound")
  expect player.press("\r").contains("Replay") and player.app.history.tick() == 15
  expect player.press("\r").contains("Breakfast is served")
  expect player.press("r").contains("in 10")
}

test "looking at other floors takes no time, and a move brings the view back" {
  var player = Player.on(:thursday, 1)
  screen = player.press("]]]]")
  expect screen.contains("─egg─") and screen.contains("tick 0")
  expect not player.press("[[").contains("─egg─")
  expect player.press("]].").contains("─marble─")
}

test "after the largest seed, n opens seed 0" {
  var player = Player.coming_back(MachineId { day: :monday, seed: 4294967295 })
  expect player.press("n").contains("Monday's breakfast   seed 0   tick 0 ")
}
