import system { FakeDisk }
import ./layout { Direction }
import ./player { Player, key_for, right, winning_keys }
import ./replay { replay_tick }
import ./week { MachineId }

with Fs, Disk, FileInfo, FileControl = FakeDisk.new()

test "the arrows or the letters walk, and Space takes and fits" {
  var player = Player()
  step = each(right, "d")
  expect player.press("{step}.... {step.repeat(3)}").contains("in 1")
  expect not player.press(" ").contains("in 1")
  expect player.app.game().stages[4].part == :skittle
}

test "the machine stands still until she moves, and a refused move costs nothing" {
  var player = Player()
  expect player.screen().contains("in 10")
  player.session.advance(1h)
  expect player.press("awx t1").contains("in 10")
}

test "u rewinds a tick, even after a jam, and r starts again" {
  var player = Player()
  _ = player.press(".".repeat(12))
  expect player.app.game().reaction.status is :jammed
  expect player.press("uu").contains("in 2")
  expect player.press("ryu").contains("in 10")
}

test "late in a long run, only a move takes time, and leaving still asks first" {
  set_time_limit(120s)
  var player = Player.on_sunday(150)
  before = player.app.history
  for keys in ["?\r", "h", "]", "[", "\x1b[5~", "\x1b[6~", "p", "\r", "qn", "rn", "nn", "x"] {
    _ = player.press(keys)
    _ = player.wait(1h)
    expect player.app.history == before and not player.session.has_quit()
  }

  expect player.press("u").contains("tick 149") and player.press("\x7f").contains("tick 148")
  expect player.app.game() == before.at(148)
}

test "each arrow does what its letter does" {
  set_time_limit(120s)
  var player = Player.on_sunday(0)
  moves = player.app.puzzle.solution
  for move in moves {
    player.session.send_keys(match move {
      :walk(:up) => "\x1b[A"
      :walk(:down) => "\x1b[B"
      :walk(:right) => right
      :walk(:left) => "\x1b[D"
      else => key_for(move)
    })
  }

  expect player.screen().contains("Every link is sound") and player.app.history.moves == moves
  expect Direction.all.all(direction => moves.has(:walk(direction)))
}

test "Enter lets the machine run only once it's sound" {
  var player = Player()
  expect player.press("\r").contains("in 10")
  expect player.press(winning_keys).contains("Every link is sound")
  expect player.press("\r").contains("Replay") and player.app.history.tick() == 15
  expect player.press("\r").contains("Breakfast is served")
  expect player.press("r").contains("in 10")
}

test "looking at other floors takes no time, and a move brings the view back" {
  var player = Player.on(:thursday, 1)
  screen = player.press("]]]]")
  expect screen.contains("─egg─") and screen.contains("tick 0")
  expect not player.press("[[").contains("─egg─")
  expect player.press("]].").contains("─marble─")
}

test "no keys break the game, on a screen of any size" (choices: List<u8>, columns: u8, rows: u8) {
  var player = Player()
  _ = player.screen()
  player.session.resize((Int(columns), Int(rows) / 4))
  for choice in choices {
    events = player.session.active_events()
    player.session.send_event(events[choice % events.size])
    _ = player.wait(replay_tick)
    expect player.app.shown_tick() <= player.app.history.tick()
  }
}

test "after the largest seed, n opens seed 0" {
  var player = Player.coming_back(MachineId { day: :monday, seed: 4294967295 })
  expect player.press("n").contains("Monday's breakfast   seed 0   tick 0 ")
}
