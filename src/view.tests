// What has to hold whichever key she presses, on any screen.
import ./player { Player }
import ./replay { replay_tick }

test "the machine stands still until she moves, and a refused move costs nothing" {
  var player = Player()
  expect player.screen().contains("in 10")
  player.session.advance(1h)
  expect player.press("awx t1").contains("in 10")
}

test "late in a long run, only a move takes time, and leaving still asks first" {
  set_time_limit(120s)
  var player = Player.on_sunday(150)
  before = player.app.history
  for keys in ["?\r", "h", "]", "[", "\x1b[5~", "\x1b[6~", "p", "\r", "qn", "rn", "nn", "x"] {
    _ = player.press(keys)
    _ = player.wait(1h)
    expect player.app.history == before and not player.session.has_quit()
  }

  expect player.press("u").contains("tick 149") and player.press("\x7f").contains("tick 148")
  expect player.app.game() == before.at(148)
}

test "no keys break the game, on a screen of any size" (choices: List<u8>, columns: u8, rows: u8) {
  var player = Player()
  _ = player.screen()
  player.session.resize((Int(columns), Int(rows) / 4))
  for choice in choices {
    events = player.session.active_events()
    player.session.send_event(events[choice % events.size])
    _ = player.wait(replay_tick)
    expect player.app.shown_tick() <= player.app.history.tick()
  }
}
