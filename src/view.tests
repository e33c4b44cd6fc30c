import system { FakeDisk }
import ./game { Game }
import ./layout { Direction }
import ./player { Player, key_for, right, winning_keys }
import ./replay { pause, replay_tick }
import ./samples { win }
import ./week { MachineId }

with Fs, Disk, FileInfo, FileControl = FakeDisk.new()

test "the arrows or the letters walk, and Space takes and fits" {
  var player = Player()
  step = each(right, "d")
  expect player.press("{step}.... {step.repeat(3)}").contains("in 1")
  expect not player.press(" ").contains("in 1")
  expect player.app.game().stages[4].part == :skittle
}

test "the machine stands still until she moves, and a refused move costs nothing" {
  var player = Player()
  expect player.screen().contains("in 10")
  player.session.advance(1h)
  expect player.press("awx t1").contains("in 10")
}

test "u rewinds a tick, even after a jam, and r starts again" {
  var player = Player()
  _ = player.press(".".repeat(12))
  expect player.app.game().reaction.status is :jammed
  expect player.press("uu").contains("in 2")
  expect player.press("ryu").contains("in 10")
}

test "a finished run is replayed tick by tick from marble to egg, and then served" {
  var player = Player(), played: List<Game> = [player.app.game()]
  for key in "{winning_keys}.....".chars {
    _ = player.press("{key}")
    played.push(player.app.game())
  }

  expect player.screen().contains("Crack!")
  expect player.wait(pause).contains("Replay")
  for tick, game in played {
    expect player.app.game() == game and player.screen().contains("tick {tick}")
    _ = player.wait(if tick == 0 or tick == 15 { pause } else { replay_tick })
  }

  expect player.screen().contains("Breakfast is served") and player.screen().contains("1 repair")
}

// The screen as far as her hands. What follows offers keys, so it differs in a replay.
fn picture(screen: Str) -> Text {
  (above, some(rest)) = screen.cut_text("Hands") else panic("her hands aren't shown")
  above + rest.words().list().first_items(4).join(" ")
}

// The floor and the column that she's drawn in, on a screen that shows the whole building.
fn drawn_place(screen: Str) -> (Int, Int) {
  building = screen.lines()[2..]
  row = building.find_where(line => line.contains("Ö")) else panic("she isn't drawn")
  (row / 6, building[row].cut_text("Ö").0.char_count() / 11)
}

test "the largest machine takes a key a tick, and its replay draws each tick as it was played" {
  set_time_limit(120s)
  var player = Player { app: App.new(:sunday, 553), session: ui.Session.new((80, 72)) }
  player.book = Book.new("book")
  var pictures: List<Text> = [picture(player.screen())], moves = copy player.app.puzzle.solution
  while player.app.game().is_running() {
    tick = player.app.history.tick()
    if tick == moves.size { moves.push(:wait) }
    screen = player.press(key_for(moves[tick]))
    spot = player.app.game().spot
    expect player.app.history.moves == moves[..tick + 1] and screen.contains("tick {tick + 1}")
    expect drawn_place(screen) == (layout.floor_of(spot), layout.column_of(spot))
    pictures.push(picture(screen))
  }

  expect pictures.size > 200
  var screen = player.wait(pause)
  for tick, played in pictures {
    expect picture(screen) == played and screen.contains("tick {tick}")
    screen = player.wait(if tick == 0 or tick == pictures.size - 1 { pause } else { replay_tick })
  }

  expect screen.contains("Breakfast is served") and screen.contains("21 repairs")
}

test "late in a long run, only a move takes time, and leaving still asks first" {
  set_time_limit(120s)
  var player = Player.on_sunday(150)
  before = player.app.history
  for keys in ["?\r", "h", "]", "[", "\x1b[5~", "\x1b[6~", "p", "\r", "qn", "rn", "nn", "x"] {
    _ = player.press(keys)
    _ = player.wait(1h)
    expect player.app.history == before and not player.session.has_quit()
  }

  expect player.press("u").contains("tick 149") and player.press("\x7f").contains("tick 148")
  expect player.app.game() == before.at(148)
}

test "each arrow does what its letter does" {
  set_time_limit(120s)
  var player = Player.on_sunday(0)
  moves = player.app.puzzle.solution
  for move in moves {
    player.session.send_keys(match move {
      :walk(:up) => "\x1b[A"
      :walk(:down) => "\x1b[B"
      :walk(:right) => right
      :walk(:left) => "\x1b[D"
      else => key_for(move)
    })
  }

  expect player.screen().contains("Every link is sound") and player.app.history.moves == moves
  expect Direction.all.all(direction => moves.has(:walk(direction)))
}

test "on a small screen, the replay follows the reaction down the building" {
  set_time_limit(120s)
  var player = Player.on_sunday(0)
  for move in copy player.app.puzzle.solution { player.app.play(move) }
  expect player.press("\r").contains("─marble─")
  while player.app.phase is :replay(tick) {
    expect player.app.focus() == player.app.history.at(tick).reaction.front
    player.app.advance_replay()
  }
}

test "Enter lets the machine run only once it's sound" {
  var player = Player()
  expect player.press("\r").contains("in 10")
  expect player.press(winning_keys).contains("Every link is sound")
  expect player.press("\r").contains("Replay") and player.app.history.tick() == 15
  expect player.press("\r").contains("Breakfast is served")
  expect player.press("r").contains("in 10")
}

test "no key but c changes a run while it's replayed" {
  var player = Player()
  _ = player.press("{winning_keys}\r")
  before = player.app.history.now
  _ = player.press("ad tg12.urn")
  expect player.app.history.now == before and player.app.phase == :replay(0)
}

test "a jam can be replayed too, but a run that's still going can't" {
  var player = Player()
  expect not player.press(".p").contains("Replay")
  expect player.press("{".".repeat(9)}p").contains("Replay")
  expect player.press("\r").contains("Jammed!")
}

test "breakfast leads to the next day's machine" {
  var player = Player()
  expect player.press("{winning_keys}\r\rn").contains("Tuesday's breakfast   seed 1   tick 0")
}

test "Sunday's breakfast leads to a new week" {
  var player = Player()
  player.app = App.of(:sunday, u32.max_value(), player.app.puzzle)
  expect player.press("{winning_keys}\r\r").contains("A new week")
  expect player.press("n").contains("Monday's breakfast   seed 0")
}

test "a stray key doesn't throw a run away" {
  var player = Player()
  key = each("q", "r", "n")
  expect player.press("d{key}d").contains("y yes")
  expect player.press("n").contains("seed 1   tick 1") and not player.session.has_quit()
  expect player.press("{key}y").contains("tick 0") or player.session.has_quit()
  expect player.session.has_quit() == (key == "q") and (player.app.seed == 2) == (key == "n")
}

test "q asks first while a jam is replayed, since the run can still be rewound" {
  var player = Player()
  expect player.press("{".".repeat(10)}p").contains("Replay")
  expect player.press("q").contains("y yes") and not player.session.has_quit()
  _ = player.wait(1h)
  expect player.press("n").contains("Replay") and player.wait(pause).contains("tick 1")
  expect player.press("\ru").contains("tick 9")
}

test "the help page stops the game until it's closed" {
  var player = Player()
  expect player.press("?d").contains("Press Enter to play.")
  expect player.press("\r").contains("tick 0") and not player.app.is_reading_help
}

test "looking at other floors takes no time, and a move brings the view back" {
  var player = Player.on(:thursday, 1)
  screen = player.press("]]]]")
  expect screen.contains("─egg─") and screen.contains("tick 0")
  expect not player.press("[[").contains("─egg─")
  expect player.press("]].").contains("─marble─")
}

test "no keys break the game, on a screen of any size" (choices: List<u8>, columns: u8, rows: u8) {
  var player = Player()
  _ = player.screen()
  player.session.resize((Int(columns), Int(rows) / 4))
  for choice in choices {
    events = player.session.active_events()
    player.session.send_event(events[choice % events.size])
    _ = player.wait(replay_tick)
    expect player.app.shown_tick() <= player.app.history.tick()
  }
}

test "Esc, Space and ? each close the help page, and take no time" {
  var player = Player.coming_back()
  expect player.press("?").contains("Press Enter to play.")
  screen = player.press(each("\x1b", " ", "?"))
  expect not screen.contains("Press Enter to play.") and screen.contains("tick 0 ")
}

test "r and n each have their own question, and Esc answers no" {
  var player = Player.coming_back()
  before = player.press("d")
  (key, question) =
    each(("r", "Start this machine again?"), ("n", "Give up on this machine, and try another?"))
  expect player.press(key).contains(question)
  expect player.press("\x1b") == before and before.contains("seed 1   tick 1 ")
}

test "Esc skips the replay, and breakfast reports on the run" {
  var player = Player.coming_back()
  expect player.press("{win}\r").contains("Replay")
  screen = player.press("\x1b")
  expect screen.contains("3 repairs in 47 ticks")
  expect screen.contains("2 parts scavenged, 0 detours")
  expect screen.contains("Closest call: 4 ticks to spare")
}

test "after the largest seed, n opens seed 0" {
  var player = Player.coming_back(MachineId { day: :monday, seed: 4294967295 })
  expect player.press("n").contains("Monday's breakfast   seed 0   tick 0 ")
}
