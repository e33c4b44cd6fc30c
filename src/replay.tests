// The replay of her own run. A best's is in page.tests, and c is in take_over.tests.
import system { FakeDisk }
import ./book { Book }
import ./game { Game }
import ./layout
import ./player { Player, key_for, winning_keys }

with Fs, Disk, FileInfo, FileControl = FakeDisk.new()

// The screen as far as her hands. What follows offers keys, so it differs in a replay.
fn picture(screen: Str) -> Text {
  (above, some(rest)) = screen.cut_text("Hands") else panic("her hands aren't shown")
  above + rest.words().list().first_items(4).join(" ")
}

// The floor and the column that she's drawn in, on a screen that shows the whole building.
fn drawn_place(screen: Str) -> (Int, Int) {
  building = screen.lines()[2..]
  row = building.find_where(line => line.contains("Ö")) else panic("she isn't drawn")
  (row / 6, building[row].cut_text("Ö").0.char_count() / 11)
}

test "a finished run is replayed tick by tick from marble to egg, and then served" {
  var player = Player(), played: List<Game> = [player.app.game()]
  for key in "{winning_keys}.....".chars {
    _ = player.press("{key}")
    played.push(player.app.game())
  }

  expect player.screen().contains("Crack!")
  expect player.wait(pause).contains("Replay")
  for tick, game in played {
    expect player.app.game() == game and player.screen().contains("tick {tick}")
    _ = player.wait(if tick == 0 or tick == 15 { pause } else { replay_tick })
  }

  expect player.screen().contains("Breakfast is served") and player.screen().contains("1 repair")
}

test "the largest machine takes a key a tick, and its replay draws each tick as it was played" {
  set_time_limit(120s)
  var player = Player { app: App.new(:sunday, 553), session: ui.Session.new((80, 72)) }
  player.book = Book.new("book")
  var pictures: List<Text> = [picture(player.screen())], moves = copy player.app.puzzle.solution
  while player.app.game().is_running() {
    tick = player.app.history.tick()
    if tick == moves.size { moves.push(:wait) }
    screen = player.press(key_for(moves[tick]))
    spot = player.app.game().spot
    expect player.app.history.moves == moves[..tick + 1] and screen.contains("tick {tick + 1}")
    expect drawn_place(screen) == (layout.floor_of(spot), layout.column_of(spot))
    pictures.push(picture(screen))
  }

  expect pictures.size > 200
  var screen = player.wait(pause)
  for tick, played in pictures {
    expect picture(screen) == played and screen.contains("tick {tick}")
    screen = player.wait(if tick == 0 or tick == pictures.size - 1 { pause } else { replay_tick })
  }

  expect screen.contains("Breakfast is served") and screen.contains("21 repairs")
}

test "on a small screen, the replay follows the reaction down the building" {
  set_time_limit(120s)
  var player = Player.on_sunday(0)
  for move in copy player.app.puzzle.solution { player.app.play(move) }
  expect player.press("\r").contains("─marble─")
  while player.app.phase is :replay(tick) {
    expect player.app.focus() == player.app.history.at(tick).reaction.front
    player.app.advance_replay()
  }
}

test "no key but c changes a run while it's replayed" {
  var player = Player()
  _ = player.press("{winning_keys}\r")
  before = player.app.history.now
  _ = player.press("ad tg12.urn")
  expect player.app.history.now == before and player.app.phase == :replay(0)
}

test "a jam can be replayed too, but a run that's still going can't" {
  var player = Player()
  expect not player.press(".p").contains("Replay")
  expect player.press("{".".repeat(9)}p").contains("Replay")
  expect player.press("\r").contains("Jammed!")
}
