import system { FakeDisk }
import ./player { Player, winning_keys }
import ./replay { pause }
import ./samples { win }

with Fs, Disk, FileInfo, FileControl = FakeDisk.new()

// ## Breakfast

test "Esc skips the replay, and breakfast reports on the run" {
  var player = Player.coming_back()
  expect player.press("{win}\r").contains("Replay")
  screen = player.press("\x1b")
  expect screen.contains("3 repairs in 47 ticks")
  expect screen.contains("2 parts scavenged, 0 detours")
  expect screen.contains("Closest call: 4 ticks to spare")
}

test "breakfast leads to the next day's machine" {
  var player = Player()
  expect player.press("{winning_keys}\r\rn").contains("Tuesday's breakfast   seed 1   tick 0")
}

test "Sunday's breakfast leads to a new week" {
  var player = Player()
  player.app = App.of(:sunday, u32.max_value(), player.app.puzzle)
  expect player.press("{winning_keys}\r\r").contains("A new week")
  expect player.press("n").contains("Monday's breakfast   seed 0")
}

// ## Questions

test "a stray key doesn't throw a run away" {
  var player = Player()
  key = each("q", "r", "n")
  expect player.press("d{key}d").contains("y yes")
  expect player.press("n").contains("seed 1   tick 1") and not player.session.has_quit()
  expect player.press("{key}y").contains("tick 0") or player.session.has_quit()
  expect player.session.has_quit() == (key == "q") and (player.app.seed == 2) == (key == "n")
}

test "r and n each have their own question, and Esc answers no" {
  var player = Player.coming_back()
  before = player.press("d")
  (key, question) =
    each(("r", "Start this machine again?"), ("n", "Give up on this machine, and try another?"))
  expect player.press(key).contains(question)
  expect player.press("\x1b") == before and before.contains("seed 1   tick 1 ")
}

test "q asks first while a jam is replayed, since the run can still be rewound" {
  var player = Player()
  expect player.press("{".".repeat(10)}p").contains("Replay")
  expect player.press("q").contains("y yes") and not player.session.has_quit()
  _ = player.wait(1h)
  expect player.press("n").contains("Replay") and player.wait(pause).contains("tick 1")
  expect player.press("\ru").contains("tick 9")
}

// ## The help page

test "the help page stops the game until it's closed" {
  var player = Player()
  expect player.press("?d").contains("Press Enter to play.")
  expect player.press("\r").contains("tick 0") and not player.app.is_reading_help
}

test "Esc, Space and ? each close the help page, and take no time" {
  var player = Player.coming_back()
  expect player.press("?").contains("Press Enter to play.")
  screen = player.press(each("\x1b", " ", "?"))
  expect not screen.contains("Press Enter to play.") and screen.contains("tick 0 ")
}
