// What costs her a star, and what doesn't. How bests compare is in book.tests.
import system { FakeDisk }
import server/scenarios
import ./player { Player, stars, winning_keys }
import ./program { breakfast, press, quit, screen, start, top, with_book }
import ./samples { win }

test "a rewind costs a star and a hint two, and only starting afresh wins them back" {
  var player = Player()
  expect stars(player.press("u")) == 3 and stars(player.press("du")) == 2
  expect stars(player.press("dhu")) == 1 and stars(player.press("du")) == 1
  expect stars(player.press("r")) == 3
}

test "a hint that only says to rewind still costs two stars" {
  var player = Player()
  screen = player.press("{".".repeat(each(8, 10))}h")
  expect screen.contains("Hint: rewind") and stars(screen) == 1
}

test "breakfast shows the run's stars and finish" {
  var player = Player()
  (help, earned) = each(("", "★★★"), ("d\x7f", "★★"), ("h", "★"))
  expect player.press("{help}{winning_keys}\r\r").contains(" {earned} finish 10 ")
}

test "neither rewinding past a hint nor quitting wipes the slate" with scenarios {
  with_book(() => {
    game = start("monday 1")
    expect top(press(game, "u")).ends_with("tick 0 ★★★")
    expect top(press(game, "du")).ends_with("tick 0 ★★")
    expect top(press(game, "dhu")).ends_with("tick 0 ★")
    quit(game, "\x03")
    again = start("monday 1")
    expect top(screen(again)).ends_with("tick 0 ★")
    expect top(press(again, "r")).ends_with("tick 0 ★★★")
  })
}

// ## Asking for a hint when nothing is left to repair

test "with nothing left to repair, h keeps her stars, and what it says lasts until she moves" {
  var player = Player()
  (help, earned) = each(("", 3), ("du", 2), ("h", 1))
  screen = player.press("{help}{winning_keys}{each("", "a", "t1")}h")
  expect screen.contains("nothing left to repair") and stars(screen) == earned
  expect not player.press(each("u", "uuu", ".", "ry", "\r")).contains("Hint")
}

test "h costs nothing when there's nothing left to repair" with scenarios {
  with_book(() => {
    game = start("monday 1")
    shown = press(game, "{win}h")
    expect shown.contains("Hint: there's nothing left to repair.")
    expect top(shown).ends_with("tick 35 ★★★")
    quit(game)
    again = start("monday 1")
    expect top(screen(again)).ends_with("tick 35 ★★★")
    expect breakfast(again, "") == "★★★ finish 35, New best!"
  })
}

test "nor does it bring advice if she rewinds, and the next h costs what it always does"
    with scenarios {
  with_book(() => {
    game = start("monday 1")
    rewound = press(game, "{win}hu")
    expect top(rewound).ends_with("tick 34 ★★") and not rewound.contains("Hint")
    hinted = press(game, "h")
    expect top(hinted).ends_with("tick 34 ★") and hinted.contains("Hint: fit the trapdoor.")
  })
}

test "looking about doesn't clear the word that nothing is left to repair, but a rewind does"
    with Fs, Disk, FileInfo, FileControl = FakeDisk.new() {
  var player = Player.coming_back()
  looked = player.press("{win}h]")
  expect looked.contains("Hint: there's nothing left to repair.") and stars(looked) == 3
  again = player.press("u1")
  expect again.contains("tick 35 ") and stars(again) == 2
  expect again.contains("Every link is sound. Press Enter to stand back and watch.")
}
