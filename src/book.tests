// What the book keeps while all goes well. The rest is in trouble.tests and backlog.tests.
import sim
import server/scenarios { becomes_true, read_file_bytes, start_command, wait }
import ./program {
  breakfast, expect_whole_replay, press, quit, rows, saved, screen, start, top, with_book,
}
import ./samples { slow_win, win }

with scenarios

fn opens_with_help(arguments: Str) -> Bool {
  game = start_command(arguments, has_terminal: true)
  has_help = press(game, "").contains("Press Enter to play.")
  quit(game)
  has_help
}

// ## Keeping a run

test "a run outlasts q, Ctrl-C and a signal, however soon they come" {
  with_book(() => {
    game = start("monday 1")
    match each(0..4) {
      0 => quit(game, "dd.....tq")
      1 => quit(game, "dd.....t\x03")
      way => {
        _ = press(game, "dd.....t")
        game.signal(if way == 2 { :term } else { :hup })
        expect game.wait_for_exit(1s) is not none
      }
    }

    shown = screen(start("monday 1"))
    expect top(shown) == "Monday's breakfast seed 1 tick 8 ★★★" and shown.contains("1 ●seesaw§")
  })
}

test "a jam outlasts a kill, and can be replayed, rewound and discarded" {
  with_book(() => {
    game = start("tuesday 5")
    _ = press(game, ".".repeat(14))
    wait(2s)
    game.signal(:kill)
    again = start("tuesday 5")
    expect top(screen(again)).ends_with("tick 14 ★★★") and screen(again).contains("Jammed!")
    expect top(press(again, "p")).ends_with("tick 0 ★★★") and screen(again).contains("Replay")
    expect becomes_true(10s, () => screen(again).contains("u rewind"))
    expect top(press(again, "u")).ends_with("tick 13 ★★") and not screen(again).contains("Jammed!")
    quit(again, "ryq")
    expect saved("tuesday 5") == "tick 0 ★★★"
  })
}

test "a kill loses less than a second, even if she never stops or has a page open" {
  with_book(() => {
    game = start("monday 1")
    _ = press(game, "d")
    for key in each("adadadadadad", "?xxxxxxxxxxx", "rxxxxxxxxxxx").chars {
      _ = press(game, "{key}")
    }

    game.signal(:kill)
    expect saved("monday 1") != "tick 0 ★★★"
  })
}

test "a kill doesn't win a star back, or lose what she did before Ctrl-Z" {
  with_book(() => {
    game = start("monday 1")
    (keys, kept) = each(("dh", "tick 1 ★"), ("ddu", "tick 1 ★★"), ("dd\x1a", "tick 2 ★★★"))
    _ = press(game, keys)
    game.signal(:kill)
    expect saved("monday 1") == kept
  })
}

test "n discards a run that she's asked about and no other, and resumes the next machine's" {
  with_book(() => {
    quit(start("monday 2"), "ddq")
    game = start("monday 1")
    (keys, left) = each(("dny", "tick 0 ★★★"), ("hn", "tick 0 ★"))
    expect top(press(game, keys)) == "Monday's breakfast seed 2 tick 2 ★★★"
    quit(game)
    expect saved("monday 1") == left
  })
}

test "without XDG_STATE_HOME, the book is under her home" {
  with_book("HOME=/home/ann", () => {
    quit(start("monday 1"), "dq")
    expect read_file_bytes("/home/ann/.local/state/ahead-of-the-egg/monday-1.run") is not none
  })
}

// ## Bests

test "more stars beat an earlier finish, and a tie isn't new" {
  with_book(() => {
    game = start("monday 1")
    expect breakfast(game, "du{win}") == "★★ finish 35, New best!"
    expect breakfast(game, "rh{win}") == "★ finish 35, The best stands: ★★ finish 35"
    expect breakfast(game, "r{slow_win}") == "★★★ finish 36, New best!"
    expect breakfast(game, "r{win}") == "★★★ finish 35, New best!"
    expect breakfast(game, "r{win}") == "★★★ finish 35, The best stands: ★★★ finish 35"
  })
}

test "a best is saved as the egg cracks, and outlasts a kill and any run that's discarded" {
  with_book(() => {
    game = start("monday 1")
    expect press(game, "{win}{".".repeat(12)}").contains("Crack!")
    game.signal(:kill)
    again = start("monday 1")
    expect top(screen(again)).ends_with("tick 0 ★★★")
    quit(again, "drydnyq")
    expect breakfast(start("monday 1"), slow_win) == "★★★ finish 36, The best stands: ★★★ finish 35"
  })
}

// ## Where she comes back to

test "she comes back to her run, and after breakfast to the next day" {
  with_book(() => {
    quit(start("monday 1"), "dd.....tq")
    expect not opens_with_help("")
    game = start("")
    expect top(screen(game)) == "Monday's breakfast seed 1 tick 8 ★★★"
    expect screen(game).contains("1 ●seesaw§")
    _ = press(game, "{win[8..]}\r")
    expect_whole_replay(game)
    expect becomes_true(2s, () => screen(game).contains("Breakfast is served"))
    expect screen(game).contains("★★★ finish 35") and screen(game).contains("New best!")
    quit(game)
    expect top(screen(start(""))) == "Tuesday's breakfast seed 1 tick 0 ★★★"
  })
}

test "she comes back to the machine that was open, however she left it" {
  with_book(() => {
    quit(start("monday 2"), "dq")
    (arguments, keys, place) = each(
      ("tuesday 5", "", "Tuesday's breakfast seed 5"),
      ("monday 1", "n", "Monday's breakfast seed 2"),
      ("monday 1", "{win}\r", "Tuesday's breakfast seed 1"),
      ("monday 1", "{win}\r\rr", "Monday's breakfast seed 1"),
    )
    game = start(arguments)
    _ = press(game, keys)
    if each(false, true) { game.signal(:kill) } else { quit(game) }
    expect top(screen(start(""))).starts_with(place)
  })
}

test "until the book has a run or a best, the help page opens, on a Monday" {
  with_book(() => {
    expect opens_with_help("tuesday 5")
    quit(start("tuesday 5"), each("uaq", "dryq"))
    game = start_command("", has_terminal: true)
    expect press(game, "").contains("Press Enter to play.")
    expect top(press(game, "\r")).starts_with("Monday")
    quit(game, "hq")
    expect not opens_with_help("tuesday")
    expect top(screen(start("wednesday"))).starts_with("Wednesday")
  })
}

// ## Two games at once

test "of two games on one machine, the one that played last is kept, whichever quits last" {
  with_book(() => {
    (first, second) = (start("monday 1"), start("monday 1"))
    _ = press(first, "d")
    _ = press(second, "dd")
    quit(second)
    quit(first, each("q", "ryq", "nyq"))
    expect saved("monday 1") == "tick 2 ★★★"
  })
}

test "two games keep each other's machines and bests" {
  with_book(() => {
    (first, second) = (start("monday 1"), start("monday 1"))
    expect breakfast(first, win) == "★★★ finish 35, New best!"
    expect breakfast(second, slow_win) == "★★★ finish 36, The best stands: ★★★ finish 35"
    _ = press(second, "n.")
    for game in each([first, second], [second, first]) { quit(game) }
    expect rows(press(start(""), "b"))
      == ["Tuesday's seed 1 no best yet unfinished at tick 1", "Monday's seed 1 ★★★ finish 35"]
  })
}

test "two games that crack their eggs at once leave the better best" {
  with_book(() => {
    (first, second) = (start("monday 1"), start("monday 1"))
    _ = press(first, win)
    _ = press(second, slow_win)
    simulate(only: [], () => {
      sim.set_max_delay(10ms)
      for game in [first, second] { game.type_text("\rq") }
      for game in [first, second] { expect game.wait_for_exit(1m) == 0 }
    })

    sim.set_max_delay(0ms)
    expect rows(press(start(""), "b")) == ["Monday's seed 1 ★★★ finish 35"]
  })
}

test "of two games, she comes back to the one that she quit last" {
  with_book(() => {
    (first, second) = (start("monday 1"), start("tuesday 5"))
    quit(second, "dq")
    quit(first)
    expect top(screen(start(""))).starts_with("Monday's breakfast seed 1 ")
  })
}
