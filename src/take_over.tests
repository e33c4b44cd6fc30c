// Playing on from a replay with c.
import server/scenarios {
  main_host, read_file_bytes, set_disk_fault, start_command, wait, write_file,
}
import ./player { Player, stars, winning_keys }
import ./program {
  breakfast, down, expect_whole_replay, press, quit, rows, run_file, saved, screen,
  skip_to_breakfast, start, top, watch, with_book,
}
import ./replay { pause, replay_tick }
import ./samples { slow_win, win }

with scenarios

const discard = "Discard this machine's unfinished run?"

// Lets a replay run from its start, until just after this tick is drawn.
fn Player.watch_until(edit self, tick: Int) {
  for at in 0..tick {
    _ = @wait(if at == 0 { pause } else { replay_tick })
  }

  expect @wait(1us).contains("tick {tick} ")
}

// ## Where she plays on from, and with which stars

test "c takes over a jam or an egg at any tick but the last, just as rewinding to it would" {
  (keys, last) = each(("{".".repeat(10)}p", 10), ("{winning_keys}\r", 15))
  (help, earned) = each(("", 2), ("du", 2), ("h", 1))
  var player = Player()
  _ = player.press("{help}{keys}")
  (replayed, tick) = (player.app.history, each(0..last))
  player.watch_until(tick)
  expect stars(player.press("c")) == earned and player.wait(1h).contains("←↑↓→ walk")
  expect player.app.game() == replayed.at(tick)
  expect player.app.history.moves == replayed.moves[..tick]
}

test "c takes the tick that was drawn, even if the next one is due" {
  var player = Player()
  _ = player.press("{winning_keys}\r")
  tick = each(0, 1, 14)
  player.watch_until(tick)
  player.session.advance(pause)
  expect player.press("c").contains("tick {tick} ") and player.app.phase is :playing
}

test "if a slow save holds the screen still, c takes the tick that she sees" {
  with_book(() => {
    game = start("tuesday 5")
    set_disk_fault(:slow(1s))
    _ = press(game, "{".".repeat(14)}p")
    wait(1500ms)
    expect top(press(game, "c")).ends_with("tick 0 ★★★")
    set_disk_fault(:ok)
    wait(5s)
    expect top(screen(game)).ends_with("tick 0 ★★")
  })
}

test "she takes over the replay of a jam, and the machine waits for her" {
  with_book(() => {
    game = start("tuesday 5")
    jammed = press(game, ".".repeat(14))
    expect jammed.contains("Jammed!") and press(game, "c") == jammed
    watch(game, "p", until: 6)
    shown = press(game, "c")
    expect top(shown) == "Tuesday's breakfast seed 5 tick 6 ★★" and shown.contains("←↑↓→ walk")
    wait(5s)
    expect screen(game) == shown and saved("tuesday 5") == "tick 6 ★★"
    expect top(press(game, "u")).ends_with("tick 5 ★★")
  })
}

test "she takes over an egg that she has just cracked, and its best stands" {
  set_time_limit(120s)
  with_book(() => {
    game = start("monday 1")
    watch(game, "{slow_win}\r", until: 34)
    expect press(game, "c").contains("1 §trapdoor●")
    _ = press(game, "1\r")
    expect_whole_replay(game, stars: "★★")
    expect skip_to_breakfast(game) == "★★ finish 35, The best stands: ★★★ finish 36"
  })
}

test "she takes over a best from the page, and her run on another machine is kept" {
  with_book(() => {
    game = start("monday 1")
    expect breakfast(game, "du{slow_win}") == "★★ finish 36, New best!"
    watch(game, "n.b{down}p", until: 34)
    shown = press(game, "c")
    expect top(shown) == "Monday's breakfast seed 1 tick 34 ★★" and shown.contains("←↑↓→ walk")
    expect breakfast(game, "1") == "★★ finish 35, New best!"
    expect rows(press(game, "b"))
      == ["Monday's seed 1 ★★ finish 35", "Tuesday's seed 1 no best yet unfinished at tick 1"]
  })
}

test "taking over a best that had a hint wins no star back" {
  with_book(() => {
    expect top(press(start("monday 1"), "h{win}\r\rrbpc")) == "Monday's breakfast seed 1 tick 0 ★"
  })
}

// ## When c does nothing

test "c does nothing outside a replay" {
  var player = Player()
  before = player.press(each("", "dd", ".".repeat(10), "{winning_keys}.....", "{winning_keys}\r\r"))
  expect player.press("c") == before and not before.contains("take over")
}

test "the replay's line of keys and the help page name c" {
  var player = Player()
  expect player.press(each("?", "{winning_keys}\r")).contains("c take over")
}

test "c does nothing on a replay's last tick, and costs a star even on its first" {
  with_book(() => {
    game = start("monday 1")
    watch(game, "{win}\r", until: 47)
    last = screen(game)
    expect press(game, "c") == last
    expect skip_to_breakfast(game) == "★★★ finish 35, New best!"
    expect top(press(game, "pc")) == "Monday's breakfast seed 1 tick 0 ★★"
    expect top(press(game, "r")) == "Monday's breakfast seed 1 tick 0 ★★★"
  })
}

test "on the list, or on a best's last tick, c doesn't even ask" {
  with_book(() => {
    game = start("monday 1")
    listed = press(game, "{win}\r\rrddb")
    expect press(game, "c") == listed
    watch(game, "p", until: 47)
    last = screen(game)
    expect press(game, "c") == last
  })
}

// ## Asking before another run is discarded

test "c asks before it discards a run, the replay waits, and a no lets it go on" {
  with_book(() => {
    game = start("monday 1")
    watch(game, "{win}\r\rrddbp", until: 8)
    asked = press(game, "c")
    expect asked.contains(discard) and top(asked).ends_with("tick 8 ★★★")
    wait(5s)
    expect press(game, "c\rd") == asked
    expect not press(game, "n").contains(discard)
    wait(160ms * (47 - 8))
    expect top(screen(game)).ends_with("tick 47 ★★★")
    wait(2s)
    expect rows(screen(game)) == ["Monday's seed 1 ★★★ finish 35 unfinished at tick 2"]
  })
}

test "a best waits at the tick that was drawn, even if the next was due as she pressed c" {
  var player = Player.on(:monday, 1)
  for move in copy player.app.puzzle.solution { player.app.play(move) }
  _ = player.press("\r\rrdbp")
  tick = each(0, 1)
  player.watch_until(tick)
  player.session.advance(pause)
  (first, second) = each(("c", "n"), ("cn", ""))
  expect player.press(first).contains("tick {tick} ")
  expect player.press(second).contains("tick {tick} ")
  expect player.wait(pause).contains("tick {tick + 1} ")
}

test "a yes discards the run, and she comes back to the one that she took over" {
  with_book(() => {
    game = start("monday 1")
    watch(game, "{win}\r\rrddbp", until: 8)
    _ = press(game, "c")
    wait(5s)
    shown = press(game, "y")
    expect top(shown) == "Monday's breakfast seed 1 tick 8 ★★" and shown.contains("1 ●seesaw§")
    if each(false, true) { game.signal(:kill) } else { quit(game) }
    again = start("")
    expect screen(again) == shown
    expect rows(press(again, "b")) == ["Monday's seed 1 ★★★ finish 35 unfinished at tick 8"]
  })
}

test "c asks about any run past tick 0, even one that's jammed, unsaved or not open" {
  with_book(() => {
    quit(start("tuesday 5"), "dq")
    game = start("monday 1")
    _ = press(game, "{win}\r\r")
    if each(false, true) { set_disk_fault(:full) }
    (keys, asks) = each(("", false), ("h", false), ("d", true), (".".repeat(30), true))
    expect top(press(game, "r{keys}b{down}\r")).contains("Tuesday")
    shown = press(game, "bpc")
    expect shown.contains(discard) == asks
    expect top(shown).ends_with("Monday's breakfast seed 1 tick 0 ★★") == not asks
  })
}

test "c asks about a run that another game saved during any replay" {
  with_book(() => {
    (first, second) = (start("monday 1"), start("monday 1"))
    _ = press(first, each("{".".repeat(30)}p", "{win}\r", "{win}\r\rbp"))
    quit(second, "ddq")
    expect press(first, "c").contains(discard)
    (answer, kept) = each(("n", "tick 2 ★★★"), ("y", "tick 0 ★★"))
    quit(first, "{answer}q")
    expect saved("monday 1") == kept
  })
}

test "c asks if the run's file can't be opened, since it may hold moves" {
  with_book(() => {
    quit(start("monday 1"), "{win}\r\rrddq")
    game = start("tuesday 5")
    _ = press(game, "bp")
    main_host().edit_disk(disk => { disk.denied = [run_file] })
    expect press(game, "c").contains(discard)
  })
}

test "taking over leaves a damaged run alone, and she plays on unsaved" {
  with_book(() => {
    quit(start("monday 1"), "{win}\rq")
    write_file(run_file, "toast")
    game = start("tuesday 5")
    watch(game, "bp", until: 8)
    shown = press(game, "c")
    expect top(shown) == "Not saved Monday's breakfast seed 1 tick 8 ★★"
    expect shown.contains("The book can't read the saved run.")
    quit(game, "qy")
    expect read_file_bytes(run_file) == copy "toast".bytes
  })
}

test "whatever fails as she presses c, no run is discarded without her yes" {
  with_book(() => {
    quit(start("monday 1"), "{win}\r\rrddq")
    simulate(() => {
      game = start_command("tuesday 5", has_terminal: true)
      game.type_text("bpc\x03")
      _ = game.wait_for_exit(1m)
    })

    expect saved("monday 1") == "tick 2 ★★★"
  })
}
