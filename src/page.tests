// The book's page: what it lists, what its keys do, and its messages.
import system { FakeDisk }
import server/scenarios { becomes_true, read_file_bytes, wait, write_file }
import ./player { Player }
import ./program {
  best_file, damage, down, escape, expect_whole_replay, folder, press, quit, rows, run_file, screen,
  start, top, with_book,
}
import ./samples { slow_win, win }

// Each p makes a machine, which is slow.
type FewChoices = List<u8> where it.size <= 12

// ## The list and its keys

test "the page lists her machines, replays a best, and opens one without losing another"
    with scenarios {
  with_book(() => {
    first = start("monday 1")
    expect press(first, "{win}\r").contains("Replay")
    quit(first, "\x03")
    game = start("tuesday 5")
    listed: List<Text> = [
      "Tuesday's seed 5 no best yet unfinished at tick 9",
      "Monday's seed 1 ★★★ finish 35",
    ]
    expect rows(press(game, "dddgdgdd1b")) == listed
    expect press(game, "p").contains("That machine has no best yet.")
    _ = press(game, "{down}p")
    expect_whole_replay(game)
    expect becomes_true(3s, () => rows(screen(game)) == listed)
    expect top(press(game, "\r")) == "Monday's breakfast seed 1 tick 0 ★★★"
    shown = press(game, "b\r")
    expect top(shown) == "Tuesday's breakfast seed 5 tick 9 ★★★" and shown.contains("2 ■tortoise■")
  })
}

test "a machine comes first once she plays it, even if she beats nothing, but not if she looks"
    with scenarios {
  with_book(() => {
    quit(start("monday 1"), "{win}\rq")
    quit(start("monday 2"), "dq")
    game = start("monday 1")
    (keys, first) = each(("", "seed 2"), ("{slow_win}\r\r", "seed 1"), ("dry", "seed 1"))
    listed = rows(press(game, "{keys}b"))
    expect listed.size == 2 and listed[0].contains(first)
  })
}

test "no key or timer on the page touches her run, and Esc goes back to it" with scenarios {
  with_book(() => {
    game = start("monday 1")
    before = press(game, each("{win}\r\r", "{win}\r\rrdd", "{win}\r\rr{".".repeat(30)}"))
    for keys in ["b", "da.tg12 uhrn?b", "p", "da.uhrnb", "\r", "p"] {
      _ = press(game, keys)
      wait(2s)
    }

    expect rows(escape(game)).size == 1 and escape(game) == before
  })
}

test "the list scrolls" with scenarios {
  with_book(() => {
    game = start("monday 1")
    for _ in 0..30 { _ = press(game, "hn") }
    expect rows(press(game, "b"))[0].contains("seed 30 ") and not screen(game).contains("seed 1 ")
    expect rows(press(game, down.repeat(40))).last()?.contains("seed 1 ") == true
    expect top(press(game, "\x1b[A\r")) == "Monday's breakfast seed 2 tick 0 ★"
  })
}

test "an empty page has nothing to open, and q quits from it" with scenarios {
  with_book(() => {
    game = start("monday 1")
    expect press(game, "b{down}p\r").contains("It has no run and no best yet.")
    quit(game)
  })
}

// ## Messages

test "the page says what it can't read, and doesn't replay it" with scenarios {
  with_book(() => {
    quit(start("monday 1"), "{win}\rq")
    write_file("{folder}/monday-2.best", read_file_bytes(best_file) else [])
    _ = damage(best_file, (edit record) => record.moves.truncate(46))
    write_file(run_file, "toast")
    game = start("tuesday 5")
    expect rows(press(game, "b"))[1] == "Monday's seed 1 best can't be read run can't be read"

    // The first is another machine's best, which only shows once its own machine has been made.
    expect press(game, each("p", "{down}p")).contains("The book can't read that best.")
  })
}

test "the page's message about one machine goes when she chooses another" with scenarios {
  with_book(() => {
    game = start("monday 1")
    expect press(game, "{win}\r\rn.bp").contains("That machine has no best yet.")
    expect not press(game, down).contains("That machine")
    expect top(press(game, "\r")).starts_with("Monday")
  })
}

test "whatever she presses on the page, a message is about the machine that's chosen" (
  choices: FewChoices,
) with Fs, Disk, FileInfo, FileControl = FakeDisk.new() {
  set_time_limit(120s)
  Fs.files["book/tuesday-1.best"] = [0]
  var player = Player.coming_back(), asked: MachineId? = none
  _ = player.press("hnhb")

  // Up, Down, Home, End, Page Up, Page Down, the wheel each way, and a click on each row.
  keys = ["p", "p"].map(key => "{key}")
    + ["A", "B", "H", "F", "5~", "6~", "<64;9;3M", "<65;9;3M"].map(code => "\x1b[{code}")
    + [3, 4, 5].map(row => "\x1b[<0;9;{row}M\x1b[<0;9;{row}m")
  for choice in choices {
    key = keys[choice % keys.size]
    screen = player.press(key)
    page = player.book.page else panic("no key here closes it")
    chosen = page.rows[page.selected].id
    if key == "p" { asked = chosen } else if asked != chosen { asked = none }
    expect screen.contains("That machine has no best yet.") == (asked?.day == :monday)
    expect screen.contains("The book can't read that best.") == (asked?.day == :tuesday)
  }
}

test "a message about the whole book stays when she chooses another machine"
    with Fs, Disk, FileInfo, FileControl = FakeDisk.new() {
  Fs.denied = ["book"]
  var player = Player.coming_back()
  expect player.press("hnhb").contains("The book can't read its folder.")
  expect player.press("\x1b[B").contains("The book can't read its folder.")
  expect player.book.page?.selected == 1
}
