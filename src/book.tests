// These tests play the real game on a simulated machine, whose book begins empty.
import extra/tui
import server/scenarios {
  HostProcess, becomes_true, read_file_bytes, set_disk_fault, start_command, wait, write_file,
}
import ./main

with scenarios

const folder = "/state/ahead-of-the-egg"

fn with_book(scene: fn()) {
  scenarios.run(main.main, autostart: false, settings: ["XDG_STATE_HOME=/state"], scene)
}

fn screen(game: HostProcess) -> Text {
  var pane = tui.Pane.new(80, 24, 0)
  _ = pane.push(game.terminal_output().bytes)
  pane.frame(0).text()
}

// Types the keys, and returns the screen long before a timer could save them.
fn press(game: HostProcess, keys: Str) -> Text {
  game.type_text(keys)
  wait(70ms)
  screen(game)
}

// Starts the game, and closes the help page if it's open.
fn start(arguments: Str) -> HostProcess {
  game = start_command(arguments, has_terminal: true)
  if press(game, "").contains("Press Enter to play.") { _ = press(game, "\r") }
  game
}

fn quit(game: HostProcess, keys: Str = "q") {
  game.type_text(keys)
  expect game.wait_for_exit(1s) == if keys.ends_with("\x03") { 130 } else { 0 }
}

// Such as "Monday's breakfast seed 1 tick 0 ★★★", which begins with "Not saved" if that's shown.
fn top(shown: Str) -> Text {
  shown.lines()[0].trim().trim_prefix("Ahead of the Egg").words().list().join(" ")
}

// The end of the top line that a machine opens with.
fn saved(arguments: Str) -> Text {
  game = start(arguments)
  line = top(screen(game))
  quit(game, "\x03")
  "tick {line.cut_text("tick ").1 else panic("it shows no tick")}"
}

test "a run outlasts q, Ctrl-C and a signal, however soon they come" {
  with_book(() => {
    game = start("monday 1")
    match each(0..4) {
      0 => quit(game, "dd.....tq")
      1 => quit(game, "dd.....t\x03")
      way => {
        _ = press(game, "dd.....t")
        game.signal(if way == 2 { :term } else { :hup })
        expect game.wait_for_exit(1s) is not none
      }
    }

    shown = screen(start("monday 1"))
    expect top(shown) == "Monday's breakfast seed 1 tick 8 ★★★" and shown.contains("1 ●seesaw§")
  })
}

test "neither rewinding past a hint nor quitting wipes the slate" {
  with_book(() => {
    game = start("monday 1")
    expect top(press(game, "u")).ends_with("tick 0 ★★★")
    expect top(press(game, "du")).ends_with("tick 0 ★★")
    expect top(press(game, "dhu")).ends_with("tick 0 ★")
    quit(game, "\x03")
    again = start("monday 1")
    expect top(screen(again)).ends_with("tick 0 ★")
    expect top(press(again, "r")).ends_with("tick 0 ★★★")
  })
}

test "a jam outlasts a kill, and can be replayed, rewound and discarded" {
  with_book(() => {
    game = start("tuesday 5")
    _ = press(game, ".".repeat(14))
    wait(2s)
    game.signal(:kill)
    again = start("tuesday 5")
    expect top(screen(again)).ends_with("tick 14 ★★★") and screen(again).contains("Jammed!")
    expect top(press(again, "p")).ends_with("tick 0 ★★★") and screen(again).contains("Replay")
    expect becomes_true(10s, () => screen(again).contains("u rewind"))
    expect top(press(again, "u")).ends_with("tick 13 ★★") and not screen(again).contains("Jammed!")
    quit(again, "ryq")
    expect saved("tuesday 5") == "tick 0 ★★★"
  })
}

test "a kill loses less than a second, even if she never stops or has a page open" {
  with_book(() => {
    game = start("monday 1")
    _ = press(game, "d")
    for key in each("adadadadadad", "?xxxxxxxxxxx", "rxxxxxxxxxxx").chars {
      _ = press(game, "{key}")
    }

    game.signal(:kill)
    expect saved("monday 1") != "tick 0 ★★★"
  })
}

test "a kill doesn't win a star back, or lose what she did before Ctrl-Z" {
  with_book(() => {
    game = start("monday 1")
    (keys, kept) = each(("dh", "tick 1 ★"), ("ddu", "tick 1 ★★"), ("dd\x1a", "tick 2 ★★★"))
    _ = press(game, keys)
    game.signal(:kill)
    expect saved("monday 1") == kept
  })
}

test "n discards a run that she's asked about and no other, and resumes the next machine's" {
  with_book(() => {
    quit(start("monday 2"), "ddq")
    game = start("monday 1")
    (keys, left) = each(("dny", "tick 0 ★★★"), ("hn", "tick 0 ★"))
    expect top(press(game, keys)) == "Monday's breakfast seed 2 tick 2 ★★★"
    quit(game)
    expect saved("monday 1") == left
  })
}

test "of two games on one machine, the one that played last is kept, whichever quits last" {
  with_book(() => {
    (first, second) = (start("monday 1"), start("monday 1"))
    _ = press(first, "d")
    _ = press(second, "dd")
    quit(second)
    quit(first, each("q", "ryq", "nyq"))
    expect saved("monday 1") == "tick 2 ★★★"
  })
}

test "if the book's place is a plain file, she plays on unsaved, and q asks" {
  with_book(() => {
    write_file("/state", "toast")
    game = start("monday 1")
    _ = press(game, "d")
    wait(1s)
    expect top(screen(game)) == "Not saved Monday's breakfast seed 1 tick 1 ★★★"
    expect press(game, "q").contains("y yes")
    quit(game, "y")
  })
}

test "a save that failed is tried again, and then q doesn't ask" {
  with_book(() => {
    game = start("monday 1")
    set_disk_fault(:full)
    expect press(game, "dq").contains("y yes") and top(press(game, "n")).starts_with("Not saved")
    set_disk_fault(:ok)
    wait(1s)
    expect top(screen(game)) == "Monday's breakfast seed 1 tick 1 ★★★"
    quit(game)
    expect saved("monday 1") == "tick 1 ★★★"
  })
}

// Changes a record, and gives it a checksum that's right, so that only the rules can refuse it.
fn damage(name: Str, change: fn(edit Record)) -> List<u8> {
  contents = read_file_bytes("{folder}/{name}") else panic("it wasn't saved")
  var record = Record.decode(contents) else panic("it's damaged already")
  change(edit record)
  write_file("{folder}/{name}", record.encode())
  record.encode()
}

test "a run with a move that's refused is neither played nor overwritten" {
  with_book(() => {
    quit(start("monday 1"), "dd.....tq")
    damaged = damage("monday-1.run", (edit record) => record.moves[0] = :walk(:left))
    game = start("monday 1")
    expect screen(game).contains("The book can't read the saved run.")
    expect top(screen(game)).ends_with("tick 0 ★★★")
    expect press(game, "dq").contains("y yes") and top(screen(game)).starts_with("Not saved")
    quit(game, "y")
    expect read_file_bytes("{folder}/monday-1.run") == damaged
  })
}

test "damage that comes while she plays is reported and left alone" {
  with_book(() => {
    game = start("monday 1")
    write_file("{folder}/monday-1.run", "toast")
    expect press(game, "dh").contains("The book can't read the saved run.")
    quit(game, "\x03")
    expect read_file_bytes("{folder}/monday-1.run") == copy "toast".bytes
  })
}
