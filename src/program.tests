// Helpers for the tests that play the real program on a simulated machine, whose book begins empty.
import sim
import extra/tui
import server/scenarios { HostProcess, read_file_bytes, start_command, wait, write_file }
import ./main
import ./record { Record }

pub const folder = "/state/ahead-of-the-egg"
pub const run_file = "{folder}/monday-1.run"
pub const best_file = "{folder}/monday-1.best"

pub const down = "\x1b[B"

// The disk takes no time here, so that the screen is ready just after a key.
pub fn with_book(setting: Str = "XDG_STATE_HOME=/state", scene: fn()) {
  sim.set_max_delay(0ms)
  scenarios.run(main.main, autostart: false, settings: [setting], scene)
}

pub fn screen(game: HostProcess) -> Text {
  var pane = tui.Pane.new(80, 24, 0)
  _ = pane.push(game.terminal_output().bytes)
  pane.frame(0).text()
}

// Types the keys, and returns the screen long before a timer could save them.
pub fn press(game: HostProcess, keys: Str) -> Text {
  game.type_text(keys)
  wait(70ms)
  screen(game)
}

// Starts the game, and closes the help page if it's open.
pub fn start(arguments: Str) -> HostProcess {
  game = start_command(arguments, has_terminal: true)
  if press(game, "").contains("Press Enter to play.") { _ = press(game, "\r") }
  game
}

pub fn quit(game: HostProcess, keys: Str = "q") {
  game.type_text(keys)
  expect game.wait_for_exit(1s) == if keys.ends_with("\x03") { 130 } else { 0 }
}

pub fn escape(game: HostProcess) -> Text {
  _ = press(game, "\x1b")
  press(game, "")
}

// Such as "Monday's breakfast seed 1 tick 0 ★★★", which begins with "Not saved" if that's shown.
pub fn top(shown: Str) -> Text {
  shown.lines()[0].trim().trim_prefix("Ahead of the Egg").words().list().join(" ")
}

// The machines that the book's page shows.
pub fn rows(shown: Str) -> List<Text> {
  shown.lines()
    .filter(line => line.contains("'s seed"))
    .map(line => line.replace("│", "").words().list().join(" "))
}

// The end of the top line that a machine opens with.
pub fn saved(arguments: Str) -> Text {
  game = start(arguments)
  line = top(screen(game))
  quit(game, "\x03")
  "tick {line.cut_text("tick ").1 else panic("it shows no tick")}"
}

// Plays the keys, lets the machine run and skips the replay. Returns what breakfast says of the run
// and of the best.
pub fn breakfast(game: HostProcess, keys: Str) -> Text { scores(press(game, "{keys}\r\r")) }

// The same, from a replay that has already begun.
pub fn skip_to_breakfast(game: HostProcess) -> Text { scores(press(game, "\r")) }

fn scores(shown: Str) -> Text {
  lines = shown.lines()
  at = lines.find_where(line => line.contains("finish")) else panic("breakfast isn't served")
  lines[at..at + 2].map(in_dialog).join(", ")
}

// Breakfast's dialog is 58 wide, in the middle of the screen.
fn in_dialog(line: Str) -> Text {
  var text = ""
  for char in line.char_list()[12..68] { text.push_char(char) }
  text.trim()
}

// Types keys that start a replay, and lets it run past the marble until it shows this tick.
pub fn watch(game: HostProcess, keys: Str, until: Int) {
  _ = press(game, keys)
  wait(1200ms + 160ms * (until - 1))
  expect top(screen(game)).contains("tick {until} ")
}

pub fn expect_whole_replay(game: HostProcess, stars: Str = "★★★") {
  for tick in 0..=47 {
    shown = "Monday's breakfast seed 1 tick {tick} {stars}"
    expect top(screen(game)) == shown
    if tick < 47 {
      while top(press(game, "")) == shown {}
    }
  }
}

// Changes a record, and gives it a checksum that's right, so that only the rules can refuse it.
pub fn damage(file: Str, change: fn(edit Record)) -> List<u8> {
  contents = read_file_bytes(file) else panic("it wasn't saved")
  var record = Record.decode(contents) else panic("it's damaged already")
  change(edit record)
  write_file(file, record.encode())
  record.encode()
}
