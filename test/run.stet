// Plays the largest machine in the built program, PROGRAM, on a terminal of its own. It knows only
// what's on the screen, and follows the hints from the marble to the egg. It quits just before
// the end, and comes back to a book of 1,000 machines. At last it takes over its own best.
import exec
import io
import net
import settings
import tasks
import extra/tui

// Types the keys, and plays the output on an emulator until a whole frame shows `expected`.
fn press(terminal: net.Conn, edit pane: tui.Pane, keys: Str, expected: Str) -> Text {
  terminal.add(keys.bytes)
  loop {
    text = pane.frame(0).text()
    if not pane.is_updating() and text.contains(expected) { return text }
    output = tasks.limit_waits(60s, () => terminal.next()) catch _ { none }
    _ = pane.push(output else panic("it stopped at:\n{text}"))
  }
}

// The keys for a hint such as "go →↓, wait 2 ticks, then fit the ramp."
fn keys_for(screen: Str) -> Text {
  hint = screen.lines().first_where(line => line.contains("Hint:")) else panic("there's no hint")
  var keys = ""
  for char in hint.chars {
    match char {
      '←' => keys.add("a")
      '→' => keys.add("d")
      '↑' => keys.add("w")
      '↓' => keys.add("s")
      else => {}
    }
  }

  if hint.cut_text("wait ").1 is some(rest) {
    keys.add(".".repeat(rest.cut(' ').0.to_int() else panic("it didn't say how long to wait")))
  }

  if hint.contains("take the") { return keys + "t" }
  if hint.contains("pick up the") { return keys + "g" }
  part = (hint.trim().trim_suffix(".").cut_last(' ').1) else panic("it didn't name a part")
  hands = screen.lines().first_where(line => line.contains("Hands")) else panic("she has no hands")
  keys + if hands.cut('2').0.contains(part) { "1" } else { "2" }
}

const book: Path = "state/ahead-of-the-egg"

// Runs the game until `play` has returned, and then quits it.
fn run_game<E>(is_chosen: Bool, play: fn(net.Conn, edit tui.Pane) fails E) {
  program = settings.program("PROGRAM") else panic("PROGRAM isn't set")
  options = exec.Start {
    input: :terminal,
    output: :terminal,
    rows: 24,
    columns: 80,
    settings: [exec.EnvVar { name: "XDG_STATE_HOME", value: "state" }],
    input_permit: exec.any_input(),
  }

  command: exec.Command = if is_chosen { "{program} sunday 3" } else { "{program}" }
  :started(child) = exec.start(command, options) else panic("it didn't start")
  terminal = Exec.stream(child, :input) else panic("it has no terminal")
  var pane = tui.Pane.new(80, 24, 0)
  play(terminal, edit pane)
  terminal.add("q".bytes)

  // Read to the end, since it can't end while the terminal's buffer is full.
  while tasks.limit_waits(10s, () => terminal.next()) is not none {}
  if not exec.wait_for_end(child) is :exited(0) { panic("it didn't end cleanly") }
}

// Copies stand in for the other machines, which would take over a minute to make.
fn fill_book(name: Str) {
  contents = io.read("{book}/sunday-3.{name}")
  for seed in 4..1003 {
    io.save("{book}/sunday-{seed}.{name}", contents, durable: false)
  }
}

fn main() {
  var tick = 0
  run_game(is_chosen: true, (terminal, edit pane) => {
    _ = press(terminal, edit pane, "", "Press Enter to play.")
    var screen = press(terminal, edit pane, "\r", "Needs")
    while not screen.contains("Every link is sound") {
      keys = keys_for(press(terminal, edit pane, "h", "Hint:"))
      tick += keys.size
      screen = press(terminal, edit pane, keys, "tick {tick}")
    }
  })

  fill_book("run")
  run_game(is_chosen: false, (terminal, edit pane) => {
    _ = press(terminal, edit pane, "", "seed 3   tick {tick}   ★\n")
    _ = press(terminal, edit pane, "\r", "Replay")
    _ = press(terminal, edit pane, "", "tick 3")
    screen = press(terminal, edit pane, "\r", "21 repairs")
    if not screen.contains("New best!") { panic("it isn't a new best") }
  })

  fill_book("best")
  run_game(is_chosen: false, (terminal, edit pane) => {
    _ = press(terminal, edit pane, "", "Monday's breakfast   seed 4   tick 0")
    _ = press(terminal, edit pane, "b", "★ finish {tick}")
  })

  run_game(is_chosen: true, (terminal, edit pane) => {
    _ = press(terminal, edit pane, "", "seed 3   tick 0")
    _ = press(terminal, edit pane, ".bp", "seed 3   tick 3")
    asked = press(terminal, edit pane, "c", "Discard this machine's unfinished run?")
    taken = press(terminal, edit pane, "y", "←↑↓→ walk")
    if taken.lines()[0] != asked.lines()[0] { panic("she isn't where the replay stopped") }
  })
}
