// ahead-of-the-egg
//
// Takes over the terminal, and runs the game until the player quits.
import cli
import io
import screen_io { ScreenIo }
import terminal
import extra/term_ui as ui
import ./app { App }
import ./view
import ./week { Day, Seed }

// Repair a breakfast machine while it runs.
data Options {
  day: Day = :monday,  // the machine to start with, from monday (small) to sunday (huge)
  seed: Seed?,         // the number at the top of the screen, to play the same machines again
}

Options is cli.Cli { day as "DAY", seed as "SEED" }

// A fresh seed is kept short, so that it's easy to pass on.
const fresh_seeds = 100_000

// How long the program has to finish after a signal such as SIGTERM.
const time_to_stop = 5s

// Takes over the terminal, runs the view until it ends, and then puts the terminal back.
fn run_on_screen(edit app: App) -> ui.Ending {
  (ending, received) = terminal.full_screen(time_to_stop, screen => with ScreenIo = screen.io() {
    ui.run(edit app, (edit draft, edit provider) => with ui.View = edit provider {
      view.show(edit draft)
    })
  })

  // If a signal stopped the program, it exits by that signal once main has returned.
  if received is some(signal) { Signals.exit_with_signal(signal) }
  ending
}

fn main() -> u8 {
  options = cli.read<Options>("ahead-of-the-egg") catch e { return cli.report(e) }
  var app = App.new(options.day, options.seed else Seed(Random.below(fresh_seeds)))
  app.is_reading_help = true
  ending = run_on_screen(edit app) catch e {
    return io.report(1, "ahead-of-the-egg: can't use the terminal: {e}")
  }

  match ending {
    :quit => 0
    :interrupted => 130  // as a shell reports Ctrl-C
  }
}
