// ahead-of-the-egg
//
// Takes over the terminal, and runs the game until the player quits.
import cli
import io
import screen_io { ScreenIo }
import settings
import terminal
import extra/term_ui as ui
import ./app { App }
import ./book { Book }
import ./shelf { Shelf }
import ./view
import ./week { Day, MachineId, Seed }

// Repair a breakfast machine while it runs.
data Options {
  day: Day?,    // from monday (small) to sunday (huge), or leave it out to go on where you left off
  seed: Seed?,  // the number at the top of the screen, to play the same machines again
}

Options is cli.Cli { day as "DAY", seed as "SEED" }

// A fresh seed is kept short, so that it's easy to pass on.
const fresh_seeds = 100_000

// How long the program has to finish after a signal such as SIGTERM.
const time_to_stop = 5s

// These are the only ways in which the book is written, and both read what they would replace.
claim never uses files except [files.read, Shelf.offer, Shelf.mark_place]

data State { app: App, book: Book }

fn book_folder() -> Path? {
  chosen = settings.path("XDG_STATE_HOME/ahead-of-the-egg") catch _ { return none }
  chosen else (settings.path("HOME/.local/state/ahead-of-the-egg") catch _ { none })
}

// Takes over the terminal, runs the view until it ends, and then puts the terminal back.
fn run_on_screen(edit state: State) -> ui.Ending {
  (ending, received) = terminal.full_screen(time_to_stop, screen => with ScreenIo = screen.io() {
    how = ui.run(edit state, (edit draft, edit provider) => with ui.View = edit provider {
      view.show(edit draft.app, edit draft.book)
    })

    // Ctrl-C and signals don't go through the view.
    as_cleanup(() => state.book.close(edit state.app))
    how
  })

  // If a signal stopped the program, it exits by that signal once main has returned.
  if received is some(signal) { Signals.exit_with_signal(signal) }
  ending
}

fn main() -> u8 {
  options = cli.read<Options>("ahead-of-the-egg") catch e { return cli.report(e) }
  var book = Book.new(book_folder())
  seed = options.seed else Seed(Random.below(fresh_seeds))
  chosen = options.day.map(day => MachineId { day, seed })
  app = book.begin(chosen, fresh: MachineId { day: :monday, seed })
  var state = State { app, book }
  ending = run_on_screen(edit state) catch e {
    return io.report(1, "ahead-of-the-egg: can't use the terminal: {e}")
  }

  match ending {
    :quit => 0
    :interrupted => 130  // as a shell reports Ctrl-C
  }
}
