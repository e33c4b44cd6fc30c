// A player for the tests, who runs the view in a Session, with no terminal.
import extra/term_ui as ui
import extra/tui
import ./app { App }
import ./book { Book }
import ./game { Move }
import ./samples { missing_skittle, puzzle_of }
import ./view
import ./week { Day, MachineId, Seed }

pub const right = "\x1b[C"

// These save the machine of `Player.new`.
pub const winning_keys = "d.... ddd "

pub const monday = MachineId { day: :monday, seed: 1 }

// Unless a test gives her a book with a folder, nothing is saved, and so q asks.
pub data Player { app: App, session: ui.Session, book: Book = Book.new(none) }

pub fn Player.new() -> Player {
  Player {
    app: App.of(:monday, 1, puzzle_of(missing_skittle(), ">....t>>>1")),
    session: ui.Session.new((80, 24)),
  }
}

pub fn Player.on(day: Day, seed: Seed) -> Player { Player { ..Player(), app: App.new(day, seed) } }

// She has made this many of the moves that save Sunday's machine.
pub fn Player.on_sunday(moves: Size) -> Player {
  var app = App.new(:sunday, 553)
  for move in copy app.puzzle.solution[..moves] { app.play(move) }
  Player { app, session: ui.Session.new((80, 24)) }
}

// Another start of the game, with the book that's on the disk. It saves nothing until it's drawn.
pub fn Player.coming_back(id: MachineId = monday) -> Player {
  var book = Book.new("book")
  var app = book.begin(id, fresh: id)
  app.is_reading_help = false
  Player { ..Player(), app, book }
}

pub fn Player.frame(edit self) -> tui.Frame {
  @session.render((edit provider) => with ui.View = edit provider {
    view.show(edit @app, edit @book)
  })
}

pub fn Player.screen(edit self) -> Text { @frame().text() }

pub fn Player.press(edit self, keys: Str) -> Text {
  @session.send_keys(keys)
  @screen()
}

pub fn Player.wait(edit self, time: Duration) -> Text {
  @session.advance(time)
  @screen()
}

pub table key_for(move: Move) -> Str {
  :walk(:left)                    => "a"
  :walk(:right)                   => "d"
  :walk(:up)                      => "w"
  :walk(:down)                    => "s"
  :wait                           => "."
  :scavenge                       => "t"
  :pick_up                        => "g"
  :fit(:first) or :drop(:first)   => "1"
  :fit(:second) or :drop(:second) => "2"
}

pub fn stars(screen: Str) -> Int { screen.lines()[0].count("★") }
