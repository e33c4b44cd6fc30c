import system { FakeDisk }
import ./game { Game }
import ./layout { Direction }
import ./palette { danger, run }
import ./player { Player, key_for, right, winning_keys }
import ./replay { pause, replay_tick }
import ./samples { needs_detour, puzzle_of, win }
import ./week { MachineId }

with Fs, Disk, FileInfo, FileControl = FakeDisk.new()

test "the arrows or the letters walk, and Space takes and fits" {
  var player = Player()
  step = each(right, "d")
  expect player.press("{step}.... {step.repeat(3)}").contains("in 1")
  expect not player.press(" ").contains("in 1")
  expect player.app.game().stages[4].part == :skittle
}

test "the machine stands still until she moves, and a refused move costs nothing" {
  var player = Player()
  expect player.screen().contains("in 10")
  player.session.advance(1h)
  expect player.press("awx t1").contains("in 10")
}

test "u rewinds a tick, even after a jam, and r starts again" {
  var player = Player()
  _ = player.press(".".repeat(12))
  expect player.app.game().reaction.status is :jammed
  expect player.press("uu").contains("in 2")
  expect player.press("ryu").contains("in 10")
}

test "the lines say what's needed, what she holds and what Space would do" {
  var player = Player()
  screen = player.press("d....")
  expect screen.contains("Needs  ●skittle■ in 5") and screen.contains("Space: take the skittle")
  expect screen.contains("·Ö■─×0")
  expect player.press(" ").contains("1 ●skittle■    2 empty")
}

test "each of the next faults has its own countdown, and says which floor it's on" {
  var player = Player.on(:tuesday, 5)
  expect player.screen().contains("●skittle■ in 14   §trapdoor● in 21 ↓1   ●seesaw§ in 23 ↓1   +2")
}

test "a refusal is explained, until her next move" {
  var player = Player()
  expect player.press("d ").contains("can't be taken until it has fired")
  expect player.press(".")
    .contains("The skittle stage takes a marble and gives a push, in 2 ticks.")
}

test "a jam is explained" {
  var player = Player()
  expect player.press(".".repeat(10))
    .contains("Jammed! The reaction died in the gap for the skittle.")
}

test "a finished run is replayed tick by tick from marble to egg, and then served" {
  var player = Player(), played: List<Game> = [player.app.game()]
  for key in "{winning_keys}.....".chars {
    _ = player.press("{key}")
    played.push(player.app.game())
  }

  expect player.screen().contains("Crack!")
  expect player.wait(pause).contains("Replay")
  for tick, game in played {
    expect player.app.game() == game and player.screen().contains("tick {tick}")
    _ = player.wait(if tick == 0 or tick == 15 { pause } else { replay_tick })
  }

  expect player.screen().contains("Breakfast is served") and player.screen().contains("1 repair")
}

// The screen as far as her hands. What follows offers keys, so it differs in a replay.
fn picture(screen: Str) -> Text {
  (above, some(rest)) = screen.cut_text("Hands") else panic("her hands aren't shown")
  above + rest.words().list().first_items(4).join(" ")
}

// The floor and the column that she's drawn in, on a screen that shows the whole building.
fn drawn_place(screen: Str) -> (Int, Int) {
  building = screen.lines()[2..]
  row = building.find_where(line => line.contains("Ö")) else panic("she isn't drawn")
  (row / 6, building[row].cut_text("Ö").0.char_count() / 11)
}

test "the largest machine takes a key a tick, and its replay draws each tick as it was played" {
  set_time_limit(120s)
  var player = Player { app: App.new(:sunday, 553), session: ui.Session.new((80, 72)) }
  player.book = Book.new("book")
  var pictures: List<Text> = [picture(player.screen())], moves = copy player.app.puzzle.solution
  while player.app.game().is_running() {
    tick = player.app.history.tick()
    if tick == moves.size { moves.push(:wait) }
    screen = player.press(key_for(moves[tick]))
    spot = player.app.game().spot
    expect player.app.history.moves == moves[..tick + 1] and screen.contains("tick {tick + 1}")
    expect drawn_place(screen) == (layout.floor_of(spot), layout.column_of(spot))
    pictures.push(picture(screen))
  }

  expect pictures.size > 200
  var screen = player.wait(pause)
  for tick, played in pictures {
    expect picture(screen) == played and screen.contains("tick {tick}")
    screen = player.wait(if tick == 0 or tick == pictures.size - 1 { pause } else { replay_tick })
  }

  expect screen.contains("Breakfast is served") and screen.contains("21 repairs")
}

test "late in a long run, only a move takes time, and leaving still asks first" {
  set_time_limit(120s)
  var player = Player.on_sunday(150)
  before = player.app.history
  for keys in ["?\r", "h", "]", "[", "\x1b[5~", "\x1b[6~", "p", "\r", "qn", "rn", "nn", "x"] {
    _ = player.press(keys)
    _ = player.wait(1h)
    expect player.app.history == before and not player.session.has_quit()
  }

  expect player.press("u").contains("tick 149") and player.press("\x7f").contains("tick 148")
  expect player.app.game() == before.at(148)
}

test "each arrow does what its letter does" {
  set_time_limit(120s)
  var player = Player.on_sunday(0)
  moves = player.app.puzzle.solution
  for move in moves {
    player.session.send_keys(match move {
      :walk(:up) => "\x1b[A"
      :walk(:down) => "\x1b[B"
      :walk(:right) => right
      :walk(:left) => "\x1b[D"
      else => key_for(move)
    })
  }

  expect player.screen().contains("Every link is sound") and player.app.history.moves == moves
  expect Direction.all.all(direction => moves.has(:walk(direction)))
}

test "on a small screen, the replay follows the reaction down the building" {
  set_time_limit(120s)
  var player = Player.on_sunday(0)
  for move in copy player.app.puzzle.solution { player.app.play(move) }
  expect player.press("\r").contains("─marble─")
  while player.app.phase is :replay(tick) {
    expect player.app.focus() == player.app.history.at(tick).reaction.front
    player.app.advance_replay()
  }
}

test "Enter lets the machine run only once it's sound" {
  var player = Player()
  expect player.press("\r").contains("in 10")
  expect player.press(winning_keys).contains("Every link is sound")
  expect player.press("\r").contains("Replay") and player.app.history.tick() == 15
  expect player.press("\r").contains("Breakfast is served")
  expect player.press("r").contains("in 10")
}

test "no key but c changes a run while it's replayed" {
  var player = Player()
  _ = player.press("{winning_keys}\r")
  before = player.app.history.now
  _ = player.press("ad tg12.urn")
  expect player.app.history.now == before and player.app.phase == :replay(0)
}

test "a jam can be replayed too, but a run that's still going can't" {
  var player = Player()
  expect not player.press(".p").contains("Replay")
  expect player.press("{".".repeat(9)}p").contains("Replay")
  expect player.press("\r").contains("Jammed!")
}

test "breakfast leads to the next day's machine" {
  var player = Player()
  expect player.press("{winning_keys}\r\rn").contains("Tuesday's breakfast   seed 1   tick 0")
}

test "Sunday's breakfast leads to a new week" {
  var player = Player()
  player.app = App.of(:sunday, u32.max_value(), player.app.puzzle)
  expect player.press("{winning_keys}\r\r").contains("A new week")
  expect player.press("n").contains("Monday's breakfast   seed 0")
}

test "a stray key doesn't throw a run away" {
  var player = Player()
  key = each("q", "r", "n")
  expect player.press("d{key}d").contains("y yes")
  expect player.press("n").contains("seed 1   tick 1") and not player.session.has_quit()
  expect player.press("{key}y").contains("tick 0") or player.session.has_quit()
  expect player.session.has_quit() == (key == "q") and (player.app.seed == 2) == (key == "n")
}

test "q asks first while a jam is replayed, since the run can still be rewound" {
  var player = Player()
  expect player.press("{".".repeat(10)}p").contains("Replay")
  expect player.press("q").contains("y yes") and not player.session.has_quit()
  _ = player.wait(1h)
  expect player.press("n").contains("Replay") and player.wait(pause).contains("tick 1")
  expect player.press("\ru").contains("tick 9")
}

test "the help page stops the game until it's closed" {
  var player = Player()
  expect player.press("?d").contains("Press Enter to play.")
  expect player.press("\r").contains("tick 0") and not player.app.is_reading_help
}

test "looking at other floors takes no time, and a move brings the view back" {
  var player = Player.on(:thursday, 1)
  screen = player.press("]]]]")
  expect screen.contains("─egg─") and screen.contains("tick 0")
  expect not player.press("[[").contains("─egg─")
  expect player.press("]].").contains("─marble─")
}

test "no keys break the game, on a screen of any size" (choices: List<u8>, columns: u8, rows: u8) {
  var player = Player()
  _ = player.screen()
  player.session.resize((Int(columns), Int(rows) / 4))
  for choice in choices {
    events = player.session.active_events()
    player.session.send_event(events[choice % events.size])
    _ = player.wait(replay_tick)
    expect player.app.shown_tick() <= player.app.history.tick()
  }
}

test "the overview shows where a wanted part can be had" {
  var player = Player()
  expect player.press("dd...").contains("·+■─×0")
}

test "a wrong part doesn't change what's needed" {
  var player = Player.on(:tuesday, 5)

  // She fits the skittle in the gap for the trapdoor.
  expect player.press("dddgddsaa1").contains("§trapdoor● in 11   ●seesaw§ in 13   +2")
}

test "a wrong part on a hook has to come off, and once it has fired she has to rewind" {
  var stages = needs_detour()
  stages[1].spare = :mug
  var player = Player()
  player.app = App.of(:monday, 1, puzzle_of(stages, "g>>1<t>>>1"))
  expect player.press("dgd1").contains("Needs  bare hook in 1   ●skittle■ in 5")
  expect player.press(".").contains("Needs  rewind! Jam in 2   ●skittle■ in 4")
}

// What follows "Needs", without the floors that the faults are on.
fn needs(screen: Str) -> Text {
  listed = screen.cut_text("Needs").1 else panic("it doesn't say what's needed")
  listed.cut('\n').0
    .words()
    .filter(word => not word.starts_with("↑") and not word.starts_with("↓"))
    .join(" ")
}

// Whether a shelf in the picture, and not just "Needs", has this name in red.
fn Player.shows_in_red(edit self, name: Str) -> Bool {
  @frame().runs().any(row => {
    row.any(piece => piece.text.contains("─")) and row.has(run("{name}", danger))
  })
}

test "a part is wrong if the machine has nothing that could follow it" {
  var player = Player.on(:monday, 103)
  screen = player.press("dsdg1")
  expect needs(screen) == "●ramp● in 19 ●seesaw§ in 21 ●skittle■ in 29"
  expect screen.contains("Space: take the skittle") and screen.contains("but should give a marble")
  expect player.shows_in_red("skittle")
  expect needs(player.press("awts ")) == "●ramp● in 14 ●skittle■ in 24"
  expect player.screen().contains("tick 10 ")
}

test "a part is wrong if all that could follow it fires too late" {
  var player = Player.on(:monday, 191)
  screen = player.press("ddgaasd1")
  expect needs(screen) == "●seesaw§ in 3 ●skittle■ in 20 ■spoon● in 22"
  expect screen.contains("Space: take the seesaw") and player.shows_in_red("seesaw")
}

test "a part is sound if one that could follow it has fired, or will in time" {
  var player = Player.on(:monday, 212)
  expect needs(player.press("sdddgaasa1")).contains("§?§ in 22")
  expect not player.screen().contains("Space: take") and not player.shows_in_red("seesaw")
  expect needs(player.press("dwawdddtaaasds ")) == "§trapdoor● in 9"
  player = Player.on(:monday, 244)
  expect needs(player.press("dgdssa1")) == "●skittle■ in 8 ■?▲ in 31"
}

test "once a wrong part fires and nothing can follow it, both lines ask for a rewind" {
  var player = Player.on(:tuesday, 387)
  screen = player.press("....dssddgddwd1a")
  expect needs(screen).starts_with("rewind! Jam in 1")
  expect screen.contains("Nothing can mend this gap in time now. Press u to rewind.")
}

test "until it fires, she's still asked for the right part" {
  var player = Player.on(:monday, 103)
  expect needs(player.press("dsdg1{".".repeat(18)}")).starts_with("●ramp● in 1 ")
  expect needs(player.press(".")).starts_with("rewind! Jam in 2")
}

test "each refusal on Monday is explained and costs nothing, and the ladder is pointed out" {
  var player = Player.coming_back()
  expect player.press("a").contains("She can't go that way. Only a ladder leads to another floor.")
  expect player.press("1").contains("That hand is empty.")
  screen = player.press("t")
  expect screen.contains("That's built into the machine.") and screen.contains("tick 0   ★★★\n")
  expect screen.lines().first_where(line => line.contains("Hands"))?.ends_with("↓ ladder") == true
}

test "Esc, Space and ? each close the help page, and take no time" {
  var player = Player.coming_back()
  expect player.press("?").contains("Press Enter to play.")
  screen = player.press(each("\x1b", " ", "?"))
  expect not screen.contains("Press Enter to play.") and screen.contains("tick 0 ")
}

test "r and n each have their own question, and Esc answers no" {
  var player = Player.coming_back()
  before = player.press("d")
  (key, question) =
    each(("r", "Start this machine again?"), ("n", "Give up on this machine, and try another?"))
  expect player.press(key).contains(question)
  expect player.press("\x1b") == before and before.contains("seed 1   tick 1 ")
}

test "Esc skips the replay, and breakfast reports on the run" {
  var player = Player.coming_back()
  expect player.press("{win}\r").contains("Replay")
  screen = player.press("\x1b")
  expect screen.contains("3 repairs in 47 ticks")
  expect screen.contains("2 parts scavenged, 0 detours")
  expect screen.contains("Closest call: 4 ticks to spare")
}

const readme: Str = embed "../README.md"

test "the example in README.md is what's drawn, and a wider screen has it in the middle" {
  (_, some(rest)) = readme.cut_text("```text\n") else panic("it has no picture")
  shown = rest.cut_text("```").0.lines()
  var player = Player.coming_back(MachineId { day: :tuesday, seed: 5 })
  expect player.press("dddgdgdd1").lines() == shown and shown.size == 24
  player.session.resize((120, 24))
  expect player.screen().lines().map(line => "{line}") == shown.map(line => " ".repeat(20) + line)
}

test "after the largest seed, n opens seed 0" {
  var player = Player.coming_back(MachineId { day: :monday, seed: 4294967295 })
  expect player.press("n").contains("Monday's breakfast   seed 0   tick 0 ")
}

test "a gap that can't be mended keeps its ? in the picture" {
  var player = Player.coming_back(MachineId { day: :tuesday, seed: 387 })
  screen = player.press("....dssddgddwd1a")
  expect needs(screen).starts_with("rewind! Jam in 1") and screen.contains("▲────?───●")
}
