// How a finished run went, and the picture of breakfast that goes with it.
import extra/tui { Run, Style }
import ./history { History }
import ./palette { run }

// `closest_call` is the fewest ticks that she had to spare at any repair.
pub data Report { ticks: Int, repairs: Int, scavenged: Int, detours: Int, closest_call: Int? }

pub fn Report.new(history: History) -> Report {
  var scavenged = 0, spare_ticks = List<Int>()
  for tick, move in history.moves {
    game = history.past[tick]
    if move is :scavenge and game.reaction.has_fired(game.spot) { scavenged += 1 }
    if move is :fit(_)
        and game.here().mount is :gap(_)
        and arrival(history, game.spot) is some(at) {
      spare_ticks.push(at - (tick + 1))
    }
  }

  // Parts may have been taken out again since, so each stage is judged as the reaction found it.
  fired = List
    .filled_by(history.now.stages.size, at => at)
    .filter_map(at => history.at(try arrival(history, at)).stages[at])
  Report {
    ticks: history.tick(),
    repairs: fired.count(stage => stage.mount is :gap(_)),
    scavenged,
    detours: fired.count(stage => stage.part?.is_detour() == true),
    closest_call: spare_ticks.min(),
  }
}

// The tick at which the reaction reached this stage.
fn arrival(history: History, at: Size) -> Size? {
  for tick in 0..=history.tick() {
    if history.at(tick).reaction.has_reached(at) { return tick }
  }

  none
}

pub fn Report.lines(self) -> List<Text> {
  var lines: List<Text> = [
    "{@repairs.with_noun("repair", "repairs")} in {@ticks} ticks",
    "{@scavenged.with_noun("part", "parts")} scavenged, {@detours.with_noun("detour", "detours")}",
  ]
  match @closest_call {
    some(0) => lines.push("Closest call: not a tick to spare!")
    some(ticks) => lines.push("Closest call: {ticks.with_noun("tick", "ticks")} to spare")
    none => {}
  }

  lines
}

pub fn fried_egg() -> List<List<Run>> {
  white = Style { color: :numbered(230) }
  yolk = Style { color: :numbered(214), background: :numbered(230) }
  pan = Style { color: :numbered(243) }
  [
    [run("    ~    ~    ~            ", pan)],
    [run("    ▄▄███████▄▄▄           ", white)],
    [run("  ▄████", white), run("▄███▄", yolk), run("██████▄        ", white)],
    [run("  ▀████", white), run("▀███▀", yolk), run("█████▀         ", white)],
    [run("▀█▄▄▄▄▄▄▄▄▄▄▄▄▄▄▄▄▄█▀▀▀▀▀▀▀", pan)],
  ]
}
