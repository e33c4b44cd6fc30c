// The single lines above and below the picture of the machine.
import extra/tui { Run, Style }
import ./controls
import ./forecast { Fault, Forecast }
import ./game { Game, Hand }
import ./layout
import ./palette { danger, faint, good, hook_style, inventor_style, mark, plain, run, strong, tag }
import ./words

// The whole chain at a column for each stage, since most of a large one is out of sight.
pub fn overview(game: Game, forecast: Forecast) -> List<Run> {
  List.filled_by(game.stages.size, at => {
    stage = game.stages[at]
    cell = if at == game.reaction.front {
      mark(game.reaction.motion)
    } else if forecast.fault_at(at) is not none {
      run("×", danger)
    } else if at == game.spot {
      run("Ö", inventor_style)
    } else if has_wanted_part(game, forecast, at) {
      run("+", good)
    } else if game.reaction.has_reached(at) {
      run("·", faint)
    } else if stage.mount is :hook(_) {
      run(if stage.part is none { "∪" } else { "═" }, hook_style)
    } else {
      run(if stage.part is some(:egg) { "0" } else { "─" }, plain)
    }

    Run { ..cell, style: Style { ..cell.style, reverse: at == game.spot } }
  })
}

fn has_wanted_part(game: Game, forecast: Forecast, at: Size) -> Bool {
  stage = game.stages[at]
  is_free = game.reaction.has_fired(at) and game.why_stuck(at) is none
  (stage.spare is some(spare) and forecast.wants(spare))
    or (is_free and stage.part is some(part) and forecast.wants(part))
}

pub fn next_faults(game: Game, forecast: Forecast) -> List<Run> {
  var line: List<Run> = [run("Needs  ", faint)]
  for index, fault in forecast.next_faults() {
    style = if index == 0 { danger } else { plain }
    line.extend(need(fault, style))
    line.extend([
      run(" in {forecast.ticks_to_reach(fault.at)}", style),
      run("{floors_away(game, fault.at)}   ", faint),
    ])
  }

  unlisted = forecast.faults.size - forecast.next_faults().size
  if unlisted > 0 { line.push(run("+{unlisted}", faint)) }
  if forecast.faults.is_empty() { line.push(run("nothing more!", good)) }
  line
}

fn need(fault: Fault, style: Style) -> List<Run> {
  match fault.need {
    :part(missing) => {
      [mark(fault.receives), run(words.gap_name(fault, missing), style), mark(missing.delivers)]
    }
    :bare_hook => [run("bare hook", style)]
    :lost_gap(_) | :lost_stage => [run("rewind! Jam", style)]
  }
}

fn floors_away(game: Game, at: Size) -> Text {
  down = layout.floor_of(at) - layout.floor_of(game.spot)
  if down > 0 { " ↓{down}" } else if down < 0 { " ↑{-down}" } else { "" }
}

pub fn hands(game: Game) -> List<Run> {
  var line: List<Run> = [run("Hands  ", faint)]
  for hand in Hand.all {
    held: List<Run> = if game.held(hand) is some(part) {
      tag(part, strong)
    } else {
      [run("empty", faint)]
    }

    line.push(run("{Int(hand) + 1} ", inventor_style))
    line.extend(held)
    line.push(run(" ".repeat(13 - tui.row_width(held)), plain))
  }

  line
}

// What Space and the ladders would do where she stands.
pub fn offers(game: Game) -> List<Run> {
  var line = List<Run>()
  if controls.natural_move(game) is some(move) and words.action(game, move) is some(action) {
    line.push(run("Space: {action}  ", good))
  }

  up = if words.action(game, :walk(:up)) is none { "" } else { "↑" }
  down = if words.action(game, :walk(:down)) is none { "" } else { "↓" }
  arrows = "{up}{down}"
  if not arrows.is_empty() { line.push(run("{arrows} ladder", faint)) }
  line
}

pub fn keys(bindings: [(Str, Str)]) -> List<Run> {
  bindings.flat_map(((key, meaning)) => [run(key, strong), run(" {meaning}  ", faint)])
}
