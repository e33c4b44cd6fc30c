// Draws the building: each floor's stages on their shelf, and the catwalk in front of them.
import extra/tui { Frame, Run, Style }
import ./forecast { Forecast }
import ./game { Game }
import ./layout { column_of, floor_of, floor_width, runs_leftward }
import ./palette { danger, faint, good, hook_style, inventor_style, mark, plain, run, strong }
import ./parts { Motion, Part }
import ./sprites { Pose }
import ./words

// A column between two stages holds the arrow that joins them.
const stage_width = sprites.width + 1
pub const building_width = floor_width * stage_width

// The rows of a floor, below its pictures.
const shelf_row = sprites.height
const head_row = shelf_row + 1
const catwalk_row = head_row + 1
const floor_height = catwalk_row + 1

const catwalk_style = Style { color: :numbered(240) }
const ladder_style = Style { color: :numbered(66) }

// Keeps `focus` in the middle of the frame, as far as the building's edges allow.
pub fn draw(edit frame: Frame, game: Game, focus: Size) {
  forecast = Forecast.new(game)
  floors = floor_of(game.stages.size - 1) + 1
  left =
    1 + origin(frame.columns, building_width + 1, column_of(focus) * stage_width + stage_width / 2)
  top = origin(frame.rows, floors * floor_height, floor_of(focus) * floor_height + floor_height / 2)

  for floor in 0..floors {
    frame.put(
      left,
      top + floor * floor_height + catwalk_row,
      "▁".repeat(building_width - 1),
      catwalk_style,
    )
  }

  for at, stage in game.stages {
    (x, y) = (left + column_of(at) * stage_width, top + floor_of(at) * floor_height)
    if stage.has_ladder { draw_ladder(edit frame, x, y) }
    draw_stage(edit frame, x, y, game, forecast, at)
    if at + 1 < game.stages.size { draw_joint(edit frame, x, y, at) }
    if stage.spare is some(part) {
      style = if forecast.wants(part) {
        wanted
      } else if part.is_detour() {
        hook_style
      } else {
        plain
      }

      frame.put(x + 2, y + catwalk_row, part.name, style)
    }

    if at == game.spot { draw_inventor(edit frame, x, y, game) }
  }
}

const wanted = Style { ..good, underline: true }

// Where something of this size begins, along one side of the frame.
fn origin(room: Int, size: Int, focus: Int) -> Int {
  if size <= room { (room - size) / 2 } else { (room / 2 - focus).clamp(room - size, 0) }
}

// It goes behind the floor below, which is drawn later.
fn draw_ladder(edit frame: Frame, x: Int, y: Int) {
  frame.put(x, y + catwalk_row, "╓╖", ladder_style)
  for row in 1..=floor_height { frame.put(x, y + catwalk_row + row, "╟╢", ladder_style) }
}

fn draw_stage(edit frame: Frame, x: Int, y: Int, game: Game, forecast: Forecast, at: Size) {
  stage = game.stages[at]
  is_mirrored = runs_leftward(floor_of(at))
  fault = forecast.fault_at(at)
  ticks = forecast.ticks_to_reach(at)
  countdown = if ticks == 0 { "JAM!" } else { "in {ticks}" }
  var label: List<Run> = [run("─".repeat(sprites.width), faint)]

  if stage.part is some(part) {
    pose = pose_of(game, at, part)
    sprites.draw(edit frame, x, y, part, pose, is_mirrored)
    style = if fault is not none {
      danger
    } else if pose is :firing(_) {
      Style { ..strong, reverse: true }
    } else if pose is :ready {
      plain
    } else if game.why_stuck(at) is none and forecast.wants(part) {
      wanted
    } else {
      faint
    }

    name = if pose is :fired and part.life is :burns { "ash" } else { part.name }
    label = shelf(part.accepts, name, part.delivers, style)
    if fault is not none { frame.put(x + 2, y, countdown, danger) }
  } else if stage.mount is :hook(built_for) {
    motion = forecast.detour_at(at)?.accepts else built_for
    style = if game.reaction.has_reached(at) { faint } else { hook_style }
    for row, line in ["┬", "│", "╰╯"] { frame.put(x + 4, y + row, line, style) }
    label = shelf(motion, "hook", motion, Style { ..style, reverse: at == game.reaction.front })
  } else if fault is some(open) and open.need is :part(missing) | :lost_gap(missing) {
    // On purpose, a gap that's lost is drawn like any other, so that she can see which motions
    // don't meet. Only the lines below the picture ask her to rewind.
    style = Style { ..danger, bold: forecast.faults[0] == open }
    for row, line in ["┌╌╌╌╌╌╌╌╌┐", "╎{centered(countdown)}╎", "└╌╌╌╌╌╌╌╌┘"] {
      frame.put(x, y + row, line, style)
    }

    label = shelf(open.receives, words.gap_name(open, missing), missing.delivers, style)
  }

  if is_mirrored { label.reverse() }
  frame.put_row(x, y + shelf_row, label)
}

fn pose_of(game: Game, at: Size, part: Part) -> Pose {
  if game.reaction.has_fired(at) {
    :fired
  } else if game.reaction.has_reached(at) {
    :firing(part.ticks - game.reaction.ticks_left)
  } else {
    :ready
  }
}

const name_width = sprites.width - 2

fn centered(text: Str) -> Text {
  text.pad_start((name_width + text.size) / 2).pad_end(name_width)
}

// Neighbors that work together show the same mark on each side of their joint.
fn shelf(accepts: Motion, name: Str, delivers: Motion, style: Style) -> List<Run> {
  room = name_width - name.size
  [
    mark(accepts),
    run("─".repeat(room / 2), faint),
    run(name, style),
    run("─".repeat(room - room / 2), faint),
    mark(delivers),
  ]
}

// The arrow to the next stage, or at the end of a floor, the pipe down to it.
fn draw_joint(edit frame: Frame, x: Int, y: Int, at: Size) {
  (column, arrow, pipe_top, pipe_bottom) = if runs_leftward(floor_of(at)) {
    (x - 1, "‹", "╭", "╰")
  } else {
    (x + sprites.width, "›", "╮", "╯")
  }

  if floor_of(at + 1) == floor_of(at) { return frame.put(column, y + shelf_row, arrow, faint) }
  frame.put(column, y + shelf_row, pipe_top, faint)
  for row in 1..floor_height { frame.put(column, y + shelf_row + row, "│", faint) }
  frame.put(column, y + shelf_row + floor_height, pipe_bottom, faint)
}

fn draw_inventor(edit frame: Frame, x: Int, y: Int, game: Game) {
  first = if game.held(:first) is none { "╭" } else { "◘" }
  second = if game.held(:second) is none { "╮" } else { "◘" }

  // She stands beside a part on the floor, so that its name can be read.
  left = if game.here().spare is none { x + 3 } else { x - 1 }
  frame.put(left, y + head_row, "{first}Ö{second}", inventor_style)
  frame.put(left, y + catwalk_row, "▟█▙", inventor_style)
}
