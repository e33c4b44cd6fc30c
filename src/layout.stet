// Where the stages stand. The chain winds down the building: left to right on the top floor, right
// to left on the next, and so on. A spot is the piece of floor in front of the stage of that
// number.
import ./machine { Stage }

pub const floor_width = 7

pub type Direction = left | right | up | down

pub fn floor_of(spot: Size) -> Size { spot / floor_width }

pub fn runs_leftward(floor: Size) -> Bool { floor % 2 == 1 }

pub fn column_of(spot: Size) -> Size {
  along = spot % floor_width
  if runs_leftward(floor_of(spot)) { floor_width - 1 - along } else { along }
}

pub fn spot_at(floor: Size, column: Size) -> Size {
  require column < floor_width

  claim floor_of(result) == floor and column_of(result) == column

  floor * floor_width + if runs_leftward(floor) { floor_width - 1 - column } else { column }
}

// The rules of walking lean on `floor_of` and `column_of`, so this says what those have to mean.
pub proof fn the_chain_winds_down(spot: Size, other: Size) {
  require spot < other

  claim floor_of(0) == 0 and column_of(0) == 0 and column_of(spot) < floor_width
  claim floor_of(spot) != floor_of(other) or column_of(spot) != column_of(other)

  // The chain crosses a whole floor, and then drops straight to the next.
  claim if (spot + 1) % floor_width == 0 {
    floor_of(spot + 1) == floor_of(spot) + 1 and column_of(spot + 1) == column_of(spot)
  } else {
    floor_of(spot + 1) == floor_of(spot) and (column_of(spot + 1) - column_of(spot)).abs() == 1
  }
}

// Whether a step in this direction leads from one spot to the other. A ladder belongs to the spot
// at its top.
pub spec fn is_step(stages: [Stage], from: Size, direction: Direction, to: Size) -> Bool {
  (down, across) = (floor_of(to) - floor_of(from), column_of(to) - column_of(from))
  from < stages.size and to < stages.size and match direction {
    :left => down == 0 and across == -1
    :right => down == 0 and across == 1
    :up => down == -1 and across == 0 and stages[to].has_ladder
    :down => down == 1 and across == 0 and stages[from].has_ladder
  }
}

// No step strands her.
pub proof fn she_can_step_back(stages: [Stage], from: Size, direction: Direction) {
  require from < stages.size

  claim if step(stages, from, direction) is some(to) {
    [Direction.left, :right, :up, :down].any(back => step(stages, to, back) == some(from))
  }
}

// Where one step leads, or none if there's a wall or no ladder.
pub fn step(stages: [Stage], from: Size, direction: Direction) -> Size? {
  require from < stages.size

  // She goes just where the direction and the ladders lead, and is never stopped if there's a way.
  claim if result is some(to) { is_step(stages, from, direction, to) }
  claim every to in 0..stages.size {
    if is_step(stages, from, direction, to) { result == some(to) }
  }

  (floor, column) = (floor_of(from), column_of(from))
  to = match direction {
    :left if column > 0 => spot_at(floor, column - 1)
    :right if column < floor_width - 1 => spot_at(floor, column + 1)
    :up if floor > 0 and stages[spot_at(floor - 1, column)].has_ladder => spot_at(floor - 1, column)
    :down if stages[from].has_ladder => spot_at(floor + 1, column)
    else => return none
  }

  if to < stages.size { to } else { none }
}

test "each stage stands beside or below the one before it" {
  spot = each(0..30)
  across = (column_of(spot + 1) - column_of(spot)).abs()
  expect across + floor_of(spot + 1) - floor_of(spot) == 1
  expect spot_at(floor_of(spot), column_of(spot)) == spot
}

test "she changes floors only by a ladder, and stops at the walls" {
  var stages = List.filled(14, machine.bolted(:ramp))
  stages[2].has_ladder = true
  expect step(stages, 2, :down) == 11 and step(stages, 11, :up) == 2
  expect step(stages, 3, :down) is none and step(stages, 10, :up) is none
  expect step(stages, 0, :left) is none and step(stages, 6, :right) is none
  expect step(stages, 11, :left) == 12
}
