import ./machine { bolted }
import ./samples { missing_skittle, moves_of }

fn whole_with(part: Part) -> List<Stage> {
  var stages = missing_skittle()
  stages[4] = bolted(part)
  stages
}

test "a working machine less a part, with a solution, is a puzzle" {
  puzzle = Puzzle.checked(whole_with(:skittle), missing_skittle(), moves_of(">....t>>>1"))
  expect puzzle?.fault_count() == 1
}

test "a solution that's too slow, or has a move that's refused, isn't accepted" {
  solution = moves_of(each("", ">....t.>>>1", ">t>>>1"))
  expect Puzzle.checked(whole_with(:skittle), missing_skittle(), solution) is none
}

test "nor is a machine that wasn't made from the whole one" {
  whole = [
    bolted(:marble),
    bolted(:ramp),
    bolted(:ramp),
    bolted(:ramp),
    bolted(:skittle),
    bolted(:egg),
  ]
  expect Puzzle.checked(whole, missing_skittle(), moves_of(">....t>>>1")) is none
}

test "nor one whose original never worked" {
  expect Puzzle.checked(missing_skittle(), missing_skittle(), moves_of(">....t>>>1")) is none
}

test "the part that was removed may lie on the floor, but no new one may" {
  var stages = missing_skittle()
  spare = each(Part.skittle, Part.boot)
  stages[0].spare = spare
  puzzle = Puzzle.checked(whole_with(:skittle), stages, moves_of(">....t>>>1"))
  expect (puzzle is not none) == (spare is :skittle)
}

test "nor one with a ladder that the whole machine lacked" {
  var stages = missing_skittle()
  stages[2].has_ladder = true
  expect Puzzle.checked(whole_with(:skittle), stages, moves_of(">....t>>>1")) is none
}

test "nor one that doesn't go from a marble to an egg, even if an egg would crack" {
  stages = each<List<Part>>(
    [:ramp, :skittle, :egg],
    [:marble, :skittle, :egg, :dominoes],
    [:marble, :skittle, :egg, :egg],
    [],
  ).map(bolted)
  expect Puzzle.checked(stages, stages, []) is none
}

test "nor one whose egg has been taken out, even if she could put it back" {
  whole = [bolted(:marble), bolted(:skittle), bolted(:egg)]
  stages = [Stage { ..bolted(:marble), spare: :egg }, bolted(:skittle), machine.gap(:egg)]
  expect Puzzle.checked(whole, stages, moves_of("g>>1")) is none
}
