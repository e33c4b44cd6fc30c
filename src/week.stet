// A machine for each breakfast of the week, each larger and more faulty than the last.
import random { Rng }
import ./builder { Floors }
import ./game { Game, Move }
import ./layout { floor_width }
import ./machine { Stage }
import ./planner
import ./puzzle { Puzzle }
import ./routes { Routes }

// `margin` is how many ticks she can have to spare at every repair. About `fallen` in every hundred
// missing parts are lying on the floor, and the rest have to be scavenged.
pub table Day | floors: Floors | hooks: Size | faults: Int | margin: Int | fallen: Int {
  monday      | 3              | 0           | 3           | 3           | 35
  tuesday     | 3              | 1           | 5           | 3           | 25
  wednesday   | 4              | 2           | 7           | 2           | 20
  thursday    | 5              | 2           | 9           | 2           | 15
  friday      | 7              | 3           | 13          | 1           | 15
  saturday    | 9              | 4           | 17          | 1           | 10
  sunday      | 11             | 5           | 21          | 0           | 10
}

pub fn Day.title(self) -> Text { "{@name[..1].upper_ascii()}{@name[1..]}" }

pub fn Day.next(self) -> Day? { Day.all.get(Int(self) + 1) }

pub type Seed = u32

pub data MachineId { day: Day, seed: Seed }

// After Sunday, another week begins.
pub fn MachineId.next(self) -> MachineId {
  day = @day.next() else return MachineId { day: :monday, seed: @seed +% 1 }
  MachineId { day, seed: @seed }
}

pub fn MachineId.another(self) -> MachineId { MachineId { day: @day, seed: @seed +% 1 } }

// Such as monday-1.
pub fn MachineId.name(self) -> Text { "{@day.name}-{@seed}" }

pub fn MachineId.from_name(name: Str) -> MachineId? {
  (day, seed) = name.cut('-')
  MachineId { day: try Day.from_name(day), seed: try Seed.of(try (try seed).to_int()) }
}

// The same day and seed always give the same machine.
pub fn make_puzzle(day: Day, seed: Seed) -> Puzzle {
  var rng = random.stream(seed, Int(day))
  loop {
    puzzle = remove_parts(builder.build(day.floors, day.hooks, edit rng), day, edit rng)
    if is_worth_playing(puzzle, day) { return puzzle }
  }
}

// One of the first few stages is tried first, so that she has work to do from the start.
const opening_stages = 8

// Takes out one part after another, and puts back any that leaves the planner with no plan.
fn remove_parts(whole: [Stage], day: Day, edit rng: Rng) -> Puzzle {
  routes = Routes.new(whole)
  var stages = copy whole, solution = List<Move>(), removed = 0
  var order = List.filled_by(whole.size, at => at)
  rng.shuffle(edit order)
  order.insert(0, rng.between(4, opening_stages - 1))
  for at in order {
    if removed == day.faults { break }
    fewer = without_part(stages, at, day, edit rng) else continue
    solution = planner.plan(Game.new(fewer), routes, day.margin) else continue
    stages = fewer
    removed += 1
  }

  Puzzle.checked(whole, stages, solution) else panic("the builder or the planner made a mistake")
}

// Returns none if this stage's part isn't one to remove, or has nowhere to fall.
fn without_part(stages: [Stage], at: Size, day: Day, edit rng: Rng) -> List<Stage>? {
  part = try stages[at].part
  if part.life is :fixture { return none }

  // It would be dull to carry one kind of part from gap to gap.
  if stages.count(stage => stage.mount == :gap(part)) * 3 >= day.faults { return none }
  var fewer = copy stages
  fewer[at] = Stage { ..stages[at], mount: :gap(part), part: none }

  // A fuse can't be scavenged, and at first there's little else that can, so those always fall.
  // A part never falls right beside its gap.
  is_opening = at < opening_stages and stages.all(stage => stage.mount is not :gap(_))
  if part.life is :burns or is_opening or rng.below(100) < day.fallen {
    (from, to) = if rng.chance(0.5) {
      (at + 3, at + 2 * floor_width)
    } else {
      (at - floor_width, at - 2)
    }

    if not builder.scatter(edit fewer, part, from, to, edit rng) { return none }
  }

  fewer
}

// It has all of the day's faults and a close call, and takes scavenging, and a detour if it has
// hooks.
fn is_worth_playing(puzzle: Puzzle, day: Day) -> Bool {
  puzzle.fault_count() == day.faults
    and puzzle.solution.count(move => move is :scavenge) >= 2
    and not has_plan(puzzle.stages, day.margin + 3)
    and (day.hooks == 0 or not has_plan(puzzle.stages.map(without_detour), day.margin))
}

fn has_plan(stages: [Stage], margin: Int) -> Bool {
  planner.plan(Game.new(copy stages), Routes.new(stages), margin) is not none
}

fn without_detour(stage: Stage) -> Stage {
  if stage.spare?.is_detour() == true { Stage { ..stage, spare: none } } else { stage }
}
