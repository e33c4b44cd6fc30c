// The shortest walks between the spots of one machine.
import ./layout { Direction }
import ./machine { Stage }

pub type Routes { steps: List<List<Int>> }

// Every floor has to have a ladder to the next.
pub fn Routes.new(stages: [Stage]) -> Routes {
  Routes { steps: List.filled_by(stages.size, from => steps_from(stages, from)) }
}

fn steps_from(stages: [Stage], from: Size) -> List<Int> {
  var steps = List<Int?>.filled(stages.size, none), queue = Deque<(Size, Int)>()
  queue.push_back((from, 0))
  while queue.pop_front() is some((spot, count)) {
    if steps[spot] is not none { continue }
    steps[spot] = count
    for direction in Direction.all {
      if layout.step(stages, spot, direction) is some(next) { queue.push_back((next, count + 1)) }
    }
  }

  steps.map(count => count else panic("a floor has no ladder"))
}

pub fn Routes.distance(self, from: Size, to: Size) -> Int { @steps[from][to] }

// The first step of a shortest walk, or none if she's already there.
pub fn Routes.first_step(self, stages: [Stage], from: Size, to: Size) -> Direction? {
  Direction.all.first_where(direction => {
    layout.step(stages, from, direction) is some(next) and @distance(next, to) < @distance(from, to)
  })
}

test "a walk to another floor goes by the best ladder" {
  var stages = List.filled(14, machine.bolted(:ramp))
  stages[1].has_ladder = true
  stages[6].has_ladder = true
  routes = Routes.new(stages)
  expect routes.distance(0, 13) == 3 and routes.distance(5, 8) == 3
  expect routes.first_step(stages, 2, 13) == :left and routes.first_step(stages, 1, 13) == :down
  expect routes.first_step(stages, 4, 4) is none
}
