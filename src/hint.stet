// Advice for a player who's stuck.
import ./game { Move }
import ./history { History }
import ./layout { Direction }
import ./planner
import ./routes { Routes }
import ./words

// Moves from the start of the run, after which the machine has no faults. The first `start` of them
// are the player's own, mistakes and all, so only the rest are ever given as advice.
pub type Plan { moves: List<Move>, start: Size }

pub fn Plan.new(solution: [Move]) -> Plan { Plan { moves: copy solution, start: 0 } }

// The tick at which the run leaves the plan, or has got to. It's none if that's before the advice
// begins, as it is once she has rewound some of her own moves.
pub fn Plan.followed_until(self, history: History) -> Size? {
  var tick: Size = 0
  while tick < history.tick() and @moves.get(tick) == some(history.moves[tick]) { tick += 1 }
  if tick < @start { none } else { tick }
}

// Returns a plan that keeps as much of the run as it can, given the last one and the machine's own
// solution.
pub fn replan(history: History, take last: Plan, solution: [Move]) -> Plan {
  var known = Plan.new(solution)
  var left_at = known.followed_until(history) else panic("a solution is advice from the start")
  if last.followed_until(history) is some(tick) and tick >= left_at {
    (known, left_at) = (last, tick)
  }

  routes = Routes.new(history.now.stages)
  for tick in reverse left_at + 1..=history.tick() {
    game = history.at(tick)
    rest = planner.plan(game, routes)
      else planner.catch_up(game, routes, history.at(left_at), known.moves[left_at..])
      else continue
    return Plan { moves: copy history.moves[..tick] + rest, start: tick }
  }

  known
}

table arrow(direction: Direction) -> Str {
  :left  => "←"
  :right => "→"
  :up    => "↑"
  :down  => "↓"
}

pub const nothing_left = "there's nothing left to repair."

// How far to rewind to get back on the plan, or else the plan's next errand.
pub fn advice(history: History, plan: Plan) -> Text? {
  astray = history.tick() - try plan.followed_until(history)
  if astray > 0 {
    return "rewind {astray.with_noun("tick", "ticks")} with u. I see no way from here."
  }

  var game = copy history.now, path = "", waits = 0
  for move in plan.moves[history.tick()..] {
    match move {
      :walk(direction) => path.add(arrow(direction))
      :wait => waits += 1
      else => return errand(path, waits, words.action(game, move) else panic("the plan works"))
    }

    game.play(move) catch _ { panic("the plan works") }
  }

  nothing_left
}

fn errand(path: Str, waits: Int, action: Str) -> Text {
  var steps = List<Text>()
  if not path.is_empty() { steps.push("go {path}") }
  if waits > 0 { steps.push("wait {waits.with_noun("tick", "ticks")}") }
  if steps.is_empty() { "{action}." } else { "{steps.join(", ")}, then {action}." }
}
