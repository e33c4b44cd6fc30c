// Advice for a player who's stuck. A plan here is a list of moves from the start of the run, after
// which the machine has no faults.
import ./game { Move }
import ./history { History }
import ./layout { Direction }
import ./planner
import ./routes { Routes }
import ./words

// Returns a plan that keeps as much of the run as it can. `known` is any plan for this machine.
pub fn replan(history: History, known: [Move]) -> List<Move> {
  routes = Routes.new(history.now.stages)
  for tick in reverse shared_moves(history, known) + 1..=history.tick() {
    if planner.plan(history.at(tick), routes) is some(rest) {
      return copy history.moves[..tick] + rest
    }
  }

  copy known
}

// How many moves the run and the plan begin with in common.
pub fn shared_moves(history: History, plan: [Move]) -> Size {
  var count: Size = 0
  while count < history.tick() and plan.get(count) == some(history.moves[count]) { count += 1 }
  count
}

table arrow(direction: Direction) -> Str {
  :left  => "←"
  :right => "→"
  :up    => "↑"
  :down  => "↓"
}

// How far to rewind to get back on the plan, or else the plan's next errand.
pub fn advice(history: History, plan: [Move]) -> Text {
  astray = history.tick() - shared_moves(history, plan)
  if astray > 0 {
    return "rewind {astray.with_noun("tick", "ticks")} with u. I see no way from here."
  }

  var game = copy history.now, path = "", waits = 0
  for move in plan[history.tick()..] {
    match move {
      :walk(direction) => path.add(arrow(direction))
      :wait => waits += 1
      else => return errand(path, waits, words.action(game, move) else panic("the plan works"))
    }

    game.play(move) catch _ { panic("the plan works") }
  }

  "there's nothing left to repair."
}

fn errand(path: Str, waits: Int, action: Str) -> Text {
  var steps = List<Text>()
  if not path.is_empty() { steps.push("go {path}") }
  if waits > 0 { steps.push("wait {waits.with_noun("tick", "ticks")}") }
  if steps.is_empty() { "{action}." } else { "{steps.join(", ")}, then {action}." }
}
