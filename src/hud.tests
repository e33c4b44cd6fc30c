// These tests check what "Needs" asks for against what the game lets her take.
import random
import ./builder
import ./machine { Stage }
import ./parts { Motion, Part }
import ./routes { Routes }
import ./samples { crowded_machines, every_filling, loose_parts }

fn needs(game: Game) -> Text {
  next_faults(game, Forecast.new(game)).map(piece => piece.text).join("")
}

// All that she holds, that lies on the floor, or that comes free in any stage but `except` if the
// machine is left to run until it jams.
fn parts_to_be_had(take game: Game, except: Size?) -> List<Part> {
  var found = game.hands.filter_map(held => held) + game.stages.filter_map(stage => stage.spare)
  while game.is_running() {
    for at, stage in game.stages {
      if except != at and game.why_stuck(at) is none and stage.part is some(part) {
        found.push_unique(part)
      }
    }

    game.play(:wait)
  }

  found
}

// Her part in stage `at` sends another motion to `gap`, which is the only fault besides.
data Mistake { stages: List<Stage>, at: Size, gap: Size, sends: Motion, wanted: Motion }

// Every such mistake on a random machine, which has a few spares and sound repairs as well.
fn mistakes(seed: u32) -> List<Mistake> {
  var rng = random.new(seed), found = List<Mistake>()
  var whole = builder.build(2, 1, edit rng)
  for at in [0, rng.below(whole.size)] { whole[at].spare = rng.choice(loose_parts) }
  for edit stage in whole {
    if stage.part is some(part) and part.life is not :fixture and rng.chance(0.4) {
      stage.mount = :gap(part)
    }
  }

  for gap, stage in whole {
    missing = stage.missing_part() else continue
    for at in 1..gap {
      if whole[at].mount is :bolted or not whole[at + 1..gap].all(Stage.is_empty_hook) { continue }
      receives = whole[at].part?.accepts else missing.accepts
      for part in loose_parts {
        if part.accepts != receives or part.delivers == missing.accepts { continue }
        var stages = copy whole
        (stages[at].part, stages[gap].part) = (part, none)
        found.push(Mistake { stages, at, gap, sends: part.delivers, wanted: missing.delivers })
      }
    }
  }

  found
}

// Each tick up to the jam, as she picks up a spare, walks to the gap and waits there.
fn Mistake.ticks(self) -> List<Game> {
  routes = Routes.new(@stages)
  var game = Game.new(@stages), ticks: List<Game> = [game]
  game.play(:pick_up)
  while game.is_running() {
    ticks.push(game)
    step = routes.first_step(@stages, game.spot, @gap)
    game.play(if step is some(direction) { :walk(direction) } else { :wait })
  }

  ticks + [game]
}

fn Mistake.can_be_made_good(self, game: Game) -> Bool {
  parts_to_be_had(game, except: @at).any(part => (part.accepts, part.delivers) == (@sends, @wanted))
}

test "a part that changes what a gap gets is sound just while one to follow it is to be had" {
  set_time_limit(120s)
  for mistake in mistakes(u32(each(0..20))) {
    for game in mistake.ticks() {
      if game.reaction.has_reached(mistake.at) { break }
      is_sound = mistake.can_be_made_good(game)
      expect (Forecast.new(game).fault_at(mistake.at) is none) == is_sound
      expect needs(game).contains("?") == is_sound
    }
  }
}

test "once it has begun to fire, she's asked for a part that's to be had, or else for a rewind" {
  set_time_limit(120s)
  for mistake in mistakes(u32(each(0..20))) {
    for game in mistake.ticks().filter(game => game.reaction.has_reached(mistake.at)) {
      is_lost = not mistake.can_be_made_good(game)
      expect needs(game).contains("rewind") == is_lost and needs(game).contains("?") == not is_lost
      if game.spot == mistake.gap {
        expect words.stage_here(game, Forecast.new(game)).contains("rewind") == is_lost
      }
    }
  }
}

fn expect_no_fools_errand(game: Game) {
  line = needs(game)
  if not line.contains("?") { return }
  had = parts_to_be_had(game, except: none)
  for need in line.words().filter(word => word.contains("?")) {
    expect had.any(part => need == "{mark(part.accepts).text}?{mark(part.delivers).text}")
  }
}

test "whatever she has fitted, she's never sent for a part that she can't get" {
  set_time_limit(120s)
  for stages in every_filling(crowded_machines()[each(0..3)]) {
    var game = Game.new(stages)
    expect_no_fools_errand(game)
    while game.is_running() {
      front = game.reaction.front
      game.play(:wait)
      if game.reaction.front > front or not game.is_running() { expect_no_fools_errand(game) }
    }
  }
}
