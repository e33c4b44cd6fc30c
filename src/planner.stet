// Looks for a way to repair a machine in time, by a beam search over errands. It makes its moves in
// a real Game, so a plan that it finds works. It may miss one that exists.
import ./forecast { Forecast }
import ./game { Game, Hand, Move }
import ./parts { Part }
import ./routes { Routes }

// These keep the search to what a careful player would think of, as well as making it quick.
const beam_width = 8
const sources_in_mind = 2

// Roughly how many ticks an errand takes, for weighing work that's done against time that's left.
const errand_ticks = 5

// Walk to a spot, wait there if need be, and make one move.
data Errand { at: Size, move: Move }

data Attempt { game: Game, moves: List<Move>, forecast: Forecast }

// Returns moves after which the machine has no faults. Each part is fitted with `margin` ticks to
// spare.
pub fn plan(game: Game, routes: Routes, margin: Int = 0) -> List<Move>? {
  if game.reaction.status is :jammed { return none }
  var beam: List<Attempt> = [Attempt { game, moves: [], forecast: Forecast.new(game) }]

  // This ends, since each errand takes time and a machine doesn't run forever.
  while not beam.is_empty() {
    if beam.first_where(attempt => attempt.forecast.faults.is_empty()) is some(done) {
      return done.moves
    }

    var next = beam.flat_map(attempt => {
      attempt.errands(routes).filter_map(errand => attempt.after(errand, routes, margin))
    })

    next.sort_by(attempt => (-attempt.promise(), attempt.game.spot))
    next.dedup_by(attempt => (attempt.promise(), attempt.game.spot))
    next.truncate(beam_width)
    beam = next
  }

  none
}

// Tries to finish a plan that she has strayed from: `moves` would have left `origin` with no
// faults. It runs their errands from where she is now, and skips those that she has done or can't
// do.
pub fn catch_up(game: Game, routes: Routes, take origin: Game, moves: [Move]) -> List<Move>? {
  var attempt = Attempt { game, moves: [], forecast: Forecast.new(game) }
  for move in moves {
    if attempt.forecast.faults.is_empty() { break }
    if attempt.same_errand(origin, move) is some(errand)
        and attempt.after(errand, routes, 0) is some(next) {
      attempt = next
    }

    origin.play(move) catch _ { panic("the plan works") }
  }

  if attempt.forecast.faults.is_empty() { attempt.moves } else { none }
}

// The errand that handles the same part at the same spot as this move did in `origin`.
fn Attempt.same_errand(self, origin: Game, move: Move) -> Errand? {
  (at, stage) = (origin.spot, @game.stages[origin.spot])
  same: Move = match move {
    :fit(hand) => :fit(try @hand_with(origin.held(hand)))
    :drop(hand) => :drop(try @hand_with(origin.held(hand)))
    :scavenge
      if stage.part == origin.here().part and (stage.holds_misfit() or @needs(stage.part)) => move
    :pick_up if stage.spare == origin.here().spare and @needs(stage.spare) => move
    else => return none
  }

  Errand { at, move: same }
}

fn Attempt.hand_with(self, part: Part?) -> Hand? {
  Hand.all.first_where(hand => @game.held(hand) == part)
}

fn Attempt.needs(self, found: Part?) -> Bool { found is some(part) and @use_for(part) is not none }

fn Attempt.promise(self) -> Int {
  useful = @game.hands.count(held => @needs(held))

  // A fault takes two errands, to fetch a part and fit it, and a wrong part takes two more, to pull
  // it out and be rid of it.
  wrong = @forecast.faults.count(fault => @game.stages[fault.at].part is not none)
  @forecast.ticks_to_crack() + errand_ticks * (useful - 2 * (@forecast.faults.size + wrong))
}

// The first stage where this part would help.
fn Attempt.use_for(self, part: Part) -> Size? {
  @forecast.next_faults().first_where(fault => fault.is_mended_by(part))?.at else @hook_for(part)
}

fn Attempt.hook_for(self, part: Part) -> Size? {
  last_fault = try @forecast.next_faults().last()
  if not part.is_detour() { return none }
  for at in @game.reaction.front + 1..last_fault.at {
    stage = @game.stages[at]
    if stage.part is none and stage.mount == :hook(part.accepts) { return at }
  }

  none
}

fn Attempt.errands(self, routes: Routes) -> List<Errand> {
  deliveries = Hand.all.flat_map(hand => @deliveries(hand, routes))
  if @game.free_hand() is none { deliveries } else { deliveries + @fetches(routes) }
}

// Where to fit the part in this hand, or else where to be rid of it.
fn Attempt.deliveries(self, hand: Hand, routes: Routes) -> List<Errand> {
  part = @game.held(hand) else return []
  var errands = List<Errand>()
  for at in [@use_for(part), @hook_for(part)] {
    if at is some(target) and @game.is_open(target) {
      errands.push_unique(Errand { at: target, move: :fit(hand) })
    }
  }

  if errands.is_empty() {
    clear = List
      .filled_by(@game.stages.size, at => at)
      .filter(at => @game.stages[at].spare is none and not @game.is_open(at))
    if clear.min_by(at => routes.distance(@game.spot, at)) is some(at) {
      errands.push(Errand { at, move: :drop(hand) })
    }
  }

  errands
}

fn Attempt.fetches(self, routes: Routes) -> List<Errand> {
  var errands = List<Errand>()
  for part in Part.all {
    target = @use_for(part) else continue
    sources = @sources(part, target).sorted_by(errand => {
      wait = if errand.move is :scavenge { @forecast.ticks_until_fired(errand.at) } else { 0 }
      max(routes.distance(@game.spot, errand.at), wait) + routes.distance(errand.at, target)
    })

    errands.extend(sources.first_items(sources_in_mind))
  }

  // The player may have fitted a part that doesn't belong.
  for at in @game.reaction.front + 1..@game.stages.size {
    if @game.stages[at].holds_misfit() { errands.push(Errand { at, move: :scavenge }) }
  }

  errands
}

// The errands that could fetch this part: from the floor, or from a stage that fires before
// `target`, if the part outlasts that.
fn Attempt.sources(self, part: Part, target: Size) -> List<Errand> {
  var errands = List<Errand>()
  for at, stage in @game.stages {
    if stage.spare == some(part) { errands.push(Errand { at, move: :pick_up }) }
    if stage.part == some(part) and part.life is :reusable and at < target {
      errands.push(Errand { at, move: :scavenge })
    }
  }

  errands
}

fn Attempt.after(self, errand: Errand, routes: Routes, margin: Int) -> Attempt? {
  var game = copy @game, moves = copy @moves
  loop {
    move: Move = if routes.first_step(game.stages, game.spot, errand.at) is some(direction) {
      :walk(direction)
    } else if errand.move is :scavenge
        and not game.reaction.has_fired(errand.at)
        and not game.here().holds_misfit() {
      :wait
    } else {
      errand.move
    }

    game.play(move) catch _ { return none }
    moves.push(move)
    if move == errand.move { break }
  }

  spare_ticks = @forecast.ticks_to_reach(errand.at) - (moves.size - @moves.size)
  if not game.is_running() or (errand.move is :fit(_) and spare_ticks < margin) { return none }
  Attempt { forecast: Forecast.new(game), game, moves }
}
