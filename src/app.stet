// The state of the interface, and what the player can do to it. It knows nothing of keys or cells.
import ./forecast { is_all_repaired }
import ./game { Game, Move, Refusal }
import ./hint { Plan }
import ./history { History }
import ./layout
import ./puzzle { Puzzle }
import ./record { Record }
import ./rules
import ./score { Score, Slate }
import ./week { Day, MachineId, Seed }

pub type Phase =
  | playing       // This goes on after a jam, so that she can rewind.
  | cracked       // A moment to enjoy the egg, before the replay.
  | replay(Size)  // It's showing this tick.
  | served

// What she's asked to confirm, since it could cost her a run.
pub type Question = quit | restart | another_machine | take_over

type Hinting =
  | off
  | advising
  | reassuring  // She has just asked for a hint, and needed none.

pub type App {
  pub readonly day: Day,
  pub readonly seed: Seed,
  pub readonly puzzle: Puzzle,
  pub readonly history: History,
  pub readonly slate: Slate = :clean,
  pub readonly phase: Phase = :playing,
  pub stepped_at: Duration? = none,  // The time of the frame in which the replay last moved on.
  pub is_reading_help: Bool = false,
  pub question: Question? = none,
  pub readonly looking_at: Size? = none,  // The floor that the player has scrolled to.
  plan: Plan,                             // The latest way that's known to save this machine.
  hinting: Hinting = :off,
  pub readonly refusal: Refusal? = none,  // Why the last thing that she tried didn't happen.
  pub notice: Text? = none,               // What the book can't read.
}
  // The run that's played and replayed begins at the marble of the machine that was checked.
  claim rules.is_start(@history.at(0), @puzzle.stages)

  // Only a run that has ended is replayed, and breakfast comes just when the egg has cracked.
  claim match @phase {
    :playing => @history.now.reaction.status is not :cracked
    :cracked | :served => @history.now.reaction.status is :cracked
    :replay(tick) => tick <= @history.tick() and @history.now.reaction.status is not :running
  }

  // Looking, hints and the replay take no time, and nor will anything else that isn't listed here.
  claim every method except [play, stand_back, rewind, take_over, restart, rewind_to] {
    @history == old @history and @puzzle == old @puzzle
  }

  // **Stars.** Only starting afresh wins one back. Short of that, a run that has lost a tick in any
  // way has two at most, and one that shows a hint has one.
  claim if @hinting is :advising { @slate.stars == 1 }
  claim every method except [restart, rewind_to] {
    @slate.stars <= (old @slate).stars
      and (@history.tick() >= (old @history).tick() or @slate.stars <= 2)
  }

  // Nothing but a hint, a rewind or taking over costs a star.
  claim every method except [ask_for_hint, rewind, take_over, restart] { @slate == old @slate }

  // While nothing is left to repair, only going back in time can cost one.
  claim every method except [rewind, take_over, restart] {
    @slate == old @slate or not is_all_repaired(old @history.now)
  }

pub fn App.new(day: Day, seed: Seed) -> App { App.of(day, seed, week.make_puzzle(day, seed)) }

pub fn App.of(day: Day, seed: Seed, take puzzle: Puzzle) -> App {
  claim result.puzzle == old puzzle and result.history.tick() == 0 and result.phase is :playing

  App {
    day,
    seed,
    history: History.new(Game.new(puzzle.stages)),
    plan: Plan.new(puzzle.solution),
    puzzle,
  }
}

// What the book keeps of the run.
pub fn App.record(self, played_at: Int) -> Record {
  claim result.stages == @puzzle.stages and result.moves == @history.moves
  claim result.slate == @slate

  Record { played_at, slate: @slate, moves: @history.moves, stages: @puzzle.stages }
}

// The same machine, where a recorded run of it stopped. It's none if that can't be played here.
pub fn resumed(fresh: App, record: Record) -> App? {
  claim if result is some(app) {
    app.puzzle == fresh.puzzle
      and app.puzzle.stages == record.stages
      and app.history.moves == record.moves
      and app.slate == record.slate
  }

  history = try record.play_on(fresh.puzzle.stages)
  phase: Phase = if history.now.reaction.status is :cracked { :served } else { :playing }
  App { ..App.of(fresh.day, fresh.seed, fresh.puzzle), history, slate: record.slate, phase }
}

pub fn App.id(self) -> MachineId { MachineId { day: @day, seed: @seed } }

// Whether there's a run under way, which the player would be sorry to lose. A jam can still be
// rewound.
pub fn App.is_mid_run(self) -> Bool {
  @history.tick() > 0 and @history.now.reaction.status is not :cracked
}

pub fn App.score(self) -> Score { Score.of(@history.moves, @slate) }

pub fn App.shown_tick(self) -> Size {
  if @phase is :replay(tick) { tick } else { @history.tick() }
}

// The game to draw.
pub fn App.game(self) -> read Game {
  claim result == if @phase is :replay(tick) { @history.at(tick) } else { @history.now }

  @history.at(@shown_tick())
}

// The spot to keep in sight: the inventor while she can act, and otherwise the reaction.
pub fn App.focus(self) -> Size {
  game = @game()
  spot = if @phase is :playing and game.is_running() { game.spot } else { game.reaction.front }
  if @looking_at is some(floor) { layout.spot_at(floor, layout.column_of(spot)) } else { spot }
}

// Scrolls down by this many floors, or up if it's negative, which takes no time.
pub fn App.look(edit self, floors: Int) {
  lowest = layout.floor_of(@game().stages.size - 1)
  @looking_at = (layout.floor_of(@focus()) + floors).clamp(0, lowest)
}

// Clears what was only on the screen until something else happened.
fn App.move_on(edit self) {
  @refusal = none
  @notice = none
  @looking_at = none
  if @hinting is :reassuring { @hinting = :off }
}

pub fn App.play(edit self, move: Move) {
  claim if rules.is_allowed(old @history.now, move) {
    @history.moves == old @history.moves + [move] and history.continues(@history, old @history)
  } else {
    @history == old @history
  }

  @move_on()
  @history.play(move) catch refusal { @refusal = refusal }
  if @history.now.reaction.status is :cracked { @phase = :cracked }

  // A hint stays up while she's following it, until its errand is done.
  is_on_plan = @plan.followed_until(@history) == @history.tick()
  if not is_on_plan or move is not :walk(_) | :wait { @hinting = :off }
}

pub fn App.ask_for_hint(edit self) {
  claim is_all_repaired(@history.now) or @slate.stars == 1

  @move_on()
  @hinting = if is_all_repaired(@history.now) { :reassuring } else { :advising }
  if @hinting is :reassuring { return }
  @plan = hint.replan(@history, @plan, @puzzle.solution)
  @slate = :hinted
}

pub fn App.hint(self) -> Text? {
  // She gets no advice while her run has more than one star.
  claim if result is some(said) {
    @slate.stars == 1 or said == "there's nothing left to repair."
  }

  match @hinting {
    :reassuring => hint.nothing_left
    :advising if @phase is :playing => hint.advice(@history, @plan)
    :advising | :off => none
  }
}

pub fn App.can_stand_back(self) -> Bool {
  @history.now.is_running() and is_all_repaired(@history.now)
}

// Once nothing is left to repair, she waits for the egg, and the player goes straight to the
// replay.
pub fn App.stand_back(edit self) {
  claim history.continues(@history, old @history)
  claim every tick in (old @history).tick()..@history.tick() { @history.moves[tick] is :wait }
  claim @history == old @history or @phase is :replay(0)

  if not @can_stand_back() { return }
  while @history.now.is_running() { @play(:wait) }
  @start_replay()
}

pub fn App.start_replay(edit self) {
  claim @phase == if @history.now.reaction.status is :running { old @phase } else { :replay(0) }

  if @history.now.is_running() { return }
  @phase = :replay(0)
  @move_on()
}

pub fn App.advance_replay(edit self) {
  // The replay skips no tick, and ends only after the last.
  claim if old @phase is :replay(tick) and tick < @history.tick() {
    @phase == :replay(tick + 1)
  } else {
    @phase is :playing | :served
  }

  if @phase is :replay(tick) and tick < @history.tick() {
    @phase = :replay(tick + 1)
  } else {
    @end_replay()
  }
}

// A timer that's due goes before a key that's waiting, and the screen is drawn only after both. So
// a step that the replay took in this very frame is one that she hasn't seen.
pub spec fn App.drawn_tick(self, now: Duration) -> Int {
  if @stepped_at == now { max(@shown_tick() - 1, 0) } else { @shown_tick() }
}

pub fn App.undo_unseen_step(edit self, now: Duration) {
  claim if old @phase is :replay(_) {
    @phase is :replay(tick) and tick == (old self).drawn_tick(now)
  }

  if @phase is :replay(tick) and tick > 0 and @stepped_at == now { @phase = :replay(tick - 1) }
  @stepped_at = none
}

pub fn App.end_replay(edit self) {
  @phase = if @history.now.reaction.status is :cracked { :served } else { :playing }
}

pub fn App.rewind(edit self) {
  claim @history.tick() == max((old @history).tick() - 1, 0)
  claim history.continues(old @history, @history)
  claim @slate.stars == min((old @slate).stars, if (old @history).tick() > 0 { 2 } else { 3 })

  if @history.tick() == 0 { return }
  @rewind_to(@history.tick() - 1)
  if @slate is :clean { @slate = :rewound }
}

// On a replay's last tick the machine has stopped, so there's nothing to play on from.
pub fn App.can_take_over(self) -> Bool { @phase is :replay(tick) and tick < @history.tick() }

// She's playing the replayed machine from this tick, with the same run up to there and no later
// move, at the price of a rewind.
pub spec fn is_taken_over(app: App, replayed: App, tick: Int) -> Bool {
  app.phase is :playing
    and app.history.now.reaction.status is :running
    and app.id() == replayed.id()
    and app.puzzle == replayed.puzzle
    and app.history.tick() == tick
    and history.continues(replayed.history, app.history)
    and app.slate.stars == min(replayed.slate.stars, 2)
}

// Stops the replay, for her to play on from the tick that it shows.
pub fn App.take_over(edit self) {
  claim @game() == (old self).game()
  claim if old @phase is :replay(tick) and tick < (old @history).tick() {
    is_taken_over(self, old self, tick)
  } else {
    identical(self, old self)
  }

  if not @can_take_over() { return }
  @rewind_to(@shown_tick())
  if @slate is :clean { @slate = :rewound }
}

pub fn App.restart(edit self) {
  claim @history.tick() == 0 and @puzzle == old @puzzle and @phase is :playing
  claim @slate.stars == 3

  @rewind_to(0)
  @hinting = :off
  @slate = :clean
}

fn App.rewind_to(edit self, tick: Size) {
  proved require tick == 0 or tick < @history.tick()

  @history.rewind_to(tick)
  @phase = :playing
  @move_on()
}
