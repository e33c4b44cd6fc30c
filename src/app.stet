// The state of the interface, and what the player can do to it. It knows nothing of keys or cells.
import ./forecast { Forecast }
import ./game { Game, Move, Refusal }
import ./history { History }
import ./puzzle { Puzzle }
import ./week { Day, Seed }

pub type Phase =
  | playing       // This goes on after a jam, so that she can rewind.
  | cracked       // A moment to enjoy the egg, before the replay.
  | replay(Size)  // It's showing this tick.
  | served

// What she's asked to confirm in the middle of a run, since these keys are close to the others.
pub type Leaving = quit | restart | another_machine

pub type App {
  pub readonly day: Day,
  pub readonly seed: Seed,
  pub readonly puzzle: Puzzle,
  pub readonly history: History,
  pub readonly phase: Phase = :playing,
  pub question: Leaving? = none,
  pub readonly refusal: Refusal? = none,  // Why the last thing that she tried didn't happen.
}

pub fn App.new(day: Day, seed: Seed) -> App { App.of(day, seed, week.make_puzzle(day, seed)) }

pub fn App.of(day: Day, seed: Seed, take puzzle: Puzzle) -> App {
  App { day, seed, history: History.new(Game.new(puzzle.stages)), puzzle }
}

// After Sunday, another week begins.
pub fn App.next_day(edit self) {
  self = if @day.next() is some(day) { App.new(day, @seed) } else { App.new(:monday, @seed +% 1) }
}

// Whether there's a run under way, which the player would be sorry to lose.
pub fn App.is_mid_run(self) -> Bool { @phase is :playing and @history.tick() > 0 }

pub fn App.another_machine(edit self) { self = App.new(@day, @seed +% 1) }

pub fn App.shown_tick(self) -> Size {
  if @phase is :replay(tick) { tick } else { @history.tick() }
}

pub fn App.game(self) -> read Game { @history.at(@shown_tick()) }

pub fn App.play(edit self, move: Move) {
  @refusal = none
  @history.play(move) catch refusal { @refusal = refusal }
  if @history.now.reaction.status is :cracked { @phase = :cracked }
}

pub fn App.can_stand_back(self) -> Bool {
  @history.now.is_running() and Forecast.new(@history.now).faults.is_empty()
}

// Once nothing is left to repair, she waits for the egg, and the player goes straight to the
// replay.
pub fn App.stand_back(edit self) {
  if not @can_stand_back() { return }
  while @history.now.is_running() { @play(:wait) }
  @start_replay()
}

pub fn App.start_replay(edit self) {
  if not @history.now.is_running() { @phase = :replay(0) }
}

pub fn App.advance_replay(edit self) {
  if @phase is :replay(tick) and tick < @history.tick() {
    @phase = :replay(tick + 1)
  } else {
    @end_replay()
  }
}

pub fn App.end_replay(edit self) {
  @phase = if @history.now.reaction.status is :cracked { :served } else { :playing }
}

pub fn App.rewind(edit self) {
  if @history.tick() > 0 { @rewind_to(@history.tick() - 1) }
}

pub fn App.restart(edit self) { @rewind_to(0) }

fn App.rewind_to(edit self, tick: Size) {
  @history.rewind_to(tick)
  @phase = :playing
  @refusal = none
}
