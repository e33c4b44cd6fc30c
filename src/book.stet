// The breakfast book, as one game sees it: what's on the shelf, and what it still has to save.
import ./app { App, is_taken_over, resumed }
import ./backlog { Backlog }
import ./machine { Stage }
import ./page { Page, Row }
import ./record { Record }
import ./score { Score }
import ./shelf { Kind, Shelf, Unreadable }
import ./week { MachineId }

// How the last egg that she cracked compares with its machine's best.
pub type Verdict = new_best | stands(Score) | unknown

pub type Book {
  shelf: Shelf,
  backlog: Backlog = Backlog.new(),
  place: MachineId? = none,  // The machine that she'd come back to, if she left now.
  is_place_saved: Bool = true,

  // The open machine's run, as it was after the last key.
  seen: Record = Record { played_at: 0, slate: :clean, moves: [], stages: [] },
  is_seen_won: Bool = false,  // Whether that run has cracked its egg.

  told: List<Text> = [],  // What she's been told can't be read, since she opened the machine.
  pub readonly is_failing: Bool = false,  // Whether the last save left out anything that matters.
  pub readonly verdict: Verdict = :unknown,
  pub page: Page? = none,
}

// How long a save waits for another game that's saving the same file. The screen stands still
// meanwhile, so one that can be tried again soon gives up.
pub const brief_wait = 100ms
pub const last_wait = 2s

pub fn Book.new(take folder: Path?) -> Book { Book { shelf: Shelf { folder } } }

// Even if the file is unreadable, `record` can be one that isn't saved.
data Found { record: Record?, unreadable: Unreadable? = none }

fn Book.find(self, id: MachineId, kind: Kind, stages: [Stage]?) -> Found {
  var found = (Found { record: @shelf.read(id, kind, stages) }) catch unreadable {
    Found { record: none, unreadable }
  }

  // As on the shelf, a record counts only on the very machine that it was played on.
  unsaved = @backlog.unsaved(id, kind) else return found
  if stages is some(own) and unsaved.stages != own { return found }
  if found.record is some(kept) and not shelf.replaces(kind, unsaved, kept, now()) { return found }
  found.record = unsaved
  found
}

fn now() -> Int { Clock.now().ms() }

table title(kind: Kind) -> Str {
  :best => "the best"
  :run  => "the saved run"
}

// Saving can leave her a notice, and changes nothing else.
pub spec fn is_untouched(app: App, before: App) -> Bool {
  app.history == before.history
    and app.puzzle == before.puzzle
    and app.slate == before.slate
    and app.phase == before.phase
    and app.question == before.question
}

fn Book.tell(edit self, edit app: App, unreadable: Str) {
  if @told.has(unreadable) { return }
  @told.push(unreadable)
  app.notice = "The book can't read {@told.join(" or ")}."
}

// It's none if the machine has no run and no best, not even one that can't be read.
fn Book.row(self, id: MachineId) -> Row? {
  (run, best) = (@find(id, :run, none), @find(id, :best, none))
  row = Row {
    id,
    played_at: max(run.record?.played_at else 0, best.record?.played_at else 0),
    best: best.record?.score(),
    tick: if run.record is some(record) and record.has_begun() { record.moves.size } else { none },
    is_best_unreadable: best.unreadable is not none,
    is_run_unreadable: run.unreadable is not none,
  }

  is_blank =
    row.best is none and row.tick is none and run.unreadable is none and best.unreadable is none
  if is_blank { none } else { row }
}

// This stops at the first machine that has anything, so a large book doesn't slow the start.
fn Book.is_empty(self) -> Bool {
  machines = @shelf.machines() catch _ { return false }
  machines.all(id => @row(id) is none)
}

pub fn Book.open_page(edit self) {
  var notice: Text? = none
  var machines = @shelf.machines() catch _ {
    notice = "The book can't read its folder."
    Set<MachineId>()
  }

  for kind in Kind.all { machines.extend(@backlog.machines(kind)) }
  rows = machines.filter_map(id => @row(id)).sorted_by(row => row.played_at).reversed()
  @page = Page { rows, notice }
}

pub fn Book.close_page(edit self) { @page = none }

// The machine's best, at the start of its replay. It's none if there isn't one that can be read.
pub fn Book.replay_of_best(self, id: MachineId) -> App? {
  fresh = App.new(id.day, id.seed)
  found = @find(id, :best, fresh.puzzle.stages)
  if found.unreadable is not none { return none }
  var best = resumed(fresh, try found.record) else panic("it was checked on this machine")
  best.start_replay()
  best
}

// Opens the machine that the game starts with: the one that she has `chosen`, or else her place in
// the week, or else `fresh`.
pub fn Book.begin(edit self, chosen: MachineId?, fresh: MachineId) -> App {
  var is_place_lost = false
  place = @shelf.place() catch _ {
    is_place_lost = true
    none
  }

  is_empty = @is_empty()
  id = chosen else if is_empty { fresh } else { place else fresh }
  var opened = @open(App.new(id.day, id.seed))
  opened.is_reading_help = is_empty
  if is_place_lost { @tell(edit opened, place_title) }
  opened
}

const place_title = "your place in the week"

// Takes up a machine that has just been made, from wherever its unfinished run stopped.
fn Book.open(edit self, take fresh: App) -> App {
  // She's just where the run that was found stopped, and not a tick later.
  claim last Book.find(kind: :run) returned found and match found.record {
    some(record) => result.history.moves == record.moves
      and result.slate == record.slate
      and result.puzzle.stages == record.stages
    none => result.history.moves == old fresh.history.moves
  }

  found = @find(fresh.id(), :run, fresh.puzzle.stages)
  record = found.record else fresh.record(0)
  var opened = resumed(fresh, record) else panic("it was checked on this machine")
  @start_following(record)
  if found.unreadable is not none { @tell(edit opened, title(:run)) }
  if @find(fresh.id(), :best, fresh.puzzle.stages).unreadable is not none {
    @tell(edit opened, title(:best))
  }

  opened
}

// Forgets the machine that was open, for one whose run is in this record.
fn Book.start_following(edit self, take record: Record) {
  (@seen, @is_seen_won) = (record, false)
  @place = none
  @told.clear()
}

// Opens another machine, and keeps the run that she leaves.
pub fn Book.turn_to(edit self, edit app: App, id: MachineId) {
  @follow(edit app)
  @save(edit app, last_wait)
  app = @open(App.new(id.day, id.seed))
  @follow(edit app)
}

// Opens the machine of a best that's being replayed, for her to play on from there. That takes the
// place of its unfinished run, while a run that she leaves on another machine is kept.
pub fn Book.take_over(edit self, edit app: App, take best: App) {
  claim if (old best).can_take_over() { is_taken_over(app, old best, (old best).shown_tick()) }

  @follow(edit app)
  @save(edit app, last_wait)
  @start_following(best.record(0))
  app = best
  app.take_over()
  @follow(edit app)
}

// Whether taking over this replay would discard another run's moves. `app` is the open machine.
pub fn Book.would_discard_a_run(self, app: App, replayed: App) -> Bool {
  // If not, then any unfinished moves on that machine, open or in the book, are the replay's own.
  claim if not result
      and app.id() == replayed.id()
      and app.history.now.reaction.status is not :cracked {
    app.history.tick() == 0 or app.history.moves == replayed.history.moves
  }

  claim if not result {
    last Book.find(id: replayed.id(), kind: :run) returned found and match found.record {
      some(run) => run.moves.size == 0
        or run.moves == replayed.history.moves
        or (@backlog.waiting_win(replayed.id()) is some(win)
          and win.moves == replayed.history.moves
          and run == win.before_the_crack())
      none => found.unreadable is not some(Unreadable { is_out_of_reach: true })
    }
  }

  moves = replayed.history.moves
  if app.id() == replayed.id() and app.is_mid_run() and app.history.moves != moves { return true }

  // Damage is never overwritten, but a file that can't be opened now may open for a later save.
  found = @find(replayed.id(), :run, replayed.puzzle.stages)
  run = found.record else return found.unreadable?.is_out_of_reach == true
  if run.moves.is_empty() { return false }

  // The file of a win that's waiting holds all but its last move, unless a second game has saved
  // another run there since.
  if @backlog.waiting_win(replayed.id()) is some(win) and run == win.before_the_crack() {
    win.moves != moves
  } else {
    run.moves != moves
  }
}

// The last save. It marks her place again, since another game may have marked its own.
pub fn Book.close(edit self, edit app: App) {
  claim is_untouched(app, old app)

  @is_place_saved = false
  @save(edit app, last_wait)
}

// Notes whatever the last key did to the run. Moves wait for the next `save`, but a star that's
// lost is saved at once, so that a kill can't win it back.
pub fn Book.follow(edit self, edit app: App) {
  claim is_untouched(app, old app)

  is_new_place = @note_place(app)
  change = @note_run(app)
  if change is :won {
    @save_win(edit app, @seen)
  } else if change is :stars or is_new_place {
    @save(edit app, brief_wait)
  }
}

fn is_won(app: App) -> Bool { app.history.now.reaction.status is :cracked }

// Returns whether her place has changed. Once the egg has cracked, it's the next machine.
fn Book.note_place(edit self, app: App) -> Bool {
  place = if is_won(app) { app.id().next() } else { app.id() }
  if @place == place { return false }
  (@place, @is_place_saved) = (place, false)
  true
}

// The most important thing that has changed in the open machine's run.
type Change = nothing | moves | stars | won

// Puts a run that has changed in the backlog, unless it's a win, which is left to `save_win`.
fn Book.note_run(edit self, app: App) -> Change {
  has_same_stars = app.slate == @seen.slate
  if has_same_stars and app.history.moves == @seen.moves { return :nothing }
  was_waiting = @is_seen_won and @backlog.waiting_win(app.id()) is not none
  (@seen, @is_seen_won) = (app.record(@seen.played_at), is_won(app))

  // Discarding a run isn't playing, so it can't displace one that another game has played since.
  if @seen.has_begun() { @seen.played_at = now() }
  if is_won(app) { return :won }

  // Going back to the marble from a win that's waiting neither begins a run nor discards one.
  if @seen.has_begun() or not was_waiting { @backlog.add_run(app.id(), @seen) }
  if has_same_stars { :moves } else { :stars }
}

// Enters a win, saves it at once, and finds out how it compares with the best.
fn Book.save_win(edit self, edit app: App, win: Record) {
  id = app.id()
  is_new_best =
    @find(id, :best, win.stages).record.map(best => win.score().beats(best.score())) else true
  @backlog.add_win(id, win, is_new_best)
  @save(edit app, last_wait)

  // Another game may have got a better one in first.
  @verdict = match @find(id, :best, win.stages) {
    Found { record: some(best), unreadable: none } => {
      if is_new_best and best == win { :new_best } else { :stands(best.score()) }
    }
    else => :unknown
  }
}

pub fn Book.has_unsaved(self) -> Bool { not @backlog.is_empty() or not @is_place_saved }

// Saves all that it can, and keeps the rest for another try.
pub fn Book.save(edit self, edit app: App, wait: Duration) {
  claim is_untouched(app, old app)

  @is_failing = false
  for id in @backlog.machines(:best) { @offer(edit app, id, :best, wait) }
  @backlog.end_won_runs()
  for id in @backlog.machines(:run) { @offer(edit app, id, :run, wait) }
  @save_place(edit app, wait)
}

// Offers the shelf one record from the backlog.
fn Book.offer(edit self, edit app: App, id: MachineId, kind: Kind, wait: Duration) {
  record = @backlog.unsaved(id, kind) else return
  @shelf.offer(id, kind, record, wait) catch e {
    if e is Unreadable(_) { @meet_damage(edit app, id, kind, record) } else { @is_failing = true }
    return
  }

  @backlog.cross_off(id, kind)
}

// The file that should hold this record is damaged, and stays so until she moves it away.
fn Book.meet_damage(edit self, edit app: App, id: MachineId, kind: Kind, record: Record) {
  is_open = id == app.id()
  if is_open { @tell(edit app, title(kind)) }
  if not record.has_begun() { return @backlog.cross_off(id, kind) }  // There's nothing to lose.

  // A win that's kept out by damage only matters on its own machine.
  is_win = kind is :best or @backlog.waiting_win(id) is not none
  if is_open or not is_win { @is_failing = true }
}

fn Book.save_place(edit self, edit app: App, wait: Duration) {
  if not @is_place_saved and @place is some(id) {
    @is_place_saved = true
    @shelf.mark_place(id, wait) catch e {
      // Damage here loses no run, so it's told of, and not tried again.
      if e is Unreadable(_) { @tell(edit app, place_title) } else { @is_place_saved = false }
    }
  }

  if not @is_place_saved { @is_failing = true }
}

// Whether she has to be asked before she quits, going by the last save.
pub fn Book.would_lose_a_run(self, app: App) -> Bool {
  claim if @is_failing
      and app.history.tick() > 0
      and app.history.now.reaction.status is not :cracked {
    result
  }

  claim every id: MachineId {
    if @backlog.unsaved(id, :run) is some(run) and run.moves.size > 0 {
      result or (@backlog.waiting_win(id) is some(win) and run == win.before_the_crack())
    }
  }

  (@is_failing and app.is_mid_run()) or @backlog.has_unsaved_moves()
}
