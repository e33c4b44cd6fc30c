// The breakfast book, as one game sees it: what's on the shelf, and what it still has to save.
import ./app { App, resumed }
import ./machine { Stage }
import ./record { Record }
import ./score { Score }
import ./shelf { Kind, Shelf, Unreadable }
import ./week { MachineId }

// How the last egg that she cracked compares with its machine's best.
pub type Verdict = new_best | stands(Score) | unknown

pub type Book {
  shelf: Shelf,
  unsaved: Map<(MachineId, Kind), Record> = Map(),

  // The open machine's run, as it was after the last key.
  seen: Record = Record { played_at: 0, slate: :clean, moves: [], stages: [] },
  told: List<Text> = [],  // What she's been told can't be read, since she opened the machine.
  pub readonly is_failing: Bool = false,  // Whether the last save left something out.
  pub readonly verdict: Verdict = :unknown,
}

// How long a save waits for another game that's saving the same file. The screen stands still
// meanwhile, so one that can be tried again soon gives up.
pub const brief_wait = 100ms
pub const last_wait = 2s

pub fn Book.new(take folder: Path?) -> Book { Book { shelf: Shelf { folder } } }

// If the file is damaged, `record` can still be one that isn't saved.
data Found { record: Record?, is_unreadable: Bool }

fn Book.find(self, id: MachineId, kind: Kind, stages: [Stage]?) -> Found {
  unsaved: read Record? = @unsaved.get((id, kind))
  kept = @shelf.read(id, kind, stages) catch _ {
    return Found { record: unsaved, is_unreadable: true }
  }

  is_kept = kept is some(older)
    and (unsaved is none
      or unsaved is some(newer) and not shelf.replaces(kind, newer, older, now()))
  Found { record: if is_kept { kept } else { unsaved }, is_unreadable: false }
}

fn now() -> Int { Clock.now().ms() }

table title(kind: Kind) -> Str {
  :best => "the best"
  :run  => "the saved run"
}

fn Book.tell(edit self, edit app: App, unreadable: Str) {
  if @told.has(unreadable) { return }
  @told.push(unreadable)
  app.notice = "The book can't read {@told.join(" or ")}."
}

// Takes up a machine that has just been made, from wherever its unfinished run stopped.
pub fn Book.open(edit self, take fresh: App) -> App {
  found = @find(fresh.id(), :run, fresh.puzzle.stages)
  record = found.record else fresh.record(0)
  var opened = resumed(fresh, record) else panic("it was checked on this machine")
  @seen = record
  @told.clear()
  if found.is_unreadable { @tell(edit opened, title(:run)) }
  if @find(fresh.id(), :best, fresh.puzzle.stages).is_unreadable {
    @tell(edit opened, title(:best))
  }

  opened
}

// Opens another machine, and keeps the run that she leaves.
pub fn Book.turn_to(edit self, edit app: App, id: MachineId) {
  @follow(edit app)
  @save(edit app, last_wait)
  app = @open(App.new(id.day, id.seed))
  @save(edit app, brief_wait)
}

// Notes whatever the last key did to the run. Moves wait for the next `save`, but a star that's
// lost is saved at once, so that a kill can't win it back.
pub fn Book.follow(edit self, edit app: App) {
  if app.history.moves == @seen.moves and app.slate == @seen.slate { return }
  is_urgent = app.slate != @seen.slate
  @seen = app.record(@seen.played_at)

  // Discarding a run isn't playing, so it can't displace one that another game has played since.
  if @seen.has_begun() { @seen.played_at = now() }
  if app.history.now.reaction.status is :cracked { return @enter_win(edit app, @seen) }
  @unsaved[(app.id(), :run)] = @seen
  if is_urgent { @save(edit app, brief_wait) }
}

fn Book.enter_win(edit self, edit app: App, win: Record) {
  id = app.id()
  @unsaved[(id, :run)] = Record { ..win, slate: :clean, moves: [] }
  is_new =
    @find(id, :best, win.stages).record.map(best => win.score().beats(best.score())) else true
  if is_new { @unsaved[(id, :best)] = win }
  @save(edit app, last_wait)

  // Another game may have got a better one in first.
  @verdict = match @find(id, :best, win.stages) {
    Found { record: some(best), is_unreadable: false } => {
      if is_new and best == win { :new_best } else { :stands(best.score()) }
    }
    else => :unknown
  }
}

pub fn Book.has_unsaved(self) -> Bool { not @unsaved.is_empty() }

// Saves all that it can, and keeps the rest for another try.
pub fn Book.save(edit self, edit app: App, wait: Duration) {
  var refused = Set<MachineId>()
  for key in @unsaved.keys().sorted_by(key => key.1 is :run) {
    (id, kind) = key
    record = @unsaved.get(key) else panic("it's one of the keys")

    // A run stays on the shelf until the best that it became is there.
    if refused.has(id) and not record.has_begun() { continue }
    @shelf.offer(id, kind, record, wait) catch e {
      if e is not Unreadable(_) {
        refused.add(id)
        continue
      }

      if id == app.id() { @tell(edit app, title(kind)) }
      if record.has_begun() { continue }  // Otherwise there's nothing to lose.
    }

    @unsaved.swap_remove(key)
  }

  // A best that's kept out by damage only matters on its own machine.
  @is_failing =
    not refused.is_empty() or @unsaved.any(((id, kind), _) => kind is :run or id == app.id())
}

// Whether she has to be asked before she quits, going by the last save.
pub fn Book.would_lose_a_run(self, app: App) -> Bool {
  (@is_failing and app.is_mid_run())
    or @unsaved.any((key, record) => key.1 is :run and not record.moves.is_empty())
}
