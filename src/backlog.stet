// What one game has still to save. The book decides when to try, and the shelf has the files.
import ./record { Record }
import ./shelf { Kind }
import ./week { MachineId }

type Run =
  | unsaved(Record)

  // A win whose machine has a best that isn't saved yet. Meanwhile it's saved as an unfinished
  // run, at the tick before its egg cracks, so that quitting doesn't lose it.
  | waiting(win: Record, is_saved: Bool)

// A best is kept apart from the run that won it, since she may begin another or win a worse one.
pub type Backlog { runs: Map<MachineId, Run>, bests: Map<MachineId, Record> }

pub fn Backlog.new() -> Backlog { Backlog { runs: Map(), bests: Map() } }

pub fn Backlog.is_empty(self) -> Bool { @runs.is_empty() and @bests.is_empty() }

pub fn Backlog.machines(self, kind: Kind) -> List<MachineId> {
  match kind {
    :best => @bests.keys()
    :run => @runs.keys()
  }
}

// The record that this file has still to be offered.
pub fn Backlog.unsaved(self, id: MachineId, kind: Kind) -> Record? {
  if kind is :best { return @bests.get(id) }
  match try @runs.get(id) {
    :unsaved(run) => run
    :waiting(win, is_saved) => if is_saved { none } else { win.before_the_crack() }
  }
}

pub fn Backlog.waiting_win(self, id: MachineId) -> read Record? {
  if @runs.get(id) is some(:waiting(win, _)) { win } else { none }
}

// Whether a run that has moves isn't saved. A win that's waiting doesn't count.
pub fn Backlog.has_unsaved_moves(self) -> Bool {
  @runs.any((_, run) => run is :unsaved(record) and not record.moves.is_empty())
}

pub fn Backlog.add_run(edit self, id: MachineId, take run: Record) { @runs[id] = :unsaved(run) }

pub fn Backlog.add_win(edit self, id: MachineId, take win: Record, is_new_best: Bool) {
  if is_new_best { @bests[id] = win }
  @runs[id] = :waiting(win, is_saved: false)
}

// Notes that this file needn't be offered its record again.
pub fn Backlog.cross_off(edit self, id: MachineId, kind: Kind) {
  if kind is :best {
    @bests.swap_remove(id)
  } else if edit @runs.get(id) is some(:waiting(_, is_saved)) {
    is_saved = true
  } else {
    @runs.swap_remove(id)
  }
}

// A win's run is over once it has been saved as the best, or compared with it.
pub fn Backlog.end_won_runs(edit self) {
  for id in @runs.keys().filter(id => not @bests.has(id)) {
    win = @waiting_win(id) else continue
    @add_run(id, Record { ..win, slate: :clean, moves: [] })
  }
}
