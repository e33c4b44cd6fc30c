// The book's page, which lists her machines.
import extra/tui { Run }
import ./app { App }
import ./palette { danger, faint, plain, run, star_style }
import ./score { Score }
import ./week { MachineId }

// `tick` is where its unfinished run stopped.
pub data Row {
  id: MachineId,
  played_at: Int,
  best: Score?,
  tick: Size?,
  is_best_unreadable: Bool,
  is_run_unreadable: Bool,
}

pub data Page {
  rows: List<Row>,
  selected: Size = 0,
  notice: Text? = none,  // About the whole book.
  remark: Text? = none,  // About the machine that's selected.
  replay: App? = none,   // A best is replayed on a machine of its own, so that hers is left alone.
}

pub fn Page.select(edit self, at: Size) {
  if at != @selected { (@selected, @remark) = (at, none) }
}

pub fn Row.line(self) -> List<Run> {
  best = if @is_best_unreadable {
    run("best can't be read", danger)
  } else if @best is some(score) {
    run(score.text(), star_style)
  } else {
    run("no best yet", faint)
  }

  unfinished = if @is_run_unreadable {
    run("run can't be read", danger)
  } else {
    run(@tick.map(tick => "unfinished at tick {tick}") else "", plain)
  }

  [
    run("{@id.day.title()}'s seed {@id.seed}".pad_end(30), plain),
    run(best.text.pad_end(21), best.style),
    unfinished,
  ]
}
