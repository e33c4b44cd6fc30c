// A win that has to wait, because its machine's best can't be saved yet.
import system { FakeDisk }
import server/scenarios { read_file_bytes, remove_file, set_disk_fault, wait, write_file }
import ./player { Player, monday }
import ./program {
  best_file, breakfast, press, quit, rows, run_file, screen, start, top, with_book,
}
import ./samples { slow_win, win }
import ./score { Score, Slate }

type Doing = win(Slate, is_slow: Bool) | start_afresh | begin_a_run | leave_and_return | quit

table keys_for(slate: Slate) -> Str {
  :clean   => ""
  :rewound => "du"
  :hinted  => "h"
}

fn Player.start_afresh(edit self) {
  _ = @press(if @app.is_mid_run() { "ry" } else { "r" })
}

test "a win outlasts a damaged best, and Enter makes it the best once the damage has gone"
    with scenarios {
  with_book(() => {
    is_damaged_first = each(false, true)
    if is_damaged_first { write_file(best_file, "toast") }
    game = start("monday 1")
    game.type_text(win)
    if not is_damaged_first {
      wait(1s)
      write_file(best_file, "toast")
    }

    quit(game, "\r\rq")
    expect read_file_bytes(best_file) == copy "toast".bytes
    remove_file(best_file)
    again = start("monday 1")
    expect top(screen(again)) == "Monday's breakfast seed 1 tick 46 ★★★"
    expect breakfast(again, "") == "★★★ finish 35, New best!"
    expect rows(press(again, "b")) == ["Monday's seed 1 ★★★ finish 35"]
  })
}

test "if the damage goes at breakfast, the win becomes the best and leaves no run" with scenarios {
  with_book(() => {
    game = start("monday 1")
    _ = press(game, win)
    wait(1s)
    write_file(best_file, "toast")
    _ = breakfast(game, "")
    remove_file(best_file)
    wait(2s)
    quit(game)
    expect rows(press(start(""), "b")) == ["Monday's seed 1 ★★★ finish 35"]
  })
}

test "the page lists a win that's waiting as an unfinished run, and opens it" with scenarios {
  with_book(() => {
    write_file(best_file, "toast")
    game = start("monday 1")
    _ = breakfast(game, win)
    expect rows(press(game, each("b", "rb", "nb")))
      == ["Monday's seed 1 best can't be read unfinished at tick 46"]
    expect top(press(game, "\r")).ends_with("Monday's breakfast seed 1 tick 46 ★★★")
  })
}

test "a run that's begun after a win is left alone when the damage goes, in either game"
    with scenarios {
  with_book(() => {
    write_file(best_file, "toast")
    (first, second) = (start("monday 1"), start("monday 1"))
    _ = breakfast(first, win)
    _ = press(each(first, second), "rdd")
    wait(1s)
    remove_file(best_file)
    for game in [first, second] { quit(game) }
    expect rows(press(start(""), "b")) == ["Monday's seed 1 ★★★ finish 35 unfinished at tick 2"]
  })
}

test "while no best can be saved, her last win is kept until she begins a run or discards it" (
  is_damaged: Bool,
  doings: List<Doing>,
) with Fs, Disk, FileInfo, FileControl = FakeDisk.new() {
  set_time_limit(120s)
  if is_damaged { Fs.files["book/monday-1.best"] = [0] } else { Fs.denied = ["book/monday-1.best"] }
  var player = Player.coming_back(), owed: Score? = none
  for doing in doings.first_items(6) {
    match doing {
      :win(slate, is_slow) => {
        player.start_afresh()
        _ = player.press("{keys_for(slate)}{if is_slow { slow_win } else { win }}\r\r")
        owed = Score { slate, finish: if is_slow { 36 } else { 35 } }
      }
      :start_afresh => {
        if player.app.is_mid_run() { owed = none }
        player.start_afresh()
      }
      :begin_a_run => {
        player.start_afresh()
        _ = player.press("d")
        owed = none
      }
      :leave_and_return => for id in [monday.next(), monday] {
        player.book.turn_to(edit player.app, id)
      }
      :quit => {
        _ = player.press("q")
        expect player.session.has_quit() or player.app.is_mid_run()
        player = Player.coming_back()
      }
    }

    // This is what she'd come back to after a kill.
    _ = player.wait(1s)
    var found = Player.coming_back().app
    if owed is some(score) {
      found.stand_back()
      expect found.phase is :replay(_) and found.score() == score
    } else {
      expect found.history == player.app.history
    }

    expect Fs.files.get("book/monday-1.best") == if is_damaged { [0] } else { none }
  }
}

test "neither c nor q asks about a win that's waiting, even if its run can't be saved either"
    with scenarios {
  with_book(() => {
    write_file(best_file, "toast")
    game = start("monday 1")
    match each(0..3) {
      0 => {}
      1 => write_file(run_file, "toast")
      else => set_disk_fault(:full)
    }

    _ = press(game, "{win}\r")
    if each(false, true) { return quit(game) }
    expect top(press(game, "c")).ends_with("tick 0 ★★")
  })
}

test "if the run and the best are both damaged, a win isn't saved, and q doesn't ask"
    with scenarios {
  with_book(() => {
    files = [run_file, best_file]
    for file in files { write_file(file, "toast") }
    game = start("monday 1")
    expect screen(game).contains("The book can't read the saved run or the best.")
    expect breakfast(game, win).starts_with("★★★ finish 35,")
    expect top(screen(game)).starts_with("Not saved")
    quit(game)
    for file in files { expect read_file_bytes(file) == copy "toast".bytes }
  })
}
