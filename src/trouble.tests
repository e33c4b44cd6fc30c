// What the book does when a save fails or a file is damaged. A win that has to wait is in
// backlog.tests.
import server/scenarios {
  read_file_bytes, remove_file, set_disk_fault, start_command, wait, write_file,
}
import ./program {
  best_file, breakfast, damage, down, folder, press, quit, rows, run_file, saved, screen, start,
  top, with_book,
}
import ./samples { slow_win, win }

with scenarios

// ## Saves that fail, and when q asks

test "if the book's place is a plain file, she plays on unsaved, and q asks" {
  with_book(() => {
    write_file("/state", "toast")
    game = start("monday 1")
    expect top(press(game, "d")) == "Not saved Monday's breakfast seed 1 tick 1 ★★★"
    expect press(game, "q").contains("y yes")
    quit(game, "y")
  })
}

test "a save that failed is tried again, and then q doesn't ask" {
  with_book(() => {
    game = start("monday 1")
    set_disk_fault(:full)
    expect press(game, "dq").contains("y yes") and top(press(game, "n")).starts_with("Not saved")
    set_disk_fault(:ok)
    wait(1s)
    expect top(screen(game)) == "Monday's breakfast seed 1 tick 1 ★★★"
    quit(game)
    expect saved("monday 1") == "tick 1 ★★★"
  })
}

test "a run that isn't saved can be left and opened again, and q asks until it's safe" {
  with_book(() => {
    quit(start("tuesday 5"), "hq")
    write_file(run_file, "toast")
    game = start("monday 1")
    expect top(press(game, "ddb{down}\r")) == "Not saved Tuesday's breakfast seed 5 tick 0 ★"
    expect press(game, "q").contains("y yes")
    expect top(press(game, "nb\r")) == "Not saved Monday's breakfast seed 1 tick 2 ★★★"
    remove_file(run_file)
    quit(game)
    expect saved("monday 1") == "tick 2 ★★★"
  })
}

test "in mid-run q asks while the screen says Not saved, even if that's only a best" {
  with_book(() => {
    write_file(best_file, "toast")
    game = start("monday 1")
    _ = press(game, "{win}\r\rrdd")
    wait(1s)
    expect saved("monday 1") == "tick 2 ★★★"
    expect top(screen(game)).starts_with("Not saved") and press(game, "q").contains("y yes")
  })
}

test "a best that can't be saved stands meanwhile, and is saved from another machine" {
  with_book(() => {
    game = start("monday 1")
    set_disk_fault(:full)
    expect breakfast(game, win) == "★★★ finish 35, New best!"
    expect breakfast(game, "r{slow_win}") == "★★★ finish 36, The best stands: ★★★ finish 35"
    expect top(press(game, "n")).starts_with("Not saved Tuesday")
    set_disk_fault(:ok)
    quit(game)
    expect breakfast(start("monday 1"), slow_win) == "★★★ finish 36, The best stands: ★★★ finish 35"
  })
}

test "whatever fails as the egg cracks, nothing is damaged, and the best is no worse" {
  with_book(() => {
    quit(start("monday 1"), "{slow_win}\rq")
    quit(start("monday 1"), "{win}q")
    simulate(() => {
      game = start_command("monday 1", has_terminal: true)
      game.type_text("\r\x03")
      _ = game.wait_for_exit(1m)
    })

    // Either the win is in the book, or the run that's about to win still is. That's at tick 46 if
    // saving the best failed, or seemed to.
    expect rows(press(start("tuesday 5"), "b")) is ["Monday's seed 1 ★★★ finish 35"]
      | ["Monday's seed 1 ★★★ finish 35 unfinished at tick 35"]
      | ["Monday's seed 1 ★★★ finish 36 unfinished at tick 35"]
      | ["Monday's seed 1 ★★★ finish 35 unfinished at tick 46"]
      | ["Monday's seed 1 ★★★ finish 36 unfinished at tick 46"]
  })
}

// ## Damaged files

test "a run with a move that's refused is neither played nor overwritten" {
  with_book(() => {
    quit(start("monday 1"), "dd.....tq")
    damaged = damage(run_file, (edit record) => record.moves[0] = :walk(:left))
    game = start("monday 1")
    expect screen(game).contains("The book can't read the saved run.")
    expect top(screen(game)).ends_with("tick 0 ★★★")
    expect press(game, "dq").contains("y yes") and top(screen(game)).starts_with("Not saved")
    quit(game, "y")
    expect read_file_bytes(run_file) == damaged
  })
}

test "damage that comes while she plays is reported and left alone" {
  with_book(() => {
    game = start("monday 1")
    write_file(run_file, "toast")
    expect press(game, "dh").contains("The book can't read the saved run.")
    quit(game, "\x03")
    expect read_file_bytes(run_file) == copy "toast".bytes
  })
}

test "a damaged run doesn't keep a best out of the book" {
  with_book(() => {
    write_file(run_file, "toast")
    game = start("monday 1")
    expect breakfast(game, win) == "★★★ finish 35, New best!"
    expect top(screen(game)).starts_with("Monday")
    expect read_file_bytes(best_file) is not none
  })
}

test "a best that doesn't crack its egg is left alone, and runs are still saved" {
  with_book(() => {
    quit(start("monday 1"), "{slow_win}\rq")
    damaged = damage(best_file, (edit record) => record.moves.truncate(46))
    game = start("monday 1")
    expect screen(game).contains("The book can't read the best.")
    expect breakfast(game, win) == "★★★ finish 35, The book can't read the best."
    expect top(screen(game)).starts_with("Not saved")
    expect top(press(game, "n")).starts_with("Tuesday")
    quit(game, "dq")
    quit(start("monday 1"), "ryddq")
    expect saved("monday 1") == "tick 2 ★★★"
    expect read_file_bytes(best_file) == damaged
  })
}

test "if her place is damaged, it's left alone, and runs are still saved" {
  with_book(() => {
    quit(start("tuesday 5"), "dq")
    write_file("{folder}/place", "toast")
    game = start("")
    expect screen(game).contains("The book can't read your place in the week.")
    expect top(screen(game)).starts_with("Monday")
    quit(game, "dq")
    expect read_file_bytes("{folder}/place") == copy "toast".bytes
  })
}
