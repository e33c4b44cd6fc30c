import ./samples { missing_skittle, needs_detour, record_of, two_fuses }

test "any run comes back from its bytes tick for tick" (moves: List<Move>, slate: Slate) {
  var run = History.new(Game.new(two_fuses()))
  for move in moves {
    run.play(move) catch _ {}
  }

  record = Record { played_at: 7, slate, moves: run.moves, stages: two_fuses() }
  expect Record.decode(record.encode()) == record and record.play_on(two_fuses()) == run
}

test "a move that the rules refuse isn't played, and nor is one after the end" {
  expect record_of(missing_skittle(), ">....t").play_on(missing_skittle())?.tick() == 6
  expect record_of(missing_skittle(), each("<....t", ">t", "..........."))
      .play_on(missing_skittle())
    is none
}

test "a run isn't played on another machine, even if its moves could be" {
  expect record_of(missing_skittle(), ">.").play_on(needs_detour()) is none
}

test "a changed byte is noticed, and so is a file that's cut short or added to" {
  contents = record_of(missing_skittle(), ">....t").encode()
  for at in 0..contents.size {
    var changed = copy contents
    changed[at] ^= 1
    expect Record.decode(changed) is none and Record.decode(contents[..at]) is none
  }

  expect Record.decode(concat([contents, " "])) is none
}
