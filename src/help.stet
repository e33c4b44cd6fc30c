// The page that explains the game.
import extra/tui { Run }
import ./hud
import ./palette { danger, good, hook_style, inventor_style, mark, plain, run, tag }
import ./parts { Motion }

pub const width = 76

// With its border, this fills a screen of 24 rows at most.
pub fn page() -> List<List<Run>> {
  motions = Motion.all.flat_map(motion => [mark(motion), run(" {motion.name}  ", plain)])
  [
    [
      run("The marble is already rolling, and the machine is full of ", plain),
      run("gaps", danger),
      run("!", plain),
    ],
    [
      run("You are the inventor, ", plain),
      run("Ö", inventor_style),
      run(". Each move you make runs it on by one tick, so", plain),
    ],
    [run("take your time to think. Fill each gap before its countdown ends.", plain)],
    [],
    [run("Each part accepts one kind of motion:  ", plain)] + motions,
    [run("So ", plain)]
      + tag(:seesaw)
      + [run(" can set off ", plain)]
      + tag(:boot)
      + [run(", but not ", plain)]
      + tag(:kettle)
      + [run(".", plain)],
    [],
    [run("You carry two parts. Find them on the floor, or take them from stages", plain)],
    [
      run("that have already fired. The ones you need turn ", plain),
      run("green", good),
      run(". Fuses burn once.", plain),
    ],
    [
      run("To buy time, hang honey, a tortoise, a teabag or a candle on its ", plain),
      run("hook", hook_style),
      run(".", plain),
    ],
    [run("The book saves your runs and bests: ★★★ unaided, ★★ with rewinds, and", plain)],
    [run("★ with a hint. The most stars, and then the earliest last fit, is best.", plain)],
    [],
    hud.keys([("←→ or a d", "walk"), ("↑↓ or w s", "climb a ladder"), (".", "wait")]),
    hud.keys([("Space", "take or fit, whichever helps"), ("1 2", "fit or drop that hand's part")]),
    hud.keys([("t", "take from the machine"), ("g", "grab from the floor")]),
    hud.keys([("[ ]", "look up and down"), ("u", "rewind a tick"), ("h", "hint")]),
    hud.keys([("c", "take over from a replay, which counts as a rewind")]),
    hud.keys([
      ("r", "start again"),
      ("n", "new machine"),
      ("b", "book"),
      ("?", "this page"),
      ("q", "quit"),
    ]),
    [],
    [run("Press Enter to play.", good)],
  ]
}

test "the page fits a screen of 80 by 24" {
  expect page().size <= 22 and page().all(row => tui.row_width(row) <= width - 4)
}
