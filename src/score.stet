// What a run is worth: its stars, and how early she finished.
import ./game { Move }

// The most help that she has had since she started the machine afresh.
pub table Slate | stars: Size {
  clean         | 3
  rewound       | 2
  hinted        | 1
}

pub fn Slate.text(self) -> Text { "★".repeat(@stars) }

// `finish` is the tick on which she last fitted a part.
pub data Score { slate: Slate, finish: Size }

pub fn Score.of(moves: [Move], slate: Slate) -> Score {
  claim result.slate == slate and result.finish <= moves.size
  claim result.finish == 0 or moves[result.finish - 1] is :fit(_)
  claim every at in result.finish..moves.size { moves[at] is not :fit(_) }

  last_fit = moves.find_last_where(move => move is :fit(_))
  Score { slate, finish: if last_fit is some(at) { at + 1 } else { 0 } }
}

pub fn Score.beats(self, other: Score) -> Bool {
  claim if @slate.stars != other.slate.stars { result == (@slate.stars > other.slate.stars) }
  claim if @slate.stars == other.slate.stars { result == (@finish < other.finish) }

  (-@slate.stars, @finish) < (-other.slate.stars, other.finish)
}

pub fn Score.text(self) -> Text { "{@slate.text()} finish {@finish}" }

test "the finish is the tick of the last fit, whatever she did afterward" {
  moves: List<Move> = [:pick_up, :fit(:first), :scavenge, :fit(:second), :drop(:first), :wait]
  expect Score.of(moves, :rewound).text() == "★★ finish 4"
}
