// These tests follow the hints by their words, as a player does.
import ./controls
import ./game { Hand }
import ./layout { Direction }
import ./routes { Routes }

fn number_after(hint: Str, word: Str) -> Int? {
  (try hint.cut_text("{word} ").1).cut(' ').0.to_int()
}

table direction_of(arrow: Char) -> Direction? {
  '←'  => :left
  '→'  => :right
  '↑'  => :up
  '↓'  => :down
  else => none
}

fn App.last_move_of(self, hint: Str) -> Move {
  if hint.contains("take the") { return :scavenge }
  if hint.contains("pick up the") { return :pick_up }
  hand = Hand.all.first_where(
    hand => @game().held(hand) is some(part) and hint.ends_with("{part.name}.")
  )
  controls.hand_move(@game(), hand else panic("she doesn't hold that part"))
}

// Does one errand, which must go by a shortest walk, and fit no part that's wrong.
fn App.follow(edit self, hint: Str) {
  (from, path) = (@game().spot, hint.char_list().filter_map(direction_of))
  for direction in path { @play(:walk(direction)) }
  expect path.size == Routes.new(@game().stages).distance(from, @game().spot)
  for _ in 0..(number_after(hint, "wait") else 0) { @play(:wait) }
  move = @last_move_of(hint)
  @play(move)
  expect @refusal is none
  expect move is not :fit(_) or forecast.Forecast.new(@game()).fault_at(@game().spot) is none
}

test "whatever she has played and rewound, the hints save the egg with no false step" (
  seed: Seed,
  blunders: List<Move>,
  rewinds: u8,
) {
  var app = App.new(:tuesday, seed)
  for move in copy app.puzzle.solution.first_items(seed % 40) + blunders { app.play(move) }
  if app.phase is :cracked { return }
  app.ask_for_hint()
  for _ in 0..rewinds % 16 { app.rewind() }

  // At most the first hint says to rewind.
  for asked in 0..100 {
    if app.can_stand_back() { break }
    if app.hint() is none { app.ask_for_hint() }
    hint = app.hint() else panic("she asked for one")
    if number_after(hint, "rewind") is some(ticks) {
      expect asked == 0
      for _ in 0..ticks { app.rewind() }
    } else {
      app.follow(hint)
    }
  }

  app.stand_back()
  expect app.history.now.reaction.status is :cracked
}

test "a run that's resumed has the same ticks and stars, and rewinds as it would have" (
  moves: List<Move>,
  is_hinted: Bool,
) {
  fresh = App.new(:monday, 1)
  var played = copy fresh
  for move in moves { played.play(move) }
  if is_hinted { played.ask_for_hint() }
  var again = resumed(fresh, played.record(0)) else panic("it was played on this machine")
  for _ in 0..=moves.size {
    expect again.history == played.history and again.slate == played.slate
    again.rewind()
    played.rewind()
  }
}
