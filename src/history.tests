import ./samples { two_fuses }

type Step = play(Move) | rewind(u8)

test "every tick is what the moves before it lead to, whatever was rewound" (steps: List<Step>) {
  var history = History.new(Game.new(two_fuses()))
  for step in steps {
    match step {
      :play(move) => history.play(move) catch _ {}
      :rewind(ticks) => history.rewind_to(max(history.tick() - ticks % 3, 0))
    }
  }

  var game = Game.new(two_fuses())
  for tick, move in history.moves {
    expect history.at(tick) == game
    game.play(move)
  }

  expect history.now == game
}
