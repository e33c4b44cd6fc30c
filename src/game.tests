import ./samples { after, missing_skittle, needs_detour, two_fuses }

test "a part that has fired can be carried ahead to fire again" {
  game = after(missing_skittle(), ">....t>>>1.....")
  expect game.reaction.status is :cracked
  expect game.stages[1].part is none and game.stages[4].part == :skittle
  expect game.hands == [none, none]
}

test "a repair that's one tick late is too late" {
  expect after(missing_skittle(), ">....t.>>>").reaction.status is :jammed
  expect after(missing_skittle(), ">....t.>>>1") fails Refusal.run_is_over
}

test "a part can't be taken until it has finished firing" {
  expect after(missing_skittle(), ">t") fails Refusal.not_fired
  expect after(missing_skittle(), ">...t") fails Refusal.firing
  expect after(missing_skittle(), "....t") fails Refusal.built_in
}

test "a detour buys the time for a repair" {
  expect after(needs_detour(), ">....t>>").reaction.status is :jammed
  expect after(needs_detour(), "g>>1<t>>>1.............").reaction.status is :cracked
}

test "a detour can be scavenged once it has fired" {
  expect after(needs_detour(), "g>>1<t>>>1<<....t").hands == [:tortoise, none]
}

test "a hook can't be used once the reaction is on it" {
  expect after(needs_detour(), "g>>..1") fails Refusal.too_late
}

test "a detour that she hung can't be taken down while it fires" {
  expect after(needs_detour(), "g>>1{".".repeat(each(1..12))}t") fails Refusal.firing
}

test "a part can't go back in a stage that the reaction has left behind" {
  expect after(missing_skittle(), ">....t1") fails Refusal.too_late
  expect after(needs_detour(), "g>>...1") fails Refusal.too_late
}

test "a burnt fuse can't be taken, but a fresh one does the job" {
  expect after(two_fuses(), ">g>>>1<...t") fails Refusal.spent
  expect after(two_fuses(), ">g>>>1.............").reaction.status is :cracked
}

test "the wrong part goes in, but doesn't fire" {
  game = after(two_fuses(), ">>g>>1....")
  expect game.reaction.status is :jammed and game.reaction.front == 3
}

test "she can take back a part that she fitted" {
  game = after(two_fuses(), ">g>g>>2t1")
  expect game.hands == [none, :boot] and game.stages[4].part == :fuse
}

test "she carries two parts at most, and each spot of floor holds one" {
  expect after(two_fuses(), ">g>g>g") fails Refusal.hands_full
  expect after(two_fuses(), ">g>g>!") fails Refusal.floor_taken
  game = after(two_fuses(), ">g>g!")
  expect game.hands == [none, :boot] and game.stages[2].spare == :fuse
}

test "she can't put a part down at an open stage, until the reaction is on it" {
  expect after(needs_detour(), "g>>.!") fails Refusal.stage_open
  expect after(needs_detour(), "g>>..!").stages[2].spare == :tortoise
}

test "she can't use an empty hand, an empty floor or a full stage, or walk through a wall" {
  expect after(two_fuses(), each("1", "@")) fails Refusal.hand_empty
  expect after(two_fuses(), each("g", ">>>>t")) fails Refusal.nothing_there
  expect after(two_fuses(), ">g>1") fails Refusal.stage_taken
  expect after(two_fuses(), each("<", "^", "v")) fails Refusal.no_way
}
