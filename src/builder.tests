import ./reaction
import ./routes { Routes }

test "every machine runs to the egg, and can be walked" (floors: Floors, hooks: u8, seed: u64) {
  var rng = random.new(seed)
  stages = build(floors, hooks % floors, edit rng)
  expect stages.size == floors * floor_width
  expect reaction.run_untouched(stages).status is :cracked
  expect Routes.new(stages).distance(0, stages.size - 1) < stages.size
}

test "each hook has a detour lying before it" (floors: Floors, hooks: u8, seed: u64) {
  var rng = random.new(seed)
  stages = build(floors, hooks % floors, edit rng)
  expect stages.count(stage => stage.is_empty_hook()) == hooks % floors
  for at, stage in stages {
    if stage.mount is :hook(motion) {
      expect stages[..at].any(earlier => earlier.spare == some(parts.detour_for(motion)))
    }
  }
}
