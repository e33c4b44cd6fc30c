import ./machine { bolted, gap, hook }

fn ending(middle: List<Stage>) -> (Status, Int) {
  end = run_untouched([bolted(:marble)] + middle + [bolted(:egg)])
  (end.status, end.front)
}

test "a chain whose links all match cracks the egg" {
  expect ending([Part.seesaw, :lighter, :fuse, :kettle].map(bolted)) == (:cracked, 5)
}

test "the reaction stops at a gap, and at a part that wants another motion" {
  expect ending([bolted(:ramp), gap(:skittle)]) == (:jammed, 1)
  expect ending([bolted(:ramp), bolted(:dominoes)]) == (:jammed, 1)
}

test "the egg needs a push, like any other part" { expect ending([bolted(:ramp)]) == (:jammed, 1) }

test "a machine with no egg can't crack one" {
  expect run_untouched([bolted(:marble), bolted(:skittle)]).status is :jammed
}

test "an empty hook passes motion on, and a detour on it takes longer" {
  (part, expected) = each((none, 9), (some(Part.honey), 19))
  stages = [bolted(:marble), Stage { ..hook(:roll), part }, bolted(:skittle), bolted(:egg)]
  var reaction = Reaction.new(), ticks = 0
  while reaction.status is :running {
    reaction.tick(stages)
    ticks += 1
  }

  expect reaction.status is :cracked and ticks == expected
}

test "a part has fired only once it has finished" {
  stages = [bolted(:marble), bolted(:ramp)]
  var reaction = Reaction.new()
  for _ in 0..3 { reaction.tick(stages) }
  expect reaction.has_fired(0) and reaction.has_reached(1) and not reaction.has_fired(1)
}
