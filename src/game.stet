// The inventor in her running machine, and all that she can do there.
import ./layout { Direction }
import ./machine { Stage }
import ./parts { Part }
import ./reaction { Reaction }
import ./rules

pub type Hand = first | second

pub type Move =
  | walk(Direction)
  | wait
  | scavenge    // Takes the part out of the stage that she's at.
  | pick_up     // Takes the part on the floor.
  | fit(Hand)   // Any part goes in, even one that won't work there.
  | drop(Hand)  // Not at an open stage, where the same key fits the part.

pub type Refusal =
  | run_is_over
  | no_way
  | nothing_there
  | hands_full
  | hand_empty
  | not_fired
  | firing
  | spent
  | built_in
  | stage_taken
  | too_late
  | floor_taken
  | stage_open

pub type Game {
  pub readonly stages: List<Stage>,
  pub readonly reaction: Reaction,
  pub readonly spot: Size,
  pub readonly hands: [Part?; 2],
}
  claim @spot < @stages.size and @reaction.front < @stages.size

// She starts beside the marble that she has just released.
pub fn Game.new(take stages: List<Stage>) -> Game {
  require not stages.is_empty()

  claim rules.is_start(result, old stages)

  Game { stages, reaction: Reaction.new(), spot: 0, hands: [none, none] }
}

pub fn Game.is_running(self) -> Bool { @reaction.status is :running }

pub fn Game.here(self) -> Stage { @stages[@spot] }

// Whether a part could be fitted in this stage.
pub fn Game.is_open(self, at: Size) -> Bool {
  @stages[at].part is none and not @reaction.has_reached(at)
}

pub fn Game.is_open_here(self) -> Bool { @is_open(@spot) }

pub fn Game.held(self, hand: Hand) -> Part? { @hands[Int(hand)] }

pub fn Game.free_hand(self) -> Hand? {
  if @held(:first) is none { :first } else if @held(:second) is none { :second } else { none }
}

// Why the part in this stage can't be taken out now, if it can't.
pub fn Game.why_stuck(self, at: Size) -> Refusal? {
  require at < @stages.size

  part = @stages[at].part else return :nothing_there
  if part.life is :fixture {
    :built_in
  } else if not @reaction.has_reached(at) {
    if @stages[at].mount is :bolted { :not_fired } else { none }
  } else if not @reaction.has_fired(at) {
    :firing
  } else if part.life is :burns {
    :spent
  } else {
    none
  }
}

// How many of this part there are, in all of the places where a part can be.
pub spec fn total(game: Game, part: Part) -> Int {
  game.stages.count(stage => stage.part == some(part))
    + game.stages.count(stage => stage.spare == some(part))
    + (if game.hands[0] == some(part) { 1 } else { 0 })
    + (if game.hands[1] == some(part) { 1 } else { 0 })
}

// Makes the move, and then the machine moves on by a tick. It fails with a Refusal.
pub fn Game.play(edit self, move: Move) {
  // **Exactly the rules.** The claims after these say what must follow, however the rules change.
  claim succeeds == rules.is_allowed(old self, move)
  claim if succeeds { rules.is_move(old self, move, self) }

  // **One tick.** A move is one tick of the machine, and one that's refused changes nothing.
  claim if succeeds { reaction.is_one_tick(old @reaction, @reaction, @stages) }
  claim if fails { identical(self, old self) }

  // **On foot.** Only walking moves her, by one step, and she can take any step that there is.
  claim if succeeds {
    match move {
      :walk(direction) => layout.is_step(old @stages, old @spot, direction, @spot)
      else => @spot == old @spot
    }
  }

  claim if move is :walk(direction) and old @reaction.status is :running {
    succeeds == (layout.step(old @stages, old @spot, direction) is not none)
  }

  claim every at in 0..old @stages.size { @stages[at].has_ladder == (old @stages)[at].has_ladder }

  // **One place.** No part is copied or lost, and she only handles those that she's standing at.
  claim every part: Part { total(self, part) == total(old self, part) }
  claim @stages.size == old @stages.size
  claim every at in 0..@stages.size { at == old @spot or @stages[at] == (old @stages)[at] }

  // **Spent.** A fuse or a candle that has been lit stays where it burnt, and the reaction never
  // comes back to it.
  claim @reaction.front >= old @reaction.front
  claim every at in 0..=old @reaction.front {
    if (old @stages)[at].part is some(:fuse | :candle) {
      @stages[at].part == (old @stages)[at].part
    }
  }

  // **Hands off.** A part stays in its stage while it fires, whoever fitted it, and nothing goes
  // into a stage that the reaction has reached. The marble and the egg never come out.
  claim @stages[old @reaction.front].part == (old @stages)[old @reaction.front].part
  claim every at in 0..old @reaction.front {
    @stages[at].part is none or @stages[at].part == (old @stages)[at].part
  }

  claim every at in 0..@stages.size {
    if (old @stages)[at].part is some(:marble | :egg) { @stages[at].part == (old @stages)[at].part }
  }

  // **Scavenging.** A part that came with the machine stays in it until it has fired. After that
  // she can always take a reusable one, if she has a hand free.
  claim every at in 0..@stages.size { @stages[at].mount == (old @stages)[at].mount }
  claim every at in old @reaction.front..@stages.size {
    if (old @stages)[at].mount is :bolted and (old @stages)[at].part is not none {
      @stages[at].part == (old @stages)[at].part
    }
  }

  claim if move is :scavenge
      and old @reaction.status is :running
      and old @spot < old @reaction.front
      and (old @stages)[old @spot].part is some(part)
      and part.life is :reusable
      and ((old @hands)[0] is none or (old @hands)[1] is none) {
    succeeds and (@hands[0] == some(part) or @hands[1] == some(part))
  }

  // **Repairs.** She can always fit what she holds in an empty stage that the reaction hasn't
  // reached.
  claim if move is :fit(hand)
      and old @reaction.status is :running
      and old @spot > old @reaction.front
      and (old @stages)[old @spot].part is none
      and (old @hands)[Int(hand)] is some(part) {
    succeeds and @stages[@spot].part == some(part)
  }

  if not @is_running() { fail Refusal.run_is_over }
  match move {
    :walk(direction) => @spot = layout.step(@stages, @spot, direction) else fail Refusal.no_way
    :wait => {}
    :scavenge => @scavenge()
    :pick_up => @pick_up()
    :fit(hand) => @fit(hand)
    :drop(hand) => @drop(hand)
  }

  @reaction.tick(@stages)
}

fn Game.scavenge(edit self) {
  if @why_stuck(@spot) is some(reason) { fail reason }
  hand = @free_hand() else fail Refusal.hands_full
  swap(edit @hands[Int(hand)], edit @stages[@spot].part)
}

fn Game.pick_up(edit self) {
  if @here().spare is none { fail Refusal.nothing_there }
  hand = @free_hand() else fail Refusal.hands_full
  swap(edit @hands[Int(hand)], edit @stages[@spot].spare)
}

fn Game.fit(edit self, hand: Hand) {
  if @held(hand) is none { fail Refusal.hand_empty }
  if @here().part is not none { fail Refusal.stage_taken }
  if @reaction.has_reached(@spot) { fail Refusal.too_late }
  swap(edit @hands[Int(hand)], edit @stages[@spot].part)
}

fn Game.drop(edit self, hand: Hand) {
  if @held(hand) is none { fail Refusal.hand_empty }
  if @here().spare is not none { fail Refusal.floor_taken }
  if @is_open_here() { fail Refusal.stage_open }
  swap(edit @hands[Int(hand)], edit @stages[@spot].spare)
}
