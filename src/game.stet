// The inventor in her running machine, and all that she can do there.
import ./layout { Direction }
import ./machine { Stage }
import ./parts { Part }
import ./reaction { Reaction }

pub type Hand = first | second

pub type Move =
  | walk(Direction)
  | wait
  | scavenge   // Takes the part out of the stage that she's at.
  | pick_up    // Takes the part on the floor.
  | fit(Hand)  // Any part goes in, even one that won't work there.
  | drop(Hand)

pub type Refusal =
  | run_is_over
  | no_way
  | nothing_there
  | hands_full
  | hand_empty
  | not_fired
  | firing
  | spent
  | built_in
  | stage_taken
  | too_late
  | floor_taken

pub type Game {
  pub readonly stages: List<Stage>,
  pub readonly reaction: Reaction,
  pub readonly spot: Size,
  pub readonly hands: [Part?; 2],
}
  claim @spot < @stages.size and @reaction.front < @stages.size

// She starts beside the marble that she has just released.
pub fn Game.new(take stages: List<Stage>) -> Game {
  require not stages.is_empty()

  Game { stages, reaction: Reaction.new(), spot: 0, hands: [none, none] }
}

pub fn Game.is_running(self) -> Bool { @reaction.status is :running }

pub fn Game.here(self) -> Stage { @stages[@spot] }

pub fn Game.held(self, hand: Hand) -> Part? { @hands[Int(hand)] }

pub fn Game.free_hand(self) -> Hand? {
  if @held(:first) is none { :first } else if @held(:second) is none { :second } else { none }
}

// Why the part in this stage can't be taken out now, if it can't.
pub fn Game.why_stuck(self, at: Size) -> Refusal? {
  require at < @stages.size

  part = @stages[at].part else return :nothing_there
  if part.life is :fixture {
    :built_in
  } else if not @reaction.has_reached(at) {
    if @stages[at].mount is :bolted { :not_fired } else { none }
  } else if not @reaction.has_fired(at) {
    :firing
  } else if part.life is :burns {
    :spent
  } else {
    none
  }
}

// Makes the move, and then the machine moves on by a tick. It fails with a Refusal.
pub fn Game.play(edit self, move: Move) {
  if not @is_running() { fail Refusal.run_is_over }
  match move {
    :walk(direction) => @spot = layout.step(@stages, @spot, direction) else fail Refusal.no_way
    :wait => {}
    :scavenge => @scavenge()
    :pick_up => @pick_up()
    :fit(hand) => @fit(hand)
    :drop(hand) => @drop(hand)
  }

  @reaction.tick(@stages)
}

fn Game.scavenge(edit self) {
  if @why_stuck(@spot) is some(reason) { fail reason }
  hand = @free_hand() else fail Refusal.hands_full
  swap(edit @hands[Int(hand)], edit @stages[@spot].part)
}

fn Game.pick_up(edit self) {
  if @here().spare is none { fail Refusal.nothing_there }
  hand = @free_hand() else fail Refusal.hands_full
  swap(edit @hands[Int(hand)], edit @stages[@spot].spare)
}

fn Game.fit(edit self, hand: Hand) {
  if @held(hand) is none { fail Refusal.hand_empty }
  if @here().part is not none { fail Refusal.stage_taken }
  if @reaction.has_reached(@spot) { fail Refusal.too_late }
  swap(edit @hands[Int(hand)], edit @stages[@spot].part)
}

fn Game.drop(edit self, hand: Hand) {
  if @held(hand) is none { fail Refusal.hand_empty }
  if @here().spare is not none { fail Refusal.floor_taken }
  swap(edit @hands[Int(hand)], edit @stages[@spot].spare)
}
