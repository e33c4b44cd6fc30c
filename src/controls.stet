// Works out which move the player means by a key that does several things.
import ./forecast { Forecast }
import ./game { Game, Hand, Move }
import ./rules

// A hand's key fits its part if the stage is open, and otherwise puts it down.
pub fn hand_move(game: Game, hand: Hand) -> Move {
  // The key can do all that the rules let this hand do. Otherwise a machine's solution, or a hint,
  // could need a move that the player can't make.
  claim if rules.is_allowed(game, :fit(hand)) { result == :fit(hand) }
  claim if rules.is_allowed(game, :drop(hand)) { result == :drop(hand) }

  if game.is_open_here() { :fit(hand) } else { :drop(hand) }
}

// The move that makes the most sense where she stands. It never fits a part that won't work, or
// takes back one that will. If there's nothing to take, it's a move whose refusal says why.
pub fn natural_move(game: Game) -> Move? {
  forecast = Forecast.new(game)
  if hand_to_fit(game, forecast) is some(hand) { return :fit(hand) }
  is_in_use = holds_sound_repair(game, forecast)
  spare = game.here().spare else return if is_in_use { none } else { :scavenge }
  prefers_stage = not is_in_use
    and game.why_stuck(game.spot) is none
    and game.here().part is some(part)
    and forecast.wants(part)
    and not forecast.wants(spare)
  if prefers_stage { :scavenge } else { :pick_up }
}

fn holds_sound_repair(game: Game, forecast: Forecast) -> Bool {
  not game.reaction.has_reached(game.spot)
    and game.why_stuck(game.spot) is none
    and forecast.fault_at(game.spot) is none
}

// If both parts would work, a detour is kept for a hook.
fn hand_to_fit(game: Game, forecast: Forecast) -> Hand? {
  if not game.is_open_here() { return none }
  working = Hand.all.filter(
    hand => game.held(hand) is some(part) and match game.here().mount {
      :hook(_) => forecast.detour_at(game.spot) == some(part)
      else => forecast.fault_at(game.spot) is some(fault) and fault.is_mended_by(part)
    }
  )
  working.min_by(hand => game.held(hand)?.is_detour() == true)
}
