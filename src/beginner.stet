// Pip's play. It goes by the safe ranges that a player is shown, and doesn't look ahead.
import ./game { Game, Move, Slot }
import ./safe { Range }

// The move that scores most, with the first book that can make it. Returns none if none can score.
fn scoring_move(game: Game) -> Move? {
  var best: Move? = none
  for slot in Slot.all {
    range = game.safe_offsets(slot, game.pile.size)
    if not range.is_empty() and range.high > (best?.offset else game.record) {
      best = Move { slot, level: game.pile.size, offset: range.high }
    }
  }

  best
}

// Of two middle offsets, this is the lower.
fn middle(range: Range) -> Int { (range.low + range.high).floor_div(2) }

// The first book that has a safe range at this level, in the middle of that range.
fn middle_move(game: Game, level: Size) -> Move? {
  slot = try Slot.all.first_where(slot => not game.safe_offsets(slot, level).is_empty())
  Move { slot, level, offset: middle(game.safe_offsets(slot, level)) }
}

// Returns none if it's cornered.
pub fn choose(game: Game) -> Move? {
  if scoring_move(game) is some(move) { return move }

  // The top comes first, so it only slips a book to keep from toppling the pile.
  for level in reverse 0..game.pile.size + 1 {
    if middle_move(game, level) is some(move) { return move }
  }

  none
}
