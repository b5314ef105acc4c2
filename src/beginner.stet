// Pip's play. It goes by the safe ranges that a player is shown, and doesn't look ahead.
import ./balance { max_offset }
import ./game { Game, Move, Slot, is_safe }
import ./safe { Range }

pub spec fn can_score(game: Game) -> Bool {
  any move: Move { is_safe(game, move) and move.offset > game.record }
}

// No safe move reaches farther, and none with an earlier book reaches as far.
pub spec fn scores_most(game: Game, chosen: Move) -> Bool {
  chosen.level == game.pile.size and every move: Move {
    if is_safe(game, move) {
      move.offset < chosen.offset
        or (move.offset == chosen.offset and Int(move.slot) >= Int(chosen.slot))
    }
  }
}

// No move is safe at a higher level, or at this one with an earlier book.
pub spec fn is_in_first_range(game: Game, chosen: Move) -> Bool {
  every move: Move {
    if is_safe(game, move) {
      move.level < chosen.level
        or (move.level == chosen.level and Int(move.slot) >= Int(chosen.slot))
    }
  }
}

// The safe range has as many offsets in front of this one as behind it, or one more.
pub spec fn is_in_the_middle(game: Game, chosen: Move) -> Bool {
  range = game.safe_offsets(chosen.slot, chosen.level)
  0 <= (range.high - chosen.offset) - (chosen.offset - range.low) <= 1
}

// The move that scores most, with the first book that can make it. Returns none if none can score.
fn scoring_move(game: Game) -> Move? {
  claim (result is not none) == can_score(game)
  claim if result is some(move) { is_safe(game, move) and scores_most(game, move) }

  var best: Move? = none
  for slot in Slot.all {
    range = game.safe_offsets(slot, game.pile.size)
    if not range.is_empty() and range.high > (best?.offset else game.record) {
      best = Move { slot, level: game.pile.size, offset: range.high }
    }
  }

  best
}

// Of two middle offsets, this is the lower.
fn middle(range: Range) -> Int {
  proved require -max_offset <= range.low <= range.high <= max_offset

  (range.low + range.high).floor_div(2)
}

// The first book that has a safe range at this level, in the middle of that range.
fn middle_move(game: Game, level: Size) -> Move? {
  slot = try Slot.all.first_where(slot => not game.safe_offsets(slot, level).is_empty())
  Move { slot, level, offset: middle(game.safe_offsets(slot, level)) }
}

// Returns none if it's cornered.
pub fn choose(game: Game) -> Move? {
  claim if result is none {
    every move: Move { not is_safe(game, move) }
  }

  claim if result is some(move) { is_safe(game, move) }
  claim if result is some(move) {
    if can_score(game) {
      scores_most(game, move)
    } else {
      is_in_first_range(game, move) and is_in_the_middle(game, move)
    }
  }

  if scoring_move(game) is some(move) { return move }

  // The top comes first, so it only slips a book to keep from toppling the pile.
  for level in reverse 0..game.pile.size + 1 {
    invariant every move: Move {
      if move.level >= level { not is_safe(game, move) }
    }

    if middle_move(game, level) is some(move) { return move }
  }

  none
}
