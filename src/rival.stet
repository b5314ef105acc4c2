// The computer's play. Unless it's the beginner, it looks a few turns ahead for points and for
// traps, and among moves that look equally good, it takes the one that leaves the narrowest safe
// ranges.
import ./balance { Offset }
import ./beginner { can_score, is_in_first_range, is_in_the_middle, scores_most }
import ./game { Game, Move, Slot, is_accepted, is_safe, safe_is_accepted }

// A horizon counts the turns that it weighs, including its own. With more than 4, it would be
// drafting the blanks that stand for books out of sight.
pub type Strategy = beginner | look_ahead(horizon: Int)

pub table Skill | librarian: Str | strategy: Strategy {
  easy          | "Pip"          | :beginner
  normal        | "Miss Dewey"   | :look_ahead(2)
  hard          | "Mr. Borges"   | :look_ahead(4)
}

// More than any lead in points.
const victory = 10_000

fn safe_moves_at(game: Game, slot: Slot, level: Size) -> List<Move> {
  claim every move in result { is_safe(game, move) }
  claim if result.is_empty() {
    every offset: Offset { not is_safe(game, Move { slot, level, offset }) }
  }

  range = game.safe_offsets(slot, level)
  var moves = List<Move>()
  for offset in reverse range.low..range.high + 1 { moves.push(Move { slot, level, offset }) }

  moves
}

// Lists moves on top first, so that a slip is only spent when it's better.
fn safe_moves(game: Game) -> List<Move> {
  claim every move in result { is_safe(game, move) }
  claim if result.is_empty() {
    every move: Move { not is_safe(game, move) }
  }

  var moves = List<Move>()
  for level in reverse 0..game.pile.size + 1 {
    for place, slot in Slot.all {
      invariant if moves.is_empty() {
        every move: Move {
          if move.level > level or (move.level == level and Int(move.slot) < place) {
            not is_safe(game, move)
          }
        }
      }

      moves.append(safe_moves_at(game, slot, level))
    }
  }

  moves
}

// Just the two ends of each safe range, which keeps the search small.
fn boldest_moves(game: Game) -> List<Move> {
  claim every move in result { is_safe(game, move) }

  var moves = List<Move>()
  for level in reverse game.lowest_level()..game.pile.size + 1 {
    for slot in Slot.all {
      range = game.safe_offsets(slot, level)
      if range.count() >= 1 { moves.push(Move { slot, level, offset: range.high }) }
      if range.count() >= 2 { moves.push(Move { slot, level, offset: range.low }) }
    }
  }

  moves
}

fn after_safe(game: Game, move: Move) -> Game {
  proved require is_safe(game, move)

  game.after(move) catch _ { panic("a safe move was refused") }
}

// The lead that the mover can expect after this many turns, by alpha-beta search. It's only exact
// between `floor` and `ceiling`, since a line outside them is one that a player would avoid.
fn outlook(game: Game, turns: Int, floor: Int, ceiling: Int) -> Int {
  require 0 <= turns <= 4
  proved require -2 * victory <= floor <= 2 * victory and -2 * victory <= ceiling <= 2 * victory
  claim -victory - turns <= result <= victory + turns
  decreases turns

  if turns == 0 or game.ending is not none {
    return game.standing(game.mover).points - game.standing(game.mover.other()).points
  }

  // With no safe move, this stands. A later defeat is better, since it may yet be overlooked.
  var best = -victory - turns
  for move in boldest_moves(game) {
    best = max(best, -outlook(after_safe(game, move), turns - 1, -ceiling, -max(floor, best)))
    if best >= ceiling { break }
  }

  best
}

// How many safe ways the mover has to put a book on top.
fn room(game: Game) -> Int {
  Slot.all.sum(slot => game.safe_offsets(slot, game.pile.size).count())
}

fn best_of(game: Game, moves: [Move], horizon: Int) -> Move {
  require not moves.is_empty(), 1 <= horizon <= 4
  proved require every move in moves { is_safe(game, move) }
  claim moves.has(result)

  // A move has to beat all that come before it, so ties go to the one that leaves the least room.
  rooms = moves.map(move => room(after_safe(game, move)))
  order = List.filled_by(moves.size, index => index).sorted_by(index => rooms[index])
  var chosen = 0, best = -2 * victory
  for index in order {
    lead = -outlook(after_safe(game, moves[index]), horizon - 1, -2 * victory, -best)
    if lead > best {
      chosen = index
      best = lead
    }
  }

  moves[chosen]
}

// Returns none if it's cornered.
fn look_ahead(game: Game, horizon: Int) -> Move? {
  require 1 <= horizon <= 4

  moves = safe_moves(game)
  if moves.is_empty() { none } else { best_of(game, moves, horizon) }
}

// With no safe move, a book still has to go somewhere: squarely on top, hoping for the best.
fn last_resort(game: Game) -> Move {
  top = game.pile[game.pile.size - 1]
  proof balance.stays_near_the_table(game.pile, game.pile.size - 1)
  offset = top.offset + (game.volume(:a).length - top.book.length) / 2
  Move { slot: :a, level: game.pile.size, offset }
}

pub fn choose(game: Game, skill: Skill) -> Move {
  require game.ending is none
  claim terminates
  claim is_accepted(game, result) by { safe_is_accepted(game, result) }  // Even if it's cornered.
  claim every move: Move {
    if is_safe(game, move) { is_safe(game, result) }
  }

  // Pip takes the most points on offer, or else the middle of the first safe range.
  claim if skill is :easy and can_score(game) { scores_most(game, result) }
  claim if skill is :easy and not can_score(game) and is_safe(game, result) {
    is_in_first_range(game, result) and is_in_the_middle(game, result)
  }

  // It never spends a slip that it could do without.
  claim if skill is :easy and game.is_slip(result) { not game.has_safe_offset(game.pile.size) }

  seen = game.as_seen()
  safe_move = match skill.strategy {
    :beginner => beginner.choose(seen)
    :look_ahead(horizon) => look_ahead(seen, horizon)
  }

  safe_move else last_resort(seen)
}

// Two games that differ only in the books after the next three get the same move.
pub proof fn never_peeks(game: Game, other: Game, skill: Skill) {
  require game.ending is none, other.ending is none
  require game.pile == other.pile, game.record == other.record, game.cart == other.cart
  require game.mover == other.mover, game.first == other.first, game.second == other.second
  require game.waiting.size == other.waiting.size
  require game.waiting.first_items(3) == other.waiting.first_items(3)
  claim choose(game, skill) == choose(other, skill)

  prove game.as_seen().waiting == other.as_seen().waiting
  prove identical(game.as_seen(), other.as_seen())
}
