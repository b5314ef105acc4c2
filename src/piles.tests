// Piles of books that the tests of several modules share.
import ./books { Book, Length, Volume, Weight }
import ./balance { Offset, Placed }
import ./game { Game, Move }
import ./safe { Range }

pub fn at(offset: Offset, length: Length, weight: Weight = 1) -> Placed {
  Placed { book: Book { length, weight }, offset }
}

// A generated book, with numbers that pick its level and one of its safe offsets there. `excess` is
// how far past the safe range a test may push it.
pub data Step { book: Book, level: u8, choice: u8, excess: Length }

// A pile that stands, and the book that's about to go in at this level.
pub data Stage { pile: List<Placed>, level: Size, step: Step, range: Range }

pub fn Stage.pile_with_book_at(self, offset: Offset) -> List<Placed> {
  @pile[..@level] + [Placed { book: @step.book, offset }] + @pile[@level..]
}

// Returns none if the book has no safe offset.
pub fn Stage.next_pile(self) -> List<Placed>? {
  if @range.is_empty() { return none }
  @pile_with_book_at(@range.high - Int(@step.choice) % @range.count())
}

// Builds a pile from an empty table, leaving out any book that has no safe offset.
pub fn stages(steps: [Step]) -> List<Stage> {
  var pile = List<Placed>(), passed = List<Stage>()
  for step in steps.first_items(13) {
    level = Int(step.level) % (pile.size + 1)
    stage = Stage { pile, level, step, range: safe.safe_range(pile, level, step.book) }
    if stage.next_pile() is some(next) { pile = next }
    passed.push(stage)
  }

  passed
}

// The first player is to move, and nothing is safe on top. Without slips, that player is cornered.
pub fn game_with_no_room_on_top(has_slips: Bool) -> Game {
  long = Volume { title: :tax, length: 10 }
  stub = Volume { title: :haiku, length: 2 }
  var game = Game.new([long, stub, long], List.filled(9, long))
  for _ in 0..(if has_slips { 2 } else { 4 }) { game.play(Move { slot: :a, level: 0, offset: 5 }) }

  // This leaves room for a stub that's wholly past the edge, and for nothing on top of it.
  game.play(Move { slot: :a, level: game.pile.size, offset: 4 })
  game.play(Move { slot: :b, level: game.pile.size, offset: 5 })
  game
}
