const light = Volume { title: :haiku, length: 20 }   // 100 g
const heavy = Volume { title: :anvils, length: 12 }  // 800 g
const short = Volume { title: :soups, length: 6 }    // 300 g

fn small_game(turn_count: Size = 8) -> Game {
  Game.new([light, heavy, short], List.filled(turn_count - 1, heavy))
}

fn Game.put(edit self, slot: Slot, offset: Offset) {
  @play(Move { slot, level: @pile.size, offset })
}

test "a record scores what it adds, and a tie scores nothing" {
  var game = small_game()
  game.put(:b, 6)
  expect game.first.points == 1 and game.record == 6
  game.put(:b, 6)
  expect game.second.points == 0
  game.put(:a, 10)
  expect game.first.points == 5 and game.record == 10
}

test "a counterweight gives the rival a longer reach" {
  var game = small_game()
  expect game.safe_offsets(:a, 1).high == 10
  game.put(:b, 5)
  expect game.safe_offsets(:a, 2).high == 15
}

test "the next book takes the drafted one's place on the cart" {
  var game = small_game()
  game.put(:c, 0)
  expect game.cart == [light, heavy, heavy] and game.waiting.size == 6
}

test "a slip lifts the books above it, and each player has two" {
  var game = small_game()
  slip = Move { slot: :b, level: 0, offset: 4 }
  game.play(slip)
  expect game.pile == [Placed { book: heavy.book(), offset: 4 }, ledger]
  expect game.first == Standing { points: 0, slips_left: 1 } and game.mover == :second

  for _ in 0..3 { game.play(slip) }
  expect game.play(slip) fails :no_slips_left
  expect game.safe_offsets(:b, 0).is_empty()
}

test "moves that are refused" {
  var game = small_game()
  expect game.play(Move { slot: :a, level: 2, offset: 0 }) fails :no_such_level
  expect game.play(Move { slot: :a, level: 0, offset: 6 }) fails :past_record
  expect game.put(:a, each(25, -5, 999, -999)) fails :misses_support
  expect game == small_game()
}

test "whoever topples the pile loses, even when ahead" {
  var game = small_game()
  game.put(:a, 10)
  game.put(:c, 3)

  // Its center, at 1, is over every book below it, but it takes the whole pile's past the edge.
  game.put(:b, 7)
  expect game.ending is some(:collapse(Collapse { level: 0, .. }))
  expect game.first.points == 5 and game.winner() == :second
  expect game.put(:b, 0) fails :game_over
}

test "when the turns run out, the higher score wins" {
  (one, two, winner) = each((6, 5, "first"), (6, 8, "second"), (6, 7, "nobody"))
  var game = small_game(2)
  game.put(:b, one)
  expect game.ending is none and game.winner() is none
  game.put(:a, two)
  expect game.ending == :out_of_turns
  expect (game.winner()?.name else "nobody") == winner
}

test "a dealt game gives each player six turns" (seed: Int) {
  expect Game.dealt(seed).waiting.size + 1 == 12
}

test "if a move tips several levels, the collapse names the highest" {
  var game = small_game()

  // Its center, at 6, is past the ledger's end, and takes the whole pile's past the edge too.
  game.put(:b, 12)
  expect game.ending is some(:collapse(Collapse { level: 1, .. }))
}

test "an unsafe move is played if the book touches its support by even a centimeter" {
  (touching, missing) = each((24, 25), (-4, -5))
  var game = small_game()
  expect game.put(:a, missing) fails :misses_support
  game.put(:a, touching)
  expect game.has_collapsed()
}

test "a slip on the table's last centimeter has a support, but misses the book above" {
  var game = small_game()
  expect game.play(Move { slot: :a, level: 0, offset: -100 }) fails :misses_support
  expect game.play(Move { slot: :a, level: 0, offset: -99 }) fails :misses_book_above
  expect game == small_game()
}

test "an unsafe slip is played if it shares just a centimeter with each of its neighbors" {
  var game = small_game()
  game.put(:c, 1)  // Its back end is level with the ledger's, at -5.
  expect game.play(Move { slot: :a, level: 1, offset: -5 }) fails :misses_support
  game.play(Move { slot: :a, level: 1, offset: -4 })
  expect game.has_collapsed() and game.winner() == :first
}

test "a safe slip may share just a centimeter with the book above" {
  var game = Game.new([heavy, Volume { title: :haiku, length: 6 }, short], [heavy, heavy, heavy])
  game.put(:b, 2)
  game.put(:a, 2)  // Its center is on the back end of the light book, at -4.
  expect game.safe_offsets(:c, 1).low == -3
  expect game.play(Move { slot: :c, level: 1, offset: -4 }) fails :misses_book_above
  game.play(Move { slot: :c, level: 1, offset: -3 })
  expect game.ending is none and game.pile.size == 4
}
