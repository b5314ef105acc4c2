// The rules of the duel: whose turn it is, which moves are allowed, and what they score.
import ./books { Book, Volume }
import ./balance { Offset, Placed, is_highest_failure, is_one_piece, shares_length, stands }
import ./safe { Range, with_book }

pub const turns = 12
pub const slips_each = 2
const cart_size = 3

// How many of the waiting books the players can see.
pub const books_in_sight = 3

// The book that every game starts with. It's balanced on the edge, so that the first player doesn't
// get half a book's length for nothing.
pub const ledger = Placed { book: Book { length: 10, weight: 4 }, offset: 5 }

pub type Player = first | second

pub fn Player.other(self) -> Player {
  if self is :first { :second } else { :first }
}

pub data Standing { points: Int = 0, slips_left: Int = slips_each }

// The places on the cart that both players draft from.
pub table Slot | letter: Str {
  a            | "A"
  b            | "B"
  c            | "C"
}

// The drafted book becomes this level of the pile. Any level but a new top one is a slip.
pub data Move { slot: Slot, level: Size, offset: Offset }

pub type Refusal =
  | game_over
  | no_such_level
  | no_slips_left
  | past_record
  | misses_support
  | misses_book_above

// The pile as it was when it fell, and the level that gave way.
pub data Collapse { pile: List<Placed>, level: Size }

pub type Ending = out_of_turns | collapse(Collapse)

pub type Game {
  pub readonly pile: List<Placed>,
  pub readonly record: Int,
  pub readonly cart: [Volume; cart_size],
  pub readonly waiting: List<Volume>,   // These refill the cart, in order.
  pub readonly mover: Player = :first,  // After a collapse, this is still whoever caused it.
  pub readonly first: Standing = Standing {},
  pub readonly second: Standing = Standing {},
  pub readonly ending: Ending? = none,
}
  claim stands(@pile)
  // The record is the pile's overhang, and the players' points are all that's been added to it.
  claim every placed in @pile { placed.offset <= @record }
  claim any placed in @pile { placed.offset == @record }
  claim @first.points + @second.points == @record - ledger.offset
  claim @first.points >= 0 and @second.points >= 0
  claim @first.slips_left >= 0 and @second.slips_left >= 0
  // No game goes on for more than its turns.
  claim @pile.size + @waiting.size + (if @ending == :out_of_turns { 0 } else { 1 }) <= turns + 1
  // The players take turns, and each turn adds one book.
  claim (@mover is :first) == (@pile.size % 2 == 1)
  // However a game came to collapse, the level that's kept for the last screen is the right one.
  claim if @ending is some(:collapse(collapse)) {
    is_highest_failure(collapse.pile, collapse.level) and collapse.pile.size == @pile.size + 1
  }
  // Nobody loses by a book in thin air, or by one that leaves the next book in thin air.
  claim if @ending is some(:collapse(collapse)) { is_one_piece(collapse.pile) }

// The game lasts one turn more than there are books waiting.
pub fn Game.new(cart: [Volume; cart_size], take waiting: List<Volume>) -> Game {
  require waiting.size < turns
  claim result.pile == [ledger] and result.cart == cart and result.waiting == old waiting
  claim result.mover is :first and result.ending is none
  claim result.first == Standing { points: 0, slips_left: 2 } and result.second == result.first

  Game { pile: [ledger], record: ledger.offset, cart, waiting }
}

pub fn Game.dealt(seed: Int) -> Game {
  claim result.ending is none and result.turns_left() == 12
  claim result.pile == [ledger] and result.mover is :first
  claim result.first == Standing { points: 0, slips_left: 2 } and result.second == result.first

  // The cart starts full, and is refilled after every turn but the last.
  volumes = books.deal(seed, cart_size + (turns - 1))
  Game.new([volumes[0], volumes[1], volumes[2]], copy volumes[cart_size..])
}

// Turns count from 1. The pile starts with one book, and each turn adds one.
pub fn Game.turn_number(self) -> Size { @pile.size }

// This includes the mover's turn.
pub spec fn Game.turns_left(self) -> Int {
  if @ending is none { @waiting.size + 1 } else { 0 }
}

// The claims below use the next two methods, so each has its own in terms of the game's fields.

pub fn Game.standing(self, player: Player) -> Standing {
  claim result == match player {
    :first => @first
    :second => @second
  }

  if player is :first { @first } else { @second }
}

pub fn Game.placed_by(self, move: Move) -> Placed {
  spec drafted = match move.slot {
    :a => @cart[0]
    :b => @cart[1]
    :c => @cart[2]
  }

  claim result.book.length == drafted.length and result.book.weight == drafted.title.weight
  claim result.offset == move.offset

  Placed { book: @volume(move.slot).book(), offset: move.offset }
}

pub fn Game.volume(self, slot: Slot) -> Volume { @cart[Int(slot)] }

// The game as the players know it. A blank takes the place of each book that's out of sight.
pub fn Game.as_seen(self) -> Game {
  blank = Volume { title: :haiku, length: 1 }
  waiting = List.filled_by(@waiting.size, place => if place < books_in_sight {
    @waiting[place]
  } else {
    blank
  })

  Game { ..self, waiting }
}

pub fn Game.is_slip(self, move: Move) -> Bool { move.level < @pile.size }

// The lowest level at which the mover may put a book.
pub fn Game.lowest_level(self) -> Size {
  if @standing(@mover).slips_left > 0 { 0 } else { @pile.size }
}

pub spec fn is_allowed(game: Game, move: Move) -> Bool {
  slips_left = if game.mover is :first { game.first.slips_left } else { game.second.slips_left }
  game.ending is none
    and (move.level == game.pile.size
      or (move.level < game.pile.size and slips_left > 0 and move.offset <= game.record))
}

pub spec fn is_safe(game: Game, move: Move) -> Bool {
  is_allowed(game, move) and stands(with_book(game.pile, move.level, game.placed_by(move)))
}

// The book shares some of its length with the book below it, or with the table.
pub spec fn touches_support(game: Game, move: Move) -> Bool {
  front = move.offset
  back = front - game.placed_by(move).book.length
  if move.level > game.pile.size { return false }
  if move.level == 0 { return back < 0 and front > -balance.table_depth }
  below = game.pile[move.level - 1]
  back < below.offset and front > below.offset - below.book.length
}

// The book shares some of its length with the one that would lie directly on it, if there is one.
pub spec fn touches_book_above(game: Game, move: Move) -> Bool {
  above = game.pile.get(move.level) else return true
  shares_length(game.placed_by(move), above.offset - above.book.length, above.offset)
}

// The move is played, for better or worse, and not refused.
pub spec fn is_accepted(game: Game, move: Move) -> Bool {
  is_allowed(game, move) and touches_support(game, move) and touches_book_above(game, move)
}

// Even with a margin of 0, a safe book does more than meet the ends of its neighbors.
pub proof fn safe_is_accepted(game: Game, move: Move) {
  claim if is_safe(game, move) { is_accepted(game, move) }

  if is_safe(game, move) {
    pile = with_book(game.pile, move.level, game.placed_by(move))
    balance.reaches_its_support(pile, move.level)
    if move.level < game.pile.size { balance.reaches_its_support(pile, move.level + 1) }
  }
}

// The offsets that are called safe, for the mover to put this book at this level.
pub fn Game.safe_offsets(self, slot: Slot, level: Size) -> Range {
  claim -balance.max_offset <= result.low and result.high <= balance.max_offset
  claim every offset: Offset {
    result.has(offset) == is_safe(self, Move { slot, level, offset })
  }

  if @ending is not none or not (@lowest_level() <= level <= @pile.size) {
    return Range { low: 1, high: 0 }
  }

  range = safe.safe_range(@pile, level, @volume(slot).book())
  if level == @pile.size { range } else { Range { ..range, high: min(range.high, @record) } }
}

pub fn Game.has_safe_offset(self, level: Size) -> Bool {
  claim result == any slot: Slot {
    any offset: Offset { is_safe(self, Move { slot, level, offset }) }
  }

  Slot.all.any(slot => not @safe_offsets(slot, level).is_empty())
}

pub fn Game.is_cornered(self) -> Bool {
  claim result == every move: Move { not is_safe(self, move) }

  for level in 0..@pile.size + 1 {
    invariant every move: Move {
      if move.level < level { not is_safe(self, move) }
    }

    if @has_safe_offset(level) { return false }
  }

  true
}

fn Game.refusal(self, move: Move) -> Refusal? {
  claim (result is none) == is_accepted(self, move)

  if @ending is not none { return :game_over }
  if move.level > @pile.size { return :no_such_level }
  if move.level < @lowest_level() { return :no_slips_left }
  if @is_slip(move) and move.offset > @record { return :past_record }

  // A book that misses a neighbor is surely a typing mistake, and shouldn't lose the game.
  span = @placed_by(move).span()
  if not span.overlaps(balance.support(@pile, move.level)) { return :misses_support }
  if @is_slip(move) and not span.overlaps(@pile[move.level].span()) { return :misses_book_above }
  none
}

pub fn Game.has_collapsed(self) -> Bool { @ending is some(:collapse(_)) }

// Plays the mover's turn, or fails with a Refusal.
pub fn Game.play(edit self, move: Move) {
  spec before = old self
  spec tried = with_book(before.pile, move.level, before.placed_by(move))
  spec gain = if move.level == before.pile.size { max(move.offset - before.record, 0) } else { 0 }

  claim if fails { identical(self, before) }
  claim succeeds == is_accepted(before, move)
  claim if is_safe(before, move) {
    succeeds
      and not @has_collapsed()
      and @pile == tried
      and @mover != before.mover
      and @standing(before.mover).points == before.standing(before.mover).points + gain
      and @standing(@mover) == before.standing(@mover)
  }

  claim if is_safe(before, move) {
    @standing(before.mover).slips_left
      == before.standing(before.mover).slips_left
        - (if move.level < before.pile.size { 1 } else { 0 })
  }

  // A safe move ends the game just when no book is waiting. Otherwise the next book takes the
  // drafted one's place, and the rest of the cart and the queue stay as they were.
  claim if is_safe(before, move) {
    if before.waiting.is_empty() {
      @ending == :out_of_turns and @cart == before.cart and @waiting.is_empty()
    } else {
      @ending is none and @waiting == before.waiting[1..] and every place in 0..3 {
        @cart[place] == if place == Int(move.slot) { before.waiting[0] } else { before.cart[place] }
      }
    }
  }

  claim if is_safe(before, move) { @turns_left() == before.turns_left() - 1 }
  claim if succeeds and not is_safe(before, move) {
    @ending is some(:collapse(collapse))
      and collapse.pile == tried
      and is_highest_failure(tried, collapse.level)
      and @winner() is some(winner)
      and winner != before.mover
      and @first == before.first
      and @second == before.second
  }

  proof safe_is_accepted(self, move)
  proof balance.stands_in_one_piece(@pile)
  if @refusal(move) is some(refusal) { fail refusal }

  var pile = copy @pile
  pile.insert(move.level, @placed_by(move))
  if balance.failed_level(pile) is some(level) {
    @ending = :collapse(Collapse { pile, level })
    return
  }

  edit standing = if @mover is :first { @first } else { @second }
  if move.level < @pile.size {
    standing.slips_left -= 1
  } else if move.offset > @record {
    standing.points += move.offset - @record
    @record = move.offset
  }

  @pile = pile
  @mover = @mover.other()
  if @waiting.is_empty() {
    @ending = :out_of_turns
  } else {
    @cart[Int(move.slot)] = @waiting.remove(0)
  }
}

// The game as this move would leave it. Fails with a Refusal.
pub fn Game.after(self, move: Move) -> Game {
  claim succeeds == is_accepted(self, move)
  claim if succeeds and result.ending is none { result.mover != @mover }

  var next = copy self
  next.play(move)
  next
}

// Returns none for a draw, or if the game isn't over.
pub fn Game.winner(self) -> Player? {
  claim if @ending is none { result is none }
  claim if @ending is some(:out_of_turns) {
    (result == :first) == (@first.points > @second.points)
      and (result == :second) == (@second.points > @first.points)
  }

  match try @ending {
    :collapse(_) => @mover.other()
    :out_of_turns if @first.points > @second.points => :first
    :out_of_turns if @first.points < @second.points => :second
    :out_of_turns => none
  }
}
