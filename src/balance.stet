// Decides whether a pile of books stands.
//
// Positions are in centimeters from the table's edge, and grow toward the open air, which is the
// front. A pile lists its books from the bottom up, and a book's index there is its level.
//
// A center of weight is a fraction. To keep it exact, it's never divided out: both sides of each
// comparison are multiplied by its denominator instead.
import ./books { Book, max_length }

pub const table_depth = 100

// The starting book, and one for each turn. With this limit, no sum is too large for an Int.
pub const max_books = 13

// This is far beyond where any book of a game could touch the pile.
pub const max_offset = 999

// Where a book's front end is. It's the book's overhang, if it's positive.
pub type Offset = Int where -max_offset <= it <= max_offset

pub data Placed { book: Book, offset: Offset }

// The stretch that a book or the table covers, including both ends.
pub data Span { back: BackEnd, front: Offset }

// A book's back end is its length behind its offset.
pub type BackEnd = Int where -max_offset - max_length <= it < max_offset

pub fn Span.overlaps(self, other: Span) -> Bool { @back < other.front and other.back < @front }

pub fn Placed.span(self) -> Span { Span { back: @offset - @book.length, front: @offset } }

// What the book at this level rests on.
pub fn support(pile: [Placed], level: Int) -> Span {
  require 0 <= level <= pile.size

  if level == 0 { Span { back: -table_depth, front: 0 } } else { pile[level - 1].span() }
}

// The rule of balance, as the spec words it. Only claims use these, and they share no code with
// the functions that they judge.

pub spec fn total_weight(books: [Placed]) -> Int { books.sum(placed => placed.book.weight) }

// Each book's weight times the sum of its two ends, which is twice its center.
pub spec fn total_moment(books: [Placed]) -> Int {
  books.sum(placed => placed.book.weight * (2 * placed.offset - placed.book.length))
}

pub spec fn is_centered_over(books: [Placed], back: Int, front: Int) -> Bool {
  2 * back * total_weight(books) <= total_moment(books) <= 2 * front * total_weight(books)
}

pub spec fn holds_at(pile: [Placed], level: Int) -> Bool {
  if level <= 0 or level > pile.size { return is_centered_over(pile, -table_depth, 0) }
  below = pile[level - 1]
  is_centered_over(pile[level..], below.offset - below.book.length, below.offset)
}

pub spec fn stands(pile: [Placed]) -> Bool {
  every level in 0..pile.size { holds_at(pile, level) }
}

// This level tips, and all above it hold together, so it's where the pile really comes apart.
pub spec fn is_highest_failure(pile: [Placed], failed: Int) -> Bool {
  0 <= failed < pile.size
    and not holds_at(pile, failed)
    and every level in failed + 1..pile.size { holds_at(pile, level) }
}

// The book has some of its length between these ends. Ends that only meet share none.
pub spec fn shares_length(placed: Placed, back: Int, front: Int) -> Bool {
  max(placed.offset - placed.book.length, back) < min(placed.offset, front)
}

pub spec fn touches_at(pile: [Placed], level: Int) -> Bool {
  if level < 0 or level >= pile.size { return false }
  if level == 0 { return shares_length(pile[0], -table_depth, 0) }
  below = pile[level - 1]
  shares_length(pile[level], below.offset - below.book.length, below.offset)
}

// No book floats: each one shares some length with the book below it, or with the table.
pub spec fn is_one_piece(pile: [Placed]) -> Bool {
  every level in 0..pile.size { touches_at(pile, level) }
}

// The rule only looks at the support's ends. That can't leave a load hanging in the air beside its
// own bottom book: its center is strictly inside that book too, and so over where the two touch.
pub proof fn rests_where_books_touch(pile: [Placed], level: Int) {
  require stands(pile), 0 <= level < pile.size

  spec front = pile[level].offset
  spec back = front - pile[level].book.length
  spec weight = total_weight(pile[level..])
  claim 2 * back * weight < total_moment(pile[level..]) < 2 * front * weight

  // The books above are centered over this one, and its own weight is at its middle.
  prove holds_at(pile, level + 1)
}

pub proof fn reaches_its_support(pile: [Placed], level: Int) {
  require stands(pile), 0 <= level < pile.size
  claim touches_at(pile, level)

  rests_where_books_touch(pile, level)
  prove holds_at(pile, level)
}

pub proof fn stands_in_one_piece(pile: [Placed]) {
  require stands(pile)
  claim is_one_piece(pile)

  prove every level in 0..pile.size { touches_at(pile, level) } by {
    reaches_its_support(pile, level)
  }
}

// So a pile that stands can stray by only a book's length at each level.
pub proof fn stays_near_the_table(pile: [Placed], level: Int) {
  require stands(pile), 0 <= level < pile.size
  claim -table_depth - 40 * level <= pile[level].offset <= 40 + 40 * level

  reaches_its_support(pile, level)
  if level > 0 { stays_near_the_table(pile, level - 1) }
}

// Some books taken together. Their center of weight is at `moment / (2 * weight)`.
pub data Load { weight: Int = 0, moment: Int = 0 }

// Its numbers are no larger than this many books could make them. A book weighs at most 9, so its
// moment is at most 9 * (2 * max_offset + max_length) either way. That's 18,342, rounded up here.
pub spec fn Load.is_within(self, count: Int) -> Bool {
  0 <= @weight <= 9 * count and -20_000 * count <= @moment <= 20_000 * count
}

pub fn Load.plus(self, placed: Placed) -> Load {
  proved require @is_within(max_books)

  Load {
    weight: @weight + placed.book.weight,
    moment: @moment + placed.book.weight * (2 * placed.offset - placed.book.length),
  }
}

pub fn Load.is_over(self, span: Span) -> Bool {
  proved require @is_within(max_books + 1)

  2 * span.back * @weight <= @moment <= 2 * span.front * @weight
}

pub fn load_of(books: [Placed]) -> Load {
  proved require books.size <= max_books
  claim result.is_within(books.size)
  claim result.weight == total_weight(books) and result.moment == total_moment(books)
  claim result.weight >= books.size

  var load = Load {}
  for placed in books { load = load.plus(placed) }

  load
}

// Returns the highest level that tips, or none if the pile stands.
pub fn failed_level(pile: [Placed]) -> Size? {
  proved require pile.size <= max_books
  claim (result is none) == stands(pile)
  claim if result is some(failed) { is_highest_failure(pile, failed) }

  var load = Load {}
  for level in reverse 0..pile.size {
    // Every level that has been passed holds.
    invariant every above in level..pile.size { holds_at(pile, above) }

    load = load.plus(pile[level])
    prove load.weight == total_weight(pile[level..])
    prove load.moment == total_moment(pile[level..])
    prove load.is_over(support(pile, level)) == holds_at(pile, level)
    if not load.is_over(support(pile, level)) { return level }
  }

  none
}
