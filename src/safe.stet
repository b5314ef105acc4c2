// Works out where a book can go without bringing the pile down.
import ./books { Book }
import ./balance { Load, Offset, Placed, Span, holds_at, is_centered_over, stands, support }
import ./balance { max_books, max_offset, total_moment, total_weight }

part proofs/safe

// The offsets from `low` to `high`, including both. It's empty if `low` is the greater.
pub data Range { low: Int, high: Int }

pub fn Range.has(self, offset: Int) -> Bool { @low <= offset <= @high }
pub fn Range.is_empty(self) -> Bool { @low > @high }

pub fn Range.count(self) -> Int {
  proved require -max_offset <= @low and @high <= max_offset

  if @is_empty() { 0 } else { @high - @low + 1 }
}

fn Range.overlap(self, other: Range) -> Range {
  Range { low: max(@low, other.low), high: min(@high, other.high) }
}

// The pile with one more book at this level. The books above it rise, and keep their offsets.
pub spec fn with_book(pile: [Placed], level: Int, placed: Placed) -> [Placed] {
  if 0 <= level <= pile.size { pile[..level] + [placed] + pile[level..] } else { pile }
}

// The offsets at which the book is under the load's center.
fn offsets_that_carry(load: Load, book: Book) -> Range {
  require load.weight > 0
  proved require load.is_within(max_books)
  claim every offset: Offset {
    result.has(offset) == load.is_over(Placed { book, offset }.span())
  }

  Range {
    low: load.moment.ceil_div(2 * load.weight),
    high: load.moment.floor_div(2 * load.weight) + book.length,
  }
}

// The offsets at which the book and the load, taken together, are centered over the span.
fn offsets_that_balance(load: Load, book: Book, span: Span) -> Range {
  proved require load.is_within(max_books)
  claim every offset: Offset {
    result.has(offset) == load.plus(Placed { book, offset }).is_over(span)
  }

  // At offset 0 they have this moment, and each centimeter forward adds `step` to it.
  start = load.plus(Placed { book, offset: 0 })
  step = 2 * book.weight
  Range {
    low: (2 * span.back * start.weight - start.moment).ceil_div(step),
    high: (2 * span.front * start.weight - start.moment).floor_div(step),
  }
}

// The offsets at which a pile that stands can take this book at this level.
pub fn safe_range(pile: [Placed], level: Size, book: Book) -> Range {
  require level <= pile.size
  proved require pile.size <= max_books
  claim -max_offset <= result.low and result.high <= max_offset
  claim if stands(pile) {
    every offset: Offset {
      result.has(offset) == stands(with_book(pile, level, Placed { book, offset }))
    }
  }

  var range = Range { low: -max_offset, high: max_offset }
  var load = balance.load_of(pile[level..])
  if level < pile.size { range = range.overlap(offsets_that_carry(load, book)) }
  range = range.overlap(offsets_that_balance(load, book, support(pile, level)))

  // The book adds to what each lower level has to bear.
  for lower in reverse 0..level {
    invariant load.is_within(pile.size - lower)
    invariant load.weight == total_weight(pile[lower..])
    invariant load.moment == total_moment(pile[lower..])
    invariant every offset: Offset {
      range.has(offset)
        == (carries(pile, level, Placed { book, offset })
          and every passed in lower..level + 1 { bears(pile, passed, Placed { book, offset }) })
    }

    load = load.plus(pile[lower])
    prove every offset: Offset {
      load.plus(Placed { book, offset }).is_over(support(pile, lower))
        == bears(pile, lower, Placed { book, offset })
    } by {
      load_bears(pile, lower, load, Placed { book, offset })
    }

    range = range.overlap(offsets_that_balance(load, book, support(pile, lower)))
  }

  prove every offset: Offset {
    if stands(pile) {
      range.has(offset) == stands(with_book(pile, level, Placed { book, offset }))
    }
  } by {
    stands_with_book(pile, level, Placed { book, offset })
  }

  range
}
