part of safe

// A book that's put in at this level is under the center of the books that it lifts.
spec fn carries(pile: [Placed], level: Int, placed: Placed) -> Bool {
  if level < 0 or level >= pile.size { return true }
  is_centered_over(pile[level..], placed.offset - placed.book.length, placed.offset)
}

// This level still holds with the book added somewhere above its support.
spec fn bears(pile: [Placed], level: Int, placed: Placed) -> Bool {
  if level < 0 or level > pile.size { return true }
  weight = total_weight(pile[level..]) + placed.book.weight
  moment =
    total_moment(pile[level..]) + placed.book.weight * (2 * placed.offset - placed.book.length)
  front = if level == 0 { 0 } else { pile[level - 1].offset }
  back = if level == 0 { -balance.table_depth } else { front - pile[level - 1].book.length }
  2 * back * weight <= moment <= 2 * front * weight
}

// The code's test of a level is the same as `bears`.
proof fn load_bears(pile: [Placed], level: Int, load: Load, placed: Placed) {
  require 0 <= level <= pile.size, load.is_within(max_books)
  require load.weight == total_weight(pile[level..]), load.moment == total_moment(pile[level..])
  claim load.plus(placed).is_over(support(pile, level)) == bears(pile, level, placed)
}

// What each level of the new pile needs, in terms of the old pile.
proof fn level_with_book(pile: [Placed], level: Int, placed: Placed, at: Int) {
  require 0 <= level <= pile.size, 0 <= at <= pile.size
  claim if at <= level {
    holds_at(with_book(pile, level, placed), at) == bears(pile, at, placed)
  }

  claim if at == level + 1 {
    holds_at(with_book(pile, level, placed), at) == carries(pile, level, placed)
  }

  claim if at > level + 1 {
    holds_at(with_book(pile, level, placed), at) == holds_at(pile, at - 1)
  }

  grown = with_book(pile, level, placed)
  if at <= level {
    prove grown[at..] == pile[at..level] + [placed] + pile[level..]
    prove pile[at..] == pile[at..level] + pile[level..]
    prove total_weight(grown[at..]) == total_weight(pile[at..]) + placed.book.weight
    prove total_moment(grown[at..])
      == total_moment(pile[at..]) + placed.book.weight * (2 * placed.offset - placed.book.length)
  }
}

proof fn stands_with_book(pile: [Placed], level: Int, placed: Placed) {
  require 0 <= level <= pile.size
  claim if stands(pile) {
    stands(with_book(pile, level, placed))
      == (carries(pile, level, placed) and every at in 0..level + 1 { bears(pile, at, placed) })
  }

  grown = with_book(pile, level, placed)
  prove every at in 0..level + 1 { holds_at(grown, at) == bears(pile, at, placed) } by {
    level_with_book(pile, level, placed, at)
  }

  if level < pile.size { level_with_book(pile, level, placed, level + 1) }
  prove every at in level + 2..pile.size + 1 { holds_at(grown, at) == holds_at(pile, at - 1) }
}
