// A slow, plain account of balance, and of what the players should read about it. Tests compare
// the program with it, so it mustn't call the program's own arithmetic or wording.
import ./balance { Placed }

data Fraction { above: Int, below: Int }

// The back and the front of what this level rests on.
fn support_ends(pile: [Placed], level: Int) -> (Int, Int) {
  if level == 0 { return (-100, 0) }
  below = pile[level - 1]
  (below.offset - below.book.length, below.offset)
}

// How far the center of weight of this level and all above it is inside each end of its support.
fn room(pile: [Placed], level: Int) -> (Fraction, Fraction) {
  (back, front) = support_ends(pile, level)

  // Half of each book's weight is taken to hang from each of its ends.
  var from_back = 0, from_front = 0, halves = 0
  for placed in pile[level..] {
    for end in [placed.offset - placed.book.length, Int(placed.offset)] {
      from_back += placed.book.weight * (end - back)
      from_front += placed.book.weight * (front - end)
      halves += placed.book.weight
    }
  }

  (Fraction { above: from_back, below: halves }, Fraction { above: from_front, below: halves })
}

pub fn highest_failure(pile: [Placed]) -> Int? {
  for level in reverse 0..pile.size {
    (back, front) = room(pile, level)
    if back.above < 0 or front.above < 0 { return level }
  }

  none
}

pub fn with_sign(offset: Int) -> Text {
  (if offset > 0 { "+" } else { "" }) + "{offset}"
}

fn margin_text(margin: Fraction) -> Text {
  if margin.above < 0 { return "OVER" }
  if margin.above == 0 { return "0" }
  if 10 * margin.above < margin.below { return "<0.1" }
  "{margin.above / margin.below}.{margin.above % margin.below * 10 / margin.below}"
}

fn distance_text(above: Int, below: Int) -> Text {
  // The first denominator that makes it whole gives its lowest terms.
  var parts = 1
  while above * parts % below != 0 { parts += 1 }

  count = above * parts / below
  if parts == 1 { return "{count}" }
  if count < parts { "{count}/{parts}" } else { "{count / parts} {count % parts}/{parts}" }
}

// What's said of a pile that falls, on one line.
pub fn explanation(pile: [Placed]) -> Text {
  level = highest_failure(pile) else panic("the pile stands")
  (back, front) = room(pile, level)
  (side, margin) = if back.above < 0 { ("back", back) } else { ("front", front) }
  load = if level == pile.size - 1 { "that book" } else { "levels {level + 1} to {pile.size}" }
  support = if level == 0 { "the table" } else { "level {level}" }
  "Level {level + 1} fails: the center of weight of {load} is "
    + "{distance_text(-margin.above, margin.below)} cm past the {side} edge of {support}."
}

// What a book looks like in the column that starts here.
fn book_mark(placed: Placed, start: Int, scale: Int) -> u8 {
  if start <= placed.offset - placed.book.length { return '[' }
  if start + scale >= placed.offset { return ']' }
  "---===###"[placed.book.weight - 1]
}

// The numbers take up this many columns, and the picture has the rest.
const numbers_width = 32

// Checks the first side view in these lines: the table, and each level's numbers, book and center.
pub fn expect_side_view(lines: [Text], pile: [Placed]) {
  heading = lines.find("level weight offset  back front") else panic("there's no side view")
  table_top = lines[heading + pile.size + 1]
  ruler = lines[heading + pile.size + 2]
  expect lines[heading..heading + pile.size + 3].all(line => line.size <= 80)

  // The picture is measured as a player would, by the table's edge and the ruler's first mark.
  edge = (table_top.find_last('T') else panic("there's no table")) + 1
  scale = (ruler[edge..edge + 5].trim().to_int() else panic("there's no ruler")) / 5
  for column in numbers_width..table_top.size {
    start = (column - edge) * scale
    expect (table_top[column] == 'T') == (start < 0 and start + scale > -100)
  }

  for level, placed in pile {
    row = lines[heading + pile.size - level]
    (back, front) = room(pile, level)
    arrow = if highest_failure(pile) == level { "-> " } else { "" }
    expect row[..numbers_width].words().list().join(" ")
      == "{arrow}{level + 1} {placed.book.weight}00 g {with_sign(placed.offset)} "
        + "{margin_text(back)} {margin_text(front)}"

    // A player who goes by the picture alone comes to the right verdict on each level.
    center = row.find('o') else panic("there's no center")
    (back_end, front_end) = support_ends(pile, level)
    behind = (center - edge) * scale
    looks_held = behind < front_end and behind + scale > back_end
    expect looks_held == (back.above >= 0 and front.above >= 0)

    // The o is in a column that the center is in, or at the side of. If the center has left its
    // support by less than the rest of a column, the o is in the next one instead.
    low = if front.above < 0 and behind - scale < front_end { front_end } else { behind }
    high = if back.above < 0 and behind + 2 * scale > back_end { back_end } else { behind + scale }
    expect low * front.below <= front_end * front.below - front.above <= high * front.below

    for column in numbers_width..80 {
      start = (column - edge) * scale
      is_on_book = start < placed.offset and start + scale > placed.offset - placed.book.length
      is_drawn = column < row.size and row[column] != ' '
      expect is_drawn == (is_on_book or column == center)
      if is_on_book and column != center { expect row[column] == book_mark(placed, start, scale) }
    }
  }
}
