// Draws the pile from the side. Players count levels from 1, where the code counts from 0.
import ./books { Weight }
import ./balance { Placed, Span, holds_at, max_books, total_moment, total_weight }
import ./game { Collapse }

// An exact number of centimeters.
data Distance { numerator: Int, denominator: Int }
  where denominator > 0, -max_numerator <= numerator <= max_numerator

// This leaves room to work in tenths.
const max_numerator = Int.max_value() / 10

// How far a load's center could move each way and still be over its support. It's negative on the
// side where the center is past the end.
data Margins { back: Distance, front: Distance }

// Whether the center of weight of the books is exactly this far in front of the point.
spec fn is_centered_at(books: [Placed], point: Int, numerator: Int, denominator: Int) -> Bool {
  total_moment(books) * denominator == 2 * total_weight(books) * (point * denominator + numerator)
}

// The margins of the book at this level, together with all that's above it.
fn margins(pile: [Placed], level: Size) -> Margins {
  require level < pile.size
  proved require pile.size <= max_books
  spec front_end = if level == 0 { 0 } else { pile[level - 1].offset }
  spec back_end = front_end - if level == 0 { 100 } else { pile[level - 1].book.length }

  claim is_centered_at(pile[level..], back_end, result.back.numerator, result.back.denominator)
  claim is_centered_at(pile[level..], front_end, -result.front.numerator, result.front.denominator)
  claim (result.back.numerator >= 0 and result.front.numerator >= 0) == holds_at(pile, level)

  load = balance.load_of(pile[level..])
  span = balance.support(pile, level)
  denominator = 2 * load.weight
  Margins {
    back: Distance { numerator: load.moment - span.back * denominator, denominator },
    front: Distance { numerator: span.front * denominator - load.moment, denominator },
  }
}

// Rounds down, so that a margin never looks wider than it is.
fn Distance.tenths(self) -> Int {
  require @numerator >= 0
  claim result * @denominator <= 10 * @numerator < (result + 1) * @denominator

  @numerator * 10 / @denominator
}

// Only an exact zero is shown as 0.
fn Distance.as_margin(self) -> Text {
  if @numerator < 0 { return "OVER" }
  if @numerator == 0 { return "0" }
  tenths = @tenths()
  if tenths == 0 { "<0.1" } else { "{tenths / 10}.{tenths % 10}" }
}

// The distance without its sign, as whole centimeters and a fraction of one.
fn Distance.split(self) -> (Int, Distance) {
  claim 0 <= result.1.numerator < result.1.denominator
  claim (result.0 * result.1.denominator + result.1.numerator) * @denominator
    == max(@numerator, -@numerator) * result.1.denominator

  whole = @numerator.abs() / @denominator
  rest = @numerator.abs() % @denominator
  common = rest.gcd(@denominator)
  (whole, Distance { numerator: rest / common, denominator: @denominator / common })
}

// The distance without its sign, as in "2 1/3".
fn Distance.as_fraction(self) -> Text {
  (whole, rest) = @split()
  if rest.numerator == 0 { return "{whole}" }
  fraction = "{rest.numerator}/{rest.denominator}"
  if whole == 0 { fraction } else { "{whole} {fraction}" }
}

pub fn signed(offset: Int) -> Text {
  if offset > 0 { "+{offset}" } else { "{offset}" }
}

pub fn grams(weight: Weight) -> Text { "{weight * 100} g" }

table cover(weight: Weight) -> Char {
  1..=3 => '-'
  4..=6 => '='
  else  => '#'
}

// With the numbers beside it, the picture fits in 80 columns.
const picture_width = 48

// The columns from `left` up to `right`, each `scale` centimeters wide. Column 0 is the first one
// past the table's edge.
data Frame { scale: Int, left: Int, right: Int }
  where 1 <= scale <= 1000, -picture_width <= left < 0, 0 < right <= picture_width

// Uses the finest scale at which the pile fits, with a stretch of table and of ruler.
fn frame_for(pile: [Placed]) -> Frame {
  var back = 0, front = 0
  for placed in pile {
    back = min(back, placed.span().back)
    front = max(front, placed.offset)
  }

  var scale = 1
  loop {
    left = min(back.floor_div(scale) - 1, -8)

    // At a coarse scale, a center may be drawn in the column after the last book's.
    right = max((front + scale - 1).ceil_div(scale), 1).round_up(5)
    if right - left <= picture_width { return Frame { scale, left, right } }
    scale += 1
  }
}

// The columns that any of the span is in, from the first up to the one after the last.
fn Frame.columns_of(self, span: Span) -> (Int, Int) {
  (span.back.floor_div(@scale), span.front.ceil_div(@scale))
}

// Where to draw the center of weight of this level and all above it. A center that's between two
// columns goes in the one behind. But rounding mustn't change the verdict, so near an end of the
// support, it goes in the nearest column that's on the same side of that end as it is.
fn center_column(pile: [Placed], level: Size, frame: Frame) -> Int {
  require level < pile.size
  proved require pile.size <= max_books

  load = balance.load_of(pile[level..])
  column = load.moment.ceil_div(2 * load.weight * frame.scale) - 1
  (first, end) = frame.columns_of(balance.support(pile, level))
  Margins { back, front } = margins(pile, level)
  if front.numerator < 0 { return max(column, end) }
  if back.numerator < 0 { min(column, first - 1) } else { max(column, first) }
}

fn draw_book(pile: [Placed], level: Size, frame: Frame) -> Text {
  require level < pile.size
  proved require pile.size <= max_books

  placed = pile[level]
  (back, front) = frame.columns_of(placed.span())
  center = center_column(pile, level, frame)

  var row = ""
  for column in frame.left..max(front, center + 1) {
    row.push_char(
      if column == center {
        'o'
      } else if column < back or column >= front {
        ' '
      } else if column == back {
        '['
      } else if column == front - 1 {
        ']'
      } else {
        cover(placed.book.weight)
      }
    )
  }

  row
}

fn columns(level: Str, weight: Str, offset: Str, back: Str, front: Str) -> Text {
  "{level.pad_start(5)} {weight.pad_start(6)} {offset.pad_start(6)} "
    + "{back.pad_start(5)} {front.pad_start(5)}"
}

// Draws each level beside its margins, and points out the one that failed, if any.
pub fn side_view(pile: [Placed], failed: Size? = none) -> List<Text> {
  proved require pile.size <= max_books

  frame = frame_for(pile)
  indent = columns("", "", "", "", "")
  var lines: List<Text> = [
    "margin, cm".pad_start(indent.size),
    columns("level", "weight", "offset", "back", "front"),
  ]
  for level in reverse 0..pile.size {
    placed = pile[level]
    Margins { back, front } = margins(pile, level)
    numbers = columns(
      if failed == level { "-> {level + 1}" } else { "{level + 1}" },
      grams(placed.book.weight),
      signed(placed.offset),
      back.as_margin(),
      front.as_margin(),
    )
    lines.push("{numbers} {draw_book(pile, level, frame)}")
  }

  lines + draw_table(frame).map(row => "{indent} {row}")
}

// The table, with a ruler that runs out from its edge.
fn draw_table(frame: Frame) -> [Text; 2] {
  (back, _) = frame.columns_of(balance.support([], 0))
  var top = "T".repeat(-max(back, frame.left)).pad_start(-frame.left)
  var below = "table ||".pad_start(-frame.left)
  for mark in 5..=frame.right by 5 {
    top.add("....:")
    below.add("{mark * frame.scale}".pad_start(5))
  }

  [top, below]
}

// Names the level that failed, and says by exactly how much.
pub fn explain(collapse: Collapse) -> List<Text> {
  proved require collapse.level < collapse.pile.size <= max_books

  Collapse { pile, level } = collapse
  Margins { back, front } = margins(pile, level)
  (side, excess) = if front.numerator < 0 { ("front", front) } else { ("back", back) }
  load = if level + 1 == pile.size { "that book" } else { "levels {level + 1} to {pile.size}" }
  support = if level == 0 { "the table" } else { "level {level}" }
  [
    "Level {level + 1} fails: the center of weight of {load} is",
    "{excess.as_fraction()} cm past the {side} edge of {support}.",
  ]
}
