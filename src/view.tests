import ./physics
import ./piles { Step, at }

test "the side view shows each level's margins and center" {
  expect side_view([at(5, 10, 4), at(5, 12, 8), at(14, 20, 1)]).join("\n") == """
                         margin, cm
    level weight offset  back front
        3  100 g    +14  11.0   1.0   [--------o---------]
        2  800 g     +5   4.5   5.4  [#####o####]
        1  400 g     +5  99.6   0.3    [===o====]
                                    TTTTTTTT....:....:....:
                                    table ||    5   10   15
    """
}

test "a margin is never shown as wider than it is, nor as 0 unless it's 0" {
  expect Distance { numerator: 0, denominator: 8 }.as_margin() == "0"
  expect Distance { numerator: 1, denominator: 200 }.as_margin() == "<0.1"
  expect Distance { numerator: 199, denominator: 200 }.as_margin() == "0.9"
  expect Distance { numerator: -1, denominator: 200 }.as_margin() == "OVER"
}

fn explanation(pile: List<Placed>) -> Text {
  level = balance.failed_level(pile) else panic("the pile stands")
  explain(Collapse { pile, level }).join(" ")
}

test "a collapse is explained with its level and an exact distance" {
  expect explanation([at(5, 10, 4), at(7, 12, 8)])
    == "Level 1 fails: the center of weight of levels 1 to 2 is 2/3 cm past the front edge of the table."
  expect explanation([at(5, 10, 4), at(-3, 9, 1)])
    == "Level 2 fails: the center of weight of that book is 2 1/2 cm past the back edge of level 1."
  expect explanation([at(5, 10, 4), at(12, 10, 1)])
    == "Level 2 fails: the center of weight of that book is 2 cm past the front edge of level 1."
}

test "the level that failed is pointed out" {
  lines = side_view([at(5, 10, 4), at(7, 12, 8)], failed: 0)
  expect lines[3] == " -> 1  400 g     +5 100.6  OVER    [====o===]"
  expect not lines[2].contains("->")
}

test "a margin reads OVER just when the pile doesn't stand" (pile: List<Placed>) {
  expect side_view(pile).any(line => line.contains("OVER"))
    == (balance.failed_level(pile) is not none)
}

test "a wide pile is drawn at a coarser scale" {
  expect side_view([at(4, 40, 9), at(-10, 40, 1), at(2, 40, 1)]).last_items(5).join("\n") == """
        3  100 g     +2  32.0   8.0        [--------o---------]
        2  100 g    -10  12.0  28.0  [-----------o------]
        1  900 g     +4  82.5  17.4         [########o#########]
                                    TTTTTTTTTTTTTTTTTTTTTTTTTT....:
                                                      table ||   10
    """
}

test "a center that's exactly on its support's back end is drawn over the support" {
  expect side_view([at(5, 10, 4), at(-1, 8, 7)])[2..4].join("\n") == """
        2  700 g     -1     0  10.0  [###o##]
        1  400 g     +5  96.8   3.1      [o=======]
    """
}

test "at a coarser scale, a center that's just past its support is drawn past it" {
  expect side_view([at(-9, 40, 9), at(11, 39, 1)], failed: 1)[2..4].join("\n") == """
     -> 2  100 g    +11  40.5  OVER             [---------o--------]
        1  900 g     -9  73.0  26.9  [##########o########]
    """
}

test "a book that hangs off the back of the table is drawn hanging off it" {
  expect side_view([at(-99, 8, 7)], failed: 0)[2..4].join("\n") == """
     -> 1  700 g    -99  OVER 103.0  [o]
                                       TTTTTTTTTTTTTTTTTTTTTTTTTTTTTTTTTT....:
    """
}

test "any pile is drawn within the picture's width" (pile: List<Placed>) {
  frame = frame_for(pile)
  for level in 0..pile.size { expect draw_book(pile, level, frame).size <= picture_width }
}

fn expect_true_picture(pile: List<Placed>) {
  failed = balance.failed_level(pile)
  physics.expect_side_view(side_view(pile, failed), pile)
  if failed is not none { expect explanation(pile) == physics.explanation(pile) }
}

test "a center that's drawn beyond every book still fits in the picture" {
  expect_true_picture([at(-44, 40, 1), at(9, 10, 1), at(10, 1, 1)])
}

// A pile that's drawn at random nearly always fails at its top. These are built to stand, and then
// pushed over each way, so that any level can be the one.
test "the margins, the picture and a collapse's distance match the pile" (steps: List<Step>) {
  for stage in piles.stages(steps) {
    next = stage.next_pile() else continue
    (low, high, excess) = (stage.range.low, stage.range.high, stage.step.excess)
    for offset in [low - excess, low, high, high + excess] {
      expect_true_picture(stage.pile_with_book_at(offset))
    }

    expect_true_picture(next)
  }
}
