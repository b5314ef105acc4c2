import ./piles { Step }

const ledger = Placed { book: Book { length: 10, weight: 4 }, offset: 5 }

test "a pile with no margin takes no book that's centered past the edge" {
  expect safe_range([ledger], 1, Book { length: 12, weight: 1 }) == Range { low: 1, high: 6 }
  expect safe_range([ledger], 1, Book { length: 11, weight: 1 }) == Range { low: 1, high: 5 }
}

test "a counterweight lengthens the next book's reach" {
  light = Book { length: 20, weight: 1 }
  heavy = Book { length: 12, weight: 8 }
  expect safe_range([ledger, Placed { book: heavy, offset: 6 }], 2, light).high == 10
  expect safe_range([ledger, Placed { book: heavy, offset: 5 }], 2, light).high == 15
}

test "a slipped book has to carry what it lifts" {
  expect safe_range([ledger], 0, Book { length: 8, weight: 9 }) == Range { low: 0, high: 4 }
}

test "a range can be empty" {
  pile: List<Placed> = [ledger, Placed { book: Book { length: 1, weight: 1 }, offset: 0 }]
  range = safe_range(pile, 2, Book { length: 2, weight: 1 })
  expect range == Range { low: 0, high: 1 } and range.count() == 2

  // The top book is wholly past the edge, and the table's level has nothing to spare.
  leaning: List<Placed> = [
    Placed { book: Book { length: 20, weight: 3 }, offset: 9 },
    Placed { book: Book { length: 2, weight: 1 }, offset: 4 },
  ]
  expect balance.failed_level(leaning) is none
  expect safe_range(leaning, 2, Book { length: 10, weight: 1 }).count() == 0
}

test "the range is just the offsets that stand when they're tried" (steps: List<Step>) {
  for stage in piles.stages(steps) {
    range = safe_range(stage.pile, stage.level, stage.step.book)
    for offset in -150..=150 {
      expect range.has(offset) == (balance.failed_level(stage.pile_with_book_at(offset)) is none)
    }
  }
}
