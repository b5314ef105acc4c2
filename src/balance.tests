import ./piles { at }

test "one book can overhang by half its length, and no more" {
  expect failed_level([at(5, 10)]) is none
  expect failed_level([at(6, 10)]) == 0
  expect failed_level([at(6, 11)]) == 0
}

test "the harmonic stack stands, with nothing to spare at any level" {
  // Books of 24 cm step out by 24/8, 24/6, 24/4 and 24/2.
  pile: List<Placed> = [at(3, 24), at(7, 24), at(13, 24), at(25, 24)]
  expect failed_level(pile) is none

  level = each(0..4)
  var nudged = copy pile
  for above in level..4 { nudged[above].offset += 1 }
  expect failed_level(nudged) == level
}

test "a counterweight holds down a book that would fall alone" {
  expect failed_level([at(14, 20)]) == 0
  expect failed_level([at(14, 20), at(2, 8, weight: 2)]) is none
}

test "a book can fall off the back of its support, or of the table" {
  expect failed_level([at(0, 10), at(-5, 10)]) is none
  expect failed_level([at(0, 10), at(-6, 10)]) == 1
  expect failed_level([at(-96, 10)]) == 0
}

test "if several levels fail, the highest is named" {
  expect failed_level([at(5, 10), at(11, 10)]) == 1
}

expect failed_level([]) is none
