import ./command
import ./samples { cornering_game }

// What Pip plays after these moves, which have ", " between them.
fn reply(seed: Int, moves: Str) -> Text? {
  var game = Game.dealt(seed)
  for line in moves.split_text(", ").filter(line => not line.is_empty()) {
    :play(request) = command.parse(line) else panic("that's not a move")
    game.play(request.in_game(game))
  }

  command.written(try choose(game), game)
}

test "it takes the most points, with the first book that scores them" {
  expect reply(2, "C 6, C 7") == "C 13"  // A scores up to 3, and C up to 6.
  expect reply(28, "") == "B 6"          // B and C each score 1.
}

test "with no points to be had, it puts the first book that's safe in the middle of its range" {
  expect reply(143, "C 7") == "A -1"  // A has -4 to +3, and C only equals the record.
  expect reply(232, "C 6, C 7, A 0, A 10") == "A 5"  // A has 0 to +10.
  expect reply(232, "C 6, C 7, A 0, A 10, A 5, B -10") == "B 0"  // Only B is safe, at -1 to +1.
}

test "of two middle offsets, it takes the lower" {
  (low, high, offset) = each((1, 4, 2), (-4, 3, -1), (-4, -1, -3), (-3, -3, -3), (-1, 5, 2))
  expect middle(Range { low, high }) == offset
}

test "with nothing safe on top, it takes the middle of the first range that `slips` lists" {
  // Nothing is safe under levels 6 and 5. Under level 4, A has +4 to +6.
  expect reply(97, "B -1, B 6, A -4, A 2, slip C 4 -7") == "slip A 4 5"

  // Under level 10, A has no range, and B has +7 to +11.
  expect reply(74, "slip C 1 5, C 8, B -1, A 1, B 9, B 11, B -1, A 4, C -6, A 5, C 10")
    == "slip B 10 9"
}

test "with nothing safe on top and no slips left, it has no move" {
  expect reply(18, cornering_game.lines().join(", ")) is none
}
