import ./game { Move }
import ./piles

const names = Names { first: "Ann", second: "Bo" }

// Both players center each book on the edge, for as long as the game lasts.
fn centered_game(volume: Volume, turn_count: Size) -> Game {
  var game = Game.new([volume; 3], List.filled(turn_count - 1, volume))
  for _ in 0..turn_count {
    game.play(Move { slot: :a, level: game.pile.size, offset: volume.length / 2 })
  }

  game
}

test "a game that runs out of turns ends with the score" {
  expect result(centered_game(Volume { title: :tax, length: 14 }, 2), names).last_items(2)
    == ["Record +7. Ann scored 2. Bo scored 0.", "Ann won!"]
  expect result(centered_game(Volume { title: :tax, length: 10 }, 2), names).last()
    == "It's a draw."
}

test "a player who can't go on top is told whether a slip would do" {
  has_slips = each(true, false)
  game = piles.game_with_no_room_on_top(has_slips)
  expect cart(game)[0].ends_with("safe: none")
  if has_slips {
    expect cart(game).last() == "Nothing is safe on top, but a slip is."
  } else {
    expect cart(game).last() == "No move is safe. Whichever book goes next brings the pile down."
    expect slip_ranges(game) == ["You have no slips left."]

    move = Move { slot: :a, level: game.pile.size, offset: 9 }
    expect report(Turn(game, move), names)
      == "Cornered! Ann put \"Tax Law, Abridged\" on top, at +9."
  }
}

expect range_text(Range { low: 3, high: 3 }) == "+3 only"

test "a preview of the last move offers the rival nothing" {
  game = Game.new([Volume { title: :tax, length: 14 }; 3], [])
  expect preview(Turn(game, Move { slot: :a, level: 1, offset: 7 })).last()
    == "That's safe, and would score 2 points."
}
