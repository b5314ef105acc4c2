// Slips that are refused, above all those that would miss the book above.
import server/scenarios
import ../main { game_over, reply_to, two_players, with_tool }

with scenarios

const misses_above = "That book wouldn't reach the book above it."
const misses_below = "That book wouldn't rest on anything."

test "a slip that's under nothing is refused, and costs no turn, slip or book" {
  with_tool(() => {
    rest = reply_to(two_players, "look\nslip A 1 0\nquit\n")
    expect rest.contains("Player 1 slipped \"The Joy of Bricks\" under level 1, at 0.\n\nTurn 2")
    expect reply_to(two_players, "slip A 1 -20\nlook\nslip A 1 0\nquit\n")
      == "{misses_above}\nPlayer 1 to move:\n{rest}"
  })
}

test "a slip that just meets the back of the book above is refused, and 1 cm on loses" {
  with_tool(() => {
    rest = reply_to(two_players, "slip A 1 -4\n")
    expect rest.ends_with("""
      Level 2 fails: the center of weight of that book is
      4 cm past the front edge of level 1.
      Player 1 toppled the pile.
      Record +5. Player 1 scored 0. Player 2 scored 0.
      Player 2 won!
      {game_over}

      """)
    expect reply_to(two_players, "slip A 1 -5\nslip A 1 -4\n")
      == "{misses_above}\nPlayer 1 to move:\n{rest}"
  })
}

test "a slip that just meets the front of the book above is refused, even under a higher one" {
  (arguments, earlier) = ("--seed 5 --rival human", "C 2\nC 10\n")
  with_tool(() => {
    rest = reply_to(arguments, "slip A 2 9\n", earlier)
    expect rest.ends_with("""
      Level 3 fails: the center of weight of levels 3 to 4 is
      2 1/30 cm past the back edge of level 2.
      Player 1 toppled the pile.
      Record +10. Player 1 scored 0. Player 2 scored 5.
      Player 2 won!
      {game_over}

      """)
    expect reply_to(arguments, "try slip A 2 10\nslip A 2 10\nslip A 2 9\n", earlier)
      == "{misses_above}\nPlayer 1 to move:\n".repeat(2) + rest
  })
}

test "a slip that's only under a higher book is refused, and 1 cm on can be tried" {
  with_tool(() => {
    rest = reply_to(two_players, "try slip A 1 -4\nquit\n", earlier: "B 6\n")
    expect rest.contains("""
      That would fall.
      Level 2 fails: the center of weight of levels 2 to 3 is
      4 cm past the front edge of level 1.
      Player 2 to move:
      """)
    expect reply_to(two_players, "slip A 1 -5\ntry slip A 1 -4\nquit\n", earlier: "B 6\n")
      == "{misses_above}\nPlayer 2 to move:\n{rest}"
  })
}

test "any other reason to refuse a slip comes before missing the book above" {
  (earlier, line, message) = each(
    ("", "slip A 1 -100", misses_below),
    ("", "slip A 1 -99", misses_above),
    ("", "slip A 1 30", "A slipped book can't stick out past the record."),
    ("B 1\nC 0\n", "slip A 3 -11", misses_below),
    ("B 1\nC 0\n", "slip A 3 -10", misses_above),
    ("slip A 1 0\nslip A 1 0\nslip A 1 0\nslip A 1 0\n", "slip A 1 -50", "You have no slips left."),
  )
  prefix = each("", "try ")
  with_tool(() => {
    expect reply_to(two_players, "{prefix}{line}\nquit\n", earlier)
      == "{message}\nPlayer 1 to move:\n" + reply_to(two_players, "quit\n", earlier)
  })
}

test "the computer doesn't move after a slip that misses the book above" {
  arguments = "--seed 1 --rival easy"
  with_tool(() => {
    rest = reply_to(arguments, "slips\nB 6\nquit\n")
    expect rest.starts_with("""
      under level   A            B            C
                1   0 to +4      0 to +5      0 to +5
      You to move:
      You put "A Weekend in Pisa" on top, at +6. A record, for 1 point!
      Pip put "Gravity: A Warning" on top, at +7. A record, for 1 point!
      """)
    expect reply_to(arguments, "slip B 1 -20\ntry slip C 1 -5\nslips\nB 6\nquit\n")
      == "{misses_above}\nYou to move:\n".repeat(2) + rest
  })
}
