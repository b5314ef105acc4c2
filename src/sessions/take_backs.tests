// Taking moves back with `undo`.
import server/scenarios
import ../main { dialogue, game_over, output_of, reply_to, two_players, with_tool }
import ../samples { drawing_lines }

with scenarios

test "undo goes back to just where the person last had to move" {
  (arguments, earlier, move, message) = each(
    (two_players, "", "B 6", "Took back turn 1."),
    (two_players, "B 6\n", "slip A 1 2", "Took back turn 2."),
    ("--seed 1 --rival hard", "", "B 6", "Took back turns 1 and 2."),
    ("--seed 1 --rival easy --second", "", "slip C 1 3", "Took back turns 2 and 3."),
    ("--seed 1 --rival easy --second", "slip C 1 3\n", "B 7", "Took back turns 4 and 5."),
  )
  rest = "slips\nmoves\n{move}\n"
  with_tool(() => {
    expect reply_to(arguments, "undo\n{rest}", "{earlier}{move}\n")
      == "{message}\n" + reply_to(arguments, "look\n{rest}", earlier)
  })
}

test "undo stops when no person's move is left" {
  (arguments, prompt) = each((two_players, "Player 1"), ("--seed 1 --rival easy --second", "You"))
  earlier = each("", "slip C 1 3\nB 7\nundo\nundo\n")
  with_tool(() => {
    expect reply_to(arguments, "undo\nlook\n", earlier)
      == "There's no move to take back.\n{prompt} to move:\n" + reply_to(arguments, "look\n")
  })
}

test "the move that ended the game can be taken back" {
  (arguments, earlier, move, message) = each(
    (two_players, "B 6\n", "C 6\n", "Took back turn 2."),
    ("--seed 1", "", "B 7\n", "Took back turn 1."),
    (
      "--seed 2 --rival human",  // These moves leave Player 2 cornered.
      "slip A 1 0\nslip A 2 0\nslip A 2 -5\nslip B 2 2\nB 4\nB 6\nB 6\n",
      "A 5\n",
      "Took back turn 8.",
    ),
    ("--seed 9", drawing_lines[..5].join(""), drawing_lines[5], "Took back turns 11 and 12."),
  )
  with_tool(() => {
    expect output_of(arguments, earlier + move).ends_with("{game_over}\n")
    expect reply_to(arguments, "undo\nslips\n", earlier + move)
      == "{message}\n" + reply_to(arguments, "look\nslips\n", earlier)
  })
}

test "the last screen counts each undo that worked" {
  with_tool(() => {
    expect output_of(two_players, "undo\nB 6\nslip A 1 2\nundo\nundo\nundo\nB 6\nC 6\n")
      .contains("Player 2 scored 0.\nTake-backs: 2.\nPlayer 1 won!\n")
  })
}

test "two people can take back slips, records and a collapse, between other commands" {
  with_tool(() => {
    expect dialogue(
      two_players,
      "moves; undo; B 6; slip A 1 2; A 99; try C 5; moves; undo; undo; undo; B 6; C 6; A 4; slips; nonsense; moves; look; undo; moves; quit",
    ) == """
      Turn 1 of 12. The record is +5.
      Player 1: 0 points, 2 slips. Player 2: 0 points, 2 slips.
      No moves yet.
      There's no move to take back.
      Player 1 put "A Weekend in Pisa" on top, at +6. A record, for 1 point!
      Turn 2 of 12. The record is +6.
      Player 1: 1 point, 2 slips. Player 2: 0 points, 2 slips.
      Player 2 slipped "The Joy of Bricks" under level 1, at +2.
      Turn 3 of 12. The record is +6.
      Player 1: 1 point, 2 slips. Player 2: 0 points, 1 slip.
      That book wouldn't rest on anything.
      That's safe, and would score 0 points.
      It would leave your rival these:
      1. Player 1: B 6 (1 point)
      2. Player 2: slip A 1 2
      Took back turn 2.
      Turn 2 of 12. The record is +6.
      Player 1: 1 point, 2 slips. Player 2: 0 points, 2 slips.
      Took back turn 1.
      Turn 1 of 12. The record is +5.
      Player 1: 0 points, 2 slips. Player 2: 0 points, 2 slips.
      There's no move to take back.
      Player 1 put "A Weekend in Pisa" on top, at +6. A record, for 1 point!
      Turn 2 of 12. The record is +6.
      Player 1: 1 point, 2 slips. Player 2: 0 points, 2 slips.
      Player 2 put "Yet More Whales" on top, at +6.
      CRASH! Heads turn all over the reading room.
      Level 1 fails: the center of weight of levels 1 to 3 is
      2/5 cm past the front edge of the table.
      Player 2 toppled the pile.
      Record +6. Player 1 scored 1. Player 2 scored 0.
      Take-backs: 2.
      Player 1 won!
      The game is over.
      The game is over.
      The game is over.
      1. Player 1: B 6 (1 point)
      2. Player 2: C 6 (toppled)
      CRASH! Heads turn all over the reading room.
      Level 1 fails: the center of weight of levels 1 to 3 is
      2/5 cm past the front edge of the table.
      Player 2 toppled the pile.
      Record +6. Player 1 scored 1. Player 2 scored 0.
      Take-backs: 2.
      Player 1 won!
      Took back turn 2.
      Turn 2 of 12. The record is +6.
      Player 1: 1 point, 2 slips. Player 2: 0 points, 2 slips.
      1. Player 1: B 6 (1 point)
      The books go back on their shelves, with the game unfinished.
      """
  })
}
