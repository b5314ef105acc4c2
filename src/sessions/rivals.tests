// Games against the computer, with its moves written out. How it chooses them is tested in
// src/beginner.tests and src/rival.tests.
import server/scenarios { write_file }
import ../main { dialogue, output_of, with_tool }
import ../samples { cornering_game, drawing_lines, drawn_game_listed, save_text }

with scenarios

test "the computer answers a move, or opens the game if you go second" {
  with_tool(() => {
    answered = output_of("--seed 1", "b 6\n")
    expect answered.contains("A record, for 1 point!\nMiss Dewey ")
    expect answered.contains("Turn 3 of 12") and not answered.contains("Turn 2 of 12")

    opened = output_of("--seed 1 --rival hard --second", "")
    expect opened.contains("Turn 2 of 12") and not opened.contains("Turn 1 of 12")
    expect opened.contains("Mr. Borges: ") and opened.contains("You to move:")
  })
}

test "if two books would score as much, Pip takes the first" {
  with_tool(() => {
    expect dialogue("--seed 28 --rival easy --second", "moves; quit") == """
      Pip put "A History of Dust" on top, at +6. A record, for 1 point!
      Turn 2 of 12. The record is +6.
      Pip: 1 point, 2 slips. You: 0 points, 2 slips.
      1. Pip: B 6 (1 point)
      The books go back on their shelves, with the game unfinished.
      """
  })
}

test "when Pip can't score, it makes the same move again after an undo" {
  with_tool(() => {
    expect dialogue("--seed 143 --rival easy", "C 7; undo; C 7; moves; quit") == """
      Turn 1 of 12. The record is +5.
      You: 0 points, 2 slips. Pip: 0 points, 2 slips.
      You put "Yet More Whales" on top, at +7. A record, for 2 points!
      Pip put "Exciting Fines" on top, at -1.
      Turn 3 of 12. The record is +7.
      You: 2 points, 2 slips. Pip: 0 points, 2 slips.
      Took back turns 1 and 2.
      Turn 1 of 12. The record is +5.
      You: 0 points, 2 slips. Pip: 0 points, 2 slips.
      You put "Yet More Whales" on top, at +7. A record, for 2 points!
      Pip put "Exciting Fines" on top, at -1.
      Turn 3 of 12. The record is +7.
      You: 2 points, 2 slips. Pip: 0 points, 2 slips.
      1. You: C 7 (2 points)
      2. Pip: A -1
      The books go back on their shelves, with the game unfinished.
      """
  })
}

test "when Pip can't score, it plays the middle of the first safe range" {
  with_tool(() => {
    expect dialogue("--seed 232 --rival easy --second", "C 7; A 10; B -10; moves; quit") == """
      Pip put "War and More War" on top, at +6. A record, for 1 point!
      Turn 2 of 12. The record is +6.
      Pip: 1 point, 2 slips. You: 0 points, 2 slips.
      You put "The Butler Did It" on top, at +7. A record, for 1 point!
      Pip put "Anvils in Color" on top, at 0.
      Turn 4 of 12. The record is +7.
      Pip: 1 point, 2 slips. You: 1 point, 2 slips.
      You put "A Weekend in Pisa" on top, at +10. A record, for 3 points!
      Pip put "The Joy of Bricks" on top, at +5.
      Turn 6 of 12. The record is +10.
      Pip: 1 point, 2 slips. You: 4 points, 2 slips.
      You put "Know Your Moths" on top, at -10.
      Pip put "Lost Bookmarks" on top, at 0.
      Turn 8 of 12. The record is +10.
      Pip: 1 point, 2 slips. You: 4 points, 2 slips.
      Nothing is safe on top, but a slip is.
      1. Pip: C 6 (1 point)
      2. You: C 7 (1 point)
      3. Pip: A 0
      4. You: A 10 (3 points)
      5. Pip: A 5
      6. You: B -10
      7. Pip: B 0
      The books go back on their shelves, with the game unfinished.
      """
  })
}

test "Pip keeps its slips for a whole game, if it always has a move on top" {
  with_tool(() => {
    expect dialogue(
      "--seed 2 --rival easy --second",
      "C 7; C 8; A 12; B 0; slip B 2 1; slip A 2 0; moves",
    ) == """
      Pip put "Soups of the North" on top, at +6. A record, for 1 point!
      Turn 2 of 12. The record is +6.
      Pip: 1 point, 2 slips. You: 0 points, 2 slips.
      You put "War and More War" on top, at +7. A record, for 1 point!
      Pip put "Haiku for Mondays" on top, at +13. A record, for 6 points!
      Turn 4 of 12. The record is +13.
      Pip: 7 points, 2 slips. You: 1 point, 2 slips.
      You put "Gravity: A Warning" on top, at +8.
      Pip put "Exciting Fines" on top, at +1.
      Turn 6 of 12. The record is +13.
      Pip: 7 points, 2 slips. You: 1 point, 2 slips.
      You put "A Weekend in Pisa" on top, at +12.
      Pip put "Advanced Whispering" on top, at +6.
      Turn 8 of 12. The record is +13.
      Pip: 7 points, 2 slips. You: 1 point, 2 slips.
      You put "Council Minutes" on top, at 0.
      Pip put "Tide Tables, 1974" on top, at +14. A record, for 1 point!
      Turn 10 of 12. The record is +14.
      Pip: 8 points, 2 slips. You: 1 point, 2 slips.
      You slipped "The Butler Did It" under level 2, at +1.
      Pip put "Tax Law, Abridged" on top, at +15. A record, for 1 point!
      Turn 12 of 12. The record is +15.
      Pip: 9 points, 2 slips. You: 1 point, 1 slip.
      You slipped "Anvils in Color" under level 2, at 0.
      Closing time, and the pile still stands.
      Record +15. Pip scored 9. You scored 1.
      Pip won!
      1. Pip: C 6 (1 point)
      2. You: C 7 (1 point)
      3. Pip: C 13 (6 points)
      4. You: C 8
      5. Pip: A 1
      6. You: A 12
      7. Pip: A 6
      8. You: B 0
      9. Pip: B 14 (1 point)
      10. You: slip B 2 1
      11. Pip: B 15 (1 point)
      12. You: slip A 2 0
      """
  })
}

test "Pip slips a book when nothing else is safe, and that game can be resumed" {
  with_tool(() => {
    output = output_of("--seed 97 --rival easy", "B -1\nA -4\nslip C 4 -7\nsave duel.txt\n")
    expect output.contains("\nPip slipped \"Anvils in Color\" under level 4, at +5.\n\nTurn 7")
    expect output_of("--resume duel.txt", "").contains("6. Pip: slip A 4 5\n\nTurn 7")
  })
}

const cornering_game_listed = """
  1. You: A -2
  2. Pip: slip A 1 -3
  3. You: C 1
  4. Pip: C 7 (2 points)
  5. You: B -3
  6. Pip: B 8 (1 point)
  7. You: C -5
  8. Pip: slip B 8 5
  9. You: A 3
  """

test "a cornered Pip topples the pile, and that game can be saved" {
  saved = save_text(18, "easy", moves: cornering_game)
  with_tool(() => {
    write_file("duel.txt", saved)
    expect dialogue("--resume duel.txt", "moves; quit") == """
      {cornering_game_listed}
      Cornered! Pip put "Lost Bookmarks" on top, at +9.
      CRASH! Heads turn all over the reading room.
      Level 3 fails: the center of weight of levels 3 to 11 is
      1/32 cm past the back edge of level 2.
      Pip toppled the pile.
      Record +8. You scored 0. Pip scored 3.
      You won!
      {cornering_game_listed}
      10. Pip: A 9 (toppled)
      """
    expect output_of("--resume duel.txt", "save duel.txt\n").contains("Saved.")
  })
}

test "Miss Dewey answers each move of a whole game, which is a draw" {
  with_tool(() => {
    expect dialogue("--seed 9 --rival normal", drawing_lines.join("") + "moves; quit") == """
      Turn 1 of 12. The record is +5.
      You: 0 points, 2 slips. Miss Dewey: 0 points, 2 slips.
      You put "Lost Bookmarks" on top, at +6. A record, for 1 point!
      Miss Dewey put "Council Minutes" on top, at +7. A record, for 1 point!
      Turn 3 of 12. The record is +7.
      You: 1 point, 2 slips. Miss Dewey: 1 point, 2 slips.
      You put "Tax Law, Abridged" on top, at +9. A record, for 2 points!
      Miss Dewey put "War and More War" on top, at +10. A record, for 1 point!
      Turn 5 of 12. The record is +10.
      You: 3 points, 2 slips. Miss Dewey: 2 points, 2 slips.
      You put "Exciting Fines" on top, at +10.
      Miss Dewey put "The Joy of Bricks" on top, at +11. A record, for 1 point!
      Turn 7 of 12. The record is +11.
      You: 3 points, 2 slips. Miss Dewey: 3 points, 2 slips.
      You put "A Weekend in Pisa" on top, at +11.
      Miss Dewey put "Haiku for Mondays" on top, at -6.
      Turn 9 of 12. The record is +11.
      You: 3 points, 2 slips. Miss Dewey: 3 points, 2 slips.
      You put "Know Your Moths" on top, at +7.
      Miss Dewey slipped "Soups of the North" under level 8, at +7.
      Turn 11 of 12. The record is +11.
      You: 3 points, 2 slips. Miss Dewey: 3 points, 1 slip.
      Nothing is safe on top, but a slip is.
      You slipped "Index of Indexes" under level 1, at +11.
      Miss Dewey slipped "Advanced Whispering" under level 11, at +11.
      Closing time, and the pile still stands.
      Record +11. You scored 3. Miss Dewey scored 3.
      It's a draw.
      {drawn_game_listed}
      """
  })
}

test "when Mr. Borges can't score, he leaves the least room" {
  with_tool(() => {
    expect dialogue("--seed 143 --rival hard", "C 7; moves; quit") == """
      Turn 1 of 12. The record is +5.
      You: 0 points, 2 slips. Mr. Borges: 0 points, 2 slips.
      You put "Yet More Whales" on top, at +7. A record, for 2 points!
      Mr. Borges put "Exciting Fines" on top, at -4.
      Turn 3 of 12. The record is +7.
      You: 2 points, 2 slips. Mr. Borges: 0 points, 2 slips.
      1. You: C 7 (2 points)
      2. Mr. Borges: A -4
      The books go back on their shelves, with the game unfinished.
      """
  })
}
