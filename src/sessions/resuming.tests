// Going on with a saved game, and the files that `--resume` refuses.
import server/scenarios { read_file, write_file }
import ../main { after_help, dialogue, error_of, output_of, reply_to, two_players, with_tool }
import ../samples { collapse, drawing_lines, drawn_game, drawn_game_listed, save_text }

with scenarios

test "a resumed game lists its moves, and goes on as if it had never stopped" {
  (arguments, earlier) = each(
    ("--seed 1", ""),
    ("--seed -1 --rival human --second", "slip A 1 0\n"),
    ("--seed 1 --rival easy --second", "B 5\nundo\nslip C 1 3\nB 7\n"),
    (two_players, "B 5\nundo\n{collapse}"),
    ("--seed 9", drawing_lines.join("")),
  )
  rest = "slips\nundo\nA 9\nmoves\nundo\nundo\nundo\n"
  with_tool(() => {
    output = output_of(arguments, "{earlier}save duel.txt\n")
    saved = read_file("duel.txt")
    resumed = output_of("--resume duel.txt", rest)
    list = reply_to(arguments, "moves\n", earlier)
      .lines()
      .filter(line => { line[0].is_digit() or line == "No moves yet." })

    expect resumed.lines()[0] == output.lines()[0]
    expect after_help(resumed)
      == "{list.join("\n")}\n" + reply_to(arguments, "look\n{rest}", earlier)
    expect read_file("duel.txt") == saved
  })
}

test "the computer moves in a resumed game if it's its turn" {
  with_tool(() => {
    write_file("duel.txt", save_text(1, "hard", moves: "B 6\n"))
    expect after_help(output_of("--resume duel.txt", ""))
      == "1. You: B 6 (1 point)\n" + reply_to("--seed 1 --rival hard", "B 6\n")
        .trim_prefix("You put \"A Weekend in Pisa\" on top, at +6. A record, for 1 point!\n")
  })
}

test "a resumed game keeps its count of take-backs, and can be taken back to the start" {
  with_tool(() => {
    expect dialogue(
      "--seed 1 --rival easy --second",
      "undo; slip C 1 3; undo; slip C 1 3; save My Duel.txt; B 7; moves; SAVE  My Duel.txt ; quit",
    ) == """
      Pip put "A Weekend in Pisa" on top, at +6. A record, for 1 point!
      Turn 2 of 12. The record is +6.
      Pip: 1 point, 2 slips. You: 0 points, 2 slips.
      There's no move to take back.
      You slipped "Yet More Whales" under level 1, at +3.
      Pip put "Gravity: A Warning" on top, at +9. A record, for 3 points!
      Turn 4 of 12. The record is +9.
      Pip: 4 points, 2 slips. You: 0 points, 1 slip.
      Took back turns 2 and 3.
      Turn 2 of 12. The record is +6.
      Pip: 1 point, 2 slips. You: 0 points, 2 slips.
      You slipped "Yet More Whales" under level 1, at +3.
      Pip put "Gravity: A Warning" on top, at +9. A record, for 3 points!
      Turn 4 of 12. The record is +9.
      Pip: 4 points, 2 slips. You: 0 points, 1 slip.
      Saved.
      You put "The Butler Did It" on top, at +7.
      Pip put "Lost Bookmarks" on top, at +12. A record, for 3 points!
      Turn 6 of 12. The record is +12.
      Pip: 7 points, 2 slips. You: 0 points, 1 slip.
      1. Pip: B 6 (1 point)
      2. You: slip C 1 3
      3. Pip: B 9 (3 points)
      4. You: B 7
      5. Pip: B 12 (3 points)
      Saved.
      The books go back on their shelves, with the game unfinished.
      """

    expect dialogue("--resume 'My Duel.txt'", "undo; A 9; undo; undo; undo; moves") == """
      1. Pip: B 6 (1 point)
      2. You: slip C 1 3
      3. Pip: B 9 (3 points)
      4. You: B 7
      5. Pip: B 12 (3 points)
      Turn 6 of 12. The record is +12.
      Pip: 7 points, 2 slips. You: 0 points, 1 slip.
      Took back turns 4 and 5.
      Turn 4 of 12. The record is +9.
      Pip: 4 points, 2 slips. You: 0 points, 1 slip.
      You put "The Joy of Bricks" on top, at +9.
      CRASH! Heads turn all over the reading room.
      Level 1 fails: the center of weight of levels 1 to 5 is
      1 2/9 cm past the front edge of the table.
      You toppled the pile.
      Record +9. Pip scored 4. You scored 0.
      Take-backs: 2.
      Pip won!
      Took back turn 4.
      Turn 4 of 12. The record is +9.
      Pip: 4 points, 2 slips. You: 0 points, 1 slip.
      Took back turns 2 and 3.
      Turn 2 of 12. The record is +6.
      Pip: 1 point, 2 slips. You: 0 points, 2 slips.
      There's no move to take back.
      1. Pip: B 6 (1 point)
      The books go back on their shelves, with the game unfinished.
      """
  })
}

test "a game that's resumed on the computer's turn can be saved over its own file" {
  with_tool(() => {
    write_file("duel.txt", save_text(1, "hard", moves: "B 6\n").replace("\n", "\r\n"))
    write_file("notes.txt", "Overdue: Know Your Moths\n")
    expect dialogue(
      "--resume duel.txt",
      "save; save notes.txt; save missing/duel.txt; save duel.txt; moves; undo; quit",
    ) == """
      1. You: B 6 (1 point)
      Mr. Borges put "Gravity: A Warning" on top, at +7. A record, for 1 point!
      Turn 3 of 12. The record is +7.
      You: 1 point, 2 slips. Mr. Borges: 1 point, 2 slips.
      Save needs a file name, such as "save duel.txt".
      That file isn't a saved game, so I left it alone.
      Couldn't save the game.
      Saved.
      1. You: B 6 (1 point)
      2. Mr. Borges: B 7 (1 point)
      Took back turns 1 and 2.
      Turn 1 of 12. The record is +5.
      You: 0 points, 2 slips. Mr. Borges: 0 points, 2 slips.
      The books go back on their shelves, with the game unfinished.
      """
    expect read_file("duel.txt") == save_text(1, "hard", moves: "B 6\nB 7\n")
  })
}

test "a game that's resumed at its last screen can be saved again, or taken back" {
  saved = save_text(9, moves: drawn_game)
  with_tool(() => {
    write_file("done.txt", saved)
    expect dialogue("--resume done.txt", "try A 11; save copy.txt; undo; slip A 1 11") == """
      {drawn_game_listed}
      Closing time, and the pile still stands.
      Record +11. You scored 3. Miss Dewey scored 3.
      It's a draw.
      The game is over.
      Saved.
      Took back turns 11 and 12.
      Turn 11 of 12. The record is +11.
      You: 3 points, 2 slips. Miss Dewey: 3 points, 1 slip.
      Nothing is safe on top, but a slip is.
      You slipped "Index of Indexes" under level 1, at +11.
      Miss Dewey slipped "Advanced Whispering" under level 11, at +11.
      Closing time, and the pile still stands.
      Record +11. You scored 3. Miss Dewey scored 3.
      Take-backs: 1.
      It's a draw.
      """
    expect read_file("copy.txt") == saved
  })
}

test "a saved slip that Pip wouldn't choose stands, until it's taken back" {
  saved = save_text(11, "easy", moves: "A -1\nslip A 2 1\nC 4\nC 9\nB -5\n")
  with_tool(() => {
    write_file("duel.txt", saved)
    expect dialogue("--resume duel.txt", "moves; undo; undo; undo; A -1; moves; quit") == """
      1. You: A -1
      2. Pip: slip A 2 1
      3. You: C 4
      4. Pip: C 9 (4 points)
      5. You: B -5
      Pip put "Exciting Fines" on top, at -1.
      Turn 7 of 12. The record is +9.
      You: 0 points, 2 slips. Pip: 4 points, 1 slip.
      1. You: A -1
      2. Pip: slip A 2 1
      3. You: C 4
      4. Pip: C 9 (4 points)
      5. You: B -5
      6. Pip: A -1
      Took back turns 5 and 6.
      Turn 5 of 12. The record is +9.
      You: 0 points, 2 slips. Pip: 4 points, 1 slip.
      Took back turns 3 and 4.
      Turn 3 of 12. The record is +5.
      You: 0 points, 2 slips. Pip: 0 points, 1 slip.
      Took back turns 1 and 2.
      Turn 1 of 12. The record is +5.
      You: 0 points, 2 slips. Pip: 0 points, 2 slips.
      You put "Soups of the North" on top, at -1.
      Pip put "A Weekend in Pisa" on top, at +3.
      Turn 3 of 12. The record is +5.
      You: 0 points, 2 slips. Pip: 0 points, 2 slips.
      1. You: A -1
      2. Pip: A 3
      The books go back on their shelves, with the game unfinished.
      """
  })
}

test "a refused file is named, with its first bad line" {
  (contents, reason) = each(
    ("", "line 1: Expected \"Books Over the Edge\"."),
    (save_text(1, "cat"), "line 3: Expected a line such as \"rival easy\"."),
    (save_text(1, seat: "third"), "line 4: Expected a line such as \"seat first\"."),
    (save_text(1, take_backs: -1), "line 5: Expected a line such as \"take-backs 0\"."),
    (
      save_text(1, "human", moves: "B 6\nslip A 1 -20\nA 4\n"),
      "line 7: That book wouldn't reach the book above it.",
    ),
    (
      save_text(1, "easy", moves: collapse),
      "line 7: The computer has a safe move, and this isn't one.",
    ),
    (save_text(1, "human", moves: "{collapse}A 4\n"), "line 8: The game is over."),
    (
      save_text(1).pad_end(4096),
      "line 6: Expected a move on this pile, such as \"B 6\" or \"slip A 1 -2\".",
    ),
  )
  with_tool(() => {
    write_file("duel.txt", contents)
    expect error_of("--resume duel.txt") == "books: duel.txt, {reason}\n"
    expect read_file("duel.txt") == contents
  })
}

test "a save that's cut short in its last line is refused there" {
  (contents, number) = each(
    (save_text(2, "human", moves: "C 6\nC 7\nC 1"), 8),
    (save_text(2, "human", take_backs: 1).trim_suffix("\n"), 5),
    (save_text(1, "hard", moves: "B 6").replace("\n", "\r\n"), 6),
  )
  reason = "This line has no ending, so the file may have been cut short."
  with_tool(() => {
    write_file("cut.txt", contents)
    expect error_of("--resume cut.txt") == "books: cut.txt, line {number}: {reason}\n"
  })
}

test "a file that's too large, or can't be read, is refused" {
  (name, reason) =
    each(("large.txt", "too large"), ("missing.txt", "no such file"), (".", "folder"))
  with_tool(() => {
    write_file("large.txt", save_text(1).pad_end(4097))
    message = error_of("--resume {name}")
    expect message.contains("\"{name}\"") and message.contains(reason)
  })
}

test "a resumed game can't be set up again, even in the same way" {
  with_tool(() => {
    write_file("duel.txt", save_text(1))
    option = each("--seed 1", "--rival normal", "--second")
    expect error_of("--resume duel.txt {option}").contains("--resume can't be used")
  })
}
