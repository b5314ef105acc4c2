// What a turn shows, and how moves are played, tried and listed.
import server/scenarios
import ../main { game_over, output_of, reply_to, two_players, with_tool }

with scenarios

test "a game opens with its seed and the help" {
  with_tool(() => {
    expect output_of(two_players, "").starts_with("""
      BOOKS OVER THE EDGE (seed 1)

      Take turns to draft a book from the cart and add it to the pile. A book's
      offset is how far its front end is past the table's edge, in centimeters.

        A 6           put book A on top, at offset +6
        slip A 2 -1   slip book A in under level 2, at offset -1
        try A 6       see what a move or a slip would do, without making it
        slips         list the safe ranges for slips
        look          show the pile again
        undo          take back your last move
        moves         list the moves so far
        save FILE     keep the game, to go on later with --resume FILE
        help, quit

      A book on top that beats the record scores a point for each centimeter that it
      adds. A slip scores nothing and can't pass the record, and you have 2.
      The higher score after 12 turns wins, but whoever topples the pile loses.

      In the side view, each o is the center of weight of that book and all above
      it. It has to stay over the book below, and the margins say how far it may
      move. Books drawn with - are light, = middling and # heavy.

      Turn 1 of 12.
      """)
  })
}

test "the first turn shows the pile, the cart and the safe ranges" {
  with_tool(() => {
    expect output_of(two_players, "slips\nquit\n").ends_with("""
      Turn 1 of 12. The record is +5.
      Player 1: 0 points, 2 slips. Player 2: 0 points, 2 slips.
                           margin, cm
      level weight offset  back front
          1  400 g     +5 100.0     0    [===o====]
                                      TTTTTTTT....:
                                      table ||    5

        A  The Joy of Bricks     8 cm, 700 g   safe: -1 to +4
        B  A Weekend in Pisa    12 cm, 500 g   safe: +1 to +6    scores up to 1
        C  Yet More Whales      10 cm, 600 g   safe: 0 to +5
        Next onto the cart: 14 cm, 500 g; 14 cm, 700 g; 16 cm, 400 g
      Player 1 to move:
      under level   A            B            C
                1   0 to +4      0 to +5      0 to +5
      Player 1 to move:
      The books go back on their shelves, with the game unfinished.

      """)
  })
}

test "a collapse names its level and ends the game" {
  with_tool(() => {
    output = output_of(two_players, "b 6\nc 6\n")
    expect output.contains(
      "Player 1 put \"A Weekend in Pisa\" on top, at +6. A record, for 1 point!"
    )
    expect output.ends_with("""
      Level 1 fails: the center of weight of levels 1 to 3 is
      2/5 cm past the front edge of the table.
      Player 2 toppled the pile.
      Record +6. Player 1 scored 1. Player 2 scored 0.
      Player 1 won!
      {game_over}

      """)
  })
}

test "trying a move shows what it would do, and changes nothing" {
  with_tool(() => {
    output = output_of(two_players, "try b 5\ntry b 7\ntry a 99\nlook\n")
    expect output.contains("""
      That's safe, and would score 0 points.
      It would leave your rival these:
        A  The Joy of Bricks     8 cm, 700 g   safe: -3 to +4
        B  Gravity: A Warning   14 cm, 500 g   safe: 0 to +8     scores up to 3
      """)
    expect output.contains("That would fall.\nLevel 1 fails")
    expect output.contains("That book wouldn't rest on anything.")

    (_, some(first_turn)) = output_of(two_players, "").cut_text("Turn 1 of") else panic("no turn")
    expect output.ends_with(first_turn)
  })
}

test "moves lists what each player did, with any points, and costs nothing" {
  (arguments, earlier, list) = each(
    (two_players, "", "No moves yet.\nPlayer 1 to move:\n"),
    (
      two_players,
      "b +6\nSLIP a 1 2\nA 99\ntry C 5\nc -1\n",
      "1. Player 1: B 6 (1 point)\n2. Player 2: slip A 1 2\n3. Player 1: C -1\nPlayer 2 to move:\n",
    ),
    (
      "--seed 1 --rival easy --second",
      "slip C 1 3\n",
      "1. Pip: B 6 (1 point)\n2. You: slip C 1 3\n3. Pip: B 9 (3 points)\nYou to move:\n",
    ),
    (
      "--seed 4 --second",
      "C 5\nundo\nslip A 1 2\n",
      "1. Miss Dewey: C 6 (1 point)\n2. You: slip A 1 2\n3. Miss Dewey: A 9 (3 points)\nYou to move:\n",
    ),
  )
  with_tool(() => {
    expect reply_to(arguments, "moves\nlook\n", earlier)
      == list + reply_to(arguments, "look\n", earlier)
  })
}
