// How lines are read, and what a mistyped one gets.
import server/scenarios { becomes_true, start_command }
import ../main { output_of, two_players, with_tool }
import ../screen

with scenarios

const unknown_line = "Type a book and an offset, such as \"A 6\", or \"help\"."

test "a mistake gets one line, and the same player is asked again" {
  (line, message) = each(
    ("", unknown_line),
    ("slip A 1", "A slip needs a book, a level and an offset, such as \"slip A 1 4\"."),
    ("D 1", "The books on the cart are A, B and C."),
    ("slip a 2 0", "A level is one of the numbers at the left of the side view."),
    ("B x", "An offset is a whole number of centimeters past the edge, such as 6 or -2."),
    ("A 1000", "That's nowhere near the pile."),
    ("slip a 1 6", "A slipped book can't stick out past the record."),
    ("a 60", "That book wouldn't rest on anything."),
  )
  with_tool(() => {
    plain = output_of(two_players, "b 6\n")
    (before, after) = plain.cut_text("Player 1 to move:\n")
    expect output_of(two_players, "{line}\nb 6\n")
      == "{before}Player 1 to move:\n{message}\nPlayer 1 to move:\n{after else panic("no prompt")}"
  })
}

test "a line of over 4,096 bytes is one mistake, and no part of it is played" {
  size = each(4097, 4098, 8192, 8193, 200_000)
  ending = each("\n", "\r\n")
  line = each("a 4".pad_end(size - ending.size), "a 4".pad_start(size - ending.size))
  with_tool(() => {
    expect output_of(two_players, "{line}{ending}b 6\n")
      == output_of(two_players, "a\nb 6\n").replace(unknown_line, "That line is too long.")
  })
}

test "a line of 4,096 bytes, with its newline, is played" {
  with_tool(() => {
    expect output_of(two_players, "b 6\n".pad_start(4096)) == output_of(two_players, "b 6\n")
  })
}

test "each line is answered before the next is read" {
  with_tool(() => {
    process = start_command(two_players)
    expect becomes_true(1s, () => process.stdout().ends_with("Player 1 to move:\n"))
    process.type_text("b 6\n")
    expect becomes_true(1s, () => process.stdout().ends_with("Player 2 to move:\n"))
    process.close_input()
    expect process.wait_for_exit(1s) == 0
  })
}

test "help can be read again, and costs nothing" {
  with_tool(() => {
    output = output_of(two_players, each("help\n", "?\n"))
    expect output.contains("Player 1 to move:\n{screen.help}\nPlayer 1 to move:\n")
  })
}

test "nothing is played after quitting" {
  with_tool(() => {
    expect output_of(two_players, "quit\nb 6\n") == output_of(two_players, "")
  })
}
