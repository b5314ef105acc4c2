// What can be typed once the game is over. The tests of `undo` and `save` cover those two there.
import server/scenarios
import ../main { game_over, output_of, reply_to, two_players, with_tool }
import ../samples { collapse, drawing_lines }
import ../screen

with scenarios

test "after the last screen, any other line is told that the game is over" {
  (arguments, earlier) = each((two_players, collapse), ("--seed 9", drawing_lines.join("")))
  lines: List<Text> = [
    "A 4",
    "slip A 1 0",
    "slip A 99 0",
    "try A 4",
    "slips",
    "",
    "D 1",
    "undo 2",
    "x".repeat(5000),
    "save {"x".repeat(4096)}",
  ]
  with_tool(() => {
    expect reply_to(arguments, lines.join("\n"), earlier)
      == "The game is over.\n{game_over}\n".repeat(lines.size)
  })
}

test "after the last screen, look, help and moves work, and quit prints nothing" {
  with_tool(() => {
    (_, some(last_screen)) = output_of(two_players, collapse).cut_text("on top, at +6.\n")
      else panic("there's no second move")
    expect reply_to(two_players, "look\n", collapse) == last_screen
    expect reply_to(two_players, each("help\n", "?\n"), collapse) == "{screen.help}\n{game_over}\n"
    expect reply_to(two_players, "moves\n", collapse)
      == "1. Player 1: B 6 (1 point)\n2. Player 2: C 6 (toppled)\n{game_over}\n"
    expect reply_to(two_players, "quit\nundo\n", collapse) == ""
  })
}
