// What `save` writes, which names it takes, and which files it leaves alone.
import sim
import server/scenarios { read_file, write_file }
import ../main { dialogue, error_of, game_over, output_of, reply_to, two_players, with_tool }
import ../samples { collapse, save_text }

with scenarios

test "save writes the setup and the moves that stand, and play goes on" {
  (arguments, earlier, saved) = each(
    ("--seed 1", "", save_text(1, "normal")),
    (
      "--seed 1 --rival easy --second",
      "b 5\nundo\nslip c 1 +3\n",
      save_text(1, "easy", "second", take_backs: 1, moves: "B 6\nslip C 1 3\nB 9\n"),
    ),
    ("{two_players} --second", collapse, save_text(1, "human", "second", moves: collapse)),
  )
  with_tool(() => {
    (_, some(rest)) = reply_to(arguments, "\nlook\n", earlier).cut('\n') else panic("no reply")
    expect reply_to(arguments, "SAVE  My Duel.txt \nlook\n", earlier) == "Saved.\n{rest}"
    expect read_file("My Duel.txt") == saved
  })
}

const left_alone = "That file isn't a saved game, so I left it alone."

test "a save that isn't made says why, even after the last screen" {
  (line, message) = each(
    ("save", "Save needs a file name, such as \"save duel.txt\"."),
    ("save notes.txt", left_alone),
    ("save missing/duel.txt", "Couldn't save the game."),
  )
  (earlier, prompt) = each(("", "Player 1 to move:"), (collapse, game_over))
  with_tool(() => {
    write_file("notes.txt", "Overdue: Know Your Moths\n")
    expect reply_to(two_players, "{line}\n", earlier).starts_with("{message}\n{prompt}\n")
    expect read_file("notes.txt") == "Overdue: Know Your Moths\n"
  })
}

const resumed_after_one_move = """
  1. Player 1: B 6 (1 point)
  Turn 2 of 12. The record is +6.
  Player 1: 1 point, 2 slips. Player 2: 0 points, 2 slips.
  The books go back on their shelves, with the game unfinished.
  """

test "of six files, only the one that holds a good save is saved over" {
  others: List<(Text, Text)> = [
    ("essay", "Books Over the Edge\n\nMy essay on the game\n"),
    ("plan.txt", save_text(2, "human", moves: "C 6\nC 7\nTry C 13 next time\n")),
    ("big", "Books Over the Edge\n" + List.filled_by(1100, at => "{at + 1}\n").join("")),
    ("cut.txt", save_text(2, "human", moves: "C 6\nC 7\nC 1")),
    ("illegal.txt", save_text(1, "human", moves: "B 6\nslip A 1 -20\n")),
  ]
  with_tool(() => {
    for (name, contents) in others { write_file(name, contents) }

    write_file("other.txt", save_text(2, "human", take_backs: 3, moves: "C 6\nC 7\n"))
    lines = others.map(((name, _)) => "save {name}\n").join("") + "save other.txt\nquit\n"
    expect reply_to(two_players, lines, earlier: "B 6\n")
      == "{left_alone}\nPlayer 2 to move:\n".repeat(5)
        + "Saved.\nPlayer 2 to move:\n"
        + "The books go back on their shelves, with the game unfinished.\n"
    for (name, contents) in others { expect read_file(name) == contents }

    expect read_file("other.txt") == save_text(1, "human", moves: "B 6\n")
    expect dialogue("--resume other.txt", "quit") == resumed_after_one_move
    expect error_of("--resume cut.txt").contains("line 8: This line has no ending")
  })
}

const bad_name = "Type the name with no ~ or quotes, as in: save my game.txt"

test "a name that's typed as for a shell is refused, even after the last screen" {
  name = each("\"my game\"", "'my game'", "~/duel.txt", "~")
  (earlier, prompt) = each(("", "Player 1 to move:"), (collapse, game_over))
  rest = "look\nundo\nmoves\n"
  with_tool(() => {
    expect reply_to(two_players, "{each("save", " SAVE \t")} {name}\n{rest}", earlier)
      == "{bad_name}\n{prompt}\n" + reply_to(two_players, rest, earlier)
    expect read_file(name) is none
  })
}

test "a name is used just as it's typed, unless it begins with ~ or a quote" {
  mark = each("!\"#$%&'()*+,-.:;<=>?@[\\]^_`\{|}~é".char_list())
  with_tool(() => {
    for name in ["{mark}my game", "{mark}my game{mark}", "my {mark}game", "./{mark}game"] {
      reply = reply_to("--seed 1", "save {name}\n").lines()[0]
      if ["~", "\"", "'"].any(start => name.starts_with(start)) {
        expect reply == bad_name and read_file(name) is none
      } else {
        expect reply == "Saved." and read_file(name) == save_text(1)
      }
    }
  })
}

test "an old save that has quotes in its name can be resumed, and saved over" {
  with_tool(() => {
    write_file("\"my game\"", save_text(1, "human", moves: "B 6\n"))
    expect output_of("--resume '\"my game\"'", "undo\nB 5\nsave ./\"my game\"\n").contains("Saved.")
    expect read_file("\"my game\"") == save_text(1, "human", take_backs: 1, moves: "B 5\n")
  })
}

test "play goes on after a refused name, and one with ~ or a quote further in can be resumed" {
  with_tool(() => {
    expect dialogue(
      two_players,
      "save ~/duel.txt; save \"my game\"; SAVE   'my game'; save ~; B x; B 6; save Pip's game~; A 12; save \"done\"; B x; quit",
    ) == """
      Turn 1 of 12. The record is +5.
      Player 1: 0 points, 2 slips. Player 2: 0 points, 2 slips.
      {bad_name}
      {bad_name}
      {bad_name}
      {bad_name}
      An offset is a whole number of centimeters past the edge, such as 6 or -2.
      Player 1 put "A Weekend in Pisa" on top, at +6. A record, for 1 point!
      Turn 2 of 12. The record is +6.
      Player 1: 1 point, 2 slips. Player 2: 0 points, 2 slips.
      Saved.
      Player 2 put "The Joy of Bricks" on top, at +12.
      CRASH! Heads turn all over the reading room.
      Level 3 fails: the center of weight of that book is
      2 cm past the front edge of level 2.
      Player 2 toppled the pile.
      Record +6. Player 1 scored 1. Player 2 scored 0.
      Player 1 won!
      {bad_name}
      The game is over.
      """
    expect dialogue("--resume \"Pip's game~\"", "quit") == resumed_after_one_move
  })
}

fn saves_seed(seed: Int) -> Bool {
  output_of("--seed {seed}", "save duel.txt\n").contains("Saved.")
}

test "if two games are saved to one file at once, it holds one that was said to be saved" {
  (exists, operation) = (each(false, true), each(1..=40))
  with_tool(() => {
    if exists { expect saves_seed(3) }

    // The second save may have to wait its turn, and would log that after 10 s.
    (first, second) =
      sim.pause_at_file_operation(operation, 5s, () => saves_seed(1), _ => saves_seed(2))

    if operation == 40 { expect second is none }  // So no operation was left out.
    expect (first and read_file("duel.txt") == save_text(1))
      or (second == true and read_file("duel.txt") == save_text(2))
  })
}
