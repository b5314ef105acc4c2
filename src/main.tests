// These tests run the real main on a simulated machine.
import random
import sim
import server/scenarios { read_file, run_command, write_file }
import ./game { Player, Slot }
import ./referee { Outcome, Seat }
import ./rival { Skill }
import ./samples { cornering_game, drawing_lines, drawn_game_listed, save_text }

// Seed 1 deals A: 8 cm, 700 g; B: 12 cm, 500 g; and C: 10 cm, 600 g.
pub const two_players = "--seed 1 --rival human"

pub const game_over = "Game over. Type undo, moves, save FILE or quit:"

pub fn with_tool(scene: fn()) { scenarios.run(main, autostart: false, scene) }

// Every line of every game that's played here has to fit in 80 columns.
pub fn output_of(arguments: Str, input: Str) -> Text {
  result = run_command(arguments, input: input)
  expect result.exit_code == 0 and result.stderr == ""
  for line in result.stdout.lines() { expect line.size <= 80 }

  result.stdout
}

pub fn error_of(arguments: Str) -> Text {
  result = run_command(arguments)
  expect result.exit_code == 2 and result.stdout == ""
  result.stderr
}

// All that's printed for these lines, if they're typed after the earlier ones.
pub fn reply_to(arguments: Str, lines: Str, earlier: Str = "") -> Text {
  (before, _) = output_of(arguments, earlier).cut_text("The books go back on their shelves")
  output_of(arguments, earlier + lines).strip_prefix(before) else panic("the games differ")
}

// All that's printed after the title and the help.
pub fn after_help(output: Str) -> Text {
  (_, some(rest)) = output.cut_text("{screen.help}\n") else panic("there's no help")
  rest
}

// What's said in reply to these lines, which have "; " between them. It leaves out the prompts, the
// pile and the cart, which other tests compare in full.
pub fn dialogue(arguments: Str, lines: Str) -> Text {
  output = after_help(output_of(arguments, lines.replace("; ", "\n")))
  said = output.lines().filter(line => {
    is_picture = line.is_empty() or line.starts_with(" ") or line.starts_with("level weight")
    not is_picture and not line.ends_with(" to move:") and line != game_over
  })

  said.join("\n")
}

test "with no seed, deals differ, and the seed that's printed repeats the game" with scenarios {
  with_tool(() => {
    output = output_of("--second", "")
    seed = output.lines()[0].trim_prefix("BOOKS OVER THE EDGE (seed ").trim_suffix(")")
    expect output_of("--second --seed {seed}", "") == output
    expect output_of("--second", "") != output
  })
}

test "a bad option is refused" with scenarios {
  with_tool(() => {
    expect run_command(each("--seed x", "--rival cat")).exit_code == 2
  })
}

test "the computer answers a move, or opens the game if you go second" with scenarios {
  with_tool(() => {
    answered = output_of("--seed 1", "b 6\n")
    expect answered.contains("A record, for 1 point!\nMiss Dewey ")
    expect answered.contains("Turn 3 of 12") and not answered.contains("Turn 2 of 12")

    opened = output_of("--seed 1 --rival hard --second", "")
    expect opened.contains("Turn 2 of 12") and not opened.contains("Turn 1 of 12")
    expect opened.contains("Mr. Borges: ") and opened.contains("You to move:")
  })
}

// Reads a printed range, such as "-1 to +4", "+3 only" or "none", from the start of the text.
fn printed_range(text: Str) -> (Int, Int)? {
  words = text.words().list()
  low = try words[0].to_int()
  (low, if words[1] == "only" { low } else { try words[2].to_int() })
}

// Every move at the end of a range that's printed for the latest turn, with the step that would
// take it out of the range.
fn printed_limits(output: Str) -> List<(Text, Int, Int)> {
  turn = output.split_text("\nTurn ").last() else panic("no turn")
  var limits = List<(Text, Int, Int)>(), is_slip_table = false
  for line in turn.lines() {
    var cells = List<(Text, Text)>()
    if line.cut_text("safe: ") is (_, some(rest)) { cells.push((line[2..3], rest)) }
    if is_slip_table and line.starts_with(" ") {
      for column, letter in ["A", "B", "C"] {
        cells.push(("slip {letter} {line[..11].trim()}", line[14 + 13 * column..]))
      }
    }

    if line.starts_with("under level") { is_slip_table = true }
    for (words, cell) in cells {
      if printed_range(cell) is some((low, high)) {
        limits.push((words, low, -1))
        limits.push((words, high, 1))
      }
    }
  }

  limits
}

// The proofs stop at the ranges' numbers, so this covers printing them and reading them back.
test "in whole games, a printed range holds at its ends and not beyond" with scenarios {
  set_time_limit(120s)
  seed = each(0..24)
  arguments = "--seed {seed} --rival human"
  with_tool(() => {
    var rng = random.new(seed), moves = ""
    for _ in 0..12 {
      limits = printed_limits(output_of(arguments, "{moves}slips\n"))
      if limits.is_empty() {
        expect output_of(arguments, moves).contains("No move is safe.")
        return
      }

      within = limits.map(((words, offset, _)) => "try {words} {offset}\n").join("")
      beyond = limits.map(((words, offset, step)) => "try {words} {offset + step}\n").join("")
      expect output_of(arguments, moves + within).count("That's safe") == limits.size
      expect output_of(arguments, moves + beyond).count("That's safe") == 0

      (words, offset, _) = limits[rng.below(limits.size)]
      moves.add("{words} {offset}\n")
    }

    expect output_of(arguments, moves).contains("Closing time, and the pile still stands.")
  })
}

// How the person at the keyboard plays.
type Style =
  | cunning   // As the hardest computer would.
  | careless  // Any safe move.
  | reckless  // The same, but late in the game, a centimeter past a safe range.

fn person_move(game: Game, style: Style, edit rng: random.Rng) -> Move {
  var moves = List<Move>()
  for level in 0..=game.pile.size {
    for slot in Slot.all {
      range = game.safe_offsets(slot, level)
      for offset in range.low..=range.high { moves.push(Move { slot, level, offset }) }
    }
  }

  if style is :cunning or moves.is_empty() { return rival.choose(game, :hard) }
  move = moves[rng.below(moves.size)]
  if style is :careless or game.pile.size < 7 { return move }
  Move { ..move, offset: game.safe_offsets(move.slot, move.level).low - 1 }
}

fn typed(move: Move, game: Game) -> Text {
  if not game.is_slip(move) { return "{move.slot.letter} {move.offset}\n" }
  "slip {move.slot.letter} {move.level + 1} {move.offset}\n"
}

table opponent(level: Str) -> (Str, Skill?) {
  "easy"   => ("Pip", Skill.easy)
  "normal" => ("Miss Dewey", Skill.normal)
  "hard"   => ("Mr. Borges", Skill.hard)
  else     => ("", none)
}

// Rehearses a game to learn what to type, and then plays it through main, in front of the referee.
fn play_to_the_end(level: Str, person: Player, seed: Int, style: Style) -> Outcome {
  (name, skill) = opponent(level)
  var game = Game.dealt(seed), rng = random.new(seed), moves = List<Move>(), input = ""
  while game.ending is none {
    move = if skill is some(computer) and game.mover != person {
      rival.choose(game, computer)
    } else {
      chosen = person_move(game, style, edit rng)
      input.add("slips\ntry {typed(chosen, game)}{typed(chosen, game)}")
      chosen
    }

    moves.push(move)
    game.play(move)
  }

  var seats = [Seat { name: "Player 1" }, Seat { name: "Player 2" }]
  if skill is not none {
    seats[Int(person)] = Seat { name: "You" }
    seats[1 - Int(person)] = Seat { name, is_computer: true }
  }

  order = if person is :second { "--second" } else { "" }
  output = output_of("--seed {seed} --rival {level} {order}", input)

  // However it ended, the game can be saved and resumed, and ends on the same screen.
  _ = output_of("--seed {seed} --rival {level} {order}", "{input}save end.txt\n")
  resumed = after_help(output_of("--resume end.txt", "")).lines()
  expect output.ends_with("\n{resumed[moves.size..].join("\n")}\n")

  referee.judge(after_help(output), seed, seats, moves)
}

test "whole games against each rival, from either seat, satisfy the referee" with scenarios {
  set_time_limit(120s)
  (level, person) = (each("easy", "normal", "hard", "human"), each(Player.all))
  with_tool(() => {
    var outcomes = List<Outcome>()
    for seed in 0..9 {
      outcomes.push(play_to_the_end(level, person, seed, Style.all[seed % 3]))
    }

    expect outcomes.has(:closing_time) and outcomes.has(:person_toppled)
  })
}

// The seeds were found by search. If the computer's play changes, this may need new ones.
test "a cornered computer topples the pile and loses" with scenarios {
  set_time_limit(120s)
  (level, person, seed) = each(
    ("easy", Player.second, 19),
    ("easy", Player.first, 39),
    (each("normal", "hard"), Player.second, 3),
    (each("normal", "hard"), Player.first, 9),
  )
  with_tool(() => {
    expect play_to_the_end(level, person, seed, :cunning) == :computer_cornered
  })
}

test "Pip slips a book when nothing else is safe, and that game can be resumed" with scenarios {
  with_tool(() => {
    output = output_of("--seed 97 --rival easy", "B -1\nA -4\nslip C 4 -7\nsave duel.txt\n")
    expect output.contains("\nPip slipped \"Anvils in Color\" under level 4, at +5.\n\nTurn 7")
    expect output_of("--resume duel.txt", "").contains("6. Pip: slip A 4 5\n\nTurn 7")
  })
}

test "a session in which two books would score as much for Pip" with scenarios {
  with_tool(() => {
    expect dialogue("--seed 28 --rival easy --second", "moves; quit") == """
      Pip put "A History of Dust" on top, at +6. A record, for 1 point!
      Turn 2 of 12. The record is +6.
      Pip: 1 point, 2 slips. You: 0 points, 2 slips.
      1. Pip: B 6 (1 point)
      The books go back on their shelves, with the game unfinished.
      """
  })
}

test "a session in which Pip can't score, and does the same after an undo" with scenarios {
  with_tool(() => {
    expect dialogue("--seed 143 --rival easy", "C 7; undo; C 7; moves; quit") == """
      Turn 1 of 12. The record is +5.
      You: 0 points, 2 slips. Pip: 0 points, 2 slips.
      You put "Yet More Whales" on top, at +7. A record, for 2 points!
      Pip put "Exciting Fines" on top, at -1.
      Turn 3 of 12. The record is +7.
      You: 2 points, 2 slips. Pip: 0 points, 2 slips.
      Took back turns 1 and 2.
      Turn 1 of 12. The record is +5.
      You: 0 points, 2 slips. Pip: 0 points, 2 slips.
      You put "Yet More Whales" on top, at +7. A record, for 2 points!
      Pip put "Exciting Fines" on top, at -1.
      Turn 3 of 12. The record is +7.
      You: 2 points, 2 slips. Pip: 0 points, 2 slips.
      1. You: C 7 (2 points)
      2. Pip: A -1
      The books go back on their shelves, with the game unfinished.
      """
  })
}

test "a session in which Pip plays the middle of the first safe range" with scenarios {
  with_tool(() => {
    expect dialogue("--seed 232 --rival easy --second", "C 7; A 10; B -10; moves; quit") == """
      Pip put "War and More War" on top, at +6. A record, for 1 point!
      Turn 2 of 12. The record is +6.
      Pip: 1 point, 2 slips. You: 0 points, 2 slips.
      You put "The Butler Did It" on top, at +7. A record, for 1 point!
      Pip put "Anvils in Color" on top, at 0.
      Turn 4 of 12. The record is +7.
      Pip: 1 point, 2 slips. You: 1 point, 2 slips.
      You put "A Weekend in Pisa" on top, at +10. A record, for 3 points!
      Pip put "The Joy of Bricks" on top, at +5.
      Turn 6 of 12. The record is +10.
      Pip: 1 point, 2 slips. You: 4 points, 2 slips.
      You put "Know Your Moths" on top, at -10.
      Pip put "Lost Bookmarks" on top, at 0.
      Turn 8 of 12. The record is +10.
      Pip: 1 point, 2 slips. You: 4 points, 2 slips.
      Nothing is safe on top, but a slip is.
      1. Pip: C 6 (1 point)
      2. You: C 7 (1 point)
      3. Pip: A 0
      4. You: A 10 (3 points)
      5. Pip: A 5
      6. You: B -10
      7. Pip: B 0
      The books go back on their shelves, with the game unfinished.
      """
  })
}

test "a session of a whole game, in which Pip keeps its slips" with scenarios {
  with_tool(() => {
    expect dialogue(
      "--seed 2 --rival easy --second",
      "C 7; C 8; A 12; B 0; slip B 2 1; slip A 2 0; moves",
    ) == """
      Pip put "Soups of the North" on top, at +6. A record, for 1 point!
      Turn 2 of 12. The record is +6.
      Pip: 1 point, 2 slips. You: 0 points, 2 slips.
      You put "War and More War" on top, at +7. A record, for 1 point!
      Pip put "Haiku for Mondays" on top, at +13. A record, for 6 points!
      Turn 4 of 12. The record is +13.
      Pip: 7 points, 2 slips. You: 1 point, 2 slips.
      You put "Gravity: A Warning" on top, at +8.
      Pip put "Exciting Fines" on top, at +1.
      Turn 6 of 12. The record is +13.
      Pip: 7 points, 2 slips. You: 1 point, 2 slips.
      You put "A Weekend in Pisa" on top, at +12.
      Pip put "Advanced Whispering" on top, at +6.
      Turn 8 of 12. The record is +13.
      Pip: 7 points, 2 slips. You: 1 point, 2 slips.
      You put "Council Minutes" on top, at 0.
      Pip put "Tide Tables, 1974" on top, at +14. A record, for 1 point!
      Turn 10 of 12. The record is +14.
      Pip: 8 points, 2 slips. You: 1 point, 2 slips.
      You slipped "The Butler Did It" under level 2, at +1.
      Pip put "Tax Law, Abridged" on top, at +15. A record, for 1 point!
      Turn 12 of 12. The record is +15.
      Pip: 9 points, 2 slips. You: 1 point, 1 slip.
      You slipped "Anvils in Color" under level 2, at 0.
      Closing time, and the pile still stands.
      Record +15. Pip scored 9. You scored 1.
      Pip won!
      1. Pip: C 6 (1 point)
      2. You: C 7 (1 point)
      3. Pip: C 13 (6 points)
      4. You: C 8
      5. Pip: A 1
      6. You: A 12
      7. Pip: A 6
      8. You: B 0
      9. Pip: B 14 (1 point)
      10. You: slip B 2 1
      11. Pip: B 15 (1 point)
      12. You: slip A 2 0
      """
  })
}

const cornering_game_listed = """
  1. You: A -2
  2. Pip: slip A 1 -3
  3. You: C 1
  4. Pip: C 7 (2 points)
  5. You: B -3
  6. Pip: B 8 (1 point)
  7. You: C -5
  8. Pip: slip B 8 5
  9. You: A 3
  """

test "a session that's resumed with Pip cornered" with scenarios {
  saved = save_text(18, "easy", moves: cornering_game)
  with_tool(() => {
    write_file("duel.txt", saved)
    expect dialogue("--resume duel.txt", "moves; quit") == """
      {cornering_game_listed}
      Cornered! Pip put "Lost Bookmarks" on top, at +9.
      CRASH! Heads turn all over the reading room.
      Level 3 fails: the center of weight of levels 3 to 11 is
      1/32 cm past the back edge of level 2.
      Pip toppled the pile.
      Record +8. You scored 0. Pip scored 3.
      You won!
      {cornering_game_listed}
      10. Pip: A 9 (toppled)
      """
    expect output_of("--resume duel.txt", "save duel.txt\n").contains("Saved.")
  })
}

test "a session of a whole game against Miss Dewey" with scenarios {
  with_tool(() => {
    expect dialogue("--seed 9 --rival normal", drawing_lines.join("") + "moves; quit") == """
      Turn 1 of 12. The record is +5.
      You: 0 points, 2 slips. Miss Dewey: 0 points, 2 slips.
      You put "Lost Bookmarks" on top, at +6. A record, for 1 point!
      Miss Dewey put "Council Minutes" on top, at +7. A record, for 1 point!
      Turn 3 of 12. The record is +7.
      You: 1 point, 2 slips. Miss Dewey: 1 point, 2 slips.
      You put "Tax Law, Abridged" on top, at +9. A record, for 2 points!
      Miss Dewey put "War and More War" on top, at +10. A record, for 1 point!
      Turn 5 of 12. The record is +10.
      You: 3 points, 2 slips. Miss Dewey: 2 points, 2 slips.
      You put "Exciting Fines" on top, at +10.
      Miss Dewey put "The Joy of Bricks" on top, at +11. A record, for 1 point!
      Turn 7 of 12. The record is +11.
      You: 3 points, 2 slips. Miss Dewey: 3 points, 2 slips.
      You put "A Weekend in Pisa" on top, at +11.
      Miss Dewey put "Haiku for Mondays" on top, at -6.
      Turn 9 of 12. The record is +11.
      You: 3 points, 2 slips. Miss Dewey: 3 points, 2 slips.
      You put "Know Your Moths" on top, at +7.
      Miss Dewey slipped "Soups of the North" under level 8, at +7.
      Turn 11 of 12. The record is +11.
      You: 3 points, 2 slips. Miss Dewey: 3 points, 1 slip.
      Nothing is safe on top, but a slip is.
      You slipped "Index of Indexes" under level 1, at +11.
      Miss Dewey slipped "Advanced Whispering" under level 11, at +11.
      Closing time, and the pile still stands.
      Record +11. You scored 3. Miss Dewey scored 3.
      It's a draw.
      {drawn_game_listed}
      """
  })
}

test "a session in which Mr. Borges can't score, and leaves the least room" with scenarios {
  with_tool(() => {
    expect dialogue("--seed 143 --rival hard", "C 7; moves; quit") == """
      Turn 1 of 12. The record is +5.
      You: 0 points, 2 slips. Mr. Borges: 0 points, 2 slips.
      You put "Yet More Whales" on top, at +7. A record, for 2 points!
      Mr. Borges put "Exciting Fines" on top, at -4.
      Turn 3 of 12. The record is +7.
      You: 2 points, 2 slips. Mr. Borges: 0 points, 2 slips.
      1. You: C 7 (2 points)
      2. Mr. Borges: A -4
      The books go back on their shelves, with the game unfinished.
      """
  })
}
