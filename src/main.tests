// These tests run the real main on a simulated machine.
import random
import server/scenarios { run_command }
import ./game { Player, Slot }
import ./referee { Outcome, Seat }
import ./rival { Skill }

// Seed 1 deals A: 8 cm, 700 g; B: 12 cm, 500 g; and C: 10 cm, 600 g.
pub const two_players = "--seed 1 --rival human"

pub const game_over = "Game over. Type undo, moves, save FILE or quit:"

pub fn with_tool(scene: fn()) { scenarios.run(main, autostart: false, scene) }

// Every line of every game that's played here has to fit in 80 columns.
pub fn output_of(arguments: Str, input: Str) -> Text {
  result = run_command(arguments, input: input)
  expect result.exit_code == 0 and result.stderr == ""
  for line in result.stdout.lines() { expect line.size <= 80 }

  result.stdout
}

pub fn error_of(arguments: Str) -> Text {
  result = run_command(arguments)
  expect result.exit_code == 2 and result.stdout == ""
  result.stderr
}

// All that's printed for these lines, if they're typed after the earlier ones.
pub fn reply_to(arguments: Str, lines: Str, earlier: Str = "") -> Text {
  (before, _) = output_of(arguments, earlier).cut_text("The books go back on their shelves")
  output_of(arguments, earlier + lines).strip_prefix(before) else panic("the games differ")
}

// All that's printed after the title and the help.
pub fn after_help(output: Str) -> Text {
  (_, some(rest)) = output.cut_text("{screen.help}\n") else panic("there's no help")
  rest
}

// What's said in reply to these lines, which have "; " between them. It leaves out the prompts, the
// pile and the cart, which other tests compare in full.
pub fn dialogue(arguments: Str, lines: Str) -> Text {
  output = after_help(output_of(arguments, lines.replace("; ", "\n")))
  said = output.lines().filter(line => {
    is_picture = line.is_empty() or line.starts_with(" ") or line.starts_with("level weight")
    not is_picture and not line.ends_with(" to move:") and line != game_over
  })

  said.join("\n")
}

test "with no seed, deals differ, and the seed that's printed repeats the game" with scenarios {
  with_tool(() => {
    output = output_of("--second", "")
    seed = output.lines()[0].trim_prefix("BOOKS OVER THE EDGE (seed ").trim_suffix(")")
    expect output_of("--second --seed {seed}", "") == output
    expect output_of("--second", "") != output
  })
}

test "a bad option is refused" with scenarios {
  with_tool(() => {
    expect run_command(each("--seed x", "--rival cat")).exit_code == 2
  })
}

// Reads a printed range, such as "-1 to +4", "+3 only" or "none", from the start of the text.
fn printed_range(text: Str) -> (Int, Int)? {
  words = text.words().list()
  low = try words[0].to_int()
  (low, if words[1] == "only" { low } else { try words[2].to_int() })
}

// Every move at the end of a range that's printed for the latest turn, with the step that would
// take it out of the range.
fn printed_limits(output: Str) -> List<(Text, Int, Int)> {
  turn = output.split_text("\nTurn ").last() else panic("no turn")
  var limits = List<(Text, Int, Int)>(), is_slip_table = false
  for line in turn.lines() {
    var cells = List<(Text, Text)>()
    if line.cut_text("safe: ") is (_, some(rest)) { cells.push((line[2..3], rest)) }
    if is_slip_table and line.starts_with(" ") {
      for column, letter in ["A", "B", "C"] {
        cells.push(("slip {letter} {line[..11].trim()}", line[14 + 13 * column..]))
      }
    }

    if line.starts_with("under level") { is_slip_table = true }
    for (words, cell) in cells {
      if printed_range(cell) is some((low, high)) {
        limits.push((words, low, -1))
        limits.push((words, high, 1))
      }
    }
  }

  limits
}

// The proofs stop at the ranges' numbers, so this covers printing them and reading them back.
test "in whole games, a printed range holds at its ends and not beyond" with scenarios {
  set_time_limit(120s)
  seed = each(0..24)
  arguments = "--seed {seed} --rival human"
  with_tool(() => {
    var rng = random.new(seed), moves = ""
    for _ in 0..12 {
      limits = printed_limits(output_of(arguments, "{moves}slips\n"))
      if limits.is_empty() {
        expect output_of(arguments, moves).contains("No move is safe.")
        return
      }

      within = limits.map(((words, offset, _)) => "try {words} {offset}\n").join("")
      beyond = limits.map(((words, offset, step)) => "try {words} {offset + step}\n").join("")
      expect output_of(arguments, moves + within).count("That's safe") == limits.size
      expect output_of(arguments, moves + beyond).count("That's safe") == 0

      (words, offset, _) = limits[rng.below(limits.size)]
      moves.add("{words} {offset}\n")
    }

    expect output_of(arguments, moves).contains("Closing time, and the pile still stands.")
  })
}

// How the person at the keyboard plays.
type Style =
  | cunning   // As the hardest computer would.
  | careless  // Any safe move.
  | reckless  // The same, but late in the game, a centimeter past a safe range.

fn person_move(game: Game, style: Style, edit rng: random.Rng) -> Move {
  var moves = List<Move>()
  for level in 0..=game.pile.size {
    for slot in Slot.all {
      range = game.safe_offsets(slot, level)
      for offset in range.low..=range.high { moves.push(Move { slot, level, offset }) }
    }
  }

  if style is :cunning or moves.is_empty() { return rival.choose(game, :hard) }
  move = moves[rng.below(moves.size)]
  if style is :careless or game.pile.size < 7 { return move }
  Move { ..move, offset: game.safe_offsets(move.slot, move.level).low - 1 }
}

fn typed(move: Move, game: Game) -> Text {
  if not game.is_slip(move) { return "{move.slot.letter} {move.offset}\n" }
  "slip {move.slot.letter} {move.level + 1} {move.offset}\n"
}

table opponent(level: Str) -> (Str, Skill?) {
  "easy"   => ("Pip", Skill.easy)
  "normal" => ("Miss Dewey", Skill.normal)
  "hard"   => ("Mr. Borges", Skill.hard)
  else     => ("", none)
}

// Rehearses a game to learn what to type, and then plays it through main, in front of the referee.
fn play_to_the_end(level: Str, person: Player, seed: Int, style: Style) -> Outcome {
  (name, skill) = opponent(level)
  var game = Game.dealt(seed), rng = random.new(seed), moves = List<Move>(), input = ""
  while game.ending is none {
    move = if skill is some(computer) and game.mover != person {
      rival.choose(game, computer)
    } else {
      chosen = person_move(game, style, edit rng)
      input.add("slips\ntry {typed(chosen, game)}{typed(chosen, game)}")
      chosen
    }

    moves.push(move)
    game.play(move)
  }

  var seats = [Seat { name: "Player 1" }, Seat { name: "Player 2" }]
  if skill is not none {
    seats[Int(person)] = Seat { name: "You" }
    seats[1 - Int(person)] = Seat { name, is_computer: true }
  }

  order = if person is :second { "--second" } else { "" }
  output = output_of("--seed {seed} --rival {level} {order}", input)

  // However it ended, the game can be saved and resumed, and ends on the same screen.
  _ = output_of("--seed {seed} --rival {level} {order}", "{input}save end.txt\n")
  resumed = after_help(output_of("--resume end.txt", "")).lines()
  expect output.ends_with("\n{resumed[moves.size..].join("\n")}\n")

  referee.judge(after_help(output), seed, seats, moves)
}

test "whole games against each rival, from either seat, satisfy the referee" with scenarios {
  set_time_limit(120s)
  (level, person) = (each("easy", "normal", "hard", "human"), each(Player.all))
  with_tool(() => {
    var outcomes = List<Outcome>()
    for seed in 0..9 {
      outcomes.push(play_to_the_end(level, person, seed, Style.all[seed % 3]))
    }

    expect outcomes.has(:closing_time) and outcomes.has(:person_toppled)
  })
}

// The seeds were found by search. If the computer's play changes, this may need new ones.
test "a cornered computer topples the pile and loses" with scenarios {
  set_time_limit(120s)
  (level, person, seed) = each(
    ("easy", Player.second, 19),
    ("easy", Player.first, 39),
    (each("normal", "hard"), Player.second, 3),
    (each("normal", "hard"), Player.first, 9),
  )
  with_tool(() => {
    expect play_to_the_end(level, person, seed, :cunning) == :computer_cornered
  })
}
