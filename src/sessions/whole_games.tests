// Plays whole games through main, and has src/referee.tests check every line of them.
import random
import server/scenarios
import ../game { Game, Move, Player, Slot }
import ../main { after_help, output_of, with_tool }
import ../referee { Outcome, Seat }
import ../rival { Skill }

with scenarios

// How the person at the keyboard plays.
type Style =
  | cunning   // As the hardest computer would.
  | careless  // Any safe move.
  | reckless  // The same, but late in the game, a centimeter past a safe range.

fn person_move(game: Game, style: Style, edit rng: random.Rng) -> Move {
  var moves = List<Move>()
  for level in 0..=game.pile.size {
    for slot in Slot.all {
      range = game.safe_offsets(slot, level)
      for offset in range.low..=range.high { moves.push(Move { slot, level, offset }) }
    }
  }

  if style is :cunning or moves.is_empty() { return rival.choose(game, :hard) }
  move = moves[rng.below(moves.size)]
  if style is :careless or game.pile.size < 7 { return move }
  Move { ..move, offset: game.safe_offsets(move.slot, move.level).low - 1 }
}

fn typed(move: Move, game: Game) -> Text {
  if not game.is_slip(move) { return "{move.slot.letter} {move.offset}\n" }
  "slip {move.slot.letter} {move.level + 1} {move.offset}\n"
}

table opponent(level: Str) -> (Str, Skill?) {
  "easy"   => ("Pip", Skill.easy)
  "normal" => ("Miss Dewey", Skill.normal)
  "hard"   => ("Mr. Borges", Skill.hard)
  else     => ("", none)
}

// Rehearses a game to learn what to type, and then plays it through main, in front of the referee.
fn play_to_the_end(level: Str, person: Player, seed: Int, style: Style) -> Outcome {
  (name, skill) = opponent(level)
  var game = Game.dealt(seed), rng = random.new(seed), moves = List<Move>(), input = ""
  while game.ending is none {
    move = if skill is some(computer) and game.mover != person {
      rival.choose(game, computer)
    } else {
      chosen = person_move(game, style, edit rng)
      input.add("slips\ntry {typed(chosen, game)}{typed(chosen, game)}")
      chosen
    }

    moves.push(move)
    game.play(move)
  }

  var seats = [Seat { name: "Player 1" }, Seat { name: "Player 2" }]
  if skill is not none {
    seats[Int(person)] = Seat { name: "You" }
    seats[1 - Int(person)] = Seat { name, is_computer: true }
  }

  order = if person is :second { "--second" } else { "" }
  output = output_of("--seed {seed} --rival {level} {order}", input)

  // However it ended, the game can be saved and resumed, and ends on the same screen.
  _ = output_of("--seed {seed} --rival {level} {order}", "{input}save end.txt\n")
  resumed = after_help(output_of("--resume end.txt", "")).lines()
  expect output.ends_with("\n{resumed[moves.size..].join("\n")}\n")

  referee.judge(after_help(output), seed, seats, moves)
}

test "whole games against each rival, from either seat, satisfy the referee" {
  set_time_limit(120s)
  (level, person) = (each("easy", "normal", "hard", "human"), each(Player.all))
  with_tool(() => {
    var outcomes = List<Outcome>()
    for seed in 0..9 {
      outcomes.push(play_to_the_end(level, person, seed, Style.all[seed % 3]))
    }

    expect outcomes.has(:closing_time) and outcomes.has(:person_toppled)
  })
}

// The seeds were found by search. If the computer's play changes, this may need new ones.
test "a cornered computer topples the pile and loses" {
  set_time_limit(120s)
  (level, person, seed) = each(
    ("easy", Player.second, 19),
    ("easy", Player.first, 39),
    (each("normal", "hard"), Player.second, 3),
    (each("normal", "hard"), Player.first, 9),
  )
  with_tool(() => {
    expect play_to_the_end(level, person, seed, :cunning) == :computer_cornered
  })
}
