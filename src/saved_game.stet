// The text of a saved game: five lines on how it was set up, and then its moves.
import ./command
import ./duel { Duel, Rival, Setup, TakeBacks }
import ./game { Game, Move, Player, Refusal }

part proofs/saved_game

pub const heading = "Books Over the Edge"

// A real game takes up less than 400.
pub const max_bytes = 4096

fn has_heading(contents: [u8]) -> Bool {
  claim result
    == (contents == "Books Over the Edge".bytes
      or contents.starts_with("Books Over the Edge\n")
      or contents.starts_with("Books Over the Edge\r\n"))

  rest = contents.strip_prefix(heading) else return false
  rest.is_empty() or rest.starts_with("\n") or rest.starts_with("\r\n")
}

pub fn encode(duel: Duel) -> Text {
  var text = """
    {heading}
    seed {duel.setup.seed}
    rival {duel.setup.rival.name}
    seat {duel.setup.seat.name}
    take-backs {duel.take_backs}

    """
  for turn in duel.turns { text.add("{command.written(turn.move, turn.before)}\n") }

  text
}

// Lines count from 1. A line that's missing has the number that it should have had.
pub data BadLine { number: Int, flaw: Flaw }

pub type Flaw = not_heading | not_field(Field) | not_move | blunder | refused(Refusal) | no_ending

// The lines between the heading and the moves.
pub table Field | number: Int | label: Str {
  seed          | 2           | "seed"
  rival         | 3           | "rival"
  seat          | 4           | "seat"
  take_backs    | 5           | "take-backs"
}

fn Field.bad(self) -> BadLine { BadLine { number: @number, flaw: :not_field(self) } }

fn Field.word_in(self, lines: [Str]) -> Str {
  line = lines.get(@number - 1) else fail @bad()
  line.strip_prefix("{@label} ") else fail @bad()
}

fn Field.number_in(self, lines: [Str]) -> Int {
  word = @word_in(lines)
  number = word.to_int() else fail @bad()
  if word != "{number}" { fail @bad() }
  number
}

fn decode_setup(lines: [Str]) -> Duel {
  seed = Field.seed.number_in(lines)
  rival = Rival.from_name(Field.rival.word_in(lines)) else fail Field.rival.bad()
  seat = Player.from_name(Field.seat.word_in(lines)) else fail Field.seat.bad()
  take_backs = TakeBacks.of(Field.take_backs.number_in(lines)) else fail Field.take_backs.bad()
  Duel.new(Setup { seed, rival, seat }, take_backs)
}

// Returns none unless the line is a move in this game, spelled just as `encode` would spell it.
fn decode_move(line: Str, game: Game) -> Move? {
  claim if result is some(move) { command.written(move, game) == line }

  typed = command.parse(line) catch _ { return none }
  :play(request) = typed else return none
  move = request.in_game(game) catch _ { return none }
  if command.written(move, game) == line { move } else { none }
}

fn replay(edit duel: Duel, line: Str, number: Int) {
  claim if succeeds {
    duel.turns.last() is some(turn)
      and duel.turns == old duel.turns + [turn]
      and command.written(turn.move, turn.before) == line
  }

  move = decode_move(line, duel.game) else fail BadLine { number, flaw: :not_move }
  if duel.would_blunder(move) { fail BadLine { number, flaw: :blunder } }
  duel.play(move) catch refusal { fail BadLine { number, flaw: :refused(refusal) } }
}

// Plays each move as it's written, by the rules.
fn decode_lines(lines: [Str]) -> Duel {
  claim if succeeds {
    result.setup == decode_setup(lines).setup
      and result.take_backs == decode_setup(lines).take_backs
  }

  claim if succeeds {
    result.turns.size == lines.size - 5 and every at, turn in result.turns {
      command.written(turn.move, turn.before) == lines[5 + at]
    }
  }

  var duel = decode_setup(lines)
  for index in 5..lines.size { replay(edit duel, lines[index], index + 1) }

  duel
}

// Fails with the first BadLine.
pub fn decode(contents: [u8]) -> Duel {
  if not has_heading(contents) { fail BadLine { number: 1, flaw: :not_heading } }

  text = contents.utf8_lossy()
  lines = text.lines()
  duel = decode_lines(lines)

  // `C 13` can be cut to `C 1`. This is checked last, so that any other reason is given first.
  if not contents.ends_with("\n") { fail BadLine { number: lines.size, flaw: :no_ending } }

  duel
}
