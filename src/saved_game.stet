// The text of a saved game: five lines on how it was set up, and then its moves.
import ./command
import ./duel { Duel, Rival, Setup, TakeBacks }
import ./game { Game, Move, Player, Refusal }

part proofs/saved_game

pub const heading = "Books Over the Edge"

// A real game takes up less than 400.
pub const max_bytes = 4096

// The lines between the heading and the moves, in order.
pub table Field | label: Str {
  seed          | "seed"
  rival         | "rival"
  seat          | "seat"
  take_backs    | "take-backs"
}

const lines_before_moves = 1 + Field.all.size

// Its place among the file's lines, where the heading's is 0.
fn Field.index(self) -> Size { 1 + Int(self) }

fn Field.value_for(self, duel: Duel) -> Text {
  match self {
    :seed => "{duel.setup.seed}"
    :rival => duel.setup.rival.name
    :seat => duel.setup.seat.name
    :take_backs => "{duel.take_backs}"
  }
}

pub fn encode(duel: Duel) -> Text {
  var text = "{heading}\n"
  for field in Field.all { text.add("{field.label} {field.value_for(duel)}\n") }
  for turn in duel.turns { text.add("{command.written(turn.move, turn.before)}\n") }

  text
}

// Lines count from 1. A line that's missing has the number that it should have had.
pub data BadLine { number: Int, flaw: Flaw }

pub type Flaw = not_heading | not_field(Field) | not_move | blunder | refused(Refusal) | no_ending

fn Field.bad(self) -> BadLine { BadLine { number: @index() + 1, flaw: :not_field(self) } }

fn Field.word_in(self, lines: [[u8]]) -> Str {
  line = lines.get(@index())?.utf8() else fail @bad()
  line.strip_prefix("{@label} ") else fail @bad()
}

fn Field.number_in(self, lines: [[u8]]) -> Int {
  word = @word_in(lines)
  number = word.to_int() else fail @bad()
  if word != "{number}" { fail @bad() }
  number
}

fn decode_setup(lines: [[u8]]) -> Setup {
  seed = Field.seed.number_in(lines)
  rival = Rival.from_name(Field.rival.word_in(lines)) else fail Field.rival.bad()
  seat = Player.from_name(Field.seat.word_in(lines)) else fail Field.seat.bad()
  Setup { seed, rival, seat }
}

fn decode_take_backs(lines: [[u8]]) -> TakeBacks {
  TakeBacks.of(Field.take_backs.number_in(lines)) else fail Field.take_backs.bad()
}

// Returns none unless the line is a move in this game, spelled just as `encode` would spell it.
fn decode_move(line: [u8], game: Game) -> Move? {
  claim if result is some(move) { command.written(move, game).bytes == line }

  typed = command.parse(try line.utf8()) catch _ { return none }
  :play(request) = typed else return none
  move = request.in_game(game) catch _ { return none }
  if command.written(move, game).bytes == line { move } else { none }
}

fn replay(edit duel: Duel, line: [u8], number: Int) {
  claim if succeeds {
    duel.turns.last() is some(turn)
      and duel.turns == old duel.turns + [turn]
      and command.written(turn.move, turn.before).bytes == line
  }

  move = decode_move(line, duel.game) else fail BadLine { number, flaw: :not_move }
  if duel.would_blunder(move) { fail BadLine { number, flaw: :blunder } }
  duel.play(move) catch refusal { fail BadLine { number, flaw: :refused(refusal) } }
}

// Plays each move as it's written, by the rules.
fn decode_lines(lines: [[u8]]) -> Duel {
  claim if succeeds {
    result.setup == decode_setup(lines) and result.take_backs == decode_take_backs(lines)
  }

  claim if succeeds {
    result.turns.size == lines.size - 5 and every at, turn in result.turns {
      command.written(turn.move, turn.before).bytes == lines[5 + at]
    }
  }

  var duel = Duel.new(decode_setup(lines), decode_take_backs(lines))
  for index in lines_before_moves..lines.size { replay(edit duel, lines[index], index + 1) }

  duel
}

// Fails with the first BadLine.
pub fn decode(contents: [u8]) -> Duel {
  // A file is refused at line 1 just when that isn't the heading.
  claim (fails BadLine { number: 1, .. })
    == not (contents == "Books Over the Edge".bytes
      or contents.starts_with("Books Over the Edge\n")
      or contents.starts_with("Books Over the Edge\r\n"))

  // Splitting it as text would drop a byte-order mark, which `encode` never writes.
  lines = contents.lines()
  if lines.first() != heading.bytes { fail BadLine { number: 1, flaw: :not_heading } }

  duel = decode_lines(lines)

  // `C 13` can be cut to `C 1`. This is checked last, so that any other reason is given first.
  if not contents.ends_with("\n") { fail BadLine { number: lines.size, flaw: :no_ending } }

  duel
}
