// Reads what a player types.
import ./balance { Offset }
import ./game { Game, Move, Slot }

// A move as it's typed. It has no level if the book goes on top.
pub data Request { slot: Slot, level: Size? = none, offset: Offset }

pub type Command =
  | play(Request)
  | preview(Request)
  | slips
  | look
  | undo
  | moves
  | save(Text)
  | help
  | quit

// What's wrong with a line. Once the game is over, there's no point in explaining how to type a
// move, but a player can still save, and needs to know why that didn't work.
pub table Mistake | matters_after_game: Bool {
  unknown         | false
  bad_slip        | false
  bad_book        | false
  bad_level       | false
  bad_offset      | false
  far_offset      | false
  too_long        | false
  no_file_name    | true
  bad_file_name   | true
}

// Fails with a Mistake.
pub fn parse(line: Str) -> Command {
  lower = line.lower_ascii()
  words = lower.words().list()
  match words {
    ["slips"] => :slips
    ["look"] => :look
    ["undo"] => :undo
    ["moves"] => :moves
    ["save", ..] => :save(parse_file_name(line))
    ["help"] | ["?"] => :help
    ["quit"] => :quit
    ["try", ..] => :preview(parse_request(words[1..]))
    else => :play(parse_request(words))
  }
}

// All that follows the line's first word, with its case and inner spaces kept.
fn parse_file_name(line: Str) -> Str {
  typed = line.trim()
  end = typed.bytes.find_where(byte => byte.is_space()) else fail Mistake.no_file_name
  name = typed[end..].trim()
  if name.get(0) is some('~' | '"' | '\'') { fail Mistake.bad_file_name }
  name
}

fn parse_request(words: [Str]) -> Request {
  match words {
    ["slip", book, level, offset] => Request {
      slot: parse_slot(book),
      level: parse_level(level),
      offset: parse_offset(offset),
    }
    ["slip", ..] => fail Mistake.bad_slip
    [book, offset] if book.size == 1 => Request {
      slot: parse_slot(book),
      offset: parse_offset(offset),
    }
    else => fail Mistake.unknown
  }
}

fn parse_slot(word: Str) -> Slot { Slot.from_name(word) else fail Mistake.bad_book }

// Players count levels from 1.
fn parse_level(word: Str) -> Size {
  number = word.to_int() else fail Mistake.bad_level
  if number < 1 { fail Mistake.bad_level }
  Size.of(number - 1) else fail Mistake.bad_level
}

fn parse_offset(word: Str) -> Offset {
  number = word.to_int() else fail Mistake.bad_offset
  Offset.of(number) else fail Mistake.far_offset
}

// Fails if a slip names a level that the pile doesn't have, so that it can't land on top instead.
pub fn Request.in_game(self, game: Game) -> Move {
  claim fails == (@level is some(level) and level >= game.pile.size)
  claim if succeeds {
    result.slot == @slot
      and result.offset == @offset
      and game.is_slip(result) == (@level is not none)
  }

  if @level is some(level) and level >= game.pile.size { fail Mistake.bad_level }
  Move { slot: @slot, level: @level else game.pile.size, offset: @offset }
}

// A move in this game, as a player would type it.
pub fn written(move: Move, game: Game) -> Text {
  if game.is_slip(move) {
    "slip {move.slot.letter} {move.level + 1} {move.offset}"
  } else {
    "{move.slot.letter} {move.offset}"
  }
}
