// Words every screen and reply. Other modules say what happened as a value, and have no messages of
// their own, except that view.stet draws and explains the pile, and main.stet describes its
// options.
import ./books { Volume }
import ./balance
import ./command { Mistake }
import ./duel { Setup, Turn }
import ./game { Game, Player, Refusal, Slot, books_in_sight, slips_each, turns }
import ./safe { Range }
import ./save_file { Unsaved }
import ./saved_game { BadLine, Field }
import ./view { grams, signed }

// Reports are in the past tense, so that they read as well with "You" as with a name.
pub data Names { first: Text, second: Text }

pub fn Names.new(setup: Setup) -> Names {
  skill = setup.rival.skill else return Names { first: "Player 1", second: "Player 2" }
  match setup.seat {
    :first => Names { first: "You", second: skill.librarian }
    :second => Names { first: skill.librarian, second: "You" }
  }
}

fn Names.of(self, player: Player) -> Str {
  if player is :first { @first } else { @second }
}

pub fn title(seed: Int) -> Text { "BOOKS OVER THE EDGE (seed {seed})\n" }

pub const help = """
  Take turns to draft a book from the cart and add it to the pile. A book's
  offset is how far its front end is past the table's edge, in centimeters.

    A 6           put book A on top, at offset +6
    slip A 2 -1   slip book A in under level 2, at offset -1
    try A 6       see what a move or a slip would do, without making it
    slips         list the safe ranges for slips
    look          show the pile again
    undo          take back your last move
    moves         list the moves so far
    save FILE     keep the game, to go on later with --resume FILE
    help, quit

  A book on top that beats the record scores a point for each centimeter that it
  adds. A slip scores nothing and can't pass the record, and you have {slips_each}.
  The higher score after {turns} turns wins, but whoever topples the pile loses.

  In the side view, each o is the center of weight of that book and all above
  it. It has to stay over the book below, and the margins say how far it may
  move. Books drawn with - are light, = middling and # heavy.
  """

pub const saved = "Saved."
pub const nothing_to_take_back = "There's no move to take back."
pub const unfinished = "The books go back on their shelves, with the game unfinished."

pub table refusal_message(refusal: Refusal) -> Str {
  :game_over         => "The game is over."
  :no_such_level     => "The pile has no such level."
  :no_slips_left     => "You have no slips left."
  :past_record       => "A slipped book can't stick out past the record."
  :misses_support    => "That book wouldn't rest on anything."
  :misses_book_above => "That book wouldn't reach the book above it."
}

table explanation(mistake: Mistake) -> Str {
  :unknown       => "Type a book and an offset, such as \"A 6\", or \"help\"."
  :bad_slip      => "A slip needs a book, a level and an offset, such as \"slip A 1 4\"."
  :bad_book      => "The books on the cart are A, B and C."
  :bad_level     => "A level is one of the numbers at the left of the side view."
  :bad_offset    => "An offset is a whole number of centimeters past the edge, such as 6 or -2."
  :far_offset    => "That's nowhere near the pile."
  :too_long      => "That line is too long."
  :no_file_name  => "Save needs a file name, such as \"save duel.txt\"."
  :bad_file_name => "Type the name with no ~ or quotes, as in: save my game.txt"
}

pub fn mistake_message(mistake: Mistake, game: Game) -> Str {
  if game.ending is none or mistake.matters_after_game { return explanation(mistake) }
  refusal_message(:game_over)
}

pub table unsaved_message(unsaved: Unsaved) -> Str {
  :other_file => "That file isn't a saved game, so I left it alone."
  :failed     => "Couldn't save the game."
}

// No reason for refusing a line wraps on an 80-column terminal.
claim every refusal: Refusal { refusal_message(refusal).size <= 80 }
claim every mistake: Mistake { explanation(mistake).size <= 80 }
claim every unsaved: Unsaved { unsaved_message(unsaved).size <= 80 }

table example_value(field: Field) -> Str {
  :seed       => "1"
  :rival      => "easy"
  :seat       => "first"
  :take_backs => "0"
}

// Why `--resume` refuses a file.
pub fn bad_line_message(bad: BadLine) -> Text {
  reason: Text = match bad.flaw {
    :not_heading => "Expected \"{saved_game.heading}\"."
    :not_field(field) => "Expected a line such as \"{field.label} {example_value(field)}\"."
    :not_move => "Expected a move on this pile, such as \"B 6\" or \"slip A 1 -2\"."
    :blunder => "The computer has a safe move, and this isn't one."
    :refused(refusal) => refusal_message(refusal)
    :no_ending => "This line has no ending, so the file may have been cut short."
  }

  "line {bad.number}: {reason}"
}

fn range_text(range: Range) -> Text {
  proved require -balance.max_offset <= range.low and range.high <= balance.max_offset

  match range.count() {
    0 => "none"
    1 => "{signed(range.low)} only"
    else => "{signed(range.low)} to {signed(range.high)}"
  }
}

fn points_text(points: Int) -> Text { points.with_noun("point", "points") }

fn size_text(volume: Volume) -> Text { "{volume.length} cm, {grams(volume.title.weight)}" }

fn standing_text(game: Game, names: Names, player: Player) -> Text {
  standing = game.standing(player)
  "{names.of(player)}: {points_text(standing.points)}, "
    + standing.slips_left.with_noun("slip", "slips")
}

fn cart_row(game: Game, slot: Slot) -> Text {
  volume = game.volume(slot)
  range = game.safe_offsets(slot, game.pile.size)
  gain = if range.is_empty() { 0 } else { range.high - game.record }
  prize = if gain > 0 { "scores up to {gain}" } else { "" }
  row = "  {slot.letter}  {volume.title.text.pad_end(19)} {size_text(volume).pad_start(13)}   "
    + "safe: {range_text(range).pad_end(11)} {prize}"
  row.trim_end()
}

// The cart, with the mover's safe range on top for each book.
fn cart(game: Game) -> List<Text> {
  var lines = Slot.all.map(slot => cart_row(game, slot))
  if not game.waiting.is_empty() {
    coming = game.waiting.first_items(books_in_sight).map(volume => size_text(volume))
    lines.push("  Next onto the cart: {coming.join("; ")}")
  }

  if game.has_safe_offset(game.pile.size) { return lines }
  if not game.is_cornered() { return lines + ["Nothing is safe on top, but a slip is."] }
  lines + ["No move is safe. Whichever book goes next brings the pile down."]
}

// All that the mover needs to choose a move.
pub fn position(game: Game, names: Names) -> List<Text> {
  heading: List<Text> = [
    "",
    "Turn {game.turn_number()} of {turns}. The record is {signed(game.record)}.",
    "{standing_text(game, names, :first)}. {standing_text(game, names, :second)}.",
  ]
  heading + view.side_view(game.pile) + [""] + cart(game)
}

pub fn prompt(game: Game, names: Names) -> Text {
  if game.ending is not none { return "Game over. Type undo, moves, save FILE or quit:" }
  "{names.of(game.mover)} to move:"
}

pub fn slip_ranges(game: Game) -> List<Text> {
  if game.ending is not none { return [refusal_message(:game_over)] }
  if game.lowest_level() == game.pile.size { return [refusal_message(:no_slips_left)] }

  var lines: List<Text> = [slip_row("under level", Slot.all.map(slot => "{slot.letter}"))]
  for level in reverse 0..game.pile.size {
    ranges = Slot.all.map(slot => range_text(game.safe_offsets(slot, level)))
    lines.push(slip_row("{level + 1}", ranges))
  }

  lines
}

fn slip_row(level: Str, cells: [Text]) -> Text {
  row = "{level.pad_start(11)}   {cells.map(cell => cell.pad_end(13)).join("")}"
  row.trim_end()
}

// Tells of a move that has been played.
pub fn report(turn: Turn, names: Names) -> Text {
  before = turn.before
  move = turn.move
  excuse = if before.is_cornered() { "Cornered! " } else { "" }
  name = excuse + names.of(before.mover)
  book = before.volume(move.slot).title.text
  if before.is_slip(move) {
    return "{name} slipped \"{book}\" under level {move.level + 1}, at {signed(move.offset)}."
  }

  placed = "{name} put \"{book}\" on top, at {signed(move.offset)}."
  if turn.points() == 0 { placed } else { "{placed} A record, for {points_text(turn.points())}!" }
}

fn outcome(turn: Turn) -> Text {
  if turn.after.has_collapsed() { return " (toppled)" }
  if turn.points() == 0 { "" } else { " ({points_text(turn.points())})" }
}

pub fn moves(turns_played: [Turn], names: Names) -> List<Text> {
  if turns_played.is_empty() { return ["No moves yet."] }
  turns_played.map(turn => {
    move = command.written(turn.move, turn.before)
    "{turn.number()}. {names.of(turn.before.mover)}: {move}{outcome(turn)}"
  })
}

pub fn took_back(undone: [Turn]) -> Text {
  numbers = undone.map(turn => "{turn.number()}").join(" and ")
  if undone.size == 1 { "Took back turn {numbers}." } else { "Took back turns {numbers}." }
}

// Shows what a turn that's only tried would do, and what it would leave for the rival.
pub fn preview(turn: Turn) -> List<Text> {
  next = turn.after
  if next.ending is some(:collapse(collapse)) {
    return view.side_view(collapse.pile, collapse.level)
      + ["That would fall."]
      + view.explain(collapse)
  }

  var lines = view.side_view(next.pile)
  lines.push("That's safe, and would score {points_text(turn.points())}.")
  if next.ending is not none { return lines }
  lines + ["It would leave your rival these:"] + Slot.all.map(slot => cart_row(next, slot))
}

// The last screen of a game that's over.
pub fn result(game: Game, names: Names, take_backs: Int = 0) -> List<Text> {
  picture = if game.ending is some(:collapse(collapse)) {
    ["", "CRASH! Heads turn all over the reading room.", ""]
      + view.side_view(collapse.pile, collapse.level)
      + [""]
      + view.explain(collapse)
      + ["{names.of(game.mover)} toppled the pile."]
  } else {
    ["", "Closing time, and the pile still stands.", ""] + view.side_view(game.pile) + [""]
  }

  verdict = if game.winner() is some(winner) { "{names.of(winner)} won!" } else { "It's a draw." }
  score = "{names.first} scored {game.first.points}. {names.second} scored {game.second.points}."
  var lines = picture + ["Record {signed(game.record)}. {score}"]
  if take_backs > 0 { lines.push("Take-backs: {take_backs}.") }
  lines + [verdict]
}
