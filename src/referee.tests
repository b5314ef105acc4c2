// Replays a game by the rules in README.md, and checks every line that was printed for it. It takes
// the deal from the program, and works out all else by itself, finding safe ranges by trial.
import ./books { Book, Volume }
import ./balance { Placed }
import ./game { Move, Slot }
import ./physics { with_sign }

pub data Seat { name: Text, is_computer: Bool = false, points: Int = 0, slips: Int = 2 }

pub type Outcome = closing_time | person_toppled | computer_cornered

type Referee {
  unread: List<Text>,
  seats: [Seat; 2],
  cart: List<Volume>,
  waiting: List<Volume>,
  pile: List<Placed>,
  mover: Size = 0,
}

fn counted(count: Int, noun: Str) -> Text {
  if count == 1 { "1 {noun}" } else { "{count} {noun}s" }
}

fn size_of(volume: Volume) -> Text { "{volume.length} cm, {volume.title.weight}00 g" }

fn range_of(offsets: [Int]) -> Text {
  match offsets {
    [] => "none"
    [only] => "{with_sign(only)} only"
    else => "{with_sign(offsets[0])} to {with_sign(offsets[offsets.size - 1])}"
  }
}

fn Referee.record(self) -> Int {
  @pile.map(placed => Int(placed.offset)).max() else panic("there's no pile")
}

fn Referee.pile_after(self, move: Move) -> List<Placed> {
  volume = @cart[Int(move.slot)]
  book = Book { length: volume.length, weight: volume.title.weight }
  @pile[..move.level] + [Placed { book, offset: move.offset }] + @pile[move.level..]
}

// Tries from the back of the table to a book's length past the record.
fn Referee.safe_offsets(self, slot: Slot, level: Size) -> List<Int> {
  is_slip = level < @pile.size
  var offsets = List<Int>()
  if is_slip and @seats[@mover].slips == 0 { return offsets }
  for offset in -100..=@record() + (if is_slip { 0 } else { 40 }) {
    tried = @pile_after(Move { slot, level, offset })
    if physics.highest_failure(tried) is none { offsets.push(offset) }
  }

  offsets
}

fn Referee.has_room_at(self, level: Size) -> Bool {
  Slot.all.any(slot => not @safe_offsets(slot, level).is_empty())
}

fn Referee.is_cornered(self) -> Bool {
  for level in reverse 0..=@pile.size {
    if @has_room_at(level) { return false }
  }

  true
}

// Spacing is left to the tests of whole screens.
fn Referee.expect_line(edit self, expected: Str) {
  expect @unread.remove(0).words().list().join(" ") == expected.trim()
}

fn Referee.expect_side_view(edit self) {
  physics.expect_side_view(@unread.first_items(@pile.size + 4), @pile)
  @unread.remove_range(0, @pile.size + 4)
}

fn Referee.expect_books(edit self) {
  for slot in Slot.all {
    offsets = @safe_offsets(slot, @pile.size)
    range = range_of(offsets)
    gain = (offsets.last() else 0) - @record()
    prize = if gain > 0 { "scores up to {gain}" } else { "" }
    volume = @cart[Int(slot)]
    @expect_line("{slot.letter} {volume.title.text} {size_of(volume)} safe: {range} {prize}")
  }
}

fn Referee.expect_cart(edit self) {
  @expect_books()
  coming = @waiting.first_items(3).map(volume => size_of(volume))
  if not coming.is_empty() { @expect_line("Next onto the cart: {coming.join("; ")}") }
  if @is_cornered() {
    @expect_line("No move is safe. Whichever book goes next brings the pile down.")
  } else if not @has_room_at(@pile.size) {
    @expect_line("Nothing is safe on top, but a slip is.")
  }
}

fn Referee.expect_position(edit self) {
  @expect_line("Turn {12 - @waiting.size} of 12. The record is {with_sign(@record())}.")
  standings = @seats.map(seat => {
    "{seat.name}: {counted(seat.points, "point")}, {counted(seat.slips, "slip")}."
  })

  @expect_line(standings.join(" "))
  @expect_side_view()
  @expect_cart()
}

fn Referee.expect_prompt(edit self) { @expect_line("{@seats[@mover].name} to move:") }

fn Referee.expect_slips(edit self) {
  if @seats[@mover].slips == 0 {
    @expect_line("You have no slips left.")
    return
  }

  @expect_line("under level A B C")
  for level in reverse 0..@pile.size {
    ranges = Slot.all.map(slot => range_of(@safe_offsets(slot, level)))
    @expect_line("{level + 1} {ranges.join(" ")}")
  }
}

fn Referee.expect_explanation(edit self) {
  expect @unread.first_items(2).join(" ") == physics.explanation(@pile)
  @unread.remove_range(0, 2)
}

fn Referee.expect_preview(edit self, move: Move) {
  var tried = Referee { ..self, pile: @pile_after(move) }
  tried.expect_side_view()
  if physics.highest_failure(tried.pile) is not none {
    tried.expect_line("That would fall.")
    tried.expect_explanation()
  } else {
    gain = tried.record() - @record()
    tried.expect_line("That's safe, and would score {counted(gain, "point")}.")
    if not @waiting.is_empty() {
      tried.cart[Int(move.slot)] = @waiting[0]
      tried.expect_line("It would leave your rival these:")
      tried.expect_books()
    }
  }

  @unread = tried.unread
}

fn Referee.expect_thinking(edit self, move: Move) {
  @expect_position()
  @expect_prompt()
  @expect_slips()
  @expect_prompt()
  @expect_preview(move)
  @expect_prompt()
}

// Every safe move, in the order that the cart and then `slips` show them.
fn Referee.safe_moves(self) -> List<Move> {
  var moves = List<Move>()
  for level in reverse 0..=@pile.size {
    for slot in Slot.all {
      for offset in @safe_offsets(slot, level) { moves.push(Move { slot, level, offset }) }
    }
  }

  moves
}

// Returns none if Pip is cornered.
fn Referee.pips_move(self) -> Move? {
  moves = @safe_moves()
  farthest = try moves.map(move => move.offset).max()
  if farthest > @record() { return moves.first_where(move => move.offset == farthest) }

  range = moves.filter(move => move.slot == moves[0].slot and move.level == moves[0].level)
  range[(range.size - 1) / 2]
}

// Returns whether the pile still stands.
fn Referee.expect_move(edit self, move: Move) -> Bool {
  is_cornered = @is_cornered()
  pile = @pile_after(move)
  stands = physics.highest_failure(pile) is none
  if @seats[@mover].is_computer { expect stands or is_cornered }
  if @seats[@mover].name == "Pip" and not is_cornered { expect move == @pips_move() }

  who = "{if is_cornered { "Cornered! " } else { "" }}{@seats[@mover].name}"
  title = "\"{@cart[Int(move.slot)].title.text}\""
  at = "at {with_sign(move.offset)}."
  gain = move.offset - @record()
  if move.level < @pile.size {
    expect @seats[@mover].slips > 0 and gain <= 0
    @seats[@mover].slips -= 1
    @expect_line("{who} slipped {title} under level {move.level + 1}, {at}")
  } else if stands and gain > 0 {
    @seats[@mover].points += gain
    @expect_line("{who} put {title} on top, {at} A record, for {counted(gain, "point")}!")
  } else {
    @expect_line("{who} put {title} on top, {at}")
  }

  @pile = pile
  stands
}

// Nobody is named as the winner of a draw.
fn Referee.expect_verdict(edit self, winner: Size?) {
  record = 5 + @seats.sum(seat => seat.points)
  scores = @seats.map(seat => "{seat.name} scored {seat.points}.")
  @expect_line("Record {with_sign(record)}. {scores.join(" ")}")
  @expect_line(if winner is some(seat) { "{@seats[seat].name} won!" } else { "It's a draw." })
  @expect_line("Game over. Type undo, moves, save FILE or quit:")
  expect @unread.is_empty()
}

fn Referee.expect_collapse(edit self) {
  @expect_line("CRASH! Heads turn all over the reading room.")
  @expect_side_view()
  @expect_explanation()
  @expect_line("{@seats[@mover].name} toppled the pile.")
  @expect_verdict(1 - @mover)
}

fn Referee.expect_closing_time(edit self) {
  @expect_line("Closing time, and the pile still stands.")
  @expect_side_view()
  lead = @seats[0].points - @seats[1].points
  @expect_verdict(if lead > 0 { 0 } else if lead < 0 { 1 } else { none })
}

// `output` is all that was printed after the help. Before each move, a person has to have typed
// `slips`, and then tried that move.
pub fn judge(output: Str, seed: Int, seats: [Seat; 2], moves: [Move]) -> Outcome {
  volumes = books.deal(seed, 14)
  var referee = Referee {
    unread: output.lines().filter(line => not line.is_blank()).map(line => "{line}"),
    seats,
    cart: volumes[..3],
    waiting: volumes[3..],
    pile: [Placed { book: Book { length: 10, weight: 4 }, offset: 5 }],
  }

  for turn, move in moves {
    referee.mover = turn % 2
    is_computer = seats[referee.mover].is_computer
    if not is_computer { referee.expect_thinking(move) }
    if not referee.expect_move(move) {
      referee.expect_collapse()
      return if is_computer { :computer_cornered } else { :person_toppled }
    }

    if turn < 11 { referee.cart[Int(move.slot)] = referee.waiting.remove(0) }
  }

  expect moves.size == 12
  referee.expect_closing_time()
  :closing_time
}
