import random
import ./game { Slot }
import ./rival { Skill }
import ./samples { collapse, cornering_game, drawn_game, save_text }
import ./screen

fn bad_line(contents: [u8]) -> Int? {
  _ = decode(contents) catch bad { return bad.number }
  none
}

const good_moves = "B 6\nslip A 1 2\n"
const good = save_text(1, "human", moves: good_moves)

test "lines may end in CRLF, and the last needs its ending too" {
  saved = each(good, save_text(-7, "hard", "second"))
  ending = each("\n", "\r\n")
  text = saved.replace("\n", ending)
  expect encode(decode(text)) == saved
  expect bad_line(text.trim_suffix(ending)) == saved.count("\n")
}

test "any other reason to refuse a file comes before a missing ending" {
  (contents, number, reason) = each(
    ("Books Over the Edge", 2, "Expected a line such as \"seed 1\"."),
    (save_text(2, "human", moves: "C 6\nC 99\nC 1"), 7, "That book wouldn't rest on anything."),
    (save_text(2, "human", moves: "C 6\nC 99"), 7, "That book wouldn't rest on anything."),
    (
      save_text(2, "human", moves: "C 6\r"),
      6,
      "Expected a move on this pile, such as \"B 6\" or \"slip A 1 -2\".",
    ),
  )
  expect decode(contents) fails bad and screen.bad_line_message(bad) == "line {number}: {reason}"
}

test "a line that isn't of the form is named" {
  (number, line) = each(
    (1, each("", "books over the edge", "Books Over the Edge ", "\u{feff}Books Over the Edge")),
    (2, each("seed", "seed x", "seed +1", "seed 01", "seed  1", "seed 9223372036854775808")),
    (3, each("rival cat", "rival Human", "rival human ", "seat first")),
    (4, each("seat third", "Seat first", "seat first\r\r")),
    (5, each("take-backs -1", "take-backs -0", "take-backs 9223372036854775808", "B 6")),
    (6, each("", "b 6", "B +6", "B  6", "try B 6", "undo", "save x", "B 6 (1 point)", "D 6")),
    (7, each("slip A 0 2", "slip A 3 2", "SLIP A 1 2", "A 1000", "A 4\u{0}")),
  )
  var lines = good.lines()
  lines[number - 1] = line
  expect bad_line("{lines.join("\n")}\n") == number
}

test "a file that's cut short, or has more after its moves, is refused there" {
  count = each(0..5)
  expect bad_line(good.lines()[..count].join("\n")) == count + 1
  expect bad_line(good + each("\n", " ", "A 4\r")) == 8
  expect bad_line(concat([good, [u8(0xff)]])) == 8
}

test "a move that the rules refuse is named, even if a worse line follows" {
  (moves, number) = each(
    ("A 99\n", 6),
    ("slip A 1 6\n", 6),
    ("B 6\nslip A 1 -20\nA 4\n", 7),
    ("slip A 1 0\n".repeat(5), 10),
    ("{collapse}A 4\n", 8),
    ("{drawn_game}C 7\n", 18),
  )
  seed = if number == 18 { 9 } else { 1 }
  expect bad_line(save_text(seed, "human", moves: moves + each("", "nonsense\n"))) == number
}

test "a person may topple the pile with a safe move to hand, but the computer may not" {
  expect bad_line(save_text(1, "easy", "first", moves: collapse)) == 7
  expect bad_line(save_text(1, "easy", "second", moves: "B 7\n")) == 6
  expect bad_line(save_text(1, "easy", "second", moves: "slip A 1 -4\n")) == 6
  expect decode(save_text(1, "easy", "second", moves: collapse)).game.has_collapsed()
  expect decode(save_text(1, "human", each("first", "second"), moves: collapse)).game
    .has_collapsed()
}

test "the computer's moves are played as written, and not chosen again" {
  saved = save_text(1, "hard", moves: "B 6\nA -2\n")
  expect encode(decode(saved)) == saved
}

test "Pip's slips are played as written, even where it had a safe move on top" {
  saved = save_text(18, "easy", moves: cornering_game)
  duel = decode(saved)
  expect encode(duel) == saved
  expect duel.turns[1].before.has_safe_offset(2)
  expect duel.game.second.slips_left == 0 and duel.game.second.points == 3
}

test "the count of take-backs can't overflow" {
  var duel = decode(save_text(1, "human", take_backs: 9223372036854775806, moves: good_moves))
  for _ in 0..2 {
    expect duel.undo() is not none
    expect decode(encode(duel)).take_backs == 9223372036854775807
  }
}

test "a file with a byte changed is refused, or is just what saving its game would write" {
  var contents = copy good.bytes
  contents[each(0..good.size)] = each('0', '3', '-', ' ', 'A', 'a', '\n', 0xff)
  duel = decode(contents) catch _ { return }
  expect encode(duel).bytes == contents
}

test "a save that's cut at any byte is refused, unless it ends on a whole line of the same game" {
  setup = Setup { seed: each(2, -18), rival: each(Rival.easy, Rival.human), seat: each(Player.all) }
  var duel = Duel.new(setup, take_backs: 12)
  skill = each(Skill.easy, Skill.normal)  // The second makes far more slips.
  while duel.game.ending is none { duel.play(rival.choose(duel.game, skill)) }

  saved = encode(duel).replace("\n", each("\n", "\r\n"))
  for size in 0..=saved.size {
    cut = saved[..size]
    move_count = cut.count("\n") - 5
    if move_count >= 0 and cut.ends_with("\n") {
      resumed = decode(cut)
      expect resumed.setup == setup and resumed.take_backs == 12
      expect resumed.turns == duel.turns[..move_count]
    } else {
      expect bad_line(cut) is not none
    }
  }
}

// Any move at all near the pile, which may be refused or may topple it.
fn wild_move(game: Game, edit rng: random.Rng) -> Move {
  level = rng.below(game.pile.size + 1)
  Move { slot: Slot.all[rng.below(3)], level, offset: rng.below(20) - 8 }
}

// The model is just a list of moves, which is played again from the deal after every step.
test "through moves, take-backs and saves, a game is what the moves that stand made it" {
  (opponent, seat, seed) = (each(Rival.easy, Rival.human), each(Player.all), each(0..10))
  skill = each(Skill.easy, Skill.normal)  // The second makes far more slips.
  var duel = Duel.new(Setup { seed, rival: opponent, seat }), rng = random.new(seed)
  var moves = List<Move>(), take_backs = 0
  for _ in 0..100 {
    step = rng.below(10)
    if step == 0 {
      duel = decode(encode(duel))
    } else if step <= 2 {
      var kept = moves.size - 1
      if opponent is :easy and kept.floor_mod(2) != Int(seat) { kept -= 1 }
      expect duel.undo()?.size == if kept < 0 { none } else { moves.size - kept }
      if kept >= 0 {
        moves.truncate(kept)
        take_backs += 1
      }
    } else if duel.game.ending is none {
      is_wild = step <= 4 and duel.computer_to_move() is none
      move = if is_wild { wild_move(duel.game, edit rng) } else { rival.choose(duel.game, skill) }
      duel.play(move) catch _ { continue }
      moves.push(move)
    }

    var game = Game.dealt(seed)
    for move in moves { game.play(move) }

    expect duel.game == game and duel.take_backs == take_backs
    expect duel.setup == Setup { seed, rival: opponent, seat }
  }
}
