import ./books { Volume }
import ./command
import ./game { Player, books_in_sight }
import ./piles

const light = Volume { title: :haiku, length: 20 }
const heavy = Volume { title: :anvils, length: 10 }

fn play_out(seed: Int, first: Skill, second: Skill) -> Game {
  var game = Game.dealt(seed)
  while game.ending is none {
    game.play(choose(game, if game.mover is :first { first } else { second }))
  }

  game
}

test "it takes the most points on the last turn" {
  game = Game.new([heavy, light, heavy], [])
  expect choose(game, each(Skill.all)) == Move { slot: :b, level: 1, offset: 10 }
}

test "with no points to be had, a rival that looks ahead leaves the narrowest ranges" {
  game = Game.new([heavy; 3], [heavy, heavy])
  rooms = safe_moves(game).map(move => room(game.after(move)))
  expect rooms.min() != rooms.max()
  expect room(game.after(choose(game, each(Skill.normal, Skill.hard)))) == rooms.min()
}

test "when it's cornered, it plays a move that brings the pile down" {
  var game = piles.game_with_no_room_on_top(has_slips: false)
  expect safe_moves(game).is_empty()

  game.play(choose(game, each(Skill.all)))
  expect game.has_collapsed() and game.winner() == :second
}

fn plain_outlook(game: Game, turns: Int) -> Int {
  if turns == 0 or game.ending is not none {
    lead = game.first.points - game.second.points
    return if game.mover is :first { lead } else { -lead }
  }

  leads = boldest_moves(game).map(move => -plain_outlook(game.after(move), turns - 1))
  leads.max() else (-victory - turns)
}

test "pruning doesn't change the search's answer" {
  skill = each(Skill.easy, Skill.normal)
  var game = Game.dealt(each(0..4))
  while game.ending is none {
    expect outlook(game, 3, -2 * victory, 2 * victory) == plain_outlook(game, 3)
    game.play(choose(game, skill))
  }
}

test "it doesn't peek at books that the players can't see" {
  game = Game.dealt(each(0..10))
  seen = game.waiting.first_items(books_in_sight)
  other = Game.new(game.cart, seen + List.filled(8, each(light, heavy)))
  expect choose(game, :hard) == choose(other, :hard)
}

fn plain_room(game: Game) -> Int { safe_moves(game).count(move => move.level == game.pile.size) }

// This looks at the real books, so it also shows that the search never gets as far as a blank.
test "on every turn, the search takes the best lead, and among those the least room for the rival" {
  set_time_limit(120s)
  (skill, turns) = each((Skill.normal, 2), (Skill.hard, 4))
  var game = Game.dealt(each(0..4))
  while game.ending is none {
    move = choose(game, skill)
    best = safe_moves(game).max_by(option => {
      next = game.after(option)
      (-outlook(next, turns - 1, -2 * victory, 2 * victory), -plain_room(next))
    })

    if best is some(expected) { expect move == expected }
    game.play(move)
  }
}

test "a higher skill wins most games, from either seat" {
  set_time_limit(120s)
  (weak, strong) = each((Skill.easy, Skill.normal), (Skill.normal, Skill.hard))
  var wins = 0, losses = 0
  for seed in 0..20 {
    seat: Player = if seed % 2 == 0 { :first } else { :second }
    game = if seat is :first { play_out(seed, strong, weak) } else { play_out(seed, weak, strong) }
    if game.winner() == seat { wins += 1 }
    if game.winner() == seat.other() { losses += 1 }
  }

  expect wins > 10 and wins > 2 * losses
}

// A game for each seed from 0. Miss Dewey opens the even ones, and Mr. Borges the odd ones.
const recorded_games: List<Text> = [
  "C 6, B -1, B 7, slip A 2 5, A 8, slip A 4 7, A 10, A 15, C -3, A 11, B 5, B 15",
  "B 6, B 7, A 4, A 8, A 10, C -3, slip A 7 5, slip B 8 3, slip B 9 10, B 11, B 13, B 15",
  "C 6, A -2, slip B 2 5, slip A 4 2, A 7, A 9, slip A 5 5, A 11, A 13, slip A 6 9, B 6, B 14",
  "B 4, B 6, B 9, C -4, slip A 3 6, slip A 6 8, slip A 7 9, slip A 8 9, A 6",
  "C 6, A -1, A 7, A 8, B -5, A 4, slip B 6 2, B 9, slip B 7 9, A 7, A 10, A 13",
  "C 6, A -3, slip C 2 0, slip A 1 -4, slip A 5 4, A 8, C 6, C 10, A 6, A 12, B 2, A 11",
]

test "Miss Dewey and Mr. Borges play their recorded games move for move" {
  seed = each(0..recorded_games.size)
  var game = Game.dealt(seed), moves = List<Text>()
  while game.ending is none {
    move = choose(game, if (seed + moves.size) % 2 == 0 { :normal } else { :hard })
    moves.push(command.written(move, game))
    game.play(move)
  }

  expect moves.join(", ") == recorded_games[seed]
}
