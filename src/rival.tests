import ./books { Volume }
import ./game { Player, books_in_sight }

const light = Volume { title: :haiku, length: 20 }
const heavy = Volume { title: :anvils, length: 10 }

fn play_out(seed: Int, first: Skill, second: Skill) -> Game {
  var game = Game.dealt(seed)
  while game.ending is none {
    game.play(choose(game, if game.mover is :first { first } else { second }))
  }

  game
}

test "it takes the most points on the last turn" {
  game = Game.new([heavy, light, heavy], [])
  expect choose(game, each(Skill.all)) == Move { slot: :b, level: 1, offset: 10 }
}

test "with no points to be had, it leaves the narrowest ranges" {
  game = Game.new([heavy; 3], [heavy, heavy])
  rooms = safe_moves(game).map(move => room(after(game, move)))
  expect rooms.min() != rooms.max()
  expect room(after(game, choose(game, each(Skill.all)))) == rooms.min()
}

test "when it's cornered, it plays a move that brings the pile down" {
  long = Volume { title: :tax, length: 10 }
  var game = Game.new([long, Volume { title: :haiku, length: 2 }, long], List.filled(9, long))
  for _ in 0..4 { game.play(Move { slot: :a, level: 0, offset: 5 }) }
  game.play(Move { slot: :a, level: 5, offset: 4 })
  game.play(Move { slot: :b, level: 6, offset: 5 })
  expect safe_moves(game).is_empty()

  game.play(choose(game, each(Skill.all)))
  expect game.has_collapsed() and game.winner() == :second
}

fn plain_outlook(game: Game, turns: Int) -> Int {
  if turns == 0 or game.ending is not none {
    lead = game.first.points - game.second.points
    return if game.mover is :first { lead } else { -lead }
  }

  leads = boldest_moves(game).map(move => -plain_outlook(after(game, move), turns - 1))
  leads.max() else (-victory - turns)
}

test "pruning doesn't change the search's answer" {
  var game = Game.dealt(each(0..4))
  while game.ending is none {
    expect outlook(game, 3, -2 * victory, 2 * victory) == plain_outlook(game, 3)
    game.play(choose(game, :easy))
  }
}

test "it doesn't peek at books that the players can't see" {
  game = Game.dealt(each(0..10))
  seen = game.waiting.first_items(books_in_sight)
  other = Game.new(game.cart, seen + List.filled(8, each(light, heavy)))
  expect choose(game, :hard) == choose(other, :hard)
}

fn plain_room(game: Game) -> Int { safe_moves(game).count(move => move.level == game.pile.size) }

// This looks at the real books, so it also shows that the search never gets as far as a blank.
test "on every turn, it takes the best lead, and among those the least room for the rival" {
  set_time_limit(120s)
  (skill, turns) = each((Skill.easy, 1), (Skill.normal, 2), (Skill.hard, 4))
  var game = Game.dealt(each(0..4))
  while game.ending is none {
    move = choose(game, skill)
    best = safe_moves(game).max_by(option => {
      next = after(game, option)
      (-outlook(next, turns - 1, -2 * victory, 2 * victory), -plain_room(next))
    })

    if best is some(expected) { expect move == expected }
    game.play(move)
  }
}

test "a higher skill wins most games, from either seat" {
  set_time_limit(120s)
  (weak, strong) = each((Skill.easy, Skill.normal), (Skill.normal, Skill.hard))
  var wins = 0, losses = 0
  for seed in 0..20 {
    seat: Player = if seed % 2 == 0 { :first } else { :second }
    game = if seat is :first { play_out(seed, strong, weak) } else { play_out(seed, weak, strong) }
    if game.winner() == seat { wins += 1 }
    if game.winner() == seat.other() { losses += 1 }
  }

  expect wins > 10 and wins > 2 * losses
}
