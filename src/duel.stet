// A game together with how it was set up, and the moves that made it.
import ./game { Game, Move, Player, is_accepted, is_safe }
import ./rival { Skill }

pub table Rival | skill: Skill? {
  easy          | Skill.easy
  normal        | Skill.normal
  hard          | Skill.hard
  human         | none
}

// `seat` is the one that the rival doesn't have.
pub data Setup { seed: Int, rival: Rival, seat: Player }

pub fn Setup.is_computer(self, player: Player) -> Bool {
  claim result == (@rival != :human and player != @seat)

  @rival.skill is not none and player == @seat.other()
}

// The computer never gives up a safe move for one that isn't.
pub spec fn is_blunder(setup: Setup, game: Game, move: Move) -> Bool {
  setup.is_computer(game.mover)
    and not is_safe(game, move)
    and any other: Move { is_safe(game, other) }
}

// A move that the rules accept, with the game on each side of it.
pub type Turn { pub readonly before: Game, pub readonly move: Move, pub readonly after: Game }
  claim is_accepted(@before, @move) and @before.after(@move) == @after
  claim if @after.ending is none { @after.mover != @before.mover }

// Fails with a Refusal.
pub fn Turn.new(before: Game, move: Move) -> Turn {
  claim succeeds == is_accepted(before, move)
  claim if succeeds { result.before == before and result.move == move }

  Turn { before, move, after: before.after(move) }
}

pub fn Turn.number(self) -> Size { @before.turn_number() }

// What the move scored, which is what it added to the record.
pub fn Turn.points(self) -> Int { @after.record - @before.record }

pub type TakeBacks = Int where it >= 0

pub type Duel {
  pub readonly setup: Setup,
  pub readonly turns: List<Turn> = [],
  pub readonly game: Game,
  pub readonly take_backs: TakeBacks,
}
  // The game is exactly what the moves that stand made of the deal.
  claim (if @turns.is_empty() { @game } else { @turns[0].before }) == Game.dealt(@setup.seed)
  claim every at in 1..@turns.size { @turns[at].before == @turns[at - 1].after }
  claim if @turns.last() is some(turn) { @game == turn.after }
  claim every turn in @turns { not is_blunder(@setup, turn.before, turn.move) }

pub fn Duel.new(setup: Setup, take_backs: TakeBacks = 0) -> Duel {
  claim result.setup == setup and result.turns.is_empty() and result.take_backs == take_backs

  Duel { setup, game: Game.dealt(setup.seed), take_backs }
}

// Returns none if it's a person's turn, or the game is over.
pub fn Duel.computer_to_move(self) -> Skill? {
  if @game.ending is none and @setup.is_computer(@game.mover) { @setup.rival.skill } else { none }
}

pub fn Duel.would_blunder(self, move: Move) -> Bool {
  claim result == is_blunder(@setup, @game, move)

  @setup.is_computer(@game.mover)
    and not @game.safe_offsets(move.slot, move.level).has(move.offset)
    and not @game.is_cornered()
}

// Plays the mover's turn, or fails with a Refusal.
pub fn Duel.play(edit self, move: Move) {
  proved require not is_blunder(@setup, @game, move)
  claim if fails { identical(self, old self) }
  claim @setup == old @setup and @take_backs == old @take_backs
  claim succeeds == is_accepted(old @game, move)
  claim if succeeds {
    @turns.last() is some(turn)
      and @turns == old @turns + [turn]
      and turn.before == old @game
      and turn.move == move
  }

  turn = Turn(@game, move)
  @game = turn.after
  @turns.push(turn)
}

// Takes back the last move that a person made, with any reply by the computer. Returns those turns,
// or none if no person has moved.
pub fn Duel.undo(edit self) -> List<Turn>? {
  claim (result is none) == every turn in old @turns { @setup.is_computer(turn.before.mover) }
  claim if result is none { identical(self, old self) }
  claim @setup == old @setup
  claim if result is some(undone) {
    old @turns == @turns + undone
      and 1 <= undone.size <= 2
      and @game == undone[0].before
      and not @setup.is_computer(@game.mover)
      and every turn in undone[1..] { @setup.is_computer(turn.before.mover) }
  }

  claim if result is not none { @take_backs == min(old @take_backs + 1, Int.max_value()) }

  last = try @turns.find_last_where(turn => not @setup.is_computer(turn.before.mover))
  undone = @turns.split_off(last)
  @game = undone[0].before

  // Only an edited file gets the count this high, and one more couldn't be read back.
  if @take_backs < Int.max_value() { @take_backs += 1 }
  undone
}
