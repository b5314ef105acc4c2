// Books Over the Edge: a balancing duel that's played a line at a time.
must not panic

import cli
import io
import system
import ./command { Command, Request }
import ./duel { Duel, Rival, Setup, Turn, is_blunder }
import ./game { Game, Move, Refusal }
import ./rival
import ./save_file
import ./saved_game { BadLine }
import ./screen { Names }

// However long a line is, the input's buffer never has to hold more than a few kilobytes of it.
claim never uses Stdin except [io.stdin, io.Reader.read_line, io.Reader.fill]
claim before io.Reader.read_line(_, limit) { limit <= 8192 }
claim before io.Reader.fill(_, count) { count <= 8192 }

// A file is only ever changed for a line that asks for it by name. So resuming changes none.
claim never uses files except [files.read, save_file.replace_game]
claim never uses save_file.replace_game except [save_file.save]

claim before save_file.save(name, _) {
  last command.parse(_) returned typed and typed is :save(asked) and asked == name
}

// A shell would take these for a home folder or for quoting, so `--resume` wouldn't find the file.
claim before save_file.save(name, _) { name.get(0) is not some('~' | '"' | '\'') }

// A duel of stacking books over a table's edge. Type "help" in the game for the rules.
data Options {
  rival: Rival?,      // how well the computer plays, or another person (normal by default)
  second: Bool,       // let the rival move first
  seed: Int?,         // deal the same books as an earlier game
  resume: cli.File?,  // go on with a saved game
}
  where resume is none or (rival is none and not second and seed is none),
    "--resume can't be used with --seed, --rival or --second"

Options is cli.Cli {
  rival as "--rival", seed as "--seed N", resume as "--resume FILE"
}

fn Options.setup(self) -> Setup {
  seed = @seed else Random.below(1_000_000)
  Setup { seed, rival: @rival else :normal, seat: if @second { :second } else { :first } }
}

fn print_lines(lines: [Text]) {
  for line in lines { Console.print(line) }
}

fn show(duel: Duel, names: Names) {
  if duel.game.ending is none {
    print_lines(screen.position(duel.game, names))
  } else {
    print_lines(screen.result(duel.game, names, duel.take_backs))
  }
}

// Fails with a Refusal, and then prints nothing.
fn play_move(edit duel: Duel, move: Move, names: Names) {
  proved require not is_blunder(duel.setup, duel.game, move)

  duel.play(move)
  Console.print(screen.report(duel.turns[duel.turns.size - 1], names))
}

fn save(name: Str, duel: Duel) {
  claim succeeds  // Play goes on, even if the game couldn't be saved.

  save_file.save(name, duel) catch unsaved { return Console.print(screen.unsaved_message(unsaved)) }
  Console.print(screen.saved)
}

type Progress = moved | took_back | still_thinking | wants_to_save(Text) | left

spec fn asks_for(typed: Command, move: Move, game: Game) -> Bool {
  match typed {
    :play(request) | :preview(request) => {
      level = request.level else game.pile.size
      move == Move { slot: request.slot, level, offset: request.offset }
    }
    else => false
  }
}

// Does what the line asks of this game. Saving is left to the caller, because it replays another
// game: the one in the file that it would replace.
fn obey(edit duel: Duel, line: Str, names: Names) -> Progress {
  proved require duel.computer_to_move() is none

  // Only a move that's played or taken back changes the game. A mistake, a refusal or a `try` costs
  // nothing.
  claim if fails or result is not :moved | :took_back { identical(duel, old duel) }
  claim if succeeds and result is :took_back { command.parse(line) returns :undo }
  claim Duel.undo.calls.size == if command.parse(line) returns :undo { 1 } else { 0 }
  claim if succeeds { (result is :moved) == (command.parse(line) returns :play(_)) }
  claim if command.parse(line) returns :save(name) { succeeds and result == :wants_to_save(name) }
  claim if succeeds and result is :wants_to_save(name) {
    last command.parse(_) returned typed and typed is :save(asked) and asked == name
  }

  // The move that's played or tried is the one that was read, in the game as it stands.
  claim before Game.play(current, move) {
    identical(current, old duel.game)
      and last command.parse(line) returned typed
      and asks_for(typed, move, current)
  }

  // The rules have the last word on it.
  claim if succeeds and result is :moved {
    any Game.play(played, _) returned _ { identical(duel.game, played) }
  }

  claim if fails {
    command.parse failed _ or Request.in_game failed _ or Game.play failed _
  }

  match command.parse(line) {
    :play(request) => {
      play_move(edit duel, request.in_game(duel.game), names)
      return :moved
    }
    :preview(request) => print_lines(screen.preview(Turn(duel.game, request.in_game(duel.game))))
    :slips => print_lines(screen.slip_ranges(duel.game))
    :look => show(duel, names)
    :undo => if duel.undo() is some(undone) {
      Console.print(screen.took_back(undone))
      return :took_back
    } else {
      Console.print(screen.nothing_to_take_back)
    }
    :moves => print_lines(screen.moves(duel.turns, names))
    :save(name) => return :wants_to_save(name)
    :help => Console.print(screen.help)
    :quit => return :left
  }

  :still_thinking
}

// This counts the line's ending. A real command has about 20 bytes.
const max_line_bytes = 4096

fn skip_line(edit input: io.Reader) {
  while input.fill(1) > 0 {
    if input.buffered().find('\n') is some(end) { return input.skip(end + 1) }
    input.skip(input.buffered().size)
  }
}

// Returns none at the end of the input. A line that's too long is dropped whole, as a Mistake.
fn read_line(edit input: io.Reader) -> Text? {
  line = input.read_line(max_line_bytes) catch io.Error { reason: :too_large, .. } {
    skip_line(edit input)
    fail command.Mistake.too_long
  }

  (try line).utf8_lossy()
}

// Reads lines until one changes the game. Returns false if the player quits, or the input ends.
fn take_turn(edit duel: Duel, edit input: io.Reader, names: Names) -> Bool {
  proved require duel.computer_to_move() is none

  // However many lines come first, each one finds the game as it was when the turn began.
  claim before obey(current, _, _) { identical(current, old duel) }
  claim if fails or not result { identical(duel, old duel) }

  show(duel, names)
  loop {
    Console.print(screen.prompt(duel.game, names))
    progress = {
      line = read_line(edit input) else return false
      obey(edit duel, line, names)
    } catch e {
      Console.print(match e {
        command.Mistake(mistake) => screen.mistake_message(mistake, duel.game)
        Refusal(refusal) => screen.refusal_message(refusal)
        io.Error(unreadable) => fail unreadable
      })

      continue
    }

    match progress {
      :moved | :took_back => return true
      :still_thinking => {}
      :wants_to_save(name) => save(name, duel)
      :left => return false
    }
  }
}

fn run(edit duel: Duel, is_resumed: Bool) {
  names = Names(duel.setup)
  Console.print(screen.title(duel.setup.seed))
  Console.print(screen.help)
  if is_resumed { print_lines(screen.moves(duel.turns, names)) }

  var input = io.stdin()
  loop {
    if duel.computer_to_move() is some(skill) {
      play_move(edit duel, rival.choose(duel.game, skill), names) catch _ {
        panic("the computer's move was refused")
      }
    } else if not take_turn(edit duel, edit input, names) {
      break
    }
  }

  if duel.game.ending is none { Console.print(screen.unfinished) }
}

fn main() -> u8 {
  options = cli.read<Options>("books") catch e { return cli.report(e) }
  var duel = if options.resume is some(file) {
    save_file.load(file.path()) catch e {
      return match e {
        io.Error(unreadable) => io.report(2, "books: {unreadable}")
        BadLine(bad) =>
          io.report(2, "books: {file}, {system.unquoted_line(screen.bad_line_message(bad))}")
      }
    }
  } else {
    Duel.new(options.setup())
  }

  run(edit duel, is_resumed: options.resume is not none) catch e {
    return io.report(2, "books: {e}")
  }

  0
}
