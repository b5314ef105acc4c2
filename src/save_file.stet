// Keeps games on the disk. No other module may change a file.
import file_changes { Snapshot }
import io
import system
import ./duel { Duel }
import ./saved_game { max_bytes }

// Why a game wasn't saved.
pub type Unsaved =
  | other_file  // The name is taken by something that isn't a saved game.
  | failed

// Fails with an Unsaved.
pub fn save(name: Str, duel: Duel) {
  // This stands in for typed bytes that weren't UTF-8, so it would name some other file.
  if name.contains("\u{fffd}") { fail Unsaved.failed }

  // Whoever types the name is the one who runs the program, and may choose any file.
  replace_game(system.any_path(name), saved_game.encode(duel)) catch io.Error(_) {
    fail Unsaved.failed
  }
}

fn replace_game(path: Path, text: Str) {
  // The only write is one that puts a whole file in place, or else refuses. Even `io.save` would
  // write directly to a name such as /dev/fd/3.
  claim never uses files except [files.read, Snapshot.replace_if_unchanged]

  // A file is only replaced once it has passed both of the checks that `load` makes.
  claim before Snapshot.replace_if_unchanged(seen, target, _) {
    any file_changes.snapshot(source, limit) returned read {
      source == target and limit == 4096 and identical(read, seen)
    } and if seen.bytes is some(contents) { saved_game.decode(contents) returned _ }
  }

  // Reading a pipe or a device could wait forever, or use up what the player types.
  if io.stat(path) is some(stat) and stat.kind is not :file | :folder { fail Unsaved.other_file }

  seen = file_changes.snapshot(path, max_bytes) catch io.Error { reason: :too_large, .. } {
    fail Unsaved.other_file
  }

  if seen.bytes is some(contents) {
    _ = saved_game.decode(contents) catch _ { fail Unsaved.other_file }
  }

  seen.replace_if_unchanged(path, text)
}

// Fails with an io.Error or a BadLine.
pub fn load(path: Path) -> Duel {
  claim never uses files except [files.read]

  // These are its only reasons to refuse a file, so it takes any that `replace_game` would replace.
  claim if fails { io.read failed _ or saved_game.decode failed _ }
  claim before io.read(source, limit) { source == path and limit == 4096 }
  claim before saved_game.decode(contents) { last io.read returned read and read == contents }

  saved_game.decode(io.read(path, max_bytes))
}
