// The text of a saved game: five lines on how it was set up, and then its moves.
import ./command
import ./duel { Duel }

pub const heading = "Books Over the Edge"

// A real game takes up less than 400.
pub const max_bytes = 4096

// `start` is a whole file, or at least its first `heading.size + 2` bytes.
pub fn has_heading(start: [u8]) -> Bool {
  claim result
    == (start == "Books Over the Edge".bytes
      or start.starts_with("Books Over the Edge\n")
      or start.starts_with("Books Over the Edge\r\n"))

  rest = start.strip_prefix(heading) else return false
  rest.is_empty() or rest.starts_with("\n") or rest.starts_with("\r\n")
}

pub fn encode(duel: Duel) -> Text {
  var text = """
    {heading}
    seed {duel.setup.seed}
    rival {duel.setup.rival.name}
    seat {duel.setup.seat.name}
    take-backs {duel.take_backs}

    """
  for turn in duel.turns { text.add("{command.written(turn.move, turn.before)}\n") }

  text
}
