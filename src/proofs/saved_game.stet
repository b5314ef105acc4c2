part of saved_game

// If a file and a copy that's cut short both resume, the copy is the same game at an earlier turn.
pub proof fn cut_short_is_an_earlier_game(saved: Str, size: Size) {
  require size <= saved.size

  claim if decode(saved) returns whole and decode(saved.bytes[..size]) returns cut {
    cut.setup == whole.setup
      and cut.take_backs == whole.take_backs
      and cut.turns.size <= whole.turns.size
      and every at, turn in cut.turns {
        command.written(turn.move, turn.before)
          == command.written(whole.turns[at].move, whole.turns[at].before)
      }
  }

  whole_lines_are_kept(saved.bytes, size)
  later_lines_keep_the_setup(saved.bytes[..size].lines(), saved.bytes.lines())
}

proof fn whole_lines_are_kept(text: [u8], size: Int) {
  require 0 <= size <= text.size
  claim if size == 0 or text[size - 1] == '\n' {
    text.line_list() == text[..size].line_list() + text[size..].line_list()
  }

  end = text.find_or_end('\n')
  if end < size { whole_lines_are_kept(text[end + 1..], size - end - 1) }
}

proof fn later_lines_keep_the_setup(cut: [[u8]], whole: [[u8]]) {
  claim if cut.size <= whole.size and cut == whole[..cut.size] and decode_setup(cut) returns setup {
    decode_setup(whole) returns same and same == setup
  }
}
