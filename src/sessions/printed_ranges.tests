// Reads the safe ranges off the screen, as a player would, and tries them.
import random
import server/scenarios
import ../main { output_of, with_tool }

with scenarios

// Reads a printed range, such as "-1 to +4", "+3 only" or "none", from the start of the text.
fn printed_range(text: Str) -> (Int, Int)? {
  words = text.words().list()
  low = try words[0].to_int()
  (low, if words[1] == "only" { low } else { try words[2].to_int() })
}

// Every move at the end of a range that's printed for the latest turn, with the step that would
// take it out of the range.
fn printed_limits(output: Str) -> List<(Text, Int, Int)> {
  turn = output.split_text("\nTurn ").last() else panic("no turn")
  var limits = List<(Text, Int, Int)>(), is_slip_table = false
  for line in turn.lines() {
    var cells = List<(Text, Text)>()
    if line.cut_text("safe: ") is (_, some(rest)) { cells.push((line[2..3], rest)) }
    if is_slip_table and line.starts_with(" ") {
      for column, letter in ["A", "B", "C"] {
        cells.push(("slip {letter} {line[..11].trim()}", line[14 + 13 * column..]))
      }
    }

    if line.starts_with("under level") { is_slip_table = true }
    for (words, cell) in cells {
      if printed_range(cell) is some((low, high)) {
        limits.push((words, low, -1))
        limits.push((words, high, 1))
      }
    }
  }

  limits
}

// The proofs stop at the ranges' numbers, so this covers printing them and reading them back.
test "in whole games, a printed range holds at its ends and not beyond" {
  set_time_limit(120s)
  seed = each(0..24)
  arguments = "--seed {seed} --rival human"
  with_tool(() => {
    var rng = random.new(seed), moves = ""
    for _ in 0..12 {
      limits = printed_limits(output_of(arguments, "{moves}slips\n"))
      if limits.is_empty() {
        expect output_of(arguments, moves).contains("No move is safe.")
        return
      }

      within = limits.map(((words, offset, _)) => "try {words} {offset}\n").join("")
      beyond = limits.map(((words, offset, step)) => "try {words} {offset + step}\n").join("")
      expect output_of(arguments, moves + within).count("That's safe") == limits.size
      expect output_of(arguments, moves + beyond).count("That's safe") == 0

      (words, offset, _) = limits[rng.below(limits.size)]
      moves.add("{words} {offset}\n")
    }

    expect output_of(arguments, moves).contains("Closing time, and the pile still stands.")
  })
}
