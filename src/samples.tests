// Saved games that the tests of several modules share. They're spelled out here, and mustn't come
// from the code that writes a save.

// Each of the moves needs its line ending.
pub fn save_text(
  seed: Int,
  rival: Str = "normal",
  seat: Str = "first",
  take_backs: Int = 0,
  moves: Str = "",
) -> Text {
  "Books Over the Edge\nseed {seed}\nrival {rival}\nseat {seat}\ntake-backs {take_backs}\n{moves}"
}

// With seed 1, the second of these moves topples the pile.
pub const collapse = "B 6\nC 6\n"

// With seed 9, a whole game that ends in a draw. The second player's moves are Miss Dewey's.
pub const drawn_game =
  "B 6\nB 7\nB 9\nB 10\nB 10\nB 11\nB 11\nA -6\nA 7\nslip C 8 7\nslip A 1 11\nslip B 11 11\n"

// What the first player types in that game.
pub const drawing_lines: List<Text> = drawn_game.lines().chunks(2).map(pair => "{pair[0]}\n")

// What `moves` prints for that game.
pub const drawn_game_listed = """
  1. You: B 6 (1 point)
  2. Miss Dewey: B 7 (1 point)
  3. You: B 9 (2 points)
  4. Miss Dewey: B 10 (1 point)
  5. You: B 10
  6. Miss Dewey: B 11 (1 point)
  7. You: B 11
  8. Miss Dewey: A -6
  9. You: A 7
  10. Miss Dewey: slip C 8 7
  11. You: slip A 1 11
  12. Miss Dewey: slip B 11 11
  """

// With seed 18, the second player spends both slips, and is then cornered.
pub const cornering_game = "A -2\nslip A 1 -3\nC 1\nC 7\nB -3\nB 8\nC -5\nslip B 8 5\nA 3\n"
