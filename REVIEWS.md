# Reviews

## 2027-01-09, at 6db6d0c ("Make Pip a beginner")

**No bug found.**

### What was tried
All of it ran on the built program.
- **Play.** A separate referee with exact fractions followed 4,000 games against every rival, from
  both seats, with seeds across the 64-bit range. It checked ranges, margins, where each `o` is drawn,
  collapses, scores, 200,000 `try` lines and refusals, 4,600 take-backs and 11,800 resumed saves.
- **The rivals.** Pip followed the rule in NOTES.md in 18,000 positions, and Miss Dewey matched a
  plain search in 629. The build from before the ticket printed the same for 1,016 games against Miss
  Dewey or Mr. Borges and 1,198 resumed saves, and chose the same in 187 cornered positions. No reply
  took over 0.1 s. The given cases all match.
- **Typing.** Huge and odd numbers, other alphabets, lines of 4,096 and 4,097 bytes, lines after the
  last screen, a real terminal, the program's own output as input, and full or closed output.
- **Files.** 6,000 saves with an added move, legal or not, and a save that was cut at every byte,
  doubled, or given CRLF. Saving to links, folders, devices and odd names, over a file that was
  replaced since `--resume`, with no room to write, from four games at once, and with 100 kills.

### For the owner to decide
Each of these follows a ticket, or is a gap that README.md or NOTES.md names. Worst first.

1. **`save` replaces any file whose first line is the game's title, without asking.** Notes that
   held `Books Over the Edge`, a blank line and `My essay on the game` were lost to `save essay`,
   which said "Saved." `--resume` wouldn't take that file for a game. The save of a different game is
   replaced in the same way. Should `save` look at more than the first line?
2. **A save that's cut short, as by a bad copy, can resume as a different game, with no warning.**
   With `seed 2`, `rival human` and the moves `C 6`, `C 7`, `C 13`, drop the last two bytes. It resumes
   with `3. Player 1: C 1`, which nobody played. A cut at the end of a line just loses the later moves.
   The program's own saves are never left like this. Should the last line need its ending, which would
   catch the first kind?
3. **A file that another program puts in place during a save can be lost.** When notes were renamed
   over a saved game within 2 ms of `save`, they were overwritten in 3 tries of 1,000, or in 42 if the
   old file had over 4,096 bytes. A player is unlikely to meet this. Is it acceptable?
4. **Pip still slips when nothing is safe on top,** which is the open question in NOTES.md. With
   `--seed 2 --rival easy`, type `slip B 1 1` and `slip A 1 -1`, and Pip answers `slip A 4 6`. That was
   306 of its 12,722 moves in the 4,000 games. Its only other choice there is to topple the pile.
