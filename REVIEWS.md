# Reviews

## 2027-01-09, at 6db6d0c ("Make Pip a beginner")

**No bug found.**

### What was tried
All of it ran on the built program.
- **Play.** A separate referee with exact fractions followed 4,000 games against every rival, from
  both seats, with seeds across the 64-bit range. It checked ranges, margins, where each `o` is drawn,
  collapses, scores, 200,000 `try` lines and refusals, 4,600 take-backs and 11,800 resumed saves.
- **The rivals.** Pip followed the rule in NOTES.md in 18,000 positions, and Miss Dewey matched a
  plain search in 629. The build from before the ticket printed the same for 1,016 games against Miss
  Dewey or Mr. Borges and 1,198 resumed saves, and chose the same in 187 cornered positions. No reply
  took over 0.1 s. The given cases all match.
- **Typing.** Huge and odd numbers, other alphabets, lines of 4,096 and 4,097 bytes, lines after the
  last screen, a real terminal, the program's own output as input, and full or closed output.
- **Files.** 6,000 saves with an added move, legal or not, and a save that was cut at every byte,
  doubled, or given CRLF. Saving to links, folders, devices and odd names, over a file that was
  replaced since `--resume`, with no room to write, from four games at once, and with 100 kills.

### For the owner to decide
Each of these follows a ticket, or is a gap that README.md or NOTES.md names. Worst first.

1. **`save` replaces any file whose first line is the game's title, without asking.** Notes that
   held `Books Over the Edge`, a blank line and `My essay on the game` were lost to `save essay`,
   which said "Saved." `--resume` wouldn't take that file for a game. The save of a different game is
   replaced in the same way. Should `save` look at more than the first line?
2. **A save that's cut short, as by a bad copy, can resume as a different game, with no warning.**
   With `seed 2`, `rival human` and the moves `C 6`, `C 7`, `C 13`, drop the last two bytes. It resumes
   with `3. Player 1: C 1`, which nobody played. A cut at the end of a line just loses the later moves.
   The program's own saves are never left like this. Should the last line need its ending, which would
   catch the first kind?
3. **A file that another program puts in place during a save can be lost.** When notes were renamed
   over a saved game within 2 ms of `save`, they were overwritten in 3 tries of 1,000, or in 42 if the
   old file had over 4,096 bytes. A player is unlikely to meet this. Is it acceptable?
4. **Pip still slips when nothing is safe on top,** which is the open question in NOTES.md. With
   `--seed 2 --rival easy`, type `slip B 1 1` and `slip A 1 -1`, and Pip answers `slip A 4 6`. That was
   306 of its 12,722 moves in the 4,000 games. Its only other choice there is to topple the pile.

## 2027-01-09, at 236cf9f (a second look at the same code)

**One small bug, which a player is very unlikely to meet.** None was found in play.

### The bug
**A failed save to a name such as `/dev/fd/3` empties the earlier file, if it has over 4,096 bytes.**

    (echo 'Books Over the Edge'; seq 2000) > big
    (ulimit -f 0; echo 'save /dev/fd/3' | tmp/main --seed 1 3< big) | tail -n 3
    wc -c big

- **Right answer:** "Couldn't save the game.", and `big` keeps its 8,913 bytes. Rule 9 in NOTES.md
  says that a save which fails leaves the earlier one whole, and `save` takes `big` for a saved game.
- **What it did:** it printed "Couldn't save the game.", and left `big` with 0 bytes. A write that
  failed for a full disk did the same. This name is written in place, so README.md's "It never writes
  over part of one" promises too much for it.
- **How far it goes:** the file stayed whole when it was named as `big`, as `/proc/self/fd/3` or by a
  link, or was small, or had another first line. The game never writes a file this large, and
  `--resume` refuses one, so no game that could be resumed is lost.

### What was tried
All of it ran on the built program, and was chosen because the review above doesn't list it.
- **Mr. Borges.** His move matched a separate search with no pruning, and its tie-break on room, in
  3,158 positions. In 1,046 positions from the last three turns, a search of every safe move showed
  that he never gave away a win or a draw.
- **Whether the rivals rank as they should,** over 200 games each, from both seats. A player who takes
  the points on offer, and otherwise plays safely at random, beat Pip 124 times (the ticket reports 55
  for the old Pip). Miss Dewey beat Pip 188 times, and Mr. Borges beat her 127 times.
- **Extreme piles.** A search for the widest games reached -41 and +42 cm. Its 120 games stood, and
  with 20,000 pictures from `try`, no line was over 80 columns.
- **Failing saves.** 1,336 runs put one of six errors, an interrupt or a hangup into each file call of
  a save, over no file, a saved game and notes, small and large. The file was always the old one or
  the new one, whole, and notes were never touched. Some runs left a hidden temporary file.
- **Permissions and paths.** Files and folders that can't be read or written, hard, dangling and
  looping links, `..` through a link, NUL in a name, names of 255 and 256 bytes, files that are
  locked by `flock`, and saving over the game's own input or output.
- **Options.** Signed, padded, repeated and misspelled ones, and `--resume` from pipes and odd names.
- **The terminal.** Eleven minutes idle, stop and continue, Ctrl-C, Ctrl-D in the middle of a line,
  paused output, input and output that don't block, and input that's closed or already partly read.

### For the owner to decide
The four points above still stand. One more follows the ticket, and loses nothing:

5. **`save` doesn't read a name as the shell does, though `--resume` is typed in a shell.**
   `save ~/duel.txt` gets "Couldn't save the game.", with no reason. `save "my game"` says "Saved."
   but keeps the quotes in the name, so `--resume "my game"` finds no such file. Should `save`
   understand `~` and quotes, or name the file that it wrote?
