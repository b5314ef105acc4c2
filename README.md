# Books Over the Edge

Books Over the Edge is a balancing game that you play in a terminal, against the computer or another
person. Two bored librarians take turns to stack books at a table's edge. Each wants the record for
overhang, and the counterweight that saves your book may give your rival a longer reach.

## Starting a game

Build the program with `stet build`, and run `tmp/main` to play Miss Dewey. These options set up a
different game.

| Option | What it does |
|-|-|
| `--rival easy` | You play Pip. `normal` is Miss Dewey, `hard` is Mr. Borges, and `human` is another person. |
| `--second` | Your rival moves first. |
| `--seed 1` | The same number always deals the same books. |
| `--resume duel.txt` | You go on with a saved game. This can't be used with the other options. |

## An example

This command starts a game against Pip, types `B 5` and then `quit`, and shows the last 19 lines.
Those before them are the title, the help and the first turn.

```sh
printf 'B 5\nquit\n' | tmp/main --seed 1 --rival easy | tail -n 19
```

```
You put "A Weekend in Pisa" on top, at +5.
Pip put "Gravity: A Warning" on top, at +8. A record, for 3 points!

Turn 3 of 12. The record is +8.
You: 0 points, 2 slips. Pip: 3 points, 2 slips.
                     margin, cm
level weight offset  back front
    3  500 g     +8   8.0   4.0   [=====o======]
    2  500 g     +5   5.0   5.0  [=====o====]
    1  400 g     +5 100.0     0    [===o====]
                                TTTTTTTT....:....:
                                table ||    5   10

  A  The Joy of Bricks     8 cm, 700 g   safe: -2 to +4
  B  Council Minutes      14 cm, 700 g   safe: +1 to +7
  C  Yet More Whales      10 cm, 600 g   safe: -1 to +5
  Next onto the cart: 16 cm, 400 g; 20 cm, 300 g; 22 cm, 200 g
You to move:
The books go back on their shelves, with the game unfinished.
```

You put book B on top, with its front end 5 cm past the table's edge. That distance is its *offset*.
Your book was a counterweight, which let Pip reach +8 and beat the record by 3 cm.

In the picture, each `o` is the center of weight of that book and all above it. It has to stay over
the book below, and the margins say how far it could move each way. Under the picture is the cart,
with the offsets at which each of its books can safely go on top.

## How to play

A game has 12 turns. On yours, you take one of the three books from the cart, and either put it on
top of the pile or slip it in lower down. Offsets are in whole centimeters.

| Type | To |
|-|-|
| `B 6` | put book B on top, at offset +6 |
| `slip A 1 4` | slip book A in under level 1, at offset +4 |
| `try B 6`, `try slip A 1 4` | see what a move would do, and what it would leave your rival |
| `slips` | list the safe ranges for slips |
| `undo` | take back your last move, with the computer's reply |
| `moves` | list the moves so far |
| `save duel.txt` | keep the game in that file |
| `look`, `help`, `quit` | see the pile again, read the rules, or stop |

- A book on top that beats the record scores a point for each centimeter that it adds.
- Each player has two slips. A slip scores nothing, and can't stick out past the record.
- A book that would miss what's below it, or the book directly above it, is refused at no cost.
- The higher score wins, but whoever topples the pile loses. You can't pass, so a rival who leaves
  you no safe move has you *cornered*, and has won.
- You can still `undo` after the last screen, even a collapse. If you took any moves back, that
  screen says how many times.

Pip is a beginner. It takes the most points that the cart offers, or else puts the first book that's
safe in the middle of its range. It only slips a book when nothing is safe on top. Miss Dewey and
Mr. Borges look ahead, and try to leave you little room.

## Saving a game

A game is only saved when you type `save` and a file's name. Type the name as it is, with any spaces,
as in `save my game.txt`. A name that begins with `~`, `"` or `'` is refused. If a file really has
such a name, put `./` in front of it.

A saved game is a short text file. It has five lines on how the game was set up, and then a line for
each move. `--resume` plays those moves again by the rules. If it refuses the file, it says why,
naming any bad line that it came to, and exits with 2.

Saves have these limits:

- `save` replaces a file only if `--resume` would take it, and then doesn't ask, even if it holds a
  different game. Any other file stays as it is, including a damaged save.
- A file that another program puts in place during a save can be lost.
- Every line needs its ending, LF or CRLF, so a file that's cut short in the middle of one is
  refused. A cut just after a line's ending can't be told from an earlier save, so it resumes
  without the later moves.

## What's proved

In short, the balance, the rules and the scoring are proved, and so is that the computer keeps to
them. The proofs are about the game's numbers, and not how they're shown. They cover every pile that
a game can build, and take the claims of Stet's own libraries as given. `stet prove` checks them.

### Balance

- The pile stands exactly when, at every level, the center of weight is over its support. Nothing is
  rounded.
- A safe range holds just the offsets that are allowed and that stand.
- A player is found to be cornered just when no move is safe.
- No book is ever in thin air, even in a pile that falls.
- Margins are worked out exactly, and rounding one to tenths never makes it wider.

### Moves

- A safe move is always accepted, and never falls.
- A move is refused just when the rules don't allow it, or the book would miss what's below it or
  the book directly above it.
- Any other unsafe move topples the pile and loses. The highest level that fails is blamed.
- Once a line is read as a move, that's the move that's played or tried, and only the rules can
  refuse it.
- Nothing that you type changes the game, except an accepted move or `undo`.

### Turns and points

- The players start with no points and two slips, and take turns.
- A safe move on top scores what it adds to the record, which is the pile's overhang. A safe slip
  scores nothing, and uses up one slip.
- After a safe move, the next book takes the drafted one's place, and the rest of the cart stays.
- Unless the pile falls, the game ends after exactly 12 turns, and the higher score wins.

### The computer

- It always chooses a move that the game accepts, and a safe one if there is one.
- Its choice doesn't depend on any book after the next three.
- Whenever Pip can score safely, it chooses the move that scores most, with the first of A, B and C
  in a tie.
- Otherwise Pip chooses the first book that's safe on top, and the middle of its range, or the lower
  of two middles.
- Only if nothing is safe on top does Pip slip a book, in the same way, at the highest level where
  one is safe.

### Take-backs and saved games

- After `undo` or `--resume`, however a file was edited, the game is exactly what its moves make from
  the start. The rules accept each move, and the computer topples the pile only when it's cornered.
- `undo` removes the last move that a person made, with any reply by the computer, and counts one
  take-back. If no person's move is left, it does nothing.
- A resumed game has one move for each line that's read after the fifth, and `save` would write that
  move as the same line.
- If a text file resumes, then a copy that's cut short at any byte is either refused, or resumes with
  the same setup and take-backs, and only that file's moves, in order from the first.

### Your files

- Only `save` changes a file. It writes by one library call, which puts a whole file in place or
  else refuses.
- It replaces a file only after reading it, and finding that it passes the checks that `--resume`
  makes. That doesn't cover a file that another program puts there just afterwards.
- No game is saved under a name that's typed with `~`, `"` or `'` at its start.

### The program

- It never crashes from a mistake of its own, such as a sum that overflows. It could still run out of
  memory, or be unable to print.
- It takes what you type in pieces of at most 8 KB, however long a line is.
- The messages for a mistyped line, a refused move and a save that isn't made fit in 80 columns.

## What's only tested

In short, what's printed, how text is read, what happens on the disk and how well the computer plays
are only tested. `stet test --scripts` runs the tests.

### What's printed

- A referee with its own arithmetic checks each line of whole games, against every rival and from
  either seat. Each line has to fit in 80 columns.
- The side view, and a collapse's level, side and distance, are also checked on generated piles.
- In other whole games, every printed range is tried at its ends and just beyond them.

### What's typed

- Examples check how commands and options are read, and that a line that's too long is dropped.
- They also check which reason a refusal gives, what works after the last screen, and the exit codes.

### The deal and the computer

- Generated deals check which books come, and how their lengths grow.
- Whole games check that the computer takes just its own turns, plays as the rival that you picked,
  and makes the move that it chose.
- Other games check how well it plays, how far Miss Dewey and Mr. Borges look ahead, and how they
  break ties. Six games between those two are recorded move for move.

### Saved games

- Examples check what a save holds, and that it goes to the file that you named. They also check how
  a file is split into lines, how its first five are read, and which line is named as bad.
- At each turn of generated games, a save has to resume as it was, and be saved over. One that's cut
  just after a line's ending has to resume too.
- A save that fails or is cut off has to leave a whole game. A simulated disk fills up, fails or
  loses power at each step, and two games are saved to one file at once.
- On a real disk, a save fails under several names for one file, such as `/dev/fd/3`, and has to
  leave that file as it was.
