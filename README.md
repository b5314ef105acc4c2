# Books Over the Edge

Two bored librarians stack books at a table's edge. Each wants the record for overhang, and the
counterweight that saves your book may give your rival a longer reach.

```
                     margin, cm
level weight offset  back front
    3  100 g    +14  11.0   1.0   [--------o---------]
    2  800 g     +5   4.5   5.4  [#####o####]
    1  400 g     +5  99.6   0.3    [===o====]
                                TTTTTTTT....:....:....:
                                table ||    5   10   15
```

Each `o` is the center of weight of that book and all above it, and has to stay over the book below.
The margins say how far it could move each way.

## Running it

    stet build
    tmp/main                          # play the computer
    tmp/main --rival hard --second    # easy, normal or hard, and let it open
    tmp/main --rival human --seed 1   # two people, with a deal that repeats
    tmp/main --resume duel.txt        # go on with a game that you saved

## Playing

On each of 12 turns, one player drafts a book from a cart of three and adds it to the pile. A book's
offset is how far its front end is past the table's edge, in whole centimeters. The cart shows the
safe range of offsets for each book.

| Type | To |
|-|-|
| `B 6` | put book B on top, at offset +6 |
| `slip A 1 4` | slip book A in under level 1, at offset +4 |
| `try B 6`, `try slip A 1 4` | see what a move would do, and what it would leave your rival |
| `slips` | list the safe ranges for slips |
| `undo` | take back your last move, with the computer's reply |
| `moves` | list the moves so far |
| `save duel.txt` | keep the game in that file |
| `look`, `help`, `quit` | see the pile again, read the rules, or stop |

- A book on top that beats the record scores a point for each centimeter that it adds.
- Each player has two slips. A slip scores nothing, and can't stick out past the record.
- A book that would miss what's below it, or the book directly above it, is refused at no cost.
- The higher score wins, but whoever topples the pile loses. You can't pass, so a rival who leaves
  you no safe move has won.
- After the last screen you can still `undo`, even a collapse. That screen counts your take-backs.

Pip, the easy rival, is a beginner. It takes the most points that the cart offers, or else puts the
first book that's safe in the middle of its range. It only slips a book when nothing is safe on top.
Miss Dewey (normal) and Mr. Borges (hard) look ahead, and try to leave you little room.

A saved game is a short text file, with the setup and then both players' moves:

    Books Over the Edge
    seed 1
    rival easy
    seat first
    take-backs 0
    B 6
    slip A 1 -2

`--resume` plays those moves again by the rules, and can't be used with the other options. If it
refuses the file, it says why, naming any bad line that it came to, and exits with 2. Every line
needs its ending, LF or CRLF, so a file that's cut short in the middle of one is refused. A cut just
after a line's ending can't be told from an earlier save, so it resumes without the later moves.

`save` replaces a file only if `--resume` would take it, and then doesn't ask, even if it holds a
different game. Any other file stays as it is, including a damaged save. But a file that another
program puts in place during a save can be lost.

Type the file's name as it is, with any spaces: `save my game.txt`. A name that begins with `~`, `"`
or `'` is refused. If a file really has such a name, put `./` in front of it.

## What's proved

**Balance**

- The pile is judged to stand exactly when, at every level, the center of weight is over the support,
  with nothing rounded.
- A safe range holds just the offsets that are allowed and that stand. A player is found to be
  cornered just when no move is safe.
- No book is ever in thin air, even in a pile that falls. Each shares some of its length with the
  book below it, or the table.
- Margins are worked out exactly, and rounding one to tenths never makes it wider.

**Moves and points**

- A safe move is always accepted and never falls.
- A move is refused just when the rules don't allow it, or the book would miss what's below it or the
  book directly above it.
- Any other unsafe move topples the pile and loses. The level that's blamed is the highest that fails.
- Once a line is read as a move, that's the move that's played or tried, and only the rules can refuse
  it. Nothing that you type changes the game, except an accepted move or `undo`.
- A safe move on top scores what it adds to the record, which is the pile's overhang. A slip scores
  nothing and uses up one slip.
- The players start with no points and two slips, and take turns. After a safe move, the next book
  takes the drafted one's place, and the rest of the cart stays as it was.
- Unless the pile falls, the game ends after exactly 12 turns, and the higher score wins.

**The computer**

- It always chooses a move that the game accepts, even when it's cornered, and a safe one if there is
  one. Its choice doesn't depend on any book after the next three.
- Whenever Pip can score safely, it chooses the move that scores most. In a tie, it takes the first of
  A, B and C.
- Otherwise Pip takes the first book that's safe on top, and chooses the middle of its range, or the
  lower of two middles. Only if nothing is safe on top does it slip a book, in the same way, at the
  highest level where one is safe.

**Take-backs and saved games**

- Even after `undo` or `--resume`, and however a file was edited, the game is exactly what you'd get
  by playing its moves from the start. The rules accept each of them, and in none does the computer
  topple the pile while it has a safe move.
- `undo` removes the last move that a person made, with any reply by the computer, and counts one
  take-back. If no person's move is left, it does nothing.
- A resumed game has one move for each line that's read after the fifth, and `save` would write that
  move as the same line.
- If a text file resumes, then a copy that's cut short at any byte is either refused, or resumes with
  the same setup and take-backs, and with only that file's moves, in order from the first.
- Only `save` changes a file. It replaces one only after reading it, and finding that it passes the
  checks that `--resume` makes. That doesn't cover a file that another program puts there just
  afterwards. Its one way to write is a library call that puts a whole file in place, or else refuses.
- No game is saved under a name that's typed with `~`, `"` or `'` at its start.

**The program**

- It never crashes from a mistake of its own, such as a sum that overflows. It could still run out of
  memory, or be unable to print.
- It takes what you type in pieces of at most 8 KB, however long a line is.
- The messages for a mistyped line, a refused move and a save that isn't made fit in 80 columns.

The proofs are about the game's numbers, and not how they're shown. They cover every pile that a game
can build, and take the claims of Stet's own libraries as given.

## What's only tested

- **All that's printed,** from the numbers to the text and the picture. A referee with its own
  arithmetic (src/referee.tests and src/physics.tests) checks each line of whole games against every
  rival, from either seat, including games in which the computer is cornered, and works out Pip's
  safe moves for itself. The side view, and a collapse's level, side and distance, are also checked
  on generated piles. Another test tries every printed range at its ends and just beyond them.
  Each line of those games has to fit in 80 columns.
- **Reading commands and options,** dropping a line that's too long, which reason a refusal gives,
  and the exit codes.
- **What a save holds,** that it goes to the file that you named, and that it resumes as it was. Also
  how a file is split into lines, how its first five are read, and which line is named as bad. The
  file is compared with the game after random moves and take-backs, and after whole games.
- **That every save resumes and can be saved over,** at each turn of generated games, and that one
  which is cut just after a line's ending still resumes.
- **That a save which fails or is cut off leaves a whole game.** A simulated disk fills up, fails or
  loses power at each step, and two games are saved to one file at once. On a real disk, a save fails
  under several names for one file, such as `/dev/fd/3`.
- **What can be typed after the last screen.**
- **Who's asked to move:** that the computer takes just its own turns, plays as the rival that you
  picked, and makes the move that it chose.
- **The deal:** which books come, and how their lengths grow.
- **How well the computer plays,** how far Miss Dewey and Mr. Borges look ahead, and how they break
  ties. Six games between those two are recorded move for move.
