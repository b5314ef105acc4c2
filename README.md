# Books Over the Edge

Two bored librarians stack books at a table's edge. Each wants the record for overhang, and the
counterweight that saves your book may give your rival a longer reach.

```
                     margin, cm
level weight offset  back front
    3  100 g    +14  11.0   1.0   [--------o---------]
    2  800 g     +5   4.5   5.4  [#####o####]
    1  400 g     +5  99.6   0.3    [===o====]
                                TTTTTTTT....:....:....:
                                table ||    5   10   15
```

Each `o` is the center of weight of that book and all above it, and has to stay over the book below.
The margins say how far it could move each way.

## Running it

    stet build
    tmp/main                          # play the computer
    tmp/main --rival hard --second    # easy, normal or hard, and let it open
    tmp/main --rival human --seed 1   # two people, with a deal that repeats
    tmp/main --resume duel.txt        # go on with a game that you saved

## Playing

On each of 12 turns, one player drafts a book from a cart of three and adds it to the pile. A book's
offset is how far its front end is past the table's edge, in whole centimeters. The cart shows the
safe range of offsets for each book.

| Type | To |
|-|-|
| `B 6` | put book B on top, at offset +6 |
| `slip A 1 4` | slip book A in under level 1, at offset +4 |
| `try B 6`, `try slip A 1 4` | see what a move would do, and what it would leave your rival |
| `slips` | list the safe ranges for slips |
| `undo` | take back your last move, with the computer's reply |
| `moves` | list the moves so far |
| `save duel.txt` | keep the game in that file, unless it already holds something else |
| `look`, `help`, `quit` | see the pile again, read the rules, or stop |

- A book on top that beats the record scores a point for each centimeter that it adds.
- Each player has two slips. A slip scores nothing, and can't stick out past the record.
- A book that would miss what's below it, or the book directly above it, is refused at no cost.
- The higher score wins, but whoever topples the pile loses. You can't pass, so a rival who leaves
  you no safe move has won.
- After the last screen you can still `undo`, even a collapse. That screen counts your take-backs.

Pip, the easy rival, is a beginner. It takes the most points that the cart offers, or else puts the
first book that's safe in the middle of its range. It only slips a book when nothing is safe on top.
Miss Dewey (normal) and Mr. Borges (hard) look ahead, and try to leave you little room.

A saved game is a short text file, with the setup and then both players' moves:

    Books Over the Edge
    seed 1
    rival easy
    seat first
    take-backs 0
    B 6
    slip A 1 -2

`--resume` plays those moves again by the rules, and can't be used with the other options. If it
refuses the file, it names the first bad line and exits with 2.

## What's proved

- The pile is judged to stand exactly when, at every level, the center of weight is over the support,
  with nothing rounded. In a pile that stands, every book shares some of its length with the one
  below it, or the table.
- A safe range holds just the offsets that are allowed and that stand, and a player is found to be
  cornered just when no move is safe.
- A safe move is always accepted and never falls. A move is refused just when it isn't allowed, or
  the book would share no length with what's below it or with the book directly above it. Any other
  unsafe move topples the pile and loses, and the level that the game records is the highest one
  that fails.
- No game is lost with a book in thin air: in a pile that falls, too, every book shares some of its
  length with what's below it.
- A refused move changes nothing, and nor does any line that isn't read as a move or as `undo`.
- The move that's played or tried is the one that was read from the line, and only the rules can
  refuse it.
- A safe move on top scores what it adds to the record, and a slip scores nothing and uses up one
  slip. The record is the pile's overhang.
- The players start with no points and two slips, and take turns. After a safe move, the next book
  takes the drafted one's place, and the rest of the cart stays as it was. Unless the pile falls, the
  game ends after just 12 turns, and the higher score wins.
- Each margin is worked out as an exact fraction. Its tenths are rounded down, and splitting a
  distance into whole centimeters and a fraction loses nothing.
- The computer always comes to a move, and the game accepts it, even if the computer is cornered.
  It's a safe move whenever there is one, and doesn't depend on any book after the next three.
- Whenever Pip can score safely, it chooses the move that scores most, with the first book that
  scores that much. Otherwise it chooses the middle of the first safe range, or the lower of two
  middles. It chooses a slip only when nothing is safe on top, and then at the highest safe level.
- At all times, even after `undo` or `--resume`, the game is exactly what the moves that stand made
  of the deal. The rules accepted each of those moves, and the computer never passed up a safe move
  for an unsafe one. So no file can start any other kind of game.
- An `undo` removes the last move that a person made, with any reply by the computer, and adds one
  take-back, up to the largest 64-bit count. It does nothing just when no person's move is left.
- A resumed game has one move for each line after the fifth, which would be written as that line is.
- A file is changed only for a line that's read as `save`, so resuming changes none. It's replaced
  whole, and only if it was seen to be missing or to have `Books Over the Edge` as its first line.
- The program never panics: no sum overflows, and no index is out of range.
- The program never asks for more than 8 KB of standard input at once, however long a line is.

The proofs are about the game's numbers, for piles of up to 13 books, and no game is able to build a
taller one. They take the claims of Stet's own libraries as given. They don't rule out running out of
memory, or being unable to print. Nor do they cover another program that changes a file between the
check of its first line and its replacement.

## What's only tested

- **All that's printed,** from the numbers to the text and the picture. A referee with its own
  arithmetic (src/referee.tests and src/physics.tests) checks each line of whole games against every
  rival, from either seat, including games in which the computer is cornered, and works out Pip's
  safe moves for itself. The side view, and a collapse's level, side and distance, are also checked
  on generated piles. Another test tries every printed range at its ends and just beyond them.
- **Reading commands and options,** dropping a line that's too long, which reason a refusal gives,
  and the exit codes.
- **What a save holds,** that a saved game resumes as it was, how a file's first five lines are read,
  and which line is named as bad. The file is compared with the game after random moves and
  take-backs, and after whole games.
- **That a save which fails or is cut off leaves a whole game.** A simulated disk fills up, fails or
  loses power at each step, and two games are saved to one file at once.
- **What can be typed after the last screen.**
- **Who's asked to move:** that the computer takes just its own turns, and plays the move it chose.
- **The deal:** which books come, and how their lengths grow.
- **How well the computer plays,** how far Miss Dewey and Mr. Borges look ahead, and how they break
  ties. Six games between those two are recorded move for move.
