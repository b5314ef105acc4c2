# Books Over the Edge

Two bored librarians stack books at a table's edge. Each wants the record for overhang, and the
counterweight that saves your book may give your rival a longer reach.

```
                     margin, cm
level weight offset  back front
    3  100 g    +14  11.0   1.0   [--------o---------]
    2  800 g     +5   4.5   5.4  [#####o####]
    1  400 g     +5  99.6   0.3    [===o====]
                                TTTTTTTT....:....:....:
                                table ||    5   10   15
```

Each `o` is the center of weight of that book and all above it, and has to stay over the book below.
The margins say how far it could move each way.

## Running it

    stet build
    tmp/main                          # play the computer
    tmp/main --rival hard --second    # easy, normal or hard, and let it open
    tmp/main --rival human --seed 1   # two people, with a deal that repeats

## Playing

On each of 12 turns, one player drafts a book from a cart of three and adds it to the pile. A book's
offset is how far its front end is past the table's edge, in whole centimeters. The cart shows the
safe range of offsets for each book.

| Type | To |
|-|-|
| `B 6` | put book B on top, at offset +6 |
| `slip A 1 4` | slip book A in under level 1, at offset +4 |
| `try B 6`, `try slip A 1 4` | see what a move would do, and what it would leave your rival |
| `slips` | list the safe ranges for slips |
| `look`, `help`, `quit` | see the pile again, read the rules, or stop |

- A book on top that beats the record scores a point for each centimeter that it adds.
- Each player has two slips. A slip scores nothing, and can't stick out past the record.
- The higher score wins, but whoever topples the pile loses. You can't pass, so a rival who leaves
  you no safe move has won.

## What's proved

- The pile is judged to stand exactly when, at every level, the center of weight is over the support,
  with nothing rounded. Otherwise the level that's found is the highest one that fails.
- A safe range holds just the offsets that are allowed and that stand. Such a move is always
  accepted and never falls. Any other is refused, which changes nothing, or topples the pile and
  loses.
- A safe move on top scores what it adds to the record, and a slip scores nothing and uses up one
  slip. The record is the pile's overhang, and if the turns run out, the higher score wins.
- The computer chooses an allowed move, and a safe one whenever there is one.

The proofs are about the game's numbers, and don't rule out a crash of the program. Reading commands,
all that's printed (the ranges, the side view and the collapse's message), dealing and refilling the
cart, which unsafe moves are refused, and how well the computer plays are only tested. One test plays
whole games, and tries every printed range at its ends and just beyond them.
