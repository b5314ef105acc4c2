# Notes

## Open questions
None.

## Rules that must always hold
1. The stack stands exactly when, at every level, the center of weight of that book and all above it lies over the support. Nothing is rounded.
2. A placement that's called safe is never refused and never falls, and no placement that would stand and is allowed is left out of the safe range.
3. A collapse names the highest level that really failed, and whoever caused it loses, unless it's taken back.
4. I score only by setting a new record of overhang, and get just the centimeters that I added.
5. A move that's refused, or a line that's mistyped, costs me nothing.
6. The computer plays by my rules, sees only the books that I see, and never topples the stack while it has a safe move.
7. A slip that misses the book above it, or what's below it, is never played and costs me nothing.
8. After `undo` or `--resume`, the game is exactly what the moves that stand made it: pile, cart, books to come, record, points, slips and whose turn it is.
9. `save` never changes a file that `--resume` would refuse, and a save that fails or is cut off leaves the earlier one whole. Whatever name leads to a file, it's never left empty or partly written. The one exception, which the owner accepts, is that a file which another program puts in place during a save can be lost.
10. No file, however it was edited, gets me a game that the rules don't allow.
11. Whenever Pip can score safely, it scores the most that's on offer.
12. A save that's cut short at any byte is either refused, or resumes with the same setup and take-backs, and with only moves that I had saved, in order from the first.
13. Every file that `save` has written, in any version, still resumes and can still be saved over.

## Other rules
- A center of weight that's exactly on the end of its support stands.
- A slip never scores, and can't pass the record.
- The computer is both referee and rival: it shows each player's safe ranges, and plays one side unless two people do.
- Every game starts with a 10 cm, 400 g book balanced on the edge, so the record starts at +5. Without it, the first player nearly always wins.
- Books weigh 100 to 900 g, evenly spread, and get longer as the game goes on, from about 8 cm to about 34. The players and the computer can see the next three.
- The table is 100 cm deep.
- A slip lifts the books above it straight up. Only the pile that results is judged.
- An unsafe move is played without a warning, unless the book would share none of its length with what's below it, or with the book that would lie directly on it. That's taken for a typing mistake, and refused, by `try` too. Ends that only meet share no length, and books higher in the pile don't count.
- Any other reason to refuse a slip is given first, so a book that misses both below and above "wouldn't rest on anything".
- Equal scores are a draw.
- A margin is shown rounded down to 0.1 cm, and as 0 only when it's exactly 0. A collapse gives its distance as an exact fraction.
- The side view has one column for each centimeter, or a coarser scale if it needs that to fit in 80 columns. At any scale, an `o` is drawn over its support just when that level holds, even if that takes it one column from its true place.
- A book is drawn as light up to 300 g, middling up to 600 g, and heavy above that.
- Pip goes by the safe ranges on the cart, and doesn't care what it leaves me. If a book can score, it takes the one that scores most, or the first of A, B and C that scores that much, at the front end of its range. Otherwise it takes the first book that has a range, and puts it in the middle. Of two middle offsets, it takes the lower, so `-4 to +3` gives -1.
- Pip slips only when nothing is safe on top. It then takes the first safe range that `slips` would list, which is at the highest level that has one, and goes to its middle in the same way.
- Miss Dewey weighs 2 turns and Mr. Borges 4, and after their own move they consider only the two ends of each safe range. No rival plays at random.
- Those two don't give up points to leave narrow ranges. Narrowness only breaks ties: among moves that look equally good, they leave the fewest safe offsets on top.
- A line of more than 4,096 bytes, counting its ending, is one mistake, and no part of it is played.
- Quitting, or the end of the input, exits with 0. It leaves an unfinished game without a winner, and after the last screen it prints nothing more. Input that can't be read exits with 2. If output can't be written, the game carries on, and then says so and exits with 101, but a closed pipe ends it at once with 141. Nothing is saved except by `save`.
- `undo` takes back the last move that a person made, with any reply by the computer. Each one that works is one take-back, and the last screen counts them if there were any.
- After the last screen, only `undo`, `moves`, `save`, `look`, `help` and `quit` work. Any other line, even one that's too long, gets "The game is over."
- `save` replaces a good save of any game without asking. A damaged save, a file of over 4,096 bytes, an empty file, a pipe or a device gets "That file isn't a saved game, so I left it alone." A folder, a file that can't be read, or a name that isn't UTF-8 gets "Couldn't save the game." So does a saved game under a name such as `/dev/fd/3`, where it can't be replaced whole.
- If the disk fails at the very end of a save, the reply is "Couldn't save the game." though the file may hold the new game, whole, in place of the earlier one. A save also fails if another one changes the file meanwhile.
- `--resume` takes each line only as `save` would write it, apart from its ending. It's meant to be that strict, so `b 6`, `B +6`, a blank line and a byte-order mark are all refused. If one of the first five lines is missing, that's the bad line.
- A last line with no ending gets "This line has no ending, so the file may have been cut short." only if nothing else is wrong with the file. So one that's cut between a CR and its LF is refused as a bad line.
- In a saved game, the computer's moves needn't be the ones that it would choose, so Pip's may be any slips that the rules allow. But the computer may topple the pile only when it's cornered.
- A saved seed or count of take-backs has to fit in a signed 64-bit number. Only an edited file can bring the count to that limit, and there it stays.
