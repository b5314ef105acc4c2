# Notes

## Open questions
None.

## Rules that must always hold
1. The stack stands exactly when, at every level, the center of weight of that book and all above it lies over the support. Nothing is rounded.
2. A placement that's called safe is never refused and never falls, and no placement that would stand and is allowed is left out of the safe range.
3. A collapse names the highest level that really failed, and whoever caused it loses, unless it's taken back.
4. I score only by setting a new record of overhang, and get just the centimeters that I added.
5. A mistyped line or a refused move costs me nothing, and a slip that misses the book above it, or what's below it, is always refused.
6. The computer plays by my rules, sees only the books that I see, and never topples the stack while it has a safe move.
7. Whenever Pip can score safely, it scores the most that's on offer.
8. After `undo` or `--resume`, however the file was edited, the game is one that the rules allow, and is exactly what the moves that stand made it: pile, cart, books to come, record, points, slips and whose turn it is.
9. `save` never changes a file that `--resume` would refuse, and a save that fails or is cut off leaves the earlier one whole. Whatever name leads to a file, it's never left empty or partly written. The one exception, which the owner accepts, is that a file which another program puts in place during a save can be lost.
10. A save that's cut short at any byte is either refused, or resumes with the same setup and take-backs, and with only moves that I had saved, in order from the first.
11. Every file that `save` has written, in any version, still resumes and can still be saved over.

## Other rules

### The pile and the books
- The table is 100 cm deep. A center of weight that's exactly on the end of its support stands.
- Every game starts with a 10 cm, 400 g book balanced on the edge, so the record starts at +5. Without it, the first player nearly always wins.
- Books weigh 100 to 900 g, evenly spread, and get longer as the game goes on, from about 8 cm to about 34. The players can see the next three.
- A slip lifts the books above it straight up. Only the pile that results is judged.
- A book misses a neighbor if they share none of their length, as when their ends only meet. `try` refuses such a move too. Any other unsafe move is played without a warning.
- Missing the book above is the last reason that's given for refusing a slip, so a book that misses both below and above "wouldn't rest on anything".
- Equal scores are a draw.

### The side view
- A margin is shown rounded down to 0.1 cm, and as 0 only when it's exactly 0. A collapse gives its distance as an exact fraction.
- There's one column for each centimeter, or a coarser scale if the view needs that to fit in 80 columns. At any scale, an `o` is drawn over its support just when that level holds, even if that takes it one column from its true place.
- A book is drawn as light up to 300 g, middling up to 600 g, and heavy above that.

### The computer
- Miss Dewey weighs 2 turns and Mr. Borges 4, and after their own move they consider only the two ends of each safe range. They don't give up points to leave narrow ranges, but among moves that look equally good, they leave the fewest safe offsets on top.
- No rival plays at random.

### Typing and exit codes
- A line of more than 4,096 bytes, counting its ending, is one mistake, and no part of it is played.
- After the last screen, only `undo`, `moves`, `save`, `look`, `help` and `quit` work. Any other line, even one that's too long, gets "The game is over."
- Quitting, or the end of the input, exits with 0. It leaves an unfinished game without a winner, and after the last screen it prints nothing more.
- Input that can't be read exits with 2. If output can't be written, the game carries on, and then says so and exits with 101, but a closed pipe ends it at once with 141.

### Saved games
- `save` says "That file isn't a saved game, so I left it alone." of any file that it won't replace, even an empty one, a pipe or a device. It says "Couldn't save the game." of a folder, a file that can't be read, a name that isn't UTF-8, and a saved game under a name such as `/dev/fd/3`, where it can't be replaced whole.
- A save also fails if another one changes the file meanwhile. If the disk fails at the very end, the reply is "Couldn't save the game." though the file may hold the new game, whole.
- `--resume` takes at most 4,096 bytes, and each line only as `save` would write it, apart from its ending. So `b 6`, `B +6`, a blank line and a byte-order mark are all refused. If one of the first five lines is missing, that's the bad line.
- A missing ending is given as the reason only if nothing else is wrong with the file. A CR with no LF after it makes its line a bad one.
- In a saved game, the computer's moves needn't be the ones that it would choose.
- A saved seed or count of take-backs has to fit in a signed 64-bit number. Only an edited file can bring the count to that limit, and there it stays.
