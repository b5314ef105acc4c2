# Notes

## Open questions
- Does a center of weight that's exactly on the end of its support lie "over" it? Here it does, so a margin of 0 stands.
- Does a slipped book score? The brief says that a slip *spends* the turn, so here it never does, and it may not stick out past the record.
- Is the computer a referee or a rival? Here it's both: it shows each player's safe ranges, and as a rival it tries to leave narrow ones.

## Rules that must always hold
1. The stack stands exactly when, at every level, the center of weight of that book and all above it lies over the support. Nothing is rounded.
2. A placement that's called safe never falls, and no placement that would stand and is allowed is left out of the safe range.
3. A collapse names a level that really failed, and whoever caused it loses.
4. I score only by setting a new record of overhang, and get just the centimeters that I added.
5. A move that's refused, or a line that's mistyped, costs me nothing.
6. The computer plays by my rules, and never topples the stack while it has a safe move.
