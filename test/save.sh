#!/bin/sh
# Saves and resumes with the built program, $PROGRAM, on a real disk.
set -eu

# Plays a move, saves to $1, and expects the reply $2.
expect_reply() {
  printf 'B 6\nsave %s\n' "$1" | "$PROGRAM" --seed 1 --rival human > out
  grep -qxF -- "$2" out || { echo "save $1: expected '$2', but got:"; tail -n 4 out; exit 1; }
}

expect_refusal() {
  code=0
  "$PROGRAM" --resume "$1" < /dev/null > out 2> error || code=$?
  [ "$code" -eq 2 ] && [ ! -s out ] && grep -qF -- "$1" error ||
    { echo "--resume $1 exited with $code:"; cat out error; exit 1; }
}

left_alone="That file isn't a saved game, so I left it alone."

# Any path will do.
mkdir games
for name in "$PWD/games/My Düel.txt" games/../duel.txt; do
  expect_reply "$name" 'Saved.'
  "$PROGRAM" --resume "$name" < /dev/null | grep -xF '1. Player 1: B 6 (1 point)' > /dev/null
done

# A name that isn't UTF-8 isn't swapped for another.
expect_reply "$(printf 'games/caf\351')" "Couldn't save the game."
[ "$(ls -A games | wc -l)" -eq 1 ]

# Neither a pipe with no writer nor a device with no end holds up the game.
mkfifo pipe
expect_reply pipe "$left_alone"
[ -p pipe ]
expect_reply /dev/zero "$left_alone"
expect_refusal /dev/zero

# A file of 10 GB, which takes up no space, is left alone without being read to its end.
echo 'Overdue' > notes
echo 'Books Over the Edge' > large
for name in notes large; do
  dd if=/dev/null of="$name" bs=1000000 seek=10000 2> /dev/null
  expect_refusal "$name"
  expect_reply "$name" "$left_alone"
done
[ "$(head -n 1 notes)" = Overdue ]
[ "$(head -n 1 large)" = 'Books Over the Edge' ]
[ "$(wc -c < large)" -eq 10000000000 ]
rm notes large

# Saves to $1 when no file can grow, and expects the reply $2. The file `earlier` is open as
# descriptor 3 and its folder as 4, and it has to stay as it was.
expect_kept() {
  cp earlier before
  (ulimit -f 0; echo "save $1" | "$PROGRAM" --seed 1 3< earlier 4< . 2>&1) | cat > out
  cmp before earlier || { echo "save $1 changed the file"; exit 1; }
  grep -qxF -- "$2" out || { echo "save $1: expected '$2', but got:"; tail -n 4 out; exit 1; }
}

# Whatever name leads to a file, a save that fails leaves it whole.
ln -s /dev/fd/3 link
for name in earlier /dev/fd/3 //dev/./fd/3 /dev/fd/4/earlier /proc/self/fd/3 "/dev/..$PWD/earlier" link
do
  (echo 'Books Over the Edge'; seq 2000) > earlier
  expect_kept "$name" "$left_alone"
  cp duel.txt earlier
  expect_kept "$name" "Couldn't save the game."
done
