#!/bin/sh
# Plays the built program, $PROGRAM, through pipes.
set -eu

expect_text() {
  grep -qF -- "$1" out || { echo "expected '$1', but got:"; tail -n 30 out; exit 1; }
}

# Bytes that aren't text, and a line of 10 MB, cost nothing. The last line has no newline.
{
  printf '\377\376\000\n'
  head -c 10000000 /dev/zero | tr '\0' x
  printf '\nb 6\r\nc 6'
} | "$PROGRAM" --seed 1 --rival human > out
expect_text 'That line is too long.'
expect_text 'Level 1 fails'
expect_text 'Player 1 won!'

# A line of 200 MB that the input ends in the middle of.
head -c 200000000 /dev/zero | "$PROGRAM" > out
expect_text 'That line is too long.'
expect_text 'unfinished'

"$PROGRAM" < /dev/null > out
expect_text 'unfinished'

# Input that can't be read isn't taken for the end of the input.
code=0
"$PROGRAM" < . > out 2>&1 || code=$?
[ "$code" -eq 2 ] || { echo "expected exit code 2, but got $code"; exit 1; }
expect_text 'standard input'

"$PROGRAM" --help > out
expect_text usage
