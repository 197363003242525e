#!/bin/sh
# Plays the built game, $PROGRAM, from the first floor to the town's history.
set -e

expect_text() {
  grep -qF -- "$1" out || { echo "expected '$1', but got:"; tail -n 60 out; exit 1; }
}

"$PROGRAM" --town 42 > out <<'MOVES'
brush 1
brush 1
brush 2
ask 1a
1a poseidon
1a nereus
1b pirates
publish all
winter
brush 4
study 4a
winter
winter
winter
MOVES
expect_text 'THANKS BE TO NEREUS (floor 2): it would fit here'
expect_text '[POSEIDON] needs 31 stones'
expect_text 'Rival  [PRIESTS]'
expect_text 'You: [PIRATES] is an embarrassment, -7.'
expect_text 'You: [NEREUS] is confirmed, +6.'
expect_text 'A SHORT HISTORY OF HALCYRA'

# A word of ten million letters is measured and refused like any other.
{
  printf 'brush 1\n1a '
  head -c 10000000 /dev/zero | tr '\0' 'm'
  printf '\nquit\n'
} | "$PROGRAM" --town 42 > out
expect_text 'needs 60000000 stones'
expect_text 'go home'
test "$(awk 'length > 76' out | wc -l)" -eq 0

# One that contradicts a fragment is refused for that, however long it is.
{
  printf 'brush 1\nwinter\n1a ['
  head -c 10000000 /dev/zero | tr '\0' 'm'
  printf ']\n'
} | "$PROGRAM" --town 7 > out
expect_text '"The floor reads HE[...]. Keep those letters, and fill the gap." Refused.'

# A footnote is upheld, after a line's number of ten million digits has been refused.
{
  printf 'brush 1\nbrush 1\n1b priests\ncite 1b 1.5\ncite 1b 1.'
  head -c 10000000 /dev/zero | tr '\0' '2'
  printf '\npublish 1b\nwinter\nwinter\nwinter\n'
} | "$PROGRAM" --town 7 > out
expect_text "Give the gap and a line's number"
expect_text 'Footnote 1.5 is upheld, +7.'

# A clue is told each of 20,000 times, after a gap's name of ten million letters has been refused.
{
  printf 'brush 1\nbrush 1\n1b pirates\npublish 1b\nwinter\nclue 1'
  head -c 10000000 /dev/zero | tr '\0' 'b'
  printf '\n'
  yes 'clue 1b' | head -n 20000
} | "$PROGRAM" --town 7 > out
expect_text 'Which gap?'
test "$(grep -cxF 'Its clue was line 1.5: WE BROUGHT THE HOLY FIRE IN A JAR' out)" -eq 20000
