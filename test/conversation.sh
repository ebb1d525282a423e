#!/bin/sh
# Plays the largest ring against the hardest computer, through pipes, answering each prompt only
# once it has arrived. A prompt that was left in a buffer would run into the time limit.
set -e

mkfifo answers
timeout 300 "$PROGRAM" --pegs 13 --seed 3 -o hard --ascii < answers | {
  exec 3> answers
  while IFS= read -r line; do
    printf '%s\n' "$line" >> transcript
    case $line in
      *[0-9]'  '?' to '?', crosses '*) set -- $line; card=$1 ;;
      'X, which card?'*) echo "$card" >&3 ;;
      'Final score:'*) printf 'regions\nquit\n' >&3 ;;
    esac
  done
}

# The final score is the count of each player's triangles in the list of regions.
x=$(grep -c '^triangle  *X' transcript)
o=$(grep -c '^triangle  *O' transcript)
grep "^Final score: X $x, O $o\. O wins\.$" transcript
grep '^The star is finished: A[A-M]*A$' transcript
test "$(grep -c "can't play" transcript)" = 0
