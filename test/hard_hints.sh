#!/bin/sh
# Follows hint hard through a whole game on the largest ring, and then asks for a review and saves.
set -e

mkfifo answers
timeout 300 "$PROGRAM" --pegs 13 --seed 3 -o normal --ascii < answers | {
  exec 3> answers
  card=
  while IFS= read -r line; do
    printf '%s\n' "$line" >> transcript
    case $line in
      'Try '*) set -- $line; card=${2%.} ;;
      'X, which card?'*) echo "${card:-hint hard}" >&3; card= ;;
      'Final score:'*) printf 'hint hard\nreview\nsave game\nquit\n' >&3 ;;
    esac
  done
}

test "$(grep -c '^Try ' transcript)" = "$(grep -c '^X plays ' transcript)"
grep "^There's nothing left to play\.$" transcript
grep '^No better card was found\.$' transcript

# The promises come back whole from the narrowest mail, and a save can replace that copy.
grep -c '^promise ' game
fold -s -w 30 game > mailed
echo 'save mailed' | "$PROGRAM" --load mailed | grep '^Saved '
cmp game mailed
