#!/bin/sh
# Loads a star that joins every pair of pegs on the largest ring, and uses each command on it.
set -e

cat > full <<END
Thread Around the Pegs
pegs 13
seed 2
x human
o human
cards 2 1 1 5 4 8 8 4 9 7 7 1 6 10 4 9 9 8 8 9 9 9 5 8 9 4 1 5 10 6 4 10 8 1 6 7 3 2 2 3 5 4 1 9 9 6 1 6 8 5 7 7 10 6 8 5 10 10 9 5 8 8 4 4 3
END

printf 'moves\nsave copy\nundo 1\n' | "$PROGRAM" --load full --ascii > said
test "$(grep -c '^ *[0-9]*  [XO] plays ' said)" = 65
cmp full copy
grep '^Took back 65 stretches\.$' said

# A review's first line comes through a pipe while it's still searching. If it had been held back,
# the save that follows would be done within the pause.
printf 'review\nsave reviewed\n' | "$PROGRAM" --load full --ascii | {
  while IFS= read -r line; do
    case $line in *' was better '*) break ;; esac
  done

  sleep 1
  test ! -e reviewed
  test "$(grep -c ' was better ')" = 30
}

cmp full reviewed
