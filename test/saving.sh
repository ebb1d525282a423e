#!/bin/sh
# Saves on a real disk, for what the simulated one doesn't show.
set -e

# Three games that save to a new name at once all succeed, and leave one whole game.
for round in 1 2 3 4 5 6 7 8 9 10; do
  for seed in 1 2 3; do
    echo "save game$round" | "$PROGRAM" --seed $seed > said$seed &
  done
  wait
  test "$(cat said1 said2 said3 | grep -c "^Saved 0 stretches to game$round\.$")" = 3
  "$PROGRAM" --load game$round < /dev/null | grep -q '^Resumed after 0 stretches\.$'
done

# A named pipe, a device and a link to some other file are refused, without waiting.
mkfifo pipe
echo 'Buy more thread.' > notes
ln -s notes link
printf 'save pipe\nsave /dev/zero\nsave link\n' | timeout 60 "$PROGRAM" > said
test "$(grep -c "^Can't save to " said)" = 3
test -p pipe
test "$(cat link)" = 'Buy more thread.'
