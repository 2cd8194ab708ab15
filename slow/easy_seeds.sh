#!/bin/sh
# Has the built program, $PROGRAM, make 300 easy puzzles on the largest map, in five seconds each.
# Run it in an empty folder.
set -eu

late=0
for seed in $(seq 300); do
  timeout 5 "$PROGRAM" --grade easy --seed "$seed" --width 26 --height 26 --save kept.txt \
    > /dev/null || { echo "seed $seed failed, or took five seconds"; late=1; continue; }

  # The emptiest of these has 147 islands.
  test "$(tail -n +2 kept.txt | tr -cd 1-8 | wc -c)" -ge 147
done

exit $late
