#!/bin/sh
# Has the built program, $PROGRAM, make large hard puzzles, and judge each in all eight forms.
set -eu

# These change the rows of a puzzle file, and taking turns at them goes through every form.
reverse() {
  awk '{ row[NR] = $0 } END { print row[1]; for (y = NR; y > 1; y--) print row[y] }'
}

transpose() {
  awk 'NR == 1 { print; next }
    { for (x = 1; x <= 26; x++) column[x] = column[x] substr($0, x, 1) }
    END { for (x = 1; x <= 26; x++) print column[x] }'
}

for seed in $(seq 100); do
  "$PROGRAM" --grade hard --seed "$seed" --width 26 --height 26 --save form.txt > /dev/null
  for change in reverse transpose reverse transpose reverse transpose reverse transpose; do
    $change < form.txt > next.txt
    mv next.txt form.txt
    "$PROGRAM" --check form.txt | grep "^No. $seed: hard, 26 by 26, " > /dev/null
  done
done
