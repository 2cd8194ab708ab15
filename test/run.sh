#!/bin/sh
# Runs the built program, $PROGRAM, in an empty folder, on the smallest and largest maps.
set -eu

for grade in easy medium hard; do
  for size in "7 7" "7 26" "26 7" "26 26"; do
    set -- $size
    "$PROGRAM" --grade $grade --width "$1" --height "$2" --seed 1 --out puzzle.svg
    grep -qi "$grade · No. 1 · $1 × $2" puzzle.svg
    test "$(tail -n 1 puzzle.svg)" = "</svg>"
  done
done
