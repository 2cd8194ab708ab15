#!/bin/sh
# Has the built program, $PROGRAM, make the slowest easy puzzle of seeds 1 to 300 on the largest map.
# A build that isn't optimized takes about three times as long.
set -eu

timeout 5 "$PROGRAM" --grade easy --seed 194 --width 26 --height 26 --out 194.svg > out
test ! -s out
grep -q "Easy · No. 194 · 26 × 26" 194.svg
