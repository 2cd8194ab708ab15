#!/bin/sh
# Runs the built program, $PROGRAM, in an empty folder, on the smallest and largest maps.
set -eu

for grade in easy medium hard; do
  for size in "7 7" "7 26" "26 7" "26 26"; do
    set -- $size
    "$PROGRAM" --grade $grade --width "$1" --height "$2" --seed 1 --out puzzle.svg --key key.svg \
      --save kept.txt
    for page in puzzle.svg key.svg; do
      grep -qi "$grade · No. 1 · $1 × $2" $page
      test "$(tail -n 1 $page)" = "</svg>"
    done
    # Each bridge has two ends, so the islands' numbers add up to twice the lines in the key.
    ends=$(sed -n 's/.*class="island".*>\([1-8]\)<.*/\1/p' puzzle.svg | awk '{ n += $1 } END { print n }')
    test "$ends" -eq $((2 * $(grep -c 'class="bridge"' key.svg)))

    "$PROGRAM" --from kept.txt --key again.svg | cmp - puzzle.svg
    cmp again.svg key.svg
    "$PROGRAM" --check kept.txt | grep "^No. 1: $grade, $1 by $2, " > /dev/null
    "$PROGRAM" --seed 2 --last kept.txt > next.svg
    test "$(grep -c 'class="bridge"' next.svg)" -eq "$(grep -c 'class="bridge"' key.svg)"

    # The most starters that a refusal names are printed, and one more isn't.
    most=$("$PROGRAM" --from kept.txt --starters 9999 2>&1 | sed -n 's/.*at most \([0-9]*\),.*/\1/p')
    timeout 10 "$PROGRAM" --from kept.txt --starters "$most" --key again.svg > started.svg
    cmp again.svg key.svg
    lines=$(grep -c 'class="bridge"' started.svg)
    test "$lines" -ge "$most"
    test "$lines" -lt "$(grep -c 'class="bridge"' key.svg)"
    "$PROGRAM" --from kept.txt --starters $((most + 1)) 2>&1 | grep -q "too many starters"
  done
done
