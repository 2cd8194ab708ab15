#!/bin/sh
# Tries the ways to give the built program, $PROGRAM, one file for two purposes.
set -eu

# clashes ARGUMENTS: the run is refused, since one of its files would overwrite another.
clashes() {
  code=0
  "$PROGRAM" "$@" 2> err || code=$?
  test $code -eq 2
  grep -q "would overwrite" err
}

key_clashes() {
  clashes --seed 1 "$@"
  grep -q -e "--key would overwrite" err
}

# Two spellings of one file that doesn't exist yet.
key_clashes --out same.svg --key "$PWD/same.svg"
test ! -e same.svg

# Links to a file that doesn't exist yet.
mkdir folder
ln -s y.svg l.svg
ln -s l.svg chain.svg
ln -s ../y.svg folder/up.svg
for link in l.svg chain.svg folder/up.svg; do
  key_clashes -o y.svg -k $link
  key_clashes -o $link -k y.svg
  key_clashes -o $link -k l.svg
  test ! -e y.svg
done

# Links to a file that does.
echo old > y.svg
ln y.svg hard.svg
for link in l.svg hard.svg; do
  key_clashes -o y.svg -k $link
  test "$(cat y.svg)" = old
done

# The file that the puzzle is printed to.
key_clashes -k printed.svg > printed.svg
test ! -s printed.svg

# Links to two different files are followed, and so is a redirection beside a key.
ln -s puzzle.svg to_puzzle.svg
ln -s key.svg to_key.svg
"$PROGRAM" --seed 1 -o to_puzzle.svg -k to_key.svg
grep -q "How to play" puzzle.svg
grep -q "Solution" key.svg
"$PROGRAM" --seed 1 -k key.svg > printed.svg
cmp printed.svg puzzle.svg
"$PROGRAM" --seed 1 -k key.svg | cmp - puzzle.svg

# A pipe isn't overwritten, so it can take either page, or both.
"$PROGRAM" --seed 1 -o puzzle.svg -k /dev/fd/3 3>&1 > /dev/null | cmp - key.svg
cat puzzle.svg key.svg > both
"$PROGRAM" --seed 1 -k /dev/stdout | cmp - both

# Every output is kept off every other file that the run uses.
"$PROGRAM" --seed 2 --save kept.txt > /dev/null
cp kept.txt original.txt
ln -s kept.txt soft.txt
ln kept.txt hard.txt
for name in kept.txt soft.txt hard.txt folder/../kept.txt; do
  for output in --save --out --key; do
    clashes --from kept.txt $output $name
    clashes --last $name $output kept.txt
  done
  clashes --save kept.txt --out $name
  clashes --save $name --key kept.txt
  for option in --from --last --check --save; do
    clashes $option $name >> kept.txt
  done
  clashes --from $name --out /dev/stdout >> kept.txt
done
clashes --from /dev/stdin --save kept.txt < kept.txt
cmp kept.txt original.txt

ln -s new.txt to_new.txt
clashes --save to_new.txt --out new.txt
clashes --last new.txt --save new.txt

# An input that isn't there is said to be missing.
for name in to_new.txt missing/new.txt; do
  code=0
  "$PROGRAM" --last $name --save new.txt 2> err || code=$?
  test $code -eq 1
  test "$(cat err)" = "bridges: $name: no such file or folder"
done
test ! -e new.txt

# Standard output doesn't count if nothing is printed.
"$PROGRAM" --from kept.txt --out puzzle.svg >> kept.txt
