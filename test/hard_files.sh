#!/bin/sh
# Gives the built program, $PROGRAM, the files that are likeliest to keep it busy.
set -eu

# refused FILE REASON
refused() {
  code=0
  timeout 10 "$PROGRAM" --check "$1" > out 2> err || code=$?
  test $code -eq 1
  test ! -s out
  grep -q "$1.*$2" err
}

# lattice CELL: a map of 26 by 26, in which an awk expression of x and y gives each cell.
lattice() {
  awk "BEGIN {
    print \"No. 1\"
    for (y = 0; y < 26; y++) { for (x = 0; x < 26; x++) printf \"%s\", ($1); print \"\" }
  }"
}

refused /dev/zero "line 1"
mkdir folder
refused folder "folder"
mkfifo silent
refused silent "didn't end"

"$PROGRAM" --seed 1 --save kept.txt > /dev/null
(cat kept.txt; yes "" | head -n 20000000) | "$PROGRAM" --check /dev/stdin > out
grep -q "^No. 1: medium" out
(cat kept.txt; yes "") | refused /dev/stdin "didn't end"

# The most islands that a map can have.
for count in 1 2 3 4 8; do
  lattice "(x + y) % 2 ? \".\" : $count" > full.txt
  refused full.txt "no solution"
done

# A ring through 13 by 13 islands is impossible, but only counting shows it. Through 13 by 12 there
# are very many.
lattice 'x % 2 || y % 2 ? "." : 2' > odd.txt
refused odd.txt "undecided"
lattice 'x % 2 || y % 2 || y == 24 ? "." : 2' > even.txt
refused even.txt "several solutions"

# This was bred to make the solver argue about as many lanes as it can.
cat > notes.txt << END
No. 1
2.3.3.3.3.3...2..2...3..1.
...1........1..4...3...2.2
2.1...1...3...1.1.......1.
....4..3.1.1.2.3.1.4.3....
3..3....1.2.....3.2....3..
.....1.3.3.2.......2.2....
..........2..2.........3.3
2...3.1..2.....2.....2..2.
................2.2....3..
3.1.2....1.........2......
...2.2..2.3..2..3.3..2..3.
..1....1.........1.......3
...2.....1.4.4.3..1.....3.
..2.2..2..2.2.1.2..2.1....
2..2.2.................2.2
..2...1...2..1.3.2.4.2..3.
...2.1.2.2.2..1........1..
..2.3.2.........2.2.2.2..2
.....1.3....2.3....2....2.
2..2............1...1..3..
..2.3..4.2.....1...2..3...
2..1....1..2..4.3.2....3.2
..3.3..3..4..1...1..2.2.1.
2...........1.3.2..2.1...2
...1.2.2..3..2.2..2.2..2..
1.3.3...3..2.....2.2.2...2
END
refused notes.txt "no grade.*ten notes"
