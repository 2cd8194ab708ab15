# Bridges

Makes a bridge-building puzzle for a magazine, as an A4 page in SVG. A second page, the key, numbers
the bridges in an order that a reader can follow without guessing.

Build it with `stet build`, which writes tmp/main.

    tmp/main > puzzle.svg
    tmp/main --grade hard --seed 42 --out puzzle.svg --key key.svg
    tmp/main --grade easy --width 9 --height 13 --title "Island Hopping" --out puzzle.svg
    tmp/main --seed 42 --save 42.txt --last 41.txt --out puzzle.svg
    tmp/main --from 42.txt --last 41.txt --out reprint.svg
    tmp/main --from 42.txt --starters 5 --out puzzle.svg
    tmp/main --check typed.txt

| Option | Meaning | Default |
|-|-|-|
| `-g`, `--grade` | `easy`, `medium` or `hard` | `medium` |
| `--width`, `--height` | The map's size, from 7 to 26 cells | 11 |
| `-s`, `--seed` | The puzzle's number, such as the issue's, which is printed on both pages | random |
| `--title` | The heading | Bridges |
| `--starters` | How many of the key's first bridges to draw on the puzzle's map | 0 |
| `-o`, `--out` | Where to save the puzzle | it's printed |
| `-k`, `--key` | Where to save the key | no key |
| `--save` | Where to keep the puzzle as text | it isn't kept |
| `--from` | A puzzle file to print, in place of `--grade`, `--seed`, `--width` and `--height` | one is made |
| `--last` | A puzzle file whose answer goes below the map, unless it's the same puzzle or number | no answer |
| `--check` | A puzzle file to judge, with no other option. Prints its grade and its answer as text | |

The same seed, grade and size make the same puzzle again. Most take well under a second, and the
slowest of 300 easy ones on the largest map takes about two. The exit code is 2 for a wrong option,
such as an output that would replace another file of the run. It's 1 if a file was refused or
couldn't be read or saved, no puzzle was found, or there were too many starters.

## Puzzle files
A file has the puzzle's number, and then its rows, with 1 to 8 for an island and a dot for water.
Both sides are 7 to 26, and no two islands share a side. On the right is what `--check` prints, in
which `=` and `H` are double bridges.

    No. 42          No. 42: hard, 9 by 7, 16 islands
    3.5.2.3.2       3=5-2-3-2
    .........       |.H...|.|
    3.4......       3-4...|.|
    ....1.2.2       |.|.1-2.2
    ..1......       |.1.....|
    2..2...1.       2--2---1|
    .....2..3       .....2==3

**A file's rows are the whole puzzle.** It doesn't record its size, so one that has lost its last
rows can pass as a smaller puzzle with the same number, and `--last` would print that puzzle's
answer. Before you use a file, compare the size that `--check` prints with the one on the printed
page.

Windows line ends, a missing last newline and empty lines at the end are fine. Any other slip is
refused with its line's number. Every file is then judged, and may be refused with:

- `no solution`.
- `several solutions`, and two islands whose bridges differ between them.
- `no grade`: it has one solution, but fits none of the grades below, or no key of ten notes or
  fewer was found (see below).
- `undecided`: the search reached its limit. That's **100,000 passes** over the islands in looking
  for solutions or a decoy, and **1,000,000 trials** of a route in cutting a key's notes down to
  those that matter, with as many again for the puzzle's other forms. Each takes a few seconds at
  most, and gives the same verdict on any machine. The maker works within the same limits, so its
  puzzles are never refused.

Short of `undecided`, turning or mirroring a puzzle never changes whether it's accepted, or its
grade.

`--last` also refuses the `same puzzle` as the page's own, which means one with the same rows. A
padded, moved or mirrored copy isn't caught, though its answer would give the new puzzle away. It
refuses a puzzle with the `same number` too, since readers would take its answer for this one's.

## Grades
The command grows a network, erases its bridges and tries to solve it. Where the solver stalls, it
adds or moves islands and tries again. A puzzle gets the lowest grade whose arguments solve it:

- **Easy** needs only capacity: an island's other neighbors can't take all of its bridges.
- **Medium** also needs blocked crossings: a bridge closes the routes that would cross it.
- **Hard** also needs cut-off groups: a choice is wrong if it would strand some islands. The key
  explains each of these in a note, and marks the next bridge's number in orange. A hard puzzle
  always has a decoy, which meets every number without a crossing but leaves some islands apart.

A cut-off argument supposes a count for one route, and adds the bridges that this forces at the
route's two islands. Any of those may close the routes that they cross, and a note that depends on
that says so, and names such a route. Only typed puzzles have these notes.

### How far it looks for a key
A key has ten notes at most, of either kind. The command takes the first of these that's short
enough:

1. The solver's own key. At each stall it makes the note with the smallest group, without counting
   crossings, and at the end it takes out the notes that led nowhere.
2. The keys that it would give the puzzle's seven other forms, turned or mirrored.
3. A search among the notes that decide the most, including those on crossings. It tries every first
   note, keeps the **ten** positions that leave least undecided, tries every next note from each of
   those, and so on up to ten notes.

It doesn't try every order of notes, so a puzzle that's refused may still have a short key.

## Starters
`--starters N` draws the bridges that the key numbers 1 to N, and adds a line about them to "How to
play". It doesn't change the puzzle, its key or last issue's answer. Starters aren't kept in a
puzzle file, so give `--from` the same N to get the same page.

The command refuses with `too many starters`, and says the most that the puzzle can take, if they
would leave no bridge to draw, or **make its grade untrue.** With its starters drawn, a medium
puzzle still has to need crossings, and a hard one still has to need cut-off groups and have a
decoy. On the usual map, that tends to allow some 25 or 30. The search for those decoys has 100,000
passes in all. If they run out, the message says so, and gives the most that it's sure of.

## What's proved, and what isn't
**Proved,** for every puzzle that's handed to the drawing code, whether it was made or read from a
file (src/graded.stet):
- It has no solution but its answer.
- The steps behind its key can be followed in order from a blank page, and they draw exactly that
  answer. Each bridge is forced by the steps before it, using only the arguments of its grade.
- The choice that a note rules out really would cut off the note's group, and that group is one
  piece, whose islands could still reach each other. If that takes a crossing, the note has a route
  that would be crossed, and that would otherwise lead out of the group.
- It's called hard only if no steps of capacity and crossings solve it, in any order, and medium or
  hard only if no steps of capacity alone do. So the solver never gives up early on those arguments.
- A hard puzzle's steps have ten notes at most. They're the solver's own, if those are short enough.

src/reasoning.stet says what a step is, and shares no code with the solver except the puzzle's
geometry. Such a step is proved never to be a guess: it's right for every solution.

**Proved,** for every puzzle that the command makes, before any starters are drawn (src/maker.stet):
- When the solver stalls without a medium or hard puzzle's own argument, at least a third of the
  routes are undecided.
- A hard puzzle's steps have notes on at least two routes, or six on a map of 26 by 26.

**Proved,** for every puzzle that's refused (src/refusal.stet):
- With `no solution`, it has none.
- With `several solutions`, it has two whose bridges differ between the two islands that are given.
- With `no grade`, it has exactly one, and capacity and crossings can't solve it. If the message
  says that it doesn't depend on keeping the map connected, it has no decoy.

For "the key's arguments can't work it out", it's proved that this solver stalled with all of them.
That no other order of notes would get further is only tested. "No key of ten notes or fewer was
found" only reports on the search above.

**Proved,** for the starters that are handed to the drawing code (src/starters.stet):
- They're the bridges of the first N steps that build something. That the key's page numbers those
  same steps 1 to N is only tested.
- They're part of the answer, and never all of it.
- With them drawn, a medium puzzle still needs crossings, if only to avoid crossing a starter. A
  hard one still needs cut-off groups, and has a decoy. Either may have very few bridges left.
- The "at most" number in `too many starters` meets those rules. One more doesn't, unless the
  message says that the search reached its limit. That no larger number does is only tested.

**Checked on every run,** by a check that's proved to match the rules (src/solution.stet): the
solution's bridges are single or double, run straight, never cross or pass over an island, give each
island exactly its number, and connect every island. A hard puzzle is only let through once
that check has found a decoy for it, so no reasoning can settle it without keeping the islands
connected.

Each run also checks that:
- A made puzzle has the grade that was asked for, and passes the same judging as one from a file. So
  judging it again gives the same grade, answer and steps.
- No output will replace another file of the run.
- Neither last issue's rows nor its number are the page's own. It's proved that no page with an
  answer skips this check.

**Where the proofs stop.** They're about the puzzle, its answer and its steps, and not the SVG or
text that's drawn from them. They don't say that a search ends or succeeds, how seldom a file is
undecided, or that nothing panics. "Medium" is judged by the arguments above, so deeper trial and
error might solve one without using crossings.

**Only tested,** mostly against a plain model that shares no code with the program:
- The definitions of "straight" and "passes over" that the proofs rest on (src/geometry.stet).
- The pages show the puzzle, the starters, the answer and the steps that they were given. The tests
  play the key from its SVG, by its numbers, its orange marks, the words of its notes and the labels
  on its edges.
- Where a choice would cut off several groups, its note is about the smallest.
- A puzzle's eight forms get the same verdict. That includes hard seeds 1 to 100 on the largest map.
- Easy seeds 1 to 300 on the largest map each take under five seconds. The gate only times the
  slowest, and slow/easy_seeds.sh times them all.
- The map and the text lie on the page, the title stays clear of the ferry, and islands, labels,
  numbers and the two lines of a double bridge keep apart. Text is measured in Helvetica's widths,
  so a wider substitute font, or a title of unusually wide characters, could still run over.
- The search finds a puzzle, which fills its map and has no islands side by side. On sizes between
  the smallest and the largest, the number of routes with notes rises with the map.
- A saved file gives the same puzzle back, a mistake is reported on the right line, and `--check`
  prints the grade and the answer that were found.
- Last issue's answer is drawn as it was found, below the map, with its cells at least 3 mm apart.
- `--starters` changes no puzzle, key, saved file or last issue's answer, and 0 changes nothing.
- No file causes a panic or takes ten seconds. The slowest that we could breed takes under five.
- Two names are known to be one file through links, other spellings and redirection.
