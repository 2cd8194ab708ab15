# Bridges

Makes a bridge-building puzzle for a magazine, as an A4 page in SVG. A second page, the key, numbers
the bridges in an order that a reader can follow without guessing.

Build it with `stet build`, which writes tmp/main.

    tmp/main > puzzle.svg
    tmp/main --grade hard --seed 42 --out puzzle.svg --key key.svg
    tmp/main --grade easy --width 9 --height 13 --title "Island Hopping" --out puzzle.svg

| Option | Meaning | Default |
|-|-|-|
| `-g`, `--grade` | `easy`, `medium` or `hard` | `medium` |
| `--width`, `--height` | The map's size, from 7 to 26 cells | 11 |
| `-s`, `--seed` | The puzzle's number, such as the issue's, which is printed on both pages | random |
| `--title` | The heading | Bridges |
| `-o`, `--out` | Where to save the puzzle | it's printed |
| `-k`, `--key` | Where to save the key | no key |

The same seed, grade and size make the same puzzle again. Most take well under a second, and an easy
one on the largest map takes a few seconds. The exit code is 2 for a wrong option, such as a key that
would replace the puzzle, and 1 if a page couldn't be saved or no puzzle was found.

## Grades
The command grows a network, erases its bridges and tries to solve it. Where the solver stalls, it
adds or moves islands and tries again. A puzzle gets the lowest grade whose arguments solve it:

- **Easy** needs only capacity: an island's other neighbors can't take all of its bridges.
- **Medium** also needs blocked crossings: a bridge closes the routes that would cross it.
- **Hard** also needs cut-off groups: a choice is wrong if it would strand some islands. The key
  explains each of these in a note, and marks the next bridge's number in orange. A hard puzzle
  always has a decoy, which meets every number without a crossing but leaves some islands apart.

## What's proved, and what isn't
**Proved,** for every puzzle that's handed to the drawing code (src/graded.stet):
- It has no solution but its answer.
- Its steps can be followed in order from a blank page, and they draw exactly that answer. Each
  bridge is forced by the steps before it, using only the arguments of the puzzle's grade. For each
  note, the supposed count would cut off the very group that the note has, and that group is one
  piece, whose islands could still reach each other.
- It's called hard only if no steps of capacity and crossings solve it, in any order, and medium or
  hard only if no steps of capacity alone do. So the solver never gives up early on those arguments.

src/reasoning.stet says what a step is, and shares no code with the solver except the puzzle's
geometry. Such a step is proved never to be a guess: it's right for every solution.

**Proved,** for every puzzle that the command makes (src/maker.stet):
- When the solver stalls without a medium or hard puzzle's own argument, at least a third of the
  routes are undecided.
- A hard puzzle's steps have ten notes at most, on at least two routes, or six on a map of 26 by 26.

**Checked on every run,** by a check that's proved to match the rules (src/solution.stet): the
solution's bridges are single or double, run straight, never cross or pass over an island, give each
island exactly its number, and connect every island. A hard puzzle is only let through once
that check has found a decoy for it, so no reasoning can settle it without keeping the islands
connected. Each run also checks that the grade is the one that was asked for, and that the key won't
replace the puzzle.

**Where the proofs stop.** They're about the puzzle, its answer and its steps, and not the SVG that's
drawn from them. They don't say that the search ends or succeeds, or that nothing panics. "Medium" is
judged by the arguments above, so deeper trial and error might solve one without using crossings.

**Only tested,** mostly against a plain model that shares no code with the program:
- The definitions of "straight" and "passes over" that the proofs rest on (src/geometry.stet).
- The pages show the puzzle, the answer and the steps that they were given. The tests play the key
  from its SVG, by its numbers, its orange marks, the words of its notes and the labels on its edges.
- Where a choice would cut off several groups, its note is about the smallest.
- The map and the text lie on the page, the title stays clear of the ferry, and islands, labels,
  numbers and the two lines of a double bridge keep apart. Text is measured in Helvetica's widths,
  so a wider substitute font, or a title of unusually wide characters, could still run over.
- The search finds a puzzle, which fills its map and has no islands side by side. On sizes between
  the smallest and the largest, the number of routes with notes rises with the map.
- The search for a decoy misses none.
- `--out` and `--key` are known to be one file through links, other spellings and redirection.
