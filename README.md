# Bridges

Makes a bridge-building puzzle for a magazine, as an A4 page in SVG. A second page, the key, numbers
the bridges in an order that a reader can follow without guessing.

Build it with `stet build`, which writes tmp/main.

    tmp/main > puzzle.svg
    tmp/main --grade hard --seed 42 --out puzzle.svg --key key.svg
    tmp/main --grade easy --width 9 --height 13 --title "Island Hopping" --out puzzle.svg

| Option | Meaning | Default |
|-|-|-|
| `-g`, `--grade` | `easy`, `medium` or `hard` | `medium` |
| `--width`, `--height` | The map's size, from 7 to 26 cells | 11 |
| `-s`, `--seed` | The puzzle's number, such as the issue's, which is printed on both pages | random |
| `--title` | The heading | Bridges |
| `-o`, `--out` | Where to save the puzzle | it's printed |
| `-k`, `--key` | Where to save the key | no key |

The same seed, grade and size make the same puzzle again. Most take well under a second, and an easy
one on the largest map takes a few seconds. The exit code is 2 for a wrong option, and 1 if a page
couldn't be saved or no puzzle was found.

## Grades
The command grows a network, erases its bridges and tries to solve it. Where the solver stalls, it
adds or moves islands and tries again. A puzzle gets the lowest grade whose arguments solve it:

- **Easy** needs only capacity: an island's other neighbors can't take all of its bridges.
- **Medium** also needs blocked crossings: a bridge closes the routes that would cross it.
- **Hard** also needs cut-off groups: a choice is wrong if it would strand some islands. The key
  explains each of these in a note, and marks the next bridge's number in orange.

## What's proved, and what isn't
**Proved,** for every puzzle that's handed to the drawing code (src/graded.stet):
- It has no solution but the key's, since none of the solver's arguments can rule out a solution.
- It's called hard only if the solver stalls without cut-off groups, and medium or hard only if the
  solver stalls on capacity alone.

**Checked on every run,** by a check that's proved to match the rules (src/solution.stet): the
solution's bridges are single or double, run straight, never cross or pass over an island, give each
island exactly its number, and connect every island. Each run also checks that the grade is the one
that was asked for.

**Only tested,** mostly against a plain model that shares no code with the program:
- The definitions of "straight" and "passes over" that the proofs rest on (src/geometry.stet).
- The pages show the puzzle and the solution that they were given.
- The key's order can be followed, and its notes are true. The tests play it from the SVG.
- A stall is real: the solver misses nothing that capacity or crossings would give.
- The search finds a puzzle, and that puzzle fills its map.
