# Bridges

This command makes a bridge-building puzzle for each issue of a magazine, as an A4 page in SVG. It
can also make a second page that shows how to solve the puzzle, and print the answer to last issue's
puzzle below the new one. If you'd rather type a puzzle yourself, it will check and print that.

## The puzzle
A puzzle is a map of islands, each with a number from 1 to 8. The reader joins the islands with
bridges, by these rules:

- Bridges run straight across or down. They never cross each other or pass over an island.
- Two islands may share one bridge or two, but no more.
- Each island has exactly as many bridges as its number says.
- In the end, you can get from any island to any other.

Every puzzle that the command prints has just one solution, and a reader never needs to guess. The
rest of this page uses a few words in a special way:

- A **route** is a place where bridges could go, between two islands that face each other across
  open water.
- The **key** is the second page. It shows the solution, and numbers the bridges in an order in
  which a reader can work them out.
- A **note** is a sentence on the key that rules out a choice for one route, because that choice
  would cut a group of islands off from the rest. Only hard puzzles have notes.
- A **decoy** is a wrong answer that keeps every rule but the last, so it leaves some islands apart.
- **Starters** are the key's first few bridges, drawn on the puzzle's map to get a reader going.

## From one issue to the next
Run these commands at the top of a fresh checkout. The first builds the program, as tmp/main.

    stet build

Make the puzzle for issue 41. This writes its page to 41.svg and its key to 41-key.svg, which you
can open in a browser. It also keeps the puzzle as text in 41.txt, for the next issue.

    tmp/main --seed 41 --out 41.svg --key 41-key.svg --save 41.txt

Then make a small, hard puzzle for issue 42. Its page has the answer to No. 41 below the new map.

    tmp/main --seed 42 --grade hard --width 9 --height 7 --last 41.txt --out 42.svg --save 42.txt

With a puzzle's text file, you can see its grade and its answer, or print it again in another way.

    tmp/main --check 42.txt
    tmp/main --from 42.txt --title "Island Hopping" --starters 5 --out reprint.svg

## Options
| Option | Meaning | Default |
|-|-|-|
| `-g`, `--grade` | How hard it is: `easy`, `medium` or `hard` | `medium` |
| `--width`, `--height` | The map's size, from 7 to 26 cells | 11 |
| `-s`, `--seed` | The puzzle's number, such as the issue's, which is printed on both pages | random |
| `--title` | The heading | Bridges |
| `--starters` | How many of the key's first bridges to draw on the puzzle's map | 0 |
| `-o`, `--out` | Where to save the puzzle | it's printed |
| `-k`, `--key` | Where to save the key | no key |
| `--save` | Where to keep the puzzle as text | it isn't kept |
| `--from` | A puzzle file to print, in place of `--grade`, `--seed`, `--width` and `--height` | one is made |
| `--last` | A puzzle file whose answer goes below the map, unless it's the same puzzle or number | no answer |
| `--check` | A puzzle file to judge, with no other option. Prints its grade and its answer as text | |

The same seed, grade and size make the same puzzle again. Most take well under a second, and the
slowest of 300 easy ones on the largest map takes about two.

The exit code is 2 for a wrong option, such as an output that would replace another file of the run.
It's 1 if a file was refused or couldn't be read or saved, no puzzle was found, or there were too
many starters.

## Puzzle files
A file has the puzzle's number, and then its rows, with 1 to 8 for an island and a dot for water.
The map is 7 to 26 cells wide and high, and no two islands are in cells that share a side. On the
left is 42.txt from the example. On the right is what `--check` prints for it, in which `=` and `H`
are double bridges.

    No. 42          No. 42: hard, 9 by 7, 16 islands
    3.5.2.3.2       3=5-2-3-2
    .........       |.H...|.|
    3.4......       3-4...|.|
    ....1.2.2       |.|.1-2.2
    ..1......       |.1.....|
    2..2...1.       2--2---1|
    .....2..3       .....2==3

**A file's rows are the whole puzzle.** It doesn't record its size, so one that has lost its last
rows can pass as a smaller puzzle with the same number, and `--last` would print that puzzle's
answer. Before you use a file, compare the size that `--check` prints with the one on the printed
page.

Windows line ends, a missing last newline and empty lines at the end are fine. Any other slip is
refused with its line's number. Every file is then judged, and may be refused with one of these
messages:

- `no solution` means that the rules can't all be kept.
- `several solutions` comes with two islands whose bridges differ between the solutions. An island
  is named by its column and row, so A1 is at the top left.
- `no grade` means that it has one solution, but fits none of the grades below, or that no key of
  ten notes or fewer was found.
- `undecided` means that the search reached its limit. That's **100,000 passes** over the islands in
  looking for solutions or a decoy, and **1,000,000 trials** of a route in cutting a key's notes
  down to those that matter, with as many again for the puzzle turned or mirrored. Each takes a few
  seconds at most, and gives the same verdict on any machine. The command makes its own puzzles
  within the same limits, so they're never refused.

A puzzle has eight **forms**, which are the ways to turn or mirror it. Short of `undecided`, they're
all accepted with the same grade, or all refused.

`--last` also refuses the `same puzzle` as the page's own, which means one with the same rows. A
padded, moved or mirrored copy isn't caught, though its answer would give the new puzzle away. It
refuses a puzzle with the `same number` too, since readers would take its answer for this one's.

## Grades
To make a puzzle, the command grows a network of islands and bridges, and erases the bridges. Its
solver then tries to put them back as a person would, by arguments and never by guessing. Where the
solver stalls, the command adds or moves islands and tries again. A puzzle gets the lowest grade
whose arguments solve it:

- **Easy** needs only capacity: an island's other neighbors can't take all of its bridges.
- **Medium** also needs blocked crossings: a bridge closes the routes that would cross it.
- **Hard** also needs cut-off groups: a choice is wrong if it would strand some islands. The key
  explains each of these in a note, and marks the next bridge's number in orange. A hard puzzle
  always has a decoy.

A cut-off argument supposes a count for one route, and adds the bridges that this forces at the
route's two islands. Any of those may close the routes that they cross, and a note that depends on
that says so, and names such a route. Only typed puzzles have these notes.

### How far it looks for a key
A key has ten notes at most, of either kind. The command looks for one in three ways, and stops at
the first key that's short enough:

1. It tries the solver's own key. At each stall the solver makes the note with the smallest group,
   without counting crossings, and at the end the notes that led nowhere are taken out.
2. It tries the keys that the solver would give the puzzle's seven other forms.
3. It searches among the notes that decide the most, including those on crossings. It tries every
   first note, keeps the **ten** positions that leave least undecided, tries every next note from
   each of those, and so on up to ten notes.

It doesn't try every order of notes, so a puzzle that's refused may still have a short key.

## Starters
`--starters N` draws the bridges that the key numbers 1 to N, and adds a line about them to "How to
play". It doesn't change the puzzle, its key or last issue's answer. Starters aren't kept in a
puzzle file, so give `--from` the same N to get the same page.

The command refuses with `too many starters`, and says the most that the puzzle can take, if they
would leave no bridge to draw, or **make its grade untrue.** With its starters drawn, a medium
puzzle still has to need crossings, and a hard one still has to need cut-off groups and have a
decoy. On the usual map, that tends to allow some 25 or 30. The search for those decoys has 100,000
passes in all. If they run out, the message says so, and gives the most that it's sure of.

## What's proved, and what's only tested
Stet's compiler can prove that a statement holds for every input, while a test only tries some. In
short, it's proved that a puzzle has one solution, a true grade and steps that need no guessing.
It's only tested that the pages draw those correctly. A *step* either builds a bridge or is a note.

**These are proved** for every puzzle that's handed to the drawing code, whether it was made or read
from a file (src/graded.stet):
- It has no solution but its answer.
- The steps behind its key can be followed in order from a blank page, and they draw exactly that
  answer. Each bridge is forced by the steps before it, using only the arguments of its grade.
- The choice that a note rules out really would cut off the note's group, and that group is one
  piece, whose islands could still reach each other. If that takes a crossing, the note has a route
  that would be crossed, and that would otherwise lead out of the group.
- It's called hard only if no steps of capacity and crossings solve it, in any order, and medium or
  hard only if no steps of capacity alone do. So the solver never gives up early on those arguments.
- A hard puzzle's steps have ten notes at most. They're the solver's own, if those are short enough.

src/reasoning.stet says what a step is, and shares no code with the solver except the puzzle's
geometry. Such a step is proved never to be a guess: it's right for every solution.

**These are proved** for every puzzle that the command makes, before any starters are drawn
(src/maker.stet):
- When the solver stalls without a medium or hard puzzle's own argument, at least a third of the
  routes are undecided.
- A hard puzzle's steps have notes on at least two routes, or six on a map of 26 by 26.

**These are proved** for every puzzle that's refused (src/refusal.stet):
- With `no solution`, it has none.
- With `several solutions`, it has two whose bridges differ between the two islands that are given.
- With `no grade`, it has exactly one, and capacity and crossings can't solve it. If the message
  says that it doesn't depend on keeping the map connected, it has no decoy.

For "the key's arguments can't work it out", it's proved that this solver stalled with all of them.
That no other order of notes would get further is only tested. "No key of ten notes or fewer was
found" only reports on the search above.

**These are proved** for the starters that are handed to the drawing code (src/starters.stet):
- They're the bridges of the first N steps that build something. That the key's page numbers those
  same steps 1 to N is only tested.
- They're part of the answer, and never all of it.
- With them drawn, a medium puzzle still needs crossings, if only to avoid crossing a starter. A
  hard one still needs cut-off groups, and has a decoy. Either may have very few bridges left.
- The "at most" number in `too many starters` meets those rules. One more doesn't, unless the
  message says that the search reached its limit. That no larger number does is only tested.

**Every run checks the solution,** by a check that's proved to match the rules (src/solution.stet).
Its bridges have to be single or double, run straight, never cross or pass over an island, give each
island exactly its number, and connect every island. A hard puzzle is only let through once
that check has found a decoy for it, so no reasoning can settle it without keeping the islands
connected.

Each run also checks that:
- A made puzzle has the grade that was asked for, and passes the same judging as one from a file. So
  judging it again gives the same grade, answer and steps.
- No output will replace another file of the run.
- Neither last issue's rows nor its number are the page's own. It's proved that no page with an
  answer skips this check.

**The proofs stop short of the pages.** They're about the puzzle, its answer and its steps, and not
the SVG or text that's drawn from them. They don't say that a search ends or succeeds, how seldom a
file is undecided, or that nothing panics. "Medium" is judged by the arguments above, so deeper
trial and error might solve one without using crossings.

**These are only tested,** mostly against a plain model that shares no code with the program:
- The definitions of "straight" and "passes over", which the proofs rest on, are right
  (src/geometry.stet).
- The pages show the puzzle, the starters, the answer and the steps that they were given. The tests
  play the key from its SVG, by its numbers, its orange marks, the words of its notes and the labels
  on its edges.
- Where a choice would cut off several groups, its note is about the smallest.
- A puzzle's eight forms get the same verdict. That includes hard seeds 1 to 100 on the largest map.
- Easy seeds 1 to 300 on the largest map each take under five seconds. The gate only times the
  slowest, and slow/easy_seeds.sh times them all.
- The map and the text lie on the page, the title stays clear of the ferry, and islands, labels,
  numbers and the two lines of a double bridge keep apart. Text is measured in Helvetica's widths,
  so a wider substitute font, or a title of unusually wide characters, could still run over.
- The search finds a puzzle, which fills its map and has no islands side by side. On sizes between
  the smallest and the largest, the number of routes with notes rises with the map.
- A saved file gives the same puzzle back, a mistake is reported on the right line, and `--check`
  prints the grade and the answer that were found.
- Last issue's answer is drawn as it was found, below the map, with its cells at least 3 mm apart.
- `--starters` changes no puzzle, key, saved file or last issue's answer, and 0 changes nothing.
- No file causes a panic or takes ten seconds. The slowest that we could breed takes under five.
- Two names are known to be one file through links, other spellings and redirection.

## Where things are
The code is in src/, and calls a route a *lane*. NOTES.md lists the rules that it has to keep.

| Files | Their job |
|-|-|
| main, options, files, puzzle_file, issue | They read the options and the puzzle files, and write the outputs. |
| geometry, puzzle, groups, solution, reasoning | They define a puzzle, its solution and a fair step. |
| solver, bounds, cut_off, search | They solve a puzzle by arguments, or search it by trial and error. |
| key_search/ | It looks for a key of ten notes or fewer, starting in short_key.stet. |
| graded, refusal, starters | They decide whether a puzzle and its starters are fit to print. |
| maker, network | They make a puzzle from a seed. |
| page, key, notes | They draw the two pages. |

Most tests are beside the file that they test. Those in src/command/ run the whole command on a
simulated machine, and the scripts in test/ run the built program. To check a change, run
`stet prove --thorough` and then `stet test --thorough --scripts`.
