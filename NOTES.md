# Notes

## Open questions
None.

## Rules that must always hold
1. Bridges run straight across or down, one or two to a pair of islands, and never cross each other
   or pass over an island.
2. Each island has exactly as many bridges as its number says.
3. The solution connects every island.
4. A puzzle that's printed has only one solution, whether it was made or read, and it's the one in
   the key.
5. A page's grade is true, even with its starters drawn. A puzzle is called hard only if the solver
   stalls without the argument about cut-off groups, and its numbers and crossings alone allow a
   wrong answer that leaves some islands apart.
6. I can follow the key's numbers in order and never have to guess.
7. A saved puzzle comes back exactly: with the same title, `--last` and `--starters`, `--from` gives
   the same page and key, byte for byte. A puzzle that the command made is never refused.
8. A refusal's reason is true. If a file is refused or can't be read, or there are too many
   starters, nothing is printed or written.
9. Short of `undecided`, turning or mirroring a puzzle never changes whether it's accepted, or its
   grade.
10. The answer that's printed is last issue's one solution, and never that of the page's own puzzle.
    It never bears the page's own number.
11. No file crashes the command, or takes ten seconds.
12. `--save`, `--out` and `--key` replace existing files, but nothing that's written or printed
    replaces a file that the run reads or writes, under any name, link or redirection. A pipe isn't
    replaced, so the printed page can share one with another output.
13. With `--starters N`, the bridges on the puzzle's map are exactly those that its key numbers 1
    to N, and there's a bridge left to draw.

## Other rules

### Puzzles
- A made puzzle has an island on each of the map's four edges, and about one for every four or five
  cells. A small map may be fuller, up to one for every three. A typed puzzle needn't meet this, or
  the maker's other tastes.
- A seed's puzzle may change when the program does, so `--save` a puzzle that's going to print.

### The key
- A note's group may be a single island. A note names up to six islands, and counts a larger group.
- A note only counts crossings if its choice would cut off no group without them. It then names one
  crossed route that leads out of the group, though there may be more, and says whether the supposed
  bridge or a forced one crosses it.
- A key with a long note on a crossing has all of its lines set smaller, down to just over 2.1 mm.
- A note may rule out a choice that would also leave an island short of its number.
- A double bridge has one number in the key if both bridges are found at once, and otherwise two.

### The page
- A long title is set smaller, and is never cut short. Its size comes from Helvetica's widths, with
  1.1 em for any other letter and 1.3 em for any other symbol.
- With `--last`, the new map is up to 148 mm tall in place of 180, and the instructions are set
  smaller, beside the answer.

### Starters
- A starter that's the first half of a double bridge is centered like any single one, so that it
  doesn't give the second away.
- A later bridge may still need a note that comes before a starter, so the key's notes are read from
  the top.
- The number of starters may be written like a seed, as `03` or `+3`. However large it is, it's too
  many, and not a wrong option.

### Files and refusals
- `--save`, `--out` and `--key` are written in that order. Each stays if a later one can't be saved,
  or if two names only then turn out to be one file, as on a disk that ignores case.
- A file's number may be written in any way that `--seed` takes, such as `007` or `+7`, and is
  printed and saved as `7`.
- A file goes wrong at the first line that no puzzle file could have there, such as one with a
  byte-order mark, a stray space or a CR with no LF. If it has too few rows or no island, that's the
  line after its last row. If text follows an empty line, both are named.
- A file that hasn't ended after three seconds, such as a pipe that nobody writes to, is unreadable.
- `same number` comes after any other refusal, but before anything is saved. So a run that would
  also fail to save a file only reports the number. A random seed that matches is refused too.
