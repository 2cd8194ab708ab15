# Notes

## Open questions
None.

## Rules that must always hold
1. Bridges run straight across or down, one or two to a pair of islands, and never cross each other
   or pass over an island.
2. Each island has exactly as many bridges as its number says.
3. The solution connects every island.
4. There is only one solution, and it's the one in the key.
5. A puzzle is called hard only if the solver stalls without the argument about cut-off groups,
   and its numbers and crossings alone allow a wrong answer that leaves some islands apart.
   Both still hold with the page's starters drawn.
6. I can follow the key's numbers in order and never have to guess.
7. A saved puzzle comes back exactly: with the same title and `--last`, `--from` gives the same page
   and key, byte for byte. A puzzle that the command made is never refused.
8. A puzzle from a file is only printed if it has one solution and its true grade, and a refusal's
   reason is true. Short of `undecided`, turning or mirroring a puzzle never changes whether it's
   accepted, or its grade. Starters never make a page's grade untrue, whether its puzzle was read or
   made.
9. The answer that's printed is last issue's one solution, and never that of the page's own puzzle.
   It never bears the page's own number.
10. No file crashes the command, or takes ten seconds. If one is refused or can't be read, nothing
    is printed or written.
11. Nothing that's written or printed replaces a file that the run reads or writes, under any name.
12. With `--starters N`, the bridges on the puzzle's map are exactly those that its key numbers 1
    to N, and there's a bridge left to draw. If there are too many, nothing is printed or written.
13. `--starters` never changes which puzzle a seed makes, its key, its saved file, or last issue's
    answer. With 0, the page is as it is without the option.

## Other rules
- No two islands are in cells that share a side, so every bridge is long enough to see.
- These are the maker's tastes, and a puzzle from a file needn't meet them:
  - There is an island on each of the map's four edges, and about one for every four or five cells.
    A small map may be fuller, up to one for every three.
  - Without its grade's own argument, at least a third of a medium or hard puzzle's possible routes
    stay undecided.
  - A hard puzzle's key argues about cut-off groups on at least two routes, rising to six on the
    largest map.
- Every key has ten notes at most, so that they fit on the page.
- A cut-off argument supposes a count for one route, and looks no further than the bridges that this
  forces at that route's two islands, and the routes that any of those would cross. Its note is
  about the smallest group that's then cut off, which may be a single island. It names up to six
  islands, and counts a larger group.
- A note only counts crossings if its choice would cut off no group without them. It then names one
  crossed route that leads out of the group, though there may be more, and says whether the supposed
  bridge or a forced one crosses it.
- A key with a long note on a crossing has all of its lines set smaller, down to just over 2.1 mm.
- A note may rule out a choice that would also leave an island short of its number.
- A double bridge has one number in the key if both bridges are found at once, and otherwise two.
- A long title is set smaller, to stay clear of the ferry, and is never cut short. Its size comes
  from Helvetica's widths, with 1.1 em for any other letter and 1.3 em for any other symbol.
- `--save`, `--out` and `--key` replace existing files, but not one that the run also reads or
  writes, even through a link or a redirection. The printed page can share a pipe with one of them.
- They're written in that order. Each stays if a later one can't be saved, or if two names only then
  turn out to be one file, as on a disk that ignores case.
- A file's number may be written in any way that `--seed` takes, such as `007` or `+7`, and is
  printed and saved as `7`. A byte-order mark, a stray space or a CR with no LF is refused.
- A file goes wrong at the first line that no puzzle file could have there. If it has too few rows
  or no island, that's the line after its last row. If text follows an empty line, both are named.
- A file that hasn't ended after three seconds, such as a pipe that nobody writes to, is unreadable.
- `same number` comes after any other refusal, but before anything is saved. So a run that would
  also fail to save a file only reports the number. A random seed that matches is refused too.
- With `--last`, the new map is up to 148 mm tall in place of 180, and the instructions are set
  smaller, beside the answer.
- A starter that's the first half of a double bridge is centered like any single one, so that it
  doesn't give the second away.
- Closing a route because it would cross a starter counts as the argument from crossings.
- If the search for a decoy reaches its limit, the starters that it couldn't judge are too many, and
  the message says why.
- A later bridge may still need a note that comes before a starter, so the key's notes are read from
  the top.
- The number of starters may be written like a seed, as `03` or `+3`. However large it is, it's too
  many, and not a wrong option.
- A seed's puzzle may change when the program does, so `--save` a puzzle that's going to print.
