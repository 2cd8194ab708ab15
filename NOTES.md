# Notes

## Open questions
- **How many grades are there?** The spec only defines hard. There are three here, one for each of
  the solver's arguments: easy needs only capacity, medium also needs blocked crossings, and hard
  also needs cut-off groups. The spec's "harder grades depend on keeping the whole map connected" is
  true of hard alone, and could instead mean that there should be a second such grade.
- **May a note stand in for counting?** In about one hard key in six, some note's choice would also
  leave an island short of its number, as when the group is a single island. The note is true, and
  counts toward the key's routes. Leaving such notes out would make every note about connection.
- **Does the text have to fit in every font?** The pages name Helvetica and Arial, and embed
  neither. A title that's mostly very wide characters, such as ‱ or ⟹, runs into the ferry. Only a
  font that's shipped with the pages, or text that's stretched to a set width, would rule that out.
- **How large is a map?** The spec gives no size. A side is 7 to 26 cells here: a smaller map has
  little room for a hard puzzle, and a larger one makes the key too small to read on an A4 page.

## Rules that must always hold
1. Bridges run straight across or down, one or two to a pair of islands, and never cross each other
   or pass over an island.
2. Each island has exactly as many bridges as its number says.
3. The solution connects every island.
4. There is only one solution, and it's the one in the key.
5. A puzzle is called hard only if the solver stalls without the argument about cut-off groups,
   and its numbers and crossings alone allow a wrong answer that leaves some islands apart.
6. I can follow the key's numbers in order and never have to guess.

## Other rules
- No two islands are in cells that share a side, so every bridge is long enough to see.
- There is an island on each of the map's four edges, and about one for every four or five cells. A
  small map may be fuller, up to one for every three.
- Without its grade's own argument, at least a third of a medium or hard puzzle's possible routes
  stay undecided.
- A hard puzzle's key argues about cut-off groups on at least two routes, rising to six on the
  largest map. It has ten notes at most, so that they fit on the page.
- A cut-off argument supposes a count for one route, and looks no further than the bridges that this
  forces at that route's two islands. Its note is about the smallest group that's then cut off, which
  may be a single island. It names up to six islands, and counts a larger group.
- A double bridge has one number in the key if both bridges are found at once, and otherwise two.
- A long title is set smaller, to stay clear of the ferry, and is never cut short. Its size comes
  from Helvetica's widths, with 1.1 em for any other letter and 1.3 em for any other symbol.
- `--out` and `--key` replace existing files, and are refused if they name the same one, even
  through a link. So is a `--key` that names the file that the puzzle is printed to.
- The puzzle is written first, and stays if the key then can't be saved, or if the two names only
  then turn out to be one file, as on a disk that ignores case.
- A seed's puzzle may change when the program does, so keep the files of a puzzle that's gone to print.
