# Notes

## Open questions
- **How many grades are there?** The spec only defines hard. There are three here, one for each of
  the solver's arguments: easy needs only capacity, medium also needs blocked crossings, and hard
  also needs cut-off groups.
- **How large is a map?** The spec gives no size. A side is 7 to 26 cells here: a smaller map has
  little room for a hard puzzle, and a larger one makes the key too small to read on an A4 page.

## Rules that must always hold
1. Bridges run straight across or down, one or two to a pair of islands, and never cross each other
   or pass over an island.
2. Each island has exactly as many bridges as its number says.
3. The solution connects every island.
4. There is only one solution, and it's the one in the key.
5. A puzzle is called hard only if the solver stalls without the argument about cut-off groups.
6. I can follow the key's numbers in order and never have to guess.
