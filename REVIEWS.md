# Reviews

## 2027-01-07: one bug
**Tried,** on the built program, against a separate model that reads the SVG:
- 1,500 made puzzles of mixed sizes and grades, and 6,000 random typed ones. I checked grades,
  refusals, `--check`'s answer, each number and note of the key, starters and their limit, and for
  the made ones `--from` and `--last`. Solutions were counted only on the smaller maps.
- 2,880 typos in maps of 26 by 26, each judged in under 0.1 s. 700 hard puzzles, turned and mirrored.
- Odd titles and numbers, files that are cut short, doubled or empty, links, pipes, a full disk, and
  the program piped into itself. I looked at four crowded or oddly shaped pages in Chromium.

### Bug: a hard puzzle is refused for needing more than ten notes, when six will do
Save this as a.txt, and run `--check a.txt`. `--from` and `--last` refuse it too.

    No. 1
    1.1.2.2.2
    .........
    3...2.2..
    .........
    2...3.2.2
    .........
    ....2.1.1

**It did:** exit 1, with `no grade: it has one solution, but its key would need more than ten notes`.

**Right answer:** `No. 1: hard, 9 by 7, 15 islands`, and its answer. NOTES.md's rule 8 says that a
refusal's reason is true, and this one isn't. The puzzle has one solution and a decoy, is beyond
medium, and is solved by six notes of the key's own kind, with capacity and crossings between them.
They rule out, in order: no bridge I5-I7, two G1-I1, none E1-E3, one A1-C1, none A3-E3, none E5-G5.
With its rows in reverse order, the program itself calls it hard, and prints a key of nine notes.

It isn't rare among such refusals: of six typed puzzles that were refused this way, five have a key
of nine notes or fewer. `--grade hard --seed 18 --width 26 --height 26` has eight notes, and is
refused once its saved rows are reversed. Of seeds 1 to 100 at that size, 11 are refused in some
turned or mirrored form. No puzzle was refused as the command saved it.

### For the owner to decide
These follow README.md or NOTES.md, but could hurt.
- **A file that has lost its last rows can pass as another puzzle.** Save `--seed 1`, and keep its
  first 8 lines. It's accepted as No. 1, 11 by 7, and `--last` prints that answer with no warning.
  That happened in 4 of 600 cuts at a line's end. A file doesn't record its height.
- **`--save` replaces a kept puzzle without a word,** as in `--seed 43 --save 42.txt`. A typed puzzle
  is then lost, and so may a made one be, since a seed's puzzle can change with the program.
- **Starters can leave almost nothing of a "Hard" puzzle.** At the most that's allowed on the usual
  map, a median of 4 lines of 40 are left to draw. `--grade hard --seed 109 --starters 30` leaves 2.
  Each of 495 medium puzzles, at its most, needed only capacity once the routes that cross a printed
  bridge were left out. So the limit protects the grade only in name (see NOTES.md's open question).
- **A padded copy gives the new puzzle away.** With a row of water added, `--last` takes the page's
  own puzzle, and prints its answer. The owner has already accepted this.
- **A slow pipe is refused.** `--seed 235 --grade easy --width 26 --height 26 --out p.svg --save
  /dev/stdout` takes 9 s, so piping it into `--check /dev/stdin` ends with `didn't end within 3s`.

## 2027-01-07, second review: no new bug
The code hasn't changed, so the bug above is still open. **Tried,** where that review didn't look:
- The maker at all 400 sizes and every grade (9,700 puzzles), and 25,000 more at five sizes. None
  failed or panicked, and no two seeds at one of those five sizes and one grade gave the same puzzle.
- The starters' limit on those 9,700. It was always found in under 0.1 s, and never left undecided.
- 1,500 runs against the build from before `--starters`. Pages, keys and saved files were the same
  byte for byte, both without the option and with 0.
- Breeding slow files, with 5,300 mutations from three starts. The slowest takes 2 to 3 s.
- 698 pages measured in Chromium, with `--last`, starters and titles in four scripts. Nothing left
  the page, and the only boxes that met were the label Q's and a number's below it. Every Unicode
  character but NUL in a title gave well-formed XML.
- 73,000 small typed puzzles. A separate model of the key's arguments stalled on all 481 that the
  program said it couldn't work out.
- Some 40 odd ways to name a file, such as `..` through links and missing folders, trailing slashes,
  names that aren't UTF-8, appending, named pipes and closed streams. No input was overwritten.

### For the owner to decide
- **A fair hard puzzle is refused if a bridge would strand a group by crossing its way out.** This
  one gets `no grade: it has one solution, but the key's arguments can't work it out`:

      No. 1
      3.4...3
      .......
      2.2.3..
      ......2
      3...2..
      ...1..2
      2.2..1.

  It has a decoy, and one note would solve it: a bridge from C3 to C7 would cross the route from A5
  to E5, and so cut off C3, C7, E3, E5 and F7. That fits README.md's "a choice is wrong if it would
  strand some islands", but a note never counts what its supposed bridge crosses, and neither
  README.md nor NOTES.md says so plainly. Such notes would solve 27 of those 481. I don't count it as
  a bug, since files are to be judged "by today's rules". It only affects typed puzzles.
- **A few medium puzzles can't take even a few starters.** `--seed 768 --starters 3` is refused with
  `at most 2`. Of seeds 1 to 1,000 on the usual map, 6 refuse five starters and 30 refuse ten. If the
  seed is the issue's number, the editor has to change the grade, the size or the number of starters.
  This bears on NOTES.md's open question.
- **A page can offer the "answer" to its own number.** After `--seed 42 --save 42.txt`, the run
  `--seed 42 --grade hard --last 42.txt` prints `No. 42` above `Answer to No. 42`, with no warning.
  That's another puzzle's answer, but a reader would take it for this one's.
- **An easy puzzle on the largest map can take 20 s,** where README.md says a few seconds:
  `--grade easy --seed 194 --width 26 --height 26`. The median of 300 seeds was 1.7 s.
