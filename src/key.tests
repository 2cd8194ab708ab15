// These tests play the key as a reader would, from nothing but its SVG.
import ./diagrams { lattice_puzzle, made_issue, puzzle_of, rough_puzzle }
import ./key_search/detours { own_key }
import ./model { Cell, Paper }
import ./reading {
  attribute, between, elements, int, labels, nearest_cell, printed_bridges, printed_islands,
  printed_number, printed_order, words,
}
import ./samples { SmallSide, crossing_note }
import ./solver { Grade }

fn key_for(seed: Size, sea: Sea, grade: Grade) -> Text {
  svg = key_page("Bridges", made_issue(seed, sea, grade))
  expect not svg.contains("cross")  // A made puzzle never needs a note on a crossing.
  svg
}

// Finds a name such as C12 by the letters above the map, and the numbers to its left.
fn named_cell(svg: Str, name: Str) -> Cell {
  [letter] = labels(svg).filter(label => words(label) == name[..1]) else panic("no column {name}")
  [number] = labels(svg).filter(label => words(label) == name[1..]) else panic("no row {name}")
  x = int(attribute(letter, "x"))
  y = int(attribute(number, "y"))
  expect x % 100 == 0 and int(attribute(letter, "y")) < 0
  expect 0 <= y % 100 <= 20 and int(attribute(number, "x")) < 0  // y is the digits' baseline.

  nearest_cell(x, y)
}

// A reader who traces the open routes from an island in the note finds just the group that it
// gives, and no smaller group is cut off. Returns that group.
fn expect_cut_off(svg: Str, trial: Paper, group: Str, sees_crossings: Bool) -> Set<Cell> {
  is_open = trial.open_pairs(sees_crossings)
  (count, example) = group.cut_text(" that includes ")
  names = (example else group).replace(" and", ",")
  named = names.split_text(", ").map(name => named_cell(svg, name))
  traced = trial.reached(named[0], i => is_open[i])

  expect trial.numbers.has(named[0]) and traced.size < trial.numbers.size
  expect trial.numbers.all(
    (island, _) => trial.reached(island, i => is_open[i]).size >= traced.size
  )
  if example is none {
    expect traced == Set.of(named) and traced.size == named.size <= 6
  } else {
    expect traced.size == int(between(count, "a group of ", " ")) and traced.size > 6
  }

  traced
}

// The first route that this part of a note names.
fn named_pair(paper: Paper, svg: Str, words: Str) -> Size {
  paper.pair(
    named_cell(svg, between(words, " from ", " ")),
    named_cell(svg, between(words, " to ", " ")),
  )
}

// The note's route is crossed in the way that it says, and would otherwise lead out of the group.
fn expect_crossing(svg: Str, trial: Paper, pair: Size, group: Set<Cell>, crossing: Str) {
  crossed = named_pair(trial, svg, crossing)
  route = trial.pairs[crossed]
  expect trial.open_pairs(false)[crossed] and not trial.open_pairs(true)[crossed]
  expect group.has(route.a) != group.has(route.b)

  is_direct = trial.drawn[pair] > 0 and trial.pairs[pair].between.any(sea => route.between.has(sea))
  expect crossing.starts_with(if is_direct { "cross the" } else { "force a bridge across the" })
}

// Checks a note's argument, and marks its conclusion on the paper. Returns the pair that it's
// about, and the number of bridges that it says the pair has at least.
fn follow_note(edit paper: Paper, svg: Str, note: Str) -> (Size, Int) {
  pair = named_pair(paper, svg, note)
  supposed =
    ["no", "one", "two"].find(between(note, "having ", " ")) else panic("no count in {note}")
  trial = paper.supposing(pair, supposed)
  crossing = between(note, " would ", "cut off ")
  group = expect_cut_off(svg, trial, between(note, "cut off ", ", so "), crossing != "")
  if crossing != "" { expect_crossing(svg, trial, pair, group, crossing) }

  conclusion = between(note, ", so ", ".").replace("&#39;", "'")
  if supposed == paper.drawn[pair] {
    expect conclusion == ["there's at least one", "there are two"][supposed]
    return (pair, supposed + 1)
  }

  expect supposed == paper.drawn[pair] + paper.spare(pair, true)
  expect conclusion == ["there's none", "there's at most one"][supposed - 1]
  paper.caps[pair] = supposed - 1
  (pair, 0)
}

fn is_orange(color: Str) -> Bool {
  (red, green, blue) = (color[1..3], color[3..5], color[5..7])
  red > green > blue
}

// A number is orange just when a note comes before it, and each note has such a number.
fn expect_notes_marked(svg: Str) {
  noted = elements(svg, "note")[1..].map(note => int(between(note, ">Before ", ":")))
  orange = elements(svg, "badge").filter(badge => is_orange(attribute(badge, "fill")))
  expect noted.is_sorted()
  expect Set.of(orange.map(badge => printed_number(badge))) == Set.of(noted)
}

fn expect_workable(svg: Str, grade: Grade) {
  var paper = Paper(printed_islands(svg))
  counts = printed_bridges(svg, paper)
  order = printed_order(svg, paper, counts)
  for index, pair in order {
    var forced = 0
    for note in elements(svg, "note").filter(note => note.contains(">Before {index + 1}:")) {
      expect grade == :hard
      (noted_pair, at_least) = follow_note(edit paper, svg, note)
      if noted_pair == pair { forced = at_least - paper.drawn[pair] }
    }

    wanted = counts[pair] / order.count(other => other == pair)
    expect 1 <= wanted <= max(forced, paper.forced(pair, sees_crossings: grade != :easy))
    paper.drawn[pair] += wanted
  }

  expect paper.drawn == counts and paper.is_solved()
  expect_notes_marked(svg)
}

test "each numbered bridge is forced by those before it, and together they solve the puzzle" (
  seed: u32,
  width: SmallSide,
  height: SmallSide,
  grade: Grade,
) {
  expect_workable(key_for(seed, Sea { width, height }, grade), grade)
}

test "every note in a run of hard keys can be followed" {
  expect_workable(key_for(each(0..300), Sea { width: 9, height: 9 }, :hard), :hard)
}

test "a key on the largest map can be followed too" {
  set_time_limit(120s)
  grade = each(Grade.all)
  expect_workable(key_for(2, Sea { width: 26, height: 26 }, grade), grade)
}

test "a key with notes has a letter for each column, and a number for each row" {
  (width, height) = each((26, 7), (7, 26))
  svg = key_for(1, Sea { width, height }, :hard)
  expect labels(svg).size == width + height
  for x, letter in "ABCDEFGHIJKLMNOPQRSTUVWXYZ"[..width].char_list() {
    for y in 0..height { expect named_cell(svg, "{letter}{y + 1}") == (x, y) }
  }
}

test "the key of a typed puzzle can be followed, whatever the maker would think of it" {
  graded = Graded.of(rough_puzzle(each(0..1000))) catch _ { return }
  issue = Issue { number: 1, sea: Sea { width: 7, height: 8 }, graded }
  expect_workable(key_page("Bridges", issue), graded.grade)
}

fn typed_key(graded: Graded) -> Text {
  key_page("Bridges", Issue { number: 1, sea: Sea { width: 11, height: 9 }, graded })
}

test "a note that depends on a crossing names the route that's crossed" {
  svg = typed_key(Graded.of(puzzle_of(crossing_note)))
  expect_workable(svg, :hard)
  expect elements(svg, "note")[1..].map(note => between(words(note), ": ", ".") + ".") == [
    "having one bridge from C3 to C7 would cross the route from A5 to E5 and cut off C3, E3, E5, C7 and F7, so there's none.",
  ]
}

test "a key that took a longer search can be followed, with any notes on crossings" {
  puzzle = lattice_puzzle(each(0..500), share: each(0.55, 0.8))
  graded = Graded.of(puzzle) catch _ { return }
  if own_key(puzzle)?.steps == graded.steps { return }

  svg = typed_key(graded)
  expect elements(svg, "note").size <= 11
  expect_workable(svg, :hard)
}
