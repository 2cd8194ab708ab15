import random
import ./diagrams { cell, paper_for }
import ./geometry { Side }
import ./model { Paper }
import ./samples { TinySide }

// The answer, as the model would write it.
fn answer_on(paper: Paper, graded: Graded) -> List<Int> {
  var drawn = paper.drawn
  for index, lane in graded.puzzle.lanes {
    span = lane.span(graded.puzzle.sites)
    drawn[paper.pair(cell(span.from), cell(span.to))] = graded.answer[index]
  }

  drawn
}

test "trying every possibility finds the answer, and no other" (
  seed: u32,
  width: TinySide,
  height: TinySide,
  grade: Grade,
) {
  graded = make(seed, Sea { width, height }, grade)
  paper = paper_for(graded.puzzle)
  expect paper.solutions() == [answer_on(paper, graded)]
}

test "a plain solver stalls on just the grades that it should" (
  seed: u32,
  width: TinySide,
  height: TinySide,
  grade: Grade,
) {
  paper = paper_for(make(seed, Sea { width, height }, grade).puzzle)
  expect paper.stalls(sees_crossings: false) == (grade != :easy)
  expect paper.stalls(sees_crossings: true) == (grade == :hard)
}

test "a puzzle has a second way to meet its numbers just when it's hard" (
  seed: u32,
  width: TinySide,
  height: TinySide,
  grade: Grade,
) {
  paper = paper_for(make(seed, Sea { width, height }, grade).puzzle)
  expect (paper.completions().size > 1) == (grade == :hard)
}

test "the solver stalls on a raw network just when a plain one does" (seed: u32, side: TinySide) {
  var rng = random.new(seed)
  puzzle = Network.grow(edit rng, Sea { width: side, height: side }).puzzle()
  paper = paper_for(puzzle)
  expect solve(puzzle, :easy).is_finished() == not paper.stalls(sees_crossings: false)
  expect solve(puzzle, :medium).is_finished() == not paper.stalls(sees_crossings: true)
}

test "a puzzle reaches every edge of its map" (seed: u32, width: TinySide, grade: Grade) {
  sites = make(seed, Sea { width, height: 8 }, grade).puzzle.sites
  columns = sites.map(site => site.x)
  rows = sites.map(site => site.y)
  expect columns.min() == 0 and columns.max() == width - 1 and rows.min() == 0 and rows.max() == 7
}

// The rules in NOTES.md and README.md that make a puzzle worth printing.
fn expect_worth_printing(seed: Int, sea: Sea, grade: Grade, fewest_routes: Int) {
  graded = make(seed, sea, grade)
  paper = paper_for(graded.puzzle)

  islands = graded.puzzle.sites.size
  expect paper.numbers.size == islands and 3 * islands <= sea.width * sea.height <= 5 * islands
  for (x, y), _ in paper.numbers {
    expect not paper.numbers.has((x + 1, y)) and not paper.numbers.has((x, y + 1))
  }

  if grade != :easy {
    expect 3 * paper.undecided(sees_crossings: grade == :hard) >= paper.pairs.size
  }

  routes = graded.steps.filter_map(step => if step is :rule_out(note) { note.lane } else { none })
  expect if grade == :hard { Set.of(routes).size >= fewest_routes } else { routes.is_empty() }
  expect routes.size <= 10
}

test "a puzzle fills its map, and needs its grade's argument for a third of its routes" (
  seed: u32,
  width: TinySide,
  height: TinySide,
  grade: Grade,
) {
  expect_worth_printing(seed, Sea { width, height }, grade, fewest_routes: 2)
}

test "a hard puzzle argues about more routes on a larger map, in ten notes at most" {
  set_time_limit(120s)
  (side, routes) = each((12, 3), (17, 4), (21, 5), (26, 6))
  expect_worth_printing(each(1, 5), Sea { width: Side(side), height: Side(side) }, :hard, routes)
}

test "the largest medium puzzle needs crossings for a third of its routes" {
  set_time_limit(120s)
  expect_worth_printing(1, Sea { width: 26, height: 26 }, :medium, fewest_routes: 0)
}
