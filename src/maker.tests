import random
import ./model { Cell, Paper }

type SmallSide = Int where 7 <= it <= 10

fn cell(point: Point) -> Cell { (point.x, point.y) }

fn paper_for(puzzle: Puzzle) -> Paper {
  Paper(
    Map.of_pairs(List.filled_by(puzzle.sites.size, i => (cell(puzzle.sites[i]), puzzle.counts[i])))
  )
}

// The answer, as the model would write it.
fn answer_on(paper: Paper, graded: Graded) -> List<Int> {
  var drawn = paper.drawn
  for index, lane in graded.puzzle.lanes {
    span = lane.span(graded.puzzle.sites)
    drawn[paper.pair(cell(span.from), cell(span.to))] = graded.answer[index]
  }

  drawn
}

test "trying every possibility finds the answer, and no other" (
  seed: u32,
  width: SmallSide,
  height: SmallSide,
  grade: Grade,
) {
  graded = make(seed, Sea { width, height }, grade)
  paper = paper_for(graded.puzzle)
  expect paper.solutions() == [answer_on(paper, graded)]
}

test "a plain solver stalls on just the grades that it should" (
  seed: u32,
  width: SmallSide,
  height: SmallSide,
  grade: Grade,
) {
  paper = paper_for(make(seed, Sea { width, height }, grade).puzzle)
  expect paper.stalls(sees_crossings: false) == (grade != :easy)
  expect paper.stalls(sees_crossings: true) == (grade == :hard)
}

test "the solver stalls on a raw network just when a plain one does" (seed: u32, side: SmallSide) {
  var rng = random.new(seed)
  puzzle = Network.grow(edit rng, Sea { width: side, height: side }).puzzle()
  paper = paper_for(puzzle)
  expect solve(puzzle, :easy).is_finished() == not paper.stalls(sees_crossings: false)
  expect solve(puzzle, :medium).is_finished() == not paper.stalls(sees_crossings: true)
}

test "a puzzle reaches every edge of its map" (seed: u32, width: SmallSide, grade: Grade) {
  sites = make(seed, Sea { width, height: 8 }, grade).puzzle.sites
  columns = sites.map(site => site.x)
  rows = sites.map(site => site.y)
  expect columns.min() == 0 and columns.max() == width - 1 and rows.min() == 0 and rows.max() == 7
}

test "a hard puzzle needs several cut-off arguments, and no more than the key can hold" (
  seed: u32,
) {
  steps = make(seed, Sea { width: 9, height: 9 }, :hard).steps
  expect 2 <= steps.count(step => step is :rule_out(_)) <= 10
}
