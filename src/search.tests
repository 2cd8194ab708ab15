import random
import ./diagrams { paper_for, puzzle_of, rough_puzzle }
import ./geometry { Sea }
import ./network { Network }
import ./samples { TinySide }

test "two pairs that only join each other are a decoy" {
  expect has_decoy(puzzle_of("1.1\n...\n2.2"))
}

test "a solution isn't a decoy, even if there are two" {
  expect not has_decoy(puzzle_of(each("1.3.4.2", "3.3\n...\n3.3")))
}

test "a decoy is found just when trying every possibility finds one" (seed: u32, side: TinySide) {
  var rng = random.new(seed)
  puzzle = Network.grow(edit rng, Sea { width: side, height: side }).puzzle()
  paper = paper_for(puzzle)
  expect has_decoy(puzzle) == (paper.completions().size > paper.solutions().size)
}

fn findings(puzzle: Puzzle, goal: Goal, passes: Int = max_passes) -> Findings {
  var passes_left = passes
  search(puzzle, goal, Bounds(puzzle), edit passes_left)
}

test "a search finds no solution, one, or two of several" {
  expect findings(puzzle_of("1.1\n...\n1.1"), :solutions) == Findings { found: [], is_all: true }
  expect findings(puzzle_of("2.2\n...\n2.2"), :solutions)
    == Findings { found: [[1, 1, 1, 1]], is_all: true }
  expect findings(puzzle_of("3.3\n...\n3.3"), :solutions).found == [[1, 2, 2, 1], [2, 1, 1, 2]]
}

test "a search finds as many as it should, or says that it stopped short" (
  seed: u32,
  goal: Goal,
  few: u8,
) {
  puzzle = rough_puzzle(seed)
  paper = paper_for(puzzle)
  solutions = paper.solutions().size
  count = if goal == :solutions { solutions } else { paper.completions().size - solutions }

  full = findings(puzzle, goal)
  expect full.found.size == min(count, goal.enough) and (full.is_all or count >= goal.enough)

  short = findings(puzzle, goal, passes: few % 16)
  expect if short.is_all { short.found.size == count } else { short.found.size <= count }
}

test "a search uses up passes, so that the next has fewer" {
  puzzle = puzzle_of("2.2\n...\n2.2")
  var passes = 100
  expect search(puzzle, :solutions, Bounds(puzzle), edit passes).is_all and 0 < passes < 100
}

test "a search gives up when its passes run out" {
  expect findings(puzzle_of("2.2\n...\n2.2"), each(Goal.all), passes: 1)
    == Findings { found: [], is_all: false }
}
