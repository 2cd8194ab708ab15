import ./diagrams { puzzle_of }
import ./solver { argued_lanes }

fn grade_of(diagram: Str) -> Grade? { Graded.of(puzzle_of(diagram))?.grade }

test "a puzzle gets the lowest grade that solves it" {
  expect grade_of("1.3.4.2") == :easy
  expect grade_of("2.2..\n.....\n3...2\n.....\n..1..\n.....\n3...3") == :medium
  expect grade_of("1.1\n...\n2.2") == :hard
}

test "a puzzle with two solutions gets no grade" { expect grade_of("3.3\n...\n3.3") is none }

test "a puzzle that stalls the solver isn't hard if its numbers alone have one answer" {
  diagram = """
    2..2..2
    .......
    3.2.3.2
    .......
    3..1...
    ..2.3..
    1......
    """
  expect not solve(puzzle_of(diagram), :medium).is_finished()
  expect solve(puzzle_of(diagram), :hard).is_finished()
  expect grade_of(diagram) is none
}

test "islands that can't all be connected get no grade" {
  expect grade_of("1.1....\n.......\n....1.1") is none
}

test "the steps leave out an argument that leads nowhere" {
  // The 1s can't be joined, but it's the lane beside them that decides the puzzle.
  puzzle = puzzle_of("1.1.2\n.....\n2.2.2")
  graded = Graded.of(puzzle) else panic("it has one solution")
  expect argued_lanes(solve(puzzle, :hard).steps) == [0, 2]
  expect argued_lanes(graded.steps) == [2]
}
