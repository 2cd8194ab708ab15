import ./diagrams { puzzle_of, rough_puzzle }

test "capacity alone solves a chain, working along it" {
  solver = solve(puzzle_of("1.3.4.2"), :easy)
  expect solver.is_finished()
  expect solver.steps == [:build(0, 1), :build(1, 2), :build(2, 2)]
}

test "a puzzle with two solutions gets only the bridges that they share" {
  solver = solve(puzzle_of("3.3\n...\n3.3"), :hard)
  expect not solver.is_finished()
  expect solver.bounds.fewest == [1, 1, 1, 1] and solver.bounds.most == [2, 2, 2, 2]
}

test "a blocked crossing gets past a stall" {
  puzzle = puzzle_of("""
    2.2..
    .....
    3...2
    .....
    ..1..
    .....
    3...3
    """)
  expect not solve(puzzle, :easy).is_finished()
  expect solve(puzzle, :medium).is_finished()
}

test "a cut-off group gets past a stall that crossings don't" {
  puzzle = puzzle_of("1.1\n...\n2.2")
  expect not solve(puzzle, :medium).is_finished()

  solver = solve(puzzle, :hard)
  expect solver.is_finished() and solver.bounds.fewest == [0, 1, 1, 1]
  expect solver.steps.has(:rule_out(CutOff { lane: 0, supposed: 1, group: [0, 1] }))
}

test "a given bridge gets past a stall, and may still get a second" {
  solver = solve(puzzle_of("1.1\n...\n2.2"), :easy, given: [0, 1, 0, 0])
  expect solver.is_finished() and solver.bounds.fewest == [0, 1, 1, 1]
  expect solve(puzzle_of("2.2"), :easy, given: [1]).steps == [:build(0, 1), :build(0, 2)]
}

test "the solver stops at an island that can't have its number" {
  expect solve(puzzle_of("1.4.2"), each(Grade.all)).steps == [:build(0, 1), :build(1, 2)]
}

test "numbers that contradict each other never overfill a lane" (seed: u32, grade: Grade) {
  bounds = solve(rough_puzzle(seed), grade).bounds
  for lane, fewest in bounds.fewest { expect 0 <= fewest <= bounds.most[lane] <= 2 }
}
