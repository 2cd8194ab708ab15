import ./diagrams { puzzle_of }

// Its lanes are the top, the left, the right and the bottom.
fn square(number: Int) -> Puzzle { puzzle_of("{number}.{number}\n...\n{number}.{number}") }

test "every island has to have exactly its number" {
  expect follows_rules(square(2), [1, 1, 1, 1])
  expect not follows_rules(square(2), [1, 1, 1, 0]) and not follows_rules(square(2), [1, 1, 1, 2])
  expect not follows_rules(square(2), [1, 1, 1])
}

test "a lane holds two bridges at most" {
  expect follows_rules(square(4), [2, 2, 2, 2])
  expect not follows_rules(square(4), [3, 1, 1, 3])
}

test "two groups that each have their numbers aren't a solution" {
  expect not follows_rules(square(2), [2, 0, 0, 2]) and not follows_rules(square(2), [0, 2, 2, 0])
}

test "bridges that cross aren't a solution" {
  puzzle = puzzle_of("""
    2.2..
    .....
    2...1
    .....
    ..1..
    """)
  expect puzzle.lanes.size == 4
  expect not follows_rules(puzzle, [1, 1, 1, 1])
}
