import ./diagrams { puzzle_of }

test "a lane joins neighbors, and doesn't pass over an island" {
  puzzle = puzzle_of("""
    1.3.1
    .....
    ..1..
    """)
  expect puzzle.lanes.map(lane => (lane.from, lane.to)) == [(0, 1), (1, 2), (1, 3)]
  expect puzzle.lanes_at == [[0], [0, 1, 2], [1], [2]]
  expect puzzle.crossers.all(crossers => crossers.is_empty())
}

test "a lane knows every lane that crosses it" {
  puzzle = puzzle_of("""
    .1.1.
    1...1
    .1.1.
    """)
  expect puzzle.lanes.map(lane => (lane.from, lane.to)) == [(0, 1), (0, 4), (1, 5), (2, 3), (4, 5)]
  expect puzzle.crossers == [[], [3], [3], [1, 2], []]
}
