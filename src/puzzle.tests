import ./diagrams { puzzle_of }

test "a lane joins neighbors, and doesn't pass over an island" {
  puzzle = puzzle_of("""
    1.3.1
    .....
    ..1..
    """)
  expect puzzle.lanes.map(lane => (lane.from, lane.to)) == [(0, 1), (1, 2), (1, 3)]
  expect puzzle.lanes_at == [[0], [0, 1, 2], [1], [2]]
  expect puzzle.crossers.all(crossers => crossers.is_empty())
}

test "a lane knows every lane that crosses it" {
  puzzle = puzzle_of("""
    .1.1.
    1...1
    .1.1.
    """)
  expect puzzle.lanes.map(lane => (lane.from, lane.to)) == [(0, 1), (0, 4), (1, 5), (2, 3), (4, 5)]
  expect puzzle.crossers == [[], [3], [3], [1, 2], []]
}

type Near = Int where 0 <= it <= 6

// The order of these lists decides that of the key, and so which puzzle a seed makes.
test "lanes and their crossers are listed in order" (cells: List<(Near, Near)>) {
  sites = Set.of(cells).keys().sorted().map(((y, x)) => Point { x, y })
  puzzle = Puzzle(sites, sites.map(_ => 1))
  expect puzzle.lanes.map(lane => (lane.from, lane.to)).is_sorted()
  for listed in puzzle.crossers {
    expect listed.is_sorted() and Set.of(listed).size == listed.size
  }
}
