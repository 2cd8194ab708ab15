// The first few bridges of the key, which can be printed on the puzzle's map to get a reader going.
import ./graded { Graded }
import ./solver { Step }

pub data TooManyStarters { most: Int, obstacle: Obstacle }

// Why a puzzle can't take one more.
pub table Obstacle | reason: LogLine {
  nothing_left     | "one more would leave no bridge to draw"
}

// The steps that the key gives a number, in order.
fn numbered(graded: Graded) -> List<Step> { graded.steps.filter(step => step is :build(_, _)) }

// How many bridges each lane has, once those that the key numbers 1 to `count` are drawn.
pub fn given_bridges(graded: Graded, count: Int) -> List<Int> {
  var bridges = List.filled(graded.puzzle.lanes.size, 0)
  for step in numbered(graded)[..count] {
    if step is :build(lane, built) { bridges[lane] = built }
  }

  bridges
}

// Fails with TooManyStarters if the puzzle can't take this many.
pub fn expect_room(graded: Graded, wanted: Int) {
  most = numbered(graded).size - 1
  if wanted > most { fail TooManyStarters { most, obstacle: :nothing_left } }
}
