// The first few bridges of the key, which can be printed on the puzzle's map to get a reader going.
import ./graded { Graded }
import ./solver { Grade, Step, solve }

pub data TooManyStarters { most: Int, obstacle: Obstacle }

// Why a puzzle can't take one more.
pub table Obstacle | reason: LogLine {
  nothing_left     | "one more would leave no bridge to draw"
  too_easy         | "one more would make it easier than its grade"
}

// The steps that the key gives a number, in order.
fn numbered(graded: Graded) -> List<Step> { graded.steps.filter(step => step is :build(_, _)) }

// How many bridges each lane has, once those that the key numbers 1 to `count` are drawn.
pub fn given_bridges(graded: Graded, count: Int) -> List<Int> {
  var bridges = List.filled(graded.puzzle.lanes.size, 0)
  for step in numbered(graded)[..count] {
    if step is :build(lane, built) { bridges[lane] = built }
  }

  bridges
}

// Fails with TooManyStarters if the puzzle can't take this many. What's left for the reader has to
// deserve the grade that's printed above it.
pub fn expect_room(graded: Graded, wanted: Int) {
  total = numbered(graded).size
  for most in 0..wanted {
    if most + 1 >= total { fail TooManyStarters { most, obstacle: :nothing_left } }

    given = given_bridges(graded, most + 1)
    if grade_below(graded.grade) is some(lower)
        and solve(graded.puzzle, lower, given).is_finished() {
      fail TooManyStarters { most, obstacle: :too_easy }
    }
  }
}

table grade_below(grade: Grade) -> Grade? {
  :easy   => none
  :medium => :easy
  :hard   => :medium
}
