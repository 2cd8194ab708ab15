// The first few bridges of the key, which can be printed on the puzzle's map to get a reader going.
import ./bounds { Bounds }
import ./graded { Graded }
import ./puzzle { Puzzle }
import ./search { max_passes, search }
import ./solver { Grade, Step, solve }

pub data TooManyStarters { most: Int, obstacle: Obstacle }

// Why a puzzle can't take one more.
pub table Obstacle | reason: LogLine {
  nothing_left     | "one more would leave no bridge to draw"
  too_easy         | "one more would make it easier than its grade"
  no_decoy         | "with one more it wouldn't depend on keeping the map connected"
  undecided        | "the search reached its limit before it could tell if it's still hard with one more"
}

// The steps that the key gives a number, in order.
fn numbered(graded: Graded) -> List<Step> { graded.steps.filter(step => step is :build(_, _)) }

// How many bridges each lane has, once those that the key numbers 1 to `count` are drawn.
pub fn given_bridges(graded: Graded, count: Int) -> List<Int> {
  var bridges = List.filled(graded.puzzle.lanes.size, 0)
  for step in numbered(graded)[..count] {
    if step is :build(lane, built) { bridges[lane] = built }
  }

  bridges
}

// Fails with TooManyStarters if the puzzle can't take this many. What's left for the reader has to
// deserve the grade that's printed above it. `passes` limits all of the searches together.
pub fn expect_room(graded: Graded, wanted: Int, passes: Int = max_passes) {
  puzzle = graded.puzzle
  total = numbered(graded).size
  var decoy: List<Int>? = none, passes_left = passes
  for most in 0..wanted {
    if most + 1 >= total { fail TooManyStarters { most, obstacle: :nothing_left } }

    given = given_bridges(graded, most + 1)
    if grade_below(graded.grade) is some(lower) and solve(puzzle, lower, given).is_finished() {
      fail TooManyStarters { most, obstacle: :too_easy }
    }

    // A hard puzzle also has to keep a decoy, and the last one that was found will usually do.
    if graded.grade != :hard or (decoy is some(known) and includes(known, given)) { continue }
    decoys = search(puzzle, :decoys, bounds_from(puzzle, given), edit passes_left)
    decoy = decoys.found.first_where(found => includes(found, given))
    if decoy is none {
      fail TooManyStarters { most, obstacle: if decoys.is_all { :no_decoy } else { :undecided } }
    }
  }
}

fn includes(bridges: [Int], given: [Int]) -> Bool {
  every lane, count in given { count <= bridges[lane] }
}

fn bounds_from(puzzle: Puzzle, given: [Int]) -> Bounds {
  var bounds = Bounds(puzzle)
  for lane, count in given {
    bounds.build(puzzle, lane, count)
    bounds.block_crossers(puzzle, lane)
  }

  bounds
}

table grade_below(grade: Grade) -> Grade? {
  :easy   => none
  :medium => :easy
  :hard   => :medium
}
