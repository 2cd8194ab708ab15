// The first few bridges of the key, which can be printed on the puzzle's map to get a reader going.
import ./bounds { Bounds }
import ./graded { Graded }
import ./puzzle { Puzzle }
import ./reasoning { is_beyond, marks_after, never_guesses, starts_workably }
import ./search { max_passes, search }
import ./solution { has_bridges, is_decoy, needs_connecting }
import ./solver { Grade, solve }

pub data TooManyStarters { most: Int, obstacle: Obstacle }

// Why a puzzle can't take one more.
pub table Obstacle | reason: LogLine {
  nothing_left     | "one more would leave no bridge to draw"
  too_easy         | "one more would make it easier than its grade"
  no_decoy         | "with one more it wouldn't depend on keeping the map connected"
  undecided        | "the search reached its limit before it could tell if it's still hard with one more"
}

// A reader who follows the key's steps as far as its number `count` has drawn just these bridges.
spec fn are_numbered(graded: Graded, count: Int, bridges: [Int], done: Int) -> Bool {
  0 <= done <= graded.steps.size
    and graded.steps[..done].count(step => step is :build(_, _))
      == min(count, graded.steps.count(step => step is :build(_, _)))
    and bridges == marks_after(graded.puzzle, graded.grade, graded.steps[..done], given: []).drawn
}

// How many bridges each lane has, once those that the key numbers 1 to `count` are drawn.
pub fn given_bridges(graded: Graded, count: Int) -> List<Int> {
  require count >= 0
  claim any done: Int { are_numbered(graded, count, result, done) }
  claim result.size == graded.answer.size and has_bridges(graded.answer, result)

  var bridges = List.filled(graded.puzzle.lanes.size, 0)
  for done, number in graded.step_numbers() {
    invariant graded.steps[..done].count(earlier => earlier is :build(_, _)) <= count
    invariant bridges
      == marks_after(graded.puzzle, graded.grade, graded.steps[..done], given: []).drawn

    proof starts_workably(graded.puzzle, graded.grade, graded.steps, done + 1)
    :build(lane, built) = graded.steps[done] else continue
    if number > count {
      proof never_guesses(graded.puzzle, graded.grade, graded.steps[..done], graded.answer, [])
      prove are_numbered(graded, count, bridges, done)
      return bridges
    }

    bridges[lane] = built
  }

  prove are_numbered(graded, count, bridges, graded.steps.size)
  bridges
}

// With these bridges printed, there's still one to draw, and the puzzle deserves its grade.
pub spec fn is_unspoiled(graded: Graded, given: [Int]) -> Bool {
  given != graded.answer
    and (if graded.grade == :medium { is_beyond(graded.puzzle, :easy, given) })
    and if graded.grade == :hard {
      is_beyond(graded.puzzle, :medium, given) and needs_connecting(graded.puzzle, given)
    }
}

// Fails with TooManyStarters if the puzzle can't take this many. What's left for the reader has to
// deserve the grade that's printed above it. `passes` limits all of the searches together.
pub fn expect_room(graded: Graded, wanted: Int, passes: Int = max_passes) {
  require wanted >= 0
  claim if succeeds and wanted > 0 { is_unspoiled(graded, given_bridges(graded, wanted)) }
  claim if fails limit {
    0 <= limit.most < wanted
      and (limit.most == 0 or is_unspoiled(graded, given_bridges(graded, limit.most)))
      and (limit.obstacle == :undecided
        or not is_unspoiled(graded, given_bridges(graded, limit.most + 1)))
  }

  puzzle = graded.puzzle
  var decoy: List<Int>? = none, passes_left = passes
  for most in 0..wanted {
    invariant most == 0 or is_unspoiled(graded, given_bridges(graded, most))
    invariant if decoy is some(known) { is_decoy(puzzle, known) }

    given = given_bridges(graded, most + 1)
    if given == graded.answer { fail TooManyStarters { most, obstacle: :nothing_left } }
    if grade_below(graded.grade) is some(lower) and solve(puzzle, lower, given).is_finished() {
      fail TooManyStarters { most, obstacle: :too_easy }
    }

    // A hard puzzle also has to keep a decoy, and the last one that was found will usually do.
    if graded.grade != :hard or (decoy is some(known) and includes(known, given)) { continue }
    decoys = search(puzzle, :decoys, bounds_from(puzzle, given), edit passes_left)
    decoy = decoys.found.first_where(found => includes(found, given))
    if decoy is none {
      fail TooManyStarters { most, obstacle: if decoys.is_all { :no_decoy } else { :undecided } }
    }
  }
}

fn includes(bridges: [Int], given: [Int]) -> Bool {
  claim result == has_bridges(bridges, given)

  given.size <= bridges.size and every lane, count in given { count <= bridges[lane] }
}

fn bounds_from(puzzle: Puzzle, given: [Int]) -> Bounds {
  claim every bridges: List<Int> {
    if is_decoy(puzzle, bridges) and has_bridges(bridges, given) { result.allows(bridges) }
  }

  var bounds = Bounds(puzzle)
  for lane, count in given {
    bounds.build(puzzle, lane, count)
    bounds.block_crossers(puzzle, lane)
  }

  bounds
}

table grade_below(grade: Grade) -> Grade? {
  :easy   => none
  :medium => :easy
  :hard   => :medium
}
