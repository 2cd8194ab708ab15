// A puzzle that's fit to print. The pages take nothing else, so these claims hold for every
// puzzle that reaches them, however it was made.
import ./puzzle { Puzzle }
import ./reasoning { is_beyond, leads_to }
import ./search { has_decoy }
import ./solution { follows_rules, is_solution, needs_connecting }
import ./solver { Grade, Step, solve, without_detours }

pub type Graded {
  pub readonly puzzle: Puzzle,
  pub readonly grade: Grade,
  pub readonly answer: List<Int>,  // The number of bridges in each lane.
  pub readonly steps: List<Step>,  // A way to work the answer out.
}
  claim is_solution(@puzzle, @answer)
  claim every other: List<Int> {
    if is_solution(@puzzle, other) { other == @answer }
  }
  // The key's order can be followed with the grade's own arguments, and it ends at the answer.
  claim leads_to(@puzzle, @grade, @steps, @answer)
  claim if @grade == :hard { stalls(@puzzle, :medium) }
  claim if @grade != :easy { stalls(@puzzle, :easy) }
  // A stall isn't just this solver's: no steps of a lower grade would solve the puzzle.
  claim if @grade == :hard { is_beyond(@puzzle, :medium) }
  claim if @grade != :easy { is_beyond(@puzzle, :easy) }
  // Nor would any other argument solve a hard puzzle, unless it kept the map connected.
  claim if @grade == :hard { needs_connecting(@puzzle) }

fn stalls(puzzle: Puzzle, grade: Grade) -> Bool { not solve(puzzle, grade).is_finished() }

fn lowest_possible_grade(puzzle: Puzzle) -> Grade {
  if not stalls(puzzle, :easy) { return :easy }
  if not stalls(puzzle, :medium) { return :medium }
  :hard
}

// Returns none if the solver stalls even with all of its arguments, ends with no solution, or
// argues about cut-off groups where the numbers alone have one answer.
pub fn Graded.of(puzzle: Puzzle) -> Graded? {
  claim if result is some(graded) { graded.puzzle == puzzle }
  claim if result is some(graded) and graded.grade == :hard {
    graded.steps == without_detours(puzzle, solve(puzzle, :hard))
  }

  grade = lowest_possible_grade(puzzle)
  attempt = solve(puzzle, grade)
  answer = attempt.bounds.fewest
  if not attempt.is_finished() or not follows_rules(puzzle, answer) { return none }
  if grade == :hard and not has_decoy(puzzle) { return none }

  steps = if grade.uses_cut_offs { without_detours(puzzle, attempt) } else { attempt.steps }
  Graded { puzzle, grade, answer, steps }
}
