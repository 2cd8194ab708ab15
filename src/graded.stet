// A puzzle that's fit to print. The pages take nothing else, so these claims hold for every
// puzzle that reaches them, however it was made.
import ./bounds { Bounds }
import ./key_search/detours { own_key }
import ./key_search/short_key { find_short_key }
import ./puzzle { Puzzle }
import ./reasoning { is_beyond, leads_to }
import ./refusal { Refusal }
import ./search { max_passes, search }
import ./solution { follows_rules, is_decoy, is_solution, needs_connecting }
import ./solver { Grade, Step, solve }

pub type Graded {
  pub readonly puzzle: Puzzle,
  pub readonly grade: Grade,
  pub readonly answer: List<Int>,  // The number of bridges in each lane.
  pub readonly steps: List<Step>,  // A way to work the answer out.
}
  claim is_solution(@puzzle, @answer)
  claim every other: List<Int> {
    if is_solution(@puzzle, other) { other == @answer }
  }
  // The key's order can be followed with the grade's own arguments, and it ends at the answer.
  claim leads_to(@puzzle, @grade, @steps, @answer, given: [])
  claim if @grade == :hard { stalls(@puzzle, :medium) }
  claim if @grade != :easy { stalls(@puzzle, :easy) }
  // A stall isn't just this solver's: no steps of a lower grade would solve the puzzle.
  claim if @grade == :hard { is_beyond(@puzzle, :medium, given: []) }
  claim if @grade != :easy { is_beyond(@puzzle, :easy, given: []) }
  // Nor would any other argument solve a hard puzzle, unless it kept the map connected.
  claim if @grade == :hard { needs_connecting(@puzzle, given: []) }
  claim if @grade == :hard { @steps.count(step => step is :rule_out(_)) <= 10 }

fn stalls(puzzle: Puzzle, grade: Grade) -> Bool { not solve(puzzle, grade).is_finished() }

fn lowest_possible_grade(puzzle: Puzzle) -> Grade {
  if not stalls(puzzle, :easy) { return :easy }
  if not stalls(puzzle, :medium) { return :medium }
  :hard
}

// Fails with a Refusal if the puzzle isn't fit to print. `passes` limits any search that it takes.
pub fn Graded.of(puzzle: Puzzle, passes: Int = max_passes) -> Graded {
  claim if fails refusal { refusal.is_true_of(puzzle) }
  claim if succeeds { result.puzzle == puzzle }

  // Another key is only looked for if the solver's own won't do.
  claim if succeeds and result.grade == :hard {
    if own_key(puzzle) is some(key) and key.outcome() is :found(steps) { result.steps == steps }
  }

  grade = lowest_possible_grade(puzzle)
  attempt = solve(puzzle, grade)
  furthest = if attempt.is_finished() { attempt } else { solve(puzzle, :hard, may_cross: true) }
  if not furthest.is_finished() { fail reason_for_stall(puzzle, attempt.bounds, passes) }
  answer = furthest.bounds.fewest
  if not follows_rules(puzzle, answer) { fail Refusal.no_solution }

  if grade != :hard {
    return Graded { puzzle, grade, answer, steps: attempt.steps }
  }

  key = find_short_key(puzzle, attempt)
  if key is :not_found { fail Refusal.no_grade(:no_short_key) }

  var passes_left = passes
  decoys = search(puzzle, :decoys, Bounds(puzzle), edit passes_left)
  if decoys.found.is_empty() and decoys.is_all { fail Refusal.no_grade(:no_decoy) }
  if decoys.found.is_empty() { fail Refusal.undecided }
  :found(steps) = key else fail Refusal.undecided
  prove is_decoy(puzzle, decoys.found[0])

  Graded { puzzle, grade, answer, steps }
}

// Why a puzzle is refused, when all of the solver's arguments stall. It searches within `bounds`.
fn reason_for_stall(puzzle: Puzzle, bounds: Bounds, passes: Int) -> Refusal {
  proved require bounds.is_sound(puzzle)
    and is_beyond(puzzle, :medium, given: [])
    and not solve(puzzle, :hard, may_cross: true).is_finished()
  claim result.is_true_of(puzzle)

  var passes_left = passes
  solutions = search(puzzle, :solutions, bounds, edit passes_left)
  if solutions.found is [first, second, ..] {
    for index, lane in puzzle.lanes {
      if first[index] != second[index] { return :several_solutions(lane.span(puzzle.sites)) }
    }

    panic("a search never finds the same solution twice")
  }

  if not solutions.is_all { return :undecided }
  if solutions.found.is_empty() { :no_solution } else { :no_grade(:solver_stalls) }
}
