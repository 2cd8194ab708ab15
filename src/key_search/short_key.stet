// Finds a key to a hard puzzle that has few enough notes to print. Both of its searches try the
// same things whichever way round the puzzle is, so it finds a key for all eight forms or for none.
import ../puzzle { Puzzle }
import ../reasoning { leads_to }
import ../solution { is_solution, is_unsolvable }
import ../solver { Solver, Step, solve }
import ./bold_key { boldest_key }
import ./detours { own_key }
import ./simple_key { simplest_key }

// The key has room to explain this many cut-off arguments.
pub const max_notes = 10

// It's `undecided` if the trials ran out on a key that might have been short enough.
pub type Outcome = found(List<Step>) | not_found | undecided

pub spec fn solves(puzzle: Puzzle, steps: [Step]) -> Bool {
  every answer: List<Int> {
    if is_solution(puzzle, answer) { leads_to(puzzle, :hard, steps, answer, given: []) }
  }
}

pub spec fn is_short_key(puzzle: Puzzle, steps: [Step]) -> Bool {
  solves(puzzle, steps) and steps.count(step => step is :rule_out(_)) <= 10
}

// `solver` has got as far as it can with no note on a crossing. Those and other bold notes are
// harder to see, so they're only used if simple ones won't do.
pub fn find_short_key(puzzle: Puzzle, solver: Solver) -> Outcome {
  proved require not is_unsolvable(puzzle) and solver == solve(puzzle, :hard)
  proved require if solver.is_finished() { solves(puzzle, solver.steps) }
  claim if result is :found(steps) { is_short_key(puzzle, steps) }
  claim if own_key(puzzle) is some(key) and key.outcome() is :found(steps) {
    result == :found(steps)
  }

  outcome: Outcome = if solver.is_finished() { simplest_key(puzzle, solver) } else { :not_found }
  if outcome is :found(_) { return outcome }
  if boldest_key(puzzle) is some(steps) { :found(steps) } else { outcome }
}
