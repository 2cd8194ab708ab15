// Looks for a key among those that the solver gives a puzzle's eight forms. The solver takes the
// notes that are easiest to see, and how many it makes depends on the order of the lanes.
import ../puzzle { Puzzle }
import ../solution { is_unsolvable }
import ../solver { Solver, argued_lanes, note_count, run, solve }
import ./detours { has_too_many_vital, max_trials, own_key, without_detours }
import ./forms { form_count, lane_order }
import ./short_key { Outcome, is_short_key, solves }

// The key that the solver would give first, if the puzzle had been typed in this form.
fn key_as_turned(puzzle: Puzzle, form: Int, edit trials: Int) -> Outcome {
  proved require not is_unsolvable(puzzle)
  claim if result is :found(steps) { is_short_key(puzzle, steps) }

  if trials <= 0 { return :undecided }
  solver = run(puzzle, :hard, cut_off_lanes: lane_order(puzzle, form))
  trials -= puzzle.lanes.size * note_count(solver.steps)
  if not solver.is_finished() { return :not_found }
  if has_too_many_vital(puzzle, argued_lanes(solver.steps), edit trials) { return :not_found }

  without_detours(puzzle, solver, edit trials).outcome()
}

// The solver's own key if it's short enough, or else that of another form.
pub fn simplest_key(puzzle: Puzzle, finished: Solver) -> Outcome {
  proved require not is_unsolvable(puzzle) and solves(puzzle, finished.steps)
  proved require finished == solve(puzzle, :hard)
  claim if result is :found(steps) { is_short_key(puzzle, steps) }
  claim if own_key(puzzle) is some(key) and key.outcome() is :found(steps) {
    result == :found(steps)
  }

  var trials = max_trials
  var outcome = without_detours(puzzle, finished, edit trials).outcome()
  if outcome is :found(_) { return outcome }

  trials = max_trials  // The other seven forms share as many again.
  for form in 1..form_count {
    match key_as_turned(puzzle, form, edit trials) {
      :found(steps) => return :found(steps)
      :undecided => outcome = :undecided
      :not_found => {}
    }
  }

  outcome
}
