// Looks for a key among those that the solver gives a puzzle's eight forms. The solver takes the
// notes that are easiest to see, and how many it makes depends on the order of the lanes.
import ../cut_off { simplest_cut_off }
import ../puzzle { Puzzle }
import ../solution { is_unsolvable }
import ../solver { Solver, argued_lanes, max_trials, note_count, run, without_detours }
import ./forms { form_count, lane_order }
import ./short_key { Outcome, is_short_key, max_notes, outcome_of, solves }

// Whether the puzzle can be finished with notes on just these lanes. That doesn't depend on which
// are made first, so this takes them as they come, and is far quicker than the solver.
fn can_finish(puzzle: Puzzle, lanes: [Size], edit trials: Int) -> Bool {
  proved require not is_unsolvable(puzzle)

  var solver = Solver.before_notes(puzzle), has_noted = true
  while has_noted {
    has_noted = false
    trials -= lanes.size
    for lane in lanes {
      note = simplest_cut_off(puzzle, solver.bounds, [lane]) else continue
      solver.follow(puzzle, note)
      has_noted = true
    }
  }

  solver.is_finished()
}

// Whether more than ten of these lanes can't be left out, so that taking out detours won't help.
fn has_too_many_vital(puzzle: Puzzle, lanes: [Size], edit trials: Int) -> Bool {
  proved require not is_unsolvable(puzzle)

  var vital = 0
  for lane in lanes.reversed() {
    if trials <= 0 or vital > max_notes { break }
    if not can_finish(puzzle, lanes.filter(other => other != lane), edit trials) { vital += 1 }
  }

  vital > max_notes
}

// The key that the solver would give first, if the puzzle had been typed in this form.
fn key_as_turned(puzzle: Puzzle, form: Int, edit trials: Int) -> Outcome {
  proved require not is_unsolvable(puzzle)
  claim if result is :found(steps) { is_short_key(puzzle, steps) }

  if trials <= 0 { return :undecided }
  solver = run(puzzle, :hard, cut_off_lanes: lane_order(puzzle, form))
  trials -= puzzle.lanes.size * note_count(solver.steps)
  if not solver.is_finished() { return :not_found }
  if has_too_many_vital(puzzle, argued_lanes(solver.steps), edit trials) { return :not_found }

  key = without_detours(puzzle, solver, trials)
  trials = key.trials_left
  outcome_of(key)
}

// The solver's own key if it's short enough, or else that of another form. Those seven share as
// many trials as it had.
pub fn simplest_key(puzzle: Puzzle, finished: Solver) -> Outcome {
  proved require not is_unsolvable(puzzle) and solves(puzzle, finished.steps)
  claim if result is :found(steps) { is_short_key(puzzle, steps) }
  claim if outcome_of(without_detours(puzzle, finished)) is :found(steps) {
    result == :found(steps)
  }

  var outcome = outcome_of(without_detours(puzzle, finished)), trials = max_trials
  if outcome is :found(_) { return outcome }
  for form in 1..form_count {
    match key_as_turned(puzzle, form, edit trials) {
      :found(steps) => return :found(steps)
      :undecided => outcome = :undecided
      :not_found => {}
    }
  }

  outcome
}
