// When the solver stalls it makes any note that it can, and some lead nowhere. This takes those
// detours out. A lane is *vital* if the solver stalls without its notes. It would stall with fewer
// lanes too, so a key with more than ten vital lanes is too long, whatever else is taken out.
//
// Vital lanes are counted in two places, and neither count can stand in for the other:
// - `without_detours` meets them as it works. If its trials run out, that count may still show that
//   the key is too long, which is a better answer than `undecided`.
// - `has_too_many_vital` counts them beforehand, for far fewer trials, so that one hopeless form
//   doesn't use up those of the others. It misses a lane that's only vital once a detour has gone.
import ../cut_off { simplest_cut_off }
import ../puzzle { Puzzle }
import ../reasoning { leads_to }
import ../solution { is_solution, is_unsolvable }
import ../solver { Solver, Step, argued_lanes, note_count, run, solve }
import ./short_key { Outcome, max_notes }

// Each note can take a trial of every lane that may be argued about. This many trials take about
// two seconds on the largest map, and are only needed if the solver argued about some 100 lanes.
pub const max_trials = 1_000_000

// `is_done` is false if the trials ran out, so that some detours may be left.
pub data Reworked { steps: List<Step>, is_done: Bool, vital_lanes: Int }

pub fn Reworked.outcome(self) -> Outcome {
  notes = if @is_done { note_count(@steps) } else { @vital_lanes }
  if notes > max_notes { return :not_found }
  if @is_done { :found(@steps) } else { :undecided }
}

// Reworks a finished solver's steps, so that every lane that's argued about is vital. It takes the
// trials that it uses out of `trials`.
pub fn without_detours(puzzle: Puzzle, finished: Solver, edit trials: Int) -> Reworked {
  claim every answer: List<Int> {
    if is_solution(puzzle, answer) and leads_to(puzzle, :hard, finished.steps, answer, given: []) {
      leads_to(puzzle, :hard, result.steps, answer, given: [])
    }
  }

  var steps = finished.steps, vital_lanes = 0
  for lane in argued_lanes(finished.steps).reversed() {
    lanes = argued_lanes(steps)
    if not lanes.has(lane) { continue }
    if trials <= 0 { return Reworked { steps, is_done: false, vital_lanes } }

    shorter = run(puzzle, :hard, cut_off_lanes: lanes.filter(other => other != lane))
    trials -= lanes.size * note_count(shorter.steps)
    if shorter.is_finished() { steps = shorter.into_steps() } else { vital_lanes += 1 }
  }

  Reworked { steps, is_done: true, vital_lanes }
}

// The solver's own key, or none if it stalls. This is for claims and tests. Other callers already
// have a finished solver, so they save time by going straight to `without_detours`.
pub fn own_key(puzzle: Puzzle) -> Reworked? {
  solver = solve(puzzle, :hard)
  if not solver.is_finished() { return none }

  var trials = max_trials
  without_detours(puzzle, solver, edit trials)
}

// Whether the puzzle can be finished with notes on just these lanes. That doesn't depend on which
// are made first, so this takes them as they come, and is far quicker than the solver.
fn can_finish(puzzle: Puzzle, lanes: [Size], edit trials: Int) -> Bool {
  proved require not is_unsolvable(puzzle)

  var solver = Solver.before_notes(puzzle), has_noted = true
  while has_noted {
    has_noted = false
    trials -= lanes.size
    for lane in lanes {
      note = simplest_cut_off(puzzle, solver.bounds, [lane]) else continue
      solver.follow(puzzle, note)
      has_noted = true
    }
  }

  solver.is_finished()
}

// Whether more than ten of these lanes can't be left out, so that taking out detours won't help.
pub fn has_too_many_vital(puzzle: Puzzle, lanes: [Size], edit trials: Int) -> Bool {
  proved require not is_unsolvable(puzzle)

  var vital = 0
  for lane in lanes.reversed() {
    if trials <= 0 or vital > max_notes { break }
    if not can_finish(puzzle, lanes.filter(other => other != lane), edit trials) { vital += 1 }
  }

  vital > max_notes
}
