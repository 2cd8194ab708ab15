// Looks for a key to a hard puzzle that has few enough notes to print. How many the solver makes
// depends on the order in which it reads the lanes. So this tries the same things whichever way
// round the puzzle is, and finds a key for all eight of its forms or for none.
import ./cut_off { all_cut_offs, simplest_cut_off }
import ./geometry { Point, Span }
import ./puzzle { Puzzle }
import ./reasoning { leads_to }
import ./solution { is_solution, is_unsolvable }
import ./solver {
  Reworked, Solver, Step, argued_lanes, indexes, max_trials, note_count, run, without_detours,
}

// The key has room to explain this many cut-off arguments.
pub const max_notes = 10

// It's `undecided` if the trials ran out on a key that might have been short enough.
pub type Outcome = found(List<Step>) | not_found | undecided

spec fn solves(puzzle: Puzzle, steps: [Step]) -> Bool {
  every answer: List<Int> {
    if is_solution(puzzle, answer) { leads_to(puzzle, :hard, steps, answer, given: []) }
  }
}

spec fn is_short_key(puzzle: Puzzle, steps: [Step]) -> Bool {
  solves(puzzle, steps) and steps.count(step => step is :rule_out(_)) <= 10
}

pub fn outcome_of(key: Reworked) -> Outcome {
  notes = if key.is_done { note_count(key.steps) } else { key.vital_lanes }
  if notes > max_notes { return :not_found }
  if key.is_done { :found(key.steps) } else { :undecided }
}

// The eight ways to turn or mirror a map are numbered from 0, which leaves it as it is.
const form_count = 8

fn turned(site: Point, form: Int) -> Point {
  x = if form % 2 == 0 { site.x } else { -site.x }
  y = if form / 2 % 2 == 0 { site.y } else { -site.y }
  if form / 4 == 0 { Point { x, y } } else { Point { x: y, y: x } }
}

// The lanes in the order that they'd have if the puzzle had been typed in this form.
fn reading_order(puzzle: Puzzle, form: Int) -> List<Size> {
  sites = puzzle.sites.map(site => turned(site, form))
  indexes(puzzle.lanes.size).sorted_by(lane => {
    span = Span.between(sites[puzzle.lanes[lane].from], sites[puzzle.lanes[lane].to])
    (span.from.y, span.from.x, span.to.y, span.to.x)
  })
}

// Whether the puzzle can be finished with notes on just these lanes. That doesn't depend on which
// are made first, so this takes them as they come, and is far quicker than the solver.
fn can_finish(puzzle: Puzzle, lanes: [Size], edit trials: Int) -> Bool {
  proved require not is_unsolvable(puzzle)

  var solver = Solver.before_notes(puzzle), has_noted = true
  while has_noted {
    has_noted = false
    trials -= lanes.size
    for lane in lanes {
      note = simplest_cut_off(puzzle, solver.bounds, [lane]) else continue
      solver.follow(puzzle, note)
      has_noted = true
    }
  }

  solver.is_finished()
}

// Whether more than ten of these lanes can't be left out, so that taking out detours won't help.
fn has_too_many_vital(puzzle: Puzzle, lanes: [Size], edit trials: Int) -> Bool {
  proved require not is_unsolvable(puzzle)

  var vital = 0
  for lane in lanes.reversed() {
    if trials <= 0 or vital > max_notes { break }
    if not can_finish(puzzle, lanes.filter(other => other != lane), edit trials) { vital += 1 }
  }

  vital > max_notes
}

// The key that the solver would give first, if the puzzle had been typed in this form.
fn key_as_turned(puzzle: Puzzle, form: Int, edit trials: Int) -> Outcome {
  proved require not is_unsolvable(puzzle)
  claim if result is :found(steps) { is_short_key(puzzle, steps) }

  if trials <= 0 { return :undecided }
  solver = run(puzzle, :hard, cut_off_lanes: reading_order(puzzle, form))
  trials -= puzzle.lanes.size * note_count(solver.steps)
  if not solver.is_finished() { return :not_found }
  if has_too_many_vital(puzzle, argued_lanes(solver.steps), edit trials) { return :not_found }

  key = without_detours(puzzle, solver, trials)
  trials = key.trials_left
  outcome_of(key)
}

// The solver's own key if it's short enough, or else that of another form. Those seven share as
// many trials as it had.
fn simplest_key(puzzle: Puzzle, finished: Solver) -> Outcome {
  proved require not is_unsolvable(puzzle) and solves(puzzle, finished.steps)
  claim if result is :found(steps) { is_short_key(puzzle, steps) }
  claim if outcome_of(without_detours(puzzle, finished)) is :found(steps) {
    result == :found(steps)
  }

  var outcome = outcome_of(without_detours(puzzle, finished)), trials = max_trials
  if outcome is :found(_) { return outcome }
  for form in 1..form_count {
    match key_as_turned(puzzle, form, edit trials) {
      :found(steps) => return :found(steps)
      :undecided => outcome = :undecided
      :not_found => {}
    }
  }

  outcome
}

// The islands in reading order in this form, each with its place relative to the first.
fn outline(puzzle: Puzzle, form: Int) -> List<(Int, Int, Int)> {
  sites = puzzle.sites.map(site => turned(site, form))
  first = sites.min_by(site => (site.y, site.x)) else return []
  indexes(sites.size)
    .map(island => (sites[island].y - first.y, sites[island].x - first.x, puzzle.counts[island]))
    .sorted()
}

// An order of the lanes that's the same whichever way round the puzzle was typed.
fn standard_order(puzzle: Puzzle) -> List<Size> {
  form = indexes(form_count).find_min_by(form => outline(puzzle, form))
  reading_order(puzzle, form else panic("there are eight forms"))
}

// How many unfinished keys are kept after each note.
const max_leaders = 10

// Keeps the solvers that have least left to decide, and only the first to get to each position.
fn rank(edit leaders: List<Solver>, take solver: Solver) {
  claim every leader in leaders { (old leaders).has(leader) or leader == old solver }

  if leaders.any(leader => leader.bounds == solver.bounds) { return }
  gap = solver.bounds.gap()
  leaders.insert(leaders.count(leader => leader.bounds.gap() <= gap), solver)
  leaders.truncate(max_leaders)
}

// Tries each note that can be made next, from each of these positions, and returns the best.
fn one_note_further(puzzle: Puzzle, solvers: [Solver], lanes: [Size]) -> List<Solver> {
  proved require every solver in solvers { solver.awaits_note(puzzle) }
  claim every leader in result { leader.awaits_note(puzzle) }

  var leaders = List<Solver>()
  for solver in solvers {
    for note in all_cut_offs(puzzle, solver.bounds, lanes) {
      var next = copy solver
      next.follow(puzzle, note)
      rank(edit leaders, next)
    }
  }

  leaders
}

// The solver takes the notes that are easiest to see. This takes those that decide the most.
fn boldest_key(puzzle: Puzzle) -> List<Step>? {
  proved require not is_unsolvable(puzzle)
  claim if result is some(steps) { is_short_key(puzzle, steps) }

  lanes = standard_order(puzzle)
  var leaders: List<Solver> = [Solver.before_notes(puzzle)]
  loop {
    best = try leaders.first()
    if note_count(best.steps) > max_notes { return none }
    if best.is_finished() { return best.steps }
    leaders = one_note_further(puzzle, leaders, lanes)
  }
}

// `solver` has got as far as it can with no note on a crossing. Those and other bold notes are
// harder to see, so they're only used if simple ones won't do.
pub fn find_short_key(puzzle: Puzzle, solver: Solver) -> Outcome {
  proved require not is_unsolvable(puzzle)
  proved require if solver.is_finished() { solves(puzzle, solver.steps) }
  claim if result is :found(steps) { is_short_key(puzzle, steps) }
  claim if solver.is_finished() and outcome_of(without_detours(puzzle, solver)) is :found(steps) {
    result == :found(steps)
  }

  outcome: Outcome = if solver.is_finished() { simplest_key(puzzle, solver) } else { :not_found }
  if outcome is :found(_) { return outcome }
  if boldest_key(puzzle) is some(steps) { :found(steps) } else { outcome }
}
