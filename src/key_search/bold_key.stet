// Looks for a key among the notes that decide the most, including those on crossings.
import ../cut_off { all_cut_offs }
import ../puzzle { Puzzle }
import ../solution { is_unsolvable }
import ../solver { Solver, Step, note_count }
import ./forms { standard_order }
import ./short_key { is_short_key, max_notes }

// How many unfinished keys are kept after each note.
const max_leaders = 10

// Keeps the solvers that have least left to decide, and only the first to get to each position.
fn rank(edit leaders: List<Solver>, take solver: Solver) {
  claim every leader in leaders { (old leaders).has(leader) or leader == old solver }

  if leaders.any(leader => leader.bounds == solver.bounds) { return }
  gap = solver.bounds.gap()
  leaders.insert(leaders.count(leader => leader.bounds.gap() <= gap), solver)
  leaders.truncate(max_leaders)
}

// Tries each note that can be made next, from each of these positions, and returns the best.
fn one_note_further(puzzle: Puzzle, solvers: [Solver], lanes: [Size]) -> List<Solver> {
  proved require every solver in solvers { solver.awaits_note(puzzle) }
  claim every leader in result { leader.awaits_note(puzzle) }

  var leaders = List<Solver>()
  for solver in solvers {
    for note in all_cut_offs(puzzle, solver.bounds, lanes) {
      var next = copy solver
      next.follow(puzzle, note)
      rank(edit leaders, next)
    }
  }

  leaders
}

// Adds a note at a time to the leaders, until the best of them is finished or has too many.
pub fn boldest_key(puzzle: Puzzle) -> List<Step>? {
  proved require not is_unsolvable(puzzle)
  claim if result is some(steps) { is_short_key(puzzle, steps) }

  lanes = standard_order(puzzle)
  var leaders: List<Solver> = [Solver.before_notes(puzzle)]
  loop {
    best = try leaders.first()
    if note_count(best.steps) > max_notes { return none }
    if best.is_finished() { return best.steps }
    leaders = one_note_further(puzzle, leaders, lanes)
  }
}
