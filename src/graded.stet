// A puzzle that's fit to print. The pages take nothing else, so these claims hold for every
// puzzle that reaches them, however it was made.
import ./bounds { Bounds }
import ./key_search/detours { own_key }
import ./key_search/short_key { find_short_key }
import ./puzzle { Puzzle }
import ./reasoning { is_beyond, leads_to }
import ./refusal { Refusal }
import ./search { max_passes, search }
import ./solution { follows_rules, is_decoy, is_only_solution, is_solution, needs_connecting }
import ./solver { Grade, Solver, Step, solve, stalls }

pub type Graded {
  pub readonly puzzle: Puzzle,
  pub readonly grade: Grade,
  pub readonly answer: List<Int>,  // The number of bridges in each lane.
  pub readonly steps: List<Step>,  // A way to work the answer out.
}
  claim is_solution(@puzzle, @answer)
  claim every other: List<Int> {
    if is_solution(@puzzle, other) { other == @answer }
  }
  // The key's order can be followed with the grade's own arguments, and it ends at the answer.
  claim leads_to(@puzzle, @grade, @steps, @answer, given: [])
  claim if @grade == :hard { stalls(@puzzle, :medium) }
  claim if @grade != :easy { stalls(@puzzle, :easy) }
  // A stall isn't just this solver's: no steps of a lower grade would solve the puzzle.
  claim if @grade == :hard { is_beyond(@puzzle, :medium, given: []) }
  claim if @grade != :easy { is_beyond(@puzzle, :easy, given: []) }
  // Nor would any other argument solve a hard puzzle, unless it kept the map connected.
  claim if @grade == :hard { needs_connecting(@puzzle, given: []) }
  claim if @grade == :hard { @steps.count(step => step is :rule_out(_)) <= 10 }

// The key numbers the steps that build, from 1. This has each step's number, which for a note is
// that of the next bridge.
pub fn Graded.step_numbers(self) -> List<Int> {
  claim result.size == @steps.size
  claim every at, number in result {
    number == 1 + @steps[..at].count(step => step is :build(_, _))
  }

  var numbers = List<Int>(), next = 1
  for step in @steps {
    numbers.push(next)
    if step is :build(_, _) { next += 1 }
  }

  numbers
}

// Fails with a Refusal if the puzzle isn't fit to print. `passes` limits any search that it takes.
pub fn Graded.of(puzzle: Puzzle, passes: Int = max_passes) -> Graded {
  claim if fails refusal { refusal.is_true_of(puzzle) }
  claim if succeeds { result.puzzle == puzzle }

  // Another key is only looked for if the solver's own won't do.
  claim if succeeds and result.grade == :hard {
    if own_key(puzzle) is some(key) and key.outcome() is :found(steps) { result.steps == steps }
  }

  for grade in [Grade.easy, Grade.medium] {
    solver = solve(puzzle, grade)
    if solver.is_finished() {
      return Graded { puzzle, grade, answer: answer_of(puzzle, solver), steps: solver.into_steps() }
    }
  }

  Graded.hard(puzzle, passes)
}

// Judges a puzzle that's beyond medium. It needs one solution, a short key and a decoy, and is
// refused for the first of those that it's known to lack. So `no_decoy` wins over an undecided key.
fn Graded.hard(puzzle: Puzzle, passes: Int) -> Graded {
  proved require stalls(puzzle, :easy) and is_beyond(puzzle, :easy, given: [])
  proved require stalls(puzzle, :medium) and is_beyond(puzzle, :medium, given: [])
  claim if fails refusal { refusal.is_true_of(puzzle) }
  claim if succeeds { result.puzzle == puzzle and result.grade == :hard }
  claim if succeeds and own_key(puzzle) is some(key) and key.outcome() is :found(steps) {
    result.steps == steps
  }

  solver = solve(puzzle, :hard)
  answer = hard_answer(puzzle, solver, passes)
  match find_short_key(puzzle, solver) {
    :found(steps) => {
      expect_decoy(puzzle, passes)
      Graded { puzzle, grade: :hard, answer, steps }
    }
    :not_found => fail Refusal.no_grade(:no_short_key)
    :undecided => {
      expect_decoy(puzzle, passes)
      fail Refusal.undecided
    }
  }
}

// The solver never rules out a solution, so if what it ends with isn't one, there's none.
fn answer_of(puzzle: Puzzle, finished: Solver) -> List<Int> {
  proved require finished.is_finished() and finished.bounds.is_sound(puzzle)
  claim if fails refusal { refusal.is_true_of(puzzle) }
  claim if succeeds {
    result == finished.bounds.fewest and is_only_solution(puzzle, result)
  }

  if not follows_rules(puzzle, finished.bounds.fewest) { fail Refusal.no_solution }
  finished.bounds.fewest
}

// `solver` has gone as far as it can with no note on a crossing. This tries those if it has to.
fn hard_answer(puzzle: Puzzle, solver: Solver, passes: Int) -> List<Int> {
  proved require solver.bounds.is_sound(puzzle) and is_beyond(puzzle, :medium, given: [])
  claim if fails refusal { refusal.is_true_of(puzzle) }
  claim if succeeds { is_only_solution(puzzle, result) }

  if solver.is_finished() { return answer_of(puzzle, solver) }
  with_crossings = solve(puzzle, :hard, may_cross: true)
  if with_crossings.is_finished() { return answer_of(puzzle, with_crossings) }

  // Either solver's bounds hold every solution. But where the search starts decides which islands
  // `several solutions` names, and which files are undecided, so the other's would change messages.
  fail reason_for_stall(puzzle, solver.bounds, passes)
}

fn expect_decoy(puzzle: Puzzle, passes: Int) {
  claim if succeeds { needs_connecting(puzzle, given: []) }

  var passes_left = passes
  decoys = search(puzzle, :decoys, Bounds(puzzle), edit passes_left)
  if decoys.found.is_empty() {
    fail if decoys.is_all { Refusal.no_grade(:no_decoy) } else { Refusal.undecided }
  }
}

// Why a puzzle is refused, when all of the solver's arguments stall. It searches within `bounds`.
fn reason_for_stall(puzzle: Puzzle, bounds: Bounds, passes: Int) -> Refusal {
  proved require bounds.is_sound(puzzle)
    and is_beyond(puzzle, :medium, given: [])
    and stalls(puzzle, :hard)
  claim result.is_true_of(puzzle)

  var passes_left = passes
  solutions = search(puzzle, :solutions, bounds, edit passes_left)
  if solutions.found is [first, second, ..] {
    for index, lane in puzzle.lanes {
      if first[index] != second[index] { return :several_solutions(lane.span(puzzle.sites)) }
    }

    panic("a search never finds the same solution twice")
  }

  if not solutions.is_all { return :undecided }
  if solutions.found.is_empty() { :no_solution } else { :no_grade(:solver_stalls) }
}
