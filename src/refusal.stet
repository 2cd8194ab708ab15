// The reasons why a puzzle isn't fit to print.
import ./geometry { Span }
import ./puzzle { Puzzle }
import ./reasoning { is_beyond }
import ./solution { is_only_solution, is_solution, is_unsolvable, needs_connecting }
import ./solver { stalls }

pub type Refusal =
  | no_solution
  | several_solutions(Span)  // Two of them have different bridges here.
  | no_grade(Misfit)
  | undecided

// Why a puzzle that has one solution has no grade.
pub table Misfit | reason: Str {
  solver_stalls  | "the key's arguments can't work it out"
  no_decoy       | "it's beyond medium, and doesn't depend on keeping the map connected"
  no_short_key   | "no key of ten notes or fewer was found"
}

pub spec fn Refusal.is_true_of(self, puzzle: Puzzle) -> Bool {
  match self {
    :no_solution => is_unsolvable(puzzle)
    :several_solutions(span) => any first: List<Int> {
      any second: List<Int> { are_solutions_that_differ(puzzle, first, second, span) }
    }
    :no_grade(misfit) => (any answer: List<Int> { is_only_solution(puzzle, answer) })
      and is_beyond(puzzle, :medium, given: [])
      and (if misfit == :solver_stalls { stalls(puzzle, :hard) })
      and (if misfit == :no_decoy { not needs_connecting(puzzle, given: []) })
    :undecided => true
  }
}

pub spec fn are_solutions_that_differ(
  puzzle: Puzzle,
  first: [Int],
  second: [Int],
  span: Span,
) -> Bool {
  is_solution(puzzle, first) and is_solution(puzzle, second) and any index, lane in puzzle.lanes {
    lane.span(puzzle.sites) == span and first[index] != second[index]
  }
}

pub fn Refusal.message(self) -> Text {
  match self {
    :no_solution => "no solution"
    :several_solutions(span) =>
      "several solutions, whose bridges differ between {span.from.name()} and {span.to.name()}"
    :no_grade(misfit) => "no grade: it has one solution, but {misfit.reason}"
    :undecided => "undecided: the search reached its limit before it could tell"
  }
}
