// The reasons why a puzzle isn't fit to print.
import ./geometry { Span }
import ./notes { name }

pub type Refusal =
  | no_solution
  | several_solutions(Span)  // Two of them have different bridges here.
  | no_grade(Misfit)
  | undecided

// Why a puzzle that has one solution has no grade.
pub table Misfit | reason: Str {
  solver_stalls  | "the key's arguments can't work it out"
  no_decoy       | "it's beyond medium, and doesn't depend on keeping the map connected"
  too_many_notes | "its key would need more than ten notes"
}

pub fn Refusal.message(self) -> Text {
  match self {
    :no_solution => "no solution"
    :several_solutions(span) =>
      "several solutions, whose bridges differ between {name(span.from)} and {name(span.to)}"
    :no_grade(misfit) => "no grade: it has one solution, but {misfit.reason}"
    :undecided => "undecided: the search reached its limit before it could tell"
  }
}
