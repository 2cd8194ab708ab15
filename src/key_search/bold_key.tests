import ../diagrams { eight_forms, lattice_puzzle, puzzle_of }
import ../samples { six_notes }
import ../solver { solve }
import ./detours { own_key }

test "bolder notes find a key of six, where the solver's own has more than ten" {
  puzzle = puzzle_of(six_notes)
  expect own_key(puzzle)?.outcome() == :not_found
  expect boldest_key(puzzle).map(steps => note_count(steps)) == 6
}

test "bolder notes find a key of the same length for each of a puzzle's forms" {
  puzzle = lattice_puzzle(each(0..100))
  if not solve(puzzle, :hard).is_finished() { return }

  lengths = eight_forms(puzzle).map(form => boldest_key(form).map(steps => note_count(steps)))
  expect lengths == List.filled(8, lengths[0])
}
