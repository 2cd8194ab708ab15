import ../diagrams { eight_forms, lattice_puzzle }

fn notes_of(outcome: Outcome) -> Int? {
  if outcome is :found(steps) { note_count(steps) } else { none }
}

test "the keys that are tried are those that the solver gives the puzzle's eight forms" {
  puzzle = lattice_puzzle(each(0..300))
  if not solve(puzzle, :hard).is_finished() { return }

  var trials = max_trials
  tried = List.filled_by(form_count, form => notes_of(key_as_turned(puzzle, form, edit trials)))
  own = eight_forms(puzzle).map(form => {
    key = own_key(form) else panic("the solver finishes every form of a puzzle, or none")
    notes_of(key.outcome())
  })

  expect tried.sorted_by(notes => notes else 0) == own.sorted_by(notes => notes else 0)
}

test "a form whose trials run out is undecided, unless it was sure to be too long" (
  seed: u32,
  limit: u16,
) {
  puzzle = lattice_puzzle(seed)
  if not solve(puzzle, :hard).is_finished() { return }

  var few = Int(limit) % 4000, plenty = max_trials
  outcome = key_as_turned(puzzle, 1, edit few)
  expect outcome == :undecided or outcome == key_as_turned(puzzle, 1, edit plenty)
}
