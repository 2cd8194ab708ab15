import random
import ../diagrams { puzzle_of }
import ../geometry { Sea }
import ../network { Network }
import ../samples { ten_notes }

test "reworking the steps stops when its trials run out" {
  puzzle = puzzle_of(ten_notes)
  var trials = 1
  expect not without_detours(puzzle, solve(puzzle, :hard), edit trials).is_done
  expect own_key(puzzle)?.is_done == true
}

test "a lane that's counted as vital keeps its note, however early the trials run out" (
  seed: u32,
  few: u8,
) {
  var rng = random.new(seed)
  puzzle = Network.grow(edit rng, Sea { width: 9, height: 9 }).puzzle()
  whole = own_key(puzzle) else return

  var trials = Int(few)
  part = without_detours(puzzle, solve(puzzle, :hard), edit trials)
  expect part.vital_lanes <= whole.vital_lanes
    and whole.vital_lanes == argued_lanes(whole.steps).size
  if part.is_done {
    expect part.steps == whole.steps and part.vital_lanes == whole.vital_lanes
  }
}
