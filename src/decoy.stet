// Looks for a decoy, which is a way to meet every number that leaves some islands apart. Unlike the
// solver, this goes by trial and error, and never asks whether a group is cut off until the end.
import ./bounds { Bounds }
import ./groups { find_cut_off }
import ./puzzle { Puzzle }
import ./solution { is_decoy, keeps_local_rules, needs_connecting }

pub fn has_decoy(puzzle: Puzzle) -> Bool {
  claim if result { needs_connecting(puzzle) }

  has_decoy_within(puzzle, Bounds(puzzle))
}

fn has_decoy_within(puzzle: Puzzle, bounds: Bounds) -> Bool {
  claim if result { needs_connecting(puzzle) }

  settled = with_needed_bridges(puzzle, bounds) else return false
  lane = settled.open_lanes().first() else return strands_islands(puzzle, settled.fewest)
  for count in settled.fewest[lane]..=settled.most[lane] {
    var trial = copy settled
    trial.limit(lane, count)
    trial.build(puzzle, lane, count)
    trial.block_crossers(puzzle, lane)
    if has_decoy_within(puzzle, trial) { return true }
  }

  false
}

fn strands_islands(puzzle: Puzzle, bridges: [Int]) -> Bool {
  claim result == is_decoy(puzzle, bridges)

  keeps_local_rules(puzzle, bridges) and find_cut_off(puzzle, bridges) is not none
}

// Builds what capacity and crossings force. Returns none if an island can't have its number.
fn with_needed_bridges(puzzle: Puzzle, bounds: Bounds) -> Bounds? {
  var settled = copy bounds, has_built = true
  while has_built {
    has_built = false
    for island, lanes in puzzle.lanes_at {
      for lane in lanes {
        needed = settled.needed(puzzle, island, lane)
        if needed > settled.most[lane] { return none }
        if needed > settled.fewest[lane] {
          settled.build(puzzle, lane, needed)
          settled.block_crossers(puzzle, lane)
          has_built = true
        }
      }
    }
  }

  settled
}
