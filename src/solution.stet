// The rules of the puzzle. `bridges` has the number of bridges in each lane, and lanes are straight
// and clear of islands, so there's no way to write down a bridge that isn't.
import ./groups { connects_all, find_cut_off }
import ./puzzle { Puzzle, are_crossed }

pub const max_per_lane = 2

pub spec fn is_solution(puzzle: Puzzle, bridges: [Int]) -> Bool {
  is_complete(puzzle, bridges) and connects_all(puzzle, bridges)
}

pub spec fn is_unsolvable(puzzle: Puzzle) -> Bool {
  every bridges: List<Int> { not is_solution(puzzle, bridges) }
}

pub spec fn is_only_solution(puzzle: Puzzle, bridges: [Int]) -> Bool {
  is_solution(puzzle, bridges) and every other: List<Int> {
    if is_solution(puzzle, other) { other == bridges }
  }
}

// Each lane has at least the bridges that are given for it.
pub spec fn has_bridges(bridges: [Int], given: [Int]) -> Bool {
  given.size <= bridges.size and every lane, count in given { count <= bridges[lane] }
}

// There's a count for every lane or for none, and they rule out no solution.
pub spec fn is_safe_to_give(puzzle: Puzzle, given: [Int]) -> Bool {
  (given.is_empty() or given.size == puzzle.lanes.size) and every bridges: List<Int> {
    if is_solution(puzzle, bridges) { has_bridges(bridges, given) }
  }
}

// The bridges would be a solution, if only they didn't leave some islands apart.
pub spec fn is_decoy(puzzle: Puzzle, bridges: [Int]) -> Bool {
  is_complete(puzzle, bridges) and not connects_all(puzzle, bridges)
}

// Only the rule that the islands are connected can tell some wrong answer from a right one, even
// with the given bridges.
pub spec fn needs_connecting(puzzle: Puzzle, given: [Int]) -> Bool {
  any bridges: List<Int> { is_decoy(puzzle, bridges) and has_bridges(bridges, given) }
}

// Every rule is kept, except perhaps that the islands are connected.
pub spec fn is_complete(puzzle: Puzzle, bridges: [Int]) -> Bool {
  bridges.size == puzzle.lanes.size
    and (every count in bridges { 0 <= count <= 2 })
    and matches_numbers(puzzle, bridges)
    and has_no_crossing(puzzle, bridges)
}

pub spec fn matches_numbers(puzzle: Puzzle, bridges: [Int]) -> Bool {
  bridges.size == puzzle.lanes.size and every island, lanes in puzzle.lanes_at {
    lanes.sum(lane => bridges[lane]) == puzzle.counts[island]
  }
}

pub spec fn has_no_crossing(puzzle: Puzzle, bridges: [Int]) -> Bool {
  bridges.size == puzzle.lanes.size and every i, first in puzzle.lanes {
    every j, second in puzzle.lanes {
      if are_crossed(puzzle.sites, first, second) { bridges[i] == 0 or bridges[j] == 0 }
    }
  }
}

pub fn follows_rules(puzzle: Puzzle, bridges: [Int]) -> Bool {
  claim result == is_solution(puzzle, bridges)

  keeps_local_rules(puzzle, bridges) and find_cut_off(puzzle, bridges) is none
}

pub fn keeps_local_rules(puzzle: Puzzle, bridges: [Int]) -> Bool {
  claim result == is_complete(puzzle, bridges)

  bridges.size == puzzle.lanes.size
    and bridges.all(count => 0 <= count <= max_per_lane)
    and are_numbers_met(puzzle, bridges)
    and not is_any_crossed(puzzle, bridges)
}

fn are_numbers_met(puzzle: Puzzle, bridges: [Int]) -> Bool {
  require bridges.size == puzzle.lanes.size
  claim result == matches_numbers(puzzle, bridges)

  for island, lanes in puzzle.lanes_at {
    if lanes.sum(lane => bridges[lane]) != puzzle.counts[island] { return false }
  }

  true
}

fn is_any_crossed(puzzle: Puzzle, bridges: [Int]) -> Bool {
  require bridges.size == puzzle.lanes.size
  claim result == not has_no_crossing(puzzle, bridges)

  for i, first in puzzle.lanes {
    for j, second in puzzle.lanes {
      if bridges[i] != 0 and bridges[j] != 0 and are_crossed(puzzle.sites, first, second) {
        return true
      }
    }
  }

  false
}
