// Looks for solutions or for a decoy. Unlike the solver, this goes by trial and error, so it's
// given a fixed amount of work.
import ./bounds { Bounds }
import ./groups { find_cut_off }
import ./puzzle { Puzzle }
import ./solution { follows_rules, is_decoy, is_solution, keeps_local_rules, needs_connecting }

// A pass looks at each island once. This many take a second or two on the fullest map, and the
// largest puzzles that the maker makes seldom need a thousand.
pub const max_passes = 100_000

// What to look for, and how many of them settle the question. A decoy is a way to meet every number
// that leaves some islands apart.
pub table Goal | enough: Int {
  solutions    | 2
  decoys       | 1
}

pub spec fn Goal.includes(self, puzzle: Puzzle, bridges: [Int]) -> Bool {
  if self == :solutions { is_solution(puzzle, bridges) } else { is_decoy(puzzle, bridges) }
}

// Everything within the bounds that meets the goal has been found.
pub spec fn Goal.is_covered(self, puzzle: Puzzle, bounds: Bounds, found: [List<Int>]) -> Bool {
  every bridges: List<Int> {
    if @includes(puzzle, bridges) and bounds.allows(bridges) { found.has(bridges) }
  }
}

// Each of `found` has the number of bridges in each lane. If `is_all`, there are no others.
pub data Findings { found: List<List<Int>>, is_all: Bool }

type Search {
  goal: Goal,
  passes_left: Int,
  found: List<List<Int>> = [],
  dead_ends: List<Int>,  // For each island, how often it couldn't have its number.
}

// Looks within the bounds, until it has found enough or runs out of passes. It takes those that it
// uses out of `passes`, so that several searches can share a limit.
pub fn search(puzzle: Puzzle, goal: Goal, bounds: Bounds, edit passes: Int) -> Findings {
  claim every bridges in result.found { goal.includes(puzzle, bridges) }
  claim if result.is_all { goal.is_covered(puzzle, bounds, result.found) }

  var state = Search { goal, passes_left: passes, dead_ends: List.filled(puzzle.sites.size, 0) }
  is_all = state.explore(puzzle, bounds)
  passes = state.passes_left

  Findings { found: take state.found, is_all }
}

pub fn has_decoy(puzzle: Puzzle) -> Bool {
  claim if result { needs_connecting(puzzle, given: []) }

  var passes = max_passes
  not search(puzzle, :decoys, Bounds(puzzle), edit passes).found.is_empty()
}

// Returns true if it tried everything within the bounds.
fn Search.explore(edit self, puzzle: Puzzle, bounds: Bounds) -> Bool {
  claim @goal == old @goal
  claim every bridges in @found { (old @found).has(bridges) or @goal.includes(puzzle, bridges) }
  claim every bridges in old @found { @found.has(bridges) }
  claim if result { @goal.is_covered(puzzle, bounds, @found) }

  if @passes_left <= 0 or @found.size == @goal.enough { return false }
  settled = @with_needed_bridges(puzzle, bounds) else return true
  if @goal == :solutions and find_cut_off(puzzle, settled.most) is not none { return true }

  lane = @most_troubled(puzzle, settled.open_lanes()) else {
    if @goal.is_met(puzzle, settled.fewest) { @found.push_unique(settled.fewest) }
    return true
  }

  for count in settled.fewest[lane]..settled.most[lane] + 1 {
    invariant every bridges: List<Int> {
      if @goal.includes(puzzle, bridges) and settled.allows(bridges) and bridges[lane] < count {
        @found.has(bridges)
      }
    }

    if not @explore(puzzle, with_count(puzzle, settled, lane, count)) { return false }
  }

  true
}

fn with_count(puzzle: Puzzle, bounds: Bounds, lane: Size, count: Int) -> Bounds {
  claim every bridges: List<Int> {
    if bounds.admits(puzzle, bridges) and bridges[lane] == count { result.allows(bridges) }
  }

  var trial = copy bounds
  trial.limit(lane, count)
  trial.build(puzzle, lane, count)
  trial.block_crossers(puzzle, lane)

  trial
}

// Trying such a lane first finds a dead end once, and not again for each choice made elsewhere.
fn Search.most_troubled(self, puzzle: Puzzle, lanes: [Size]) -> Size? {
  at = try lanes.find_max_by(
    lane => @dead_ends[puzzle.lanes[lane].from] + @dead_ends[puzzle.lanes[lane].to]
  )

  lanes[at]
}

fn Goal.is_met(self, puzzle: Puzzle, bridges: [Int]) -> Bool {
  claim result == @includes(puzzle, bridges)

  match self {
    :solutions => follows_rules(puzzle, bridges)
    :decoys => keeps_local_rules(puzzle, bridges) and find_cut_off(puzzle, bridges) is not none
  }
}

// Builds what capacity and crossings force. Returns none if an island can't have its number.
fn Search.with_needed_bridges(edit self, puzzle: Puzzle, bounds: Bounds) -> Bounds? {
  claim @goal == old @goal and @found == old @found
  claim every bridges: List<Int> {
    if bounds.admits(puzzle, bridges) { result is some(settled) and settled.allows(bridges) }
  }

  var settled = copy bounds, has_built = true
  while has_built {
    has_built = false
    @passes_left -= 1
    for island, lanes in puzzle.lanes_at {
      for lane in lanes {
        invariant settled.follows_from(bounds, puzzle)

        needed = settled.needed(puzzle, island, lane)
        if needed > settled.most[lane] {
          @dead_ends[island] += 1
          return none
        }

        if needed > settled.fewest[lane] {
          settled.build(puzzle, lane, needed)
          settled.block_crossers(puzzle, lane)
          has_built = true
        }
      }
    }
  }

  settled
}
