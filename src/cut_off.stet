// The argument about cut-off groups: "if this lane had that many bridges, these islands couldn't
// reach the rest". It covers two 1s that would only join each other, a larger group that would use
// up all of its numbers, and a group that has just one way out.
import ./bounds { Bounds }
import ./groups { find_cut_off }
import ./puzzle { Puzzle }

// With exactly `supposed` bridges in the lane, the islands in `group` would be cut off.
pub data CutOff { lane: Size, supposed: Int, group: List<Size> }

// The argument is right: it names a count that no remaining solution has.
pub spec fn CutOff.holds(self, puzzle: Puzzle, bounds: Bounds) -> Bool {
  @lane < puzzle.lanes.size and every bridges: List<Int> {
    if bounds.admits(puzzle, bridges) { bridges[@lane] != @supposed }
  }
}

// What would follow at once. This stops at the lane's own two islands, so that a reader can do it
// in their head, and so that it isn't a search by trial and error.
fn suppose(puzzle: Puzzle, bounds: Bounds, lane: Size, count: Int) -> Bounds {
  proved require lane < puzzle.lanes.size
  claim every bridges: List<Int> {
    if bounds.admits(puzzle, bridges) and bridges[lane] == count { result.allows(bridges) }
  }

  var trial = copy bounds
  trial.limit(lane, count)
  trial.build(puzzle, lane, count)
  build_needed_at(edit trial, puzzle, puzzle.lanes[lane].from)
  build_needed_at(edit trial, puzzle, puzzle.lanes[lane].to)

  trial
}

fn build_needed_at(edit bounds: Bounds, puzzle: Puzzle, island: Size) {
  claim bounds.follows_from(old bounds, puzzle)

  for lane in puzzle.lanes_at[island] {
    needed = bounds.needed(puzzle, island, lane)
    if needed > bounds.fewest[lane] { bounds.build(puzzle, lane, needed) }
  }
}

// Each side of a split is cut off from the other, and the smaller one is easier to see.
fn smaller_side(group: [Bool]) -> List<Size> {
  side = group.count(is_member => is_member) * 2 <= group.size
  var islands = List<Size>()
  for island, is_member in group {
    if is_member == side { islands.push(island) }
  }

  islands
}

fn test_count(puzzle: Puzzle, bounds: Bounds, lane: Size, supposed: Int) -> CutOff? {
  require lane < puzzle.lanes.size
  claim if result is some(found) {
    found.lane == lane and found.supposed == supposed and found.holds(puzzle, bounds)
  }

  trial = suppose(puzzle, bounds, lane, supposed)
  group = try find_cut_off(puzzle, trial.most)

  CutOff { lane, supposed, group: smaller_side(group) }
}

// Returns the argument with the smallest group, among those that rule out the fewest or the most
// bridges that one of these lanes could have.
pub fn simplest_cut_off(puzzle: Puzzle, bounds: Bounds, lanes: [Size]) -> CutOff? {
  claim if result is some(found) { found.holds(puzzle, bounds) }

  var simplest: CutOff? = none
  for lane in lanes {
    if not bounds.is_open(lane) { continue }
    for supposed in [bounds.most[lane], bounds.fewest[lane]] {
      found = test_count(puzzle, bounds, lane, supposed) else continue
      if found.group.size <= 2 { return found }  // A pair is simple enough to stop looking.
      if simplest is some(best) and best.group.size <= found.group.size { continue }
      simplest = found
    }
  }

  simplest
}
