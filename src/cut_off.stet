// The argument about cut-off groups: "if this lane had that many bridges, these islands couldn't
// reach the rest". It covers two 1s that would only join each other, a larger group that would use
// up all of its numbers, and a group that has just one way out, which a bridge might cross.
import ./bounds { Bounds }
import ./groups { smallest_cut_off }
import ./puzzle { Puzzle }
import ./reasoning { Marks }
import ./solution { is_solution }

// With exactly `supposed` bridges in the lane, the islands in `group` would be cut off. If that
// depends on crossings, `crossed` is a way out of the group that would be crossed.
pub data CutOff { lane: Size, supposed: Int, group: List<Size>, crossed: Size? = none }

// The argument is right: it names a count that no remaining solution has.
pub spec fn CutOff.holds(self, puzzle: Puzzle, bounds: Bounds) -> Bool {
  @lane < puzzle.lanes.size and every bridges: List<Int> {
    if is_solution(puzzle, bridges) and bounds.allows(bridges) { bridges[@lane] != @supposed }
  }
}

// A reader who has got as far as `bounds` can check the argument, and the group that it names.
pub spec fn CutOff.can_be_seen(self, puzzle: Puzzle, bounds: Bounds) -> Bool {
  every marks: Marks {
    if bounds.mirrors(puzzle, marks) { marks.bears_out(puzzle, self) }
  }
}

// What would follow at once. This stops at the lane's own two islands, so that a reader can do it
// in their head, and so that it isn't a search by trial and error.
fn suppose(puzzle: Puzzle, bounds: Bounds, lane: Size, count: Int) -> Bounds {
  proved require lane < puzzle.lanes.size
  claim every bridges: List<Int> {
    if bounds.admits(puzzle, bridges) and bridges[lane] == count { result.allows(bridges) }
  }

  claim every marks: Marks {
    if bounds.mirrors(puzzle, marks) {
      result.mirrors(puzzle, marks.supposing(puzzle, lane, count))
    }
  }

  var trial = copy bounds
  trial.limit(lane, count)
  trial.build(puzzle, lane, count)
  build_needed_at(edit trial, puzzle, puzzle.lanes[lane].from)
  build_needed_at(edit trial, puzzle, puzzle.lanes[lane].to)

  trial
}

fn build_needed_at(edit bounds: Bounds, puzzle: Puzzle, island: Size) {
  claim bounds.follows_from(old bounds, puzzle)
  claim every marks: Marks {
    if (old bounds).mirrors(puzzle, marks) {
      bounds.mirrors(puzzle, marks.with_forced_at(puzzle, island, puzzle.lanes_at[island].size))
    }
  }

  for at, lane in puzzle.lanes_at[island] {
    invariant every marks: Marks {
      if (old bounds).mirrors(puzzle, marks) {
        bounds.mirrors(puzzle, marks.with_forced_at(puzzle, island, at))
      }
    }

    needed = bounds.needed(puzzle, island, lane)
    if needed > bounds.fewest[lane] { bounds.build(puzzle, lane, needed) }
  }
}

fn islands_in(group: [Bool]) -> List<Size> {
  claim every island in result { island < group.size and result.count_of(island) == 1 }
  claim every island, is_member in group { result.has(island) == is_member }

  var islands = List<Size>()
  for island, is_member in group {
    invariant every found in islands { found < island and islands.count_of(found) == 1 }

    if is_member { islands.push(island) }
  }

  islands
}

// A lane that leads out of the group, and could take a bridge.
fn way_out(puzzle: Puzzle, bounds: Bounds, group: [Bool]) -> Size {
  claim result < puzzle.lanes.size and bounds.most[result] > 0
  claim group[puzzle.lanes[result].from] != group[puzzle.lanes[result].to]

  for index, lane in puzzle.lanes {
    if bounds.most[index] > 0 and group[lane.from] != group[lane.to] { return index }
  }

  panic("a group that's only cut off by crossings has a way out without them")
}

// Looks for a group that this count would cut off. With `may_cross`, if there's no other, the
// group's ways out may be crossed by the supposed bridges, or by those that they force.
fn cut_off_supposing(
  puzzle: Puzzle,
  bounds: Bounds,
  lane: Size,
  supposed: Int,
  may_cross: Bool,
) -> CutOff? {
  require lane < puzzle.lanes.size
  claim if result is some(found) {
    found.lane == lane and found.supposed == supposed and found.holds(puzzle, bounds)
  }

  claim if result is some(found) {
    every marks: Marks {
      if bounds.mirrors(puzzle, marks) {
        marks.supposing(puzzle, lane, supposed).shows(puzzle, found)
      }
    }
  }

  trial = suppose(puzzle, bounds, lane, supposed)
  if smallest_cut_off(puzzle, trial.most) is some(group) {
    return CutOff { lane, supposed, group: islands_in(group) }
  }

  if not may_cross { return none }
  var blocked = copy trial
  blocked.block_all_crossed(puzzle)
  if blocked.most == trial.most { return none }
  group = try smallest_cut_off(puzzle, blocked.most)

  CutOff { lane, supposed, group: islands_in(group), crossed: way_out(puzzle, trial, group) }
}

// The arguments that rule out the most or the fewest bridges that one of these lanes could have.
// With `stops_at_pair`, the first about one or two islands is simple enough to be the last.
fn find_arguments(
  puzzle: Puzzle,
  bounds: Bounds,
  lanes: [Size],
  may_cross: Bool,
  stops_at_pair: Bool,
) -> List<CutOff> {
  claim every found in result {
    found.holds(puzzle, bounds) and found.can_be_seen(puzzle, bounds)
  }

  claim if lanes.is_empty() { result.is_empty() }

  var arguments = List<CutOff>()
  for lane in lanes {
    if not bounds.is_open(lane) { continue }
    for supposed in [bounds.most[lane], bounds.fewest[lane]] {
      found = cut_off_supposing(puzzle, bounds, lane, supposed, may_cross) else continue
      is_last = stops_at_pair and found.group.size <= 2
      arguments.push(found)
      if is_last { return arguments }
    }
  }

  arguments
}

// Returns the argument about these lanes that has the smallest group, or the first about a pair.
pub fn simplest_cut_off(
  puzzle: Puzzle,
  bounds: Bounds,
  lanes: [Size],
  may_cross: Bool = false,
) -> CutOff? {
  claim if result is some(found) {
    found.holds(puzzle, bounds) and found.can_be_seen(puzzle, bounds)
  }

  claim if lanes.is_empty() { result is none }

  var arguments = find_arguments(puzzle, bounds, lanes, may_cross, stops_at_pair: true)
  arguments.swap_remove(try arguments.find_min_by(found => found.group.size))
}

// Every argument about these lanes, including those on crossings, with the easiest to see first.
pub fn all_cut_offs(puzzle: Puzzle, bounds: Bounds, lanes: [Size]) -> List<CutOff> {
  claim every found in result {
    found.holds(puzzle, bounds) and found.can_be_seen(puzzle, bounds)
  }

  all = find_arguments(puzzle, bounds, lanes, may_cross: true, stops_at_pair: false)
  all.sorted_by(found => (found.crossed is not none, found.group.size, found.supposed == 0))
}
