// Groups of islands. A group has a Bool for each island, which says whether it's a member, and
// `bridges` has the number of bridges in each lane.
import ./puzzle { Puzzle }

// No bridge leads out of the group.
pub spec fn is_sealed(puzzle: Puzzle, bridges: [Int], group: [Bool]) -> Bool {
  group.size == puzzle.sites.size
    and bridges.size == puzzle.lanes.size
    and every index, lane in puzzle.lanes {
      if bridges[index] > 0 { group[lane.from] == group[lane.to] }
    }
}

// The group has some of the islands, but not all of them.
pub spec fn is_partial(group: [Bool]) -> Bool { group.has(true) and group.has(false) }

// The group's islands can all reach each other, so a sealed group has all of them or none.
pub spec fn is_one_piece(puzzle: Puzzle, bridges: [Int], group: [Bool]) -> Bool {
  every other: List<Bool> {
    if is_sealed(puzzle, bridges, other) {
      every island, is_member in group {
        if is_member { are_on_one_side(group, other, island) }
      }
    }
  }
}

spec fn is_cut_off(puzzle: Puzzle, bridges: [Int], group: [Bool]) -> Bool {
  is_partial(group) and is_sealed(puzzle, bridges, group) and is_one_piece(puzzle, bridges, group)
}

// However the islands are split in two, a bridge joins the two parts.
pub spec fn connects_all(puzzle: Puzzle, bridges: [Int]) -> Bool {
  every group: List<Bool> {
    not (is_partial(group) and is_sealed(puzzle, bridges, group))
  }
}

// Returns the islands that can be reached from `start`.
fn group_around(puzzle: Puzzle, bridges: [Int], start: Size) -> List<Bool> {
  require bridges.size == puzzle.lanes.size, start < puzzle.sites.size
  claim is_sealed(puzzle, bridges, result) and result[start]
  claim every other: List<Bool> {
    if is_sealed(puzzle, bridges, other) { are_on_one_side(result, other, start) }
  }

  var group = List.filled(puzzle.sites.size, false), pending: List<Size> = [start]
  group[start] = true
  while pending.pop() is some(island) {
    invariant every member in pending { member < group.size and group[member] }

    // A bridge can only lead out of the group from an island that hasn't been visited yet.
    invariant every index, lane in puzzle.lanes {
      if bridges[index] > 0 and group[lane.from] != group[lane.to] {
        pending.has(lane.from) or pending.has(lane.to)
      }
    }

    for at, lane in puzzle.lanes_at[island] {
      invariant group.size == puzzle.sites.size and group[start] and group[island]
      invariant every member in pending { member < group.size and group[member] }
      invariant every other: List<Bool> {
        if is_sealed(puzzle, bridges, other) { are_on_one_side(group, other, start) }
      }

      invariant every index, each_lane in puzzle.lanes {
        if bridges[index] > 0 and group[each_lane.from] != group[each_lane.to] {
          pending.has(each_lane.from)
            or pending.has(each_lane.to)
            or puzzle.lanes_at[island][at..].has(index)
        }
      }

      neighbor = puzzle.lanes[lane].other_end(island)
      if bridges[lane] > 0 and not group[neighbor] {
        group[neighbor] = true
        pending.push(neighbor)
      }
    }
  }

  group
}

// The group's members are all inside `other` or all outside it, as `start` is.
spec fn are_on_one_side(group: [Bool], other: [Bool], start: Size) -> Bool {
  group.size == other.size and start < other.size and every island, is_member in group {
    if is_member { other[island] == other[start] }
  }
}

// Returns a group that's cut off from the other islands, or none if they're all connected.
pub fn find_cut_off(puzzle: Puzzle, bridges: [Int]) -> List<Bool>? {
  require bridges.size == puzzle.lanes.size
  claim if result is some(group) { is_cut_off(puzzle, bridges, group) }
  claim if result is none { connects_all(puzzle, bridges) }

  if puzzle.sites.is_empty() { return none }
  group = group_around(puzzle, bridges, 0)
  if group.has(false) { group } else { none }
}

fn headcount(group: [Bool]) -> Int { group.count(is_member => is_member) }

// If the islands fall into several groups, returns the smallest, which is the easiest to see.
pub fn smallest_cut_off(puzzle: Puzzle, bridges: [Int]) -> List<Bool>? {
  require bridges.size == puzzle.lanes.size
  claim if result is some(group) { is_cut_off(puzzle, bridges, group) }

  var smallest = try find_cut_off(puzzle, bridges)
  var is_seen = copy smallest
  for island in 0..puzzle.sites.size {
    if is_seen[island] { continue }
    group = group_around(puzzle, bridges, island)
    for other, is_member in group {
      if is_member { is_seen[other] = true }
    }

    if headcount(group) < headcount(smallest) { smallest = group }
  }

  smallest
}
