// What's known so far about each lane, and the arguments from capacity and from crossings. Each
// argument claims that it never rules out a solution.
part proofs/bounds

import ./puzzle { Puzzle }
import ./reasoning { Marks, blank }
import ./solution { is_complete, is_solution, max_per_lane }

// A lane has at least `fewest` bridges, which are the ones drawn so far, and at most `most`.
pub type Bounds { pub readonly fewest: List<Int>, pub readonly most: List<Int> }
  claim @fewest.size == @most.size

pub spec fn Bounds.allows(self, bridges: [Int]) -> Bool {
  bridges.size == @fewest.size
    and every lane, count in bridges { @fewest[lane] <= count <= @most[lane] }
}

// The bridges are a solution or a decoy that hasn't been ruled out.
pub spec fn Bounds.admits(self, puzzle: Puzzle, bridges: [Int]) -> Bool {
  is_complete(puzzle, bridges) and @allows(bridges)
}

// Nothing that `earlier` admitted has been ruled out since.
pub spec fn Bounds.follows_from(self, earlier: Bounds, puzzle: Puzzle) -> Bool {
  every bridges: List<Int> {
    if earlier.admits(puzzle, bridges) { @allows(bridges) }
  }
}

// No solution has been ruled out.
pub spec fn Bounds.is_sound(self, puzzle: Puzzle) -> Bool {
  every bridges: List<Int> {
    if is_solution(puzzle, bridges) { @allows(bridges) }
  }
}

// The bounds say just what a reader can see from these marks.
pub spec fn Bounds.mirrors(self, puzzle: Puzzle, marks: Marks) -> Bool {
  marks.fits(puzzle) and @fewest == marks.drawn and @most == marks.capacities(puzzle)
}

// The island doesn't force any more bridges in these of its lanes.
pub spec fn Bounds.is_settled(self, puzzle: Puzzle, island: Int, lanes: [Size]) -> Bool {
  @fewest.size == puzzle.lanes.size and 0 <= island < puzzle.sites.size and every lane in lanes {
    lane < puzzle.lanes.size and left_for(puzzle, @most, island, lane) <= @fewest[lane]
  }
}

// None of the island's lanes has changed since `earlier`.
pub spec fn Bounds.is_same_at(self, earlier: Bounds, puzzle: Puzzle, island: Int) -> Bool {
  @fewest.size == earlier.fewest.size == puzzle.lanes.size
    and 0 <= island < puzzle.sites.size
    and every lane in puzzle.lanes_at[island] {
      @fewest[lane] == earlier.fewest[lane] and @most[lane] == earlier.most[lane]
    }
}

// What the numbers alone say, before any bridge is drawn.
pub fn Bounds.new(puzzle: Puzzle) -> Bounds {
  claim result.is_sound(puzzle)
  claim every bridges: List<Int> {
    if is_complete(puzzle, bridges) { result.allows(bridges) }
  }

  claim result.mirrors(puzzle, blank(puzzle))

  var bounds = Bounds {
    fewest: List.filled(puzzle.lanes.size, 0),
    most: List.filled(puzzle.lanes.size, max_per_lane),
  }

  for island in 0..puzzle.sites.size {
    invariant every lane, ends in puzzle.lanes {
      bounds.most[lane] == min(
        2,
        min(
          if ends.from < island { blank(puzzle).missing(puzzle, ends.from) } else { 2 },
          if ends.to < island { blank(puzzle).missing(puzzle, ends.to) } else { 2 },
        ),
      )
    }

    bounds.limit_at(puzzle, island)
  }

  bounds
}

pub fn Bounds.is_open(self, lane: Size) -> Bool { @fewest[lane] != @most[lane] }

// How many bridges are neither drawn nor ruled out.
pub fn Bounds.gap(self) -> Int { @most.sum() - @fewest.sum() }

pub fn Bounds.open_lanes(self) -> List<Size> {
  claim result.is_empty() == (@fewest == @most)
  claim result == range_list(0, @fewest.size).filter(lane => @fewest[lane] != @most[lane])

  var open = List<Size>()
  for lane in 0..@fewest.size {
    if @is_open(lane) { open.push(lane) }
  }

  open
}

// What's left of an island's number for one of its lanes, if its other lanes hold `assumed`.
fn share(puzzle: Puzzle, assumed: [Int], island: Size, lane: Size) -> Int {
  puzzle.counts[island] - (puzzle.lanes_at[island].sum(other => assumed[other]) - assumed[lane])
}

// `share`, for claims.
spec fn left_for(puzzle: Puzzle, assumed: [Int], island: Int, lane: Int) -> Int {
  require assumed.size == puzzle.lanes.size,
    0 <= island < puzzle.sites.size,
    0 <= lane < assumed.size

  puzzle.counts[island] - (puzzle.lanes_at[island].sum(other => assumed[other]) - assumed[lane])
}

// The bridges that a lane has to take, because the island's other lanes can't hold them.
pub fn Bounds.needed(self, puzzle: Puzzle, island: Size, lane: Size) -> Int {
  proved require island < puzzle.sites.size and puzzle.lanes_at[island].has(lane)
  claim every bridges: List<Int> {
    if @admits(puzzle, bridges) { result <= bridges[lane] }
  }

  claim every marks: Marks {
    if @mirrors(puzzle, marks) { result == marks.forced(puzzle, island, lane) }
  }

  claim if @fewest.size == puzzle.lanes.size { result == left_for(puzzle, @most, island, lane) }

  share(puzzle, @most, island, lane)
}

// The bridges that a lane has room for, after those that the island already has in other lanes.
fn Bounds.room(self, puzzle: Puzzle, island: Size, lane: Size) -> Int {
  proved require island < puzzle.sites.size and puzzle.lanes_at[island].has(lane)
  claim every bridges: List<Int> {
    if @admits(puzzle, bridges) { bridges[lane] <= result }
  }

  share(puzzle, @fewest, island, lane)
}

pub fn Bounds.limit(edit self, lane: Size, count: Int) {
  claim every bridges: List<Int> {
    if (old self).allows(bridges) and bridges[lane] <= count { @allows(bridges) }
  }

  claim every puzzle: Puzzle {
    every marks: Marks {
      if (old self).mirrors(puzzle, marks) { @mirrors(puzzle, marks.with_limit(lane, count)) }
    }
  }

  @most[lane] = min(@most[lane], count)
}

fn Bounds.limit_at(edit self, puzzle: Puzzle, island: Size) {
  claim @follows_from(old self, puzzle)
  claim @fewest == old @fewest
  claim if @fewest.size == puzzle.lanes.size {
    every lane, ends in puzzle.lanes {
      @most[lane]
        == if ends.touches(island) {
          min((old @most)[lane], left_for(puzzle, @fewest, island, lane))
        } else {
          (old @most)[lane]
        }
    }
  }

  for at, lane in puzzle.lanes_at[island] {
    invariant if @fewest.size == puzzle.lanes.size {
      every other in 0..puzzle.lanes.size {
        @most[other]
          == if puzzle.lanes_at[island][..at].has(other) {
            min((old @most)[other], left_for(puzzle, @fewest, island, other))
          } else {
            (old @most)[other]
          }
      }
    }

    @limit(lane, @room(puzzle, island, lane))
  }
}

// Draws bridges until the lane has `count`, which uses up room on the islands at its ends.
pub fn Bounds.build(edit self, puzzle: Puzzle, lane: Size, count: Int) {
  claim every bridges: List<Int> {
    if (old self).admits(puzzle, bridges) and count <= bridges[lane] { @allows(bridges) }
  }

  claim every marks: Marks {
    if (old self).mirrors(puzzle, marks) { @mirrors(puzzle, marks.with_bridges(lane, count)) }
  }

  claim if @fewest.size == puzzle.lanes.size {
    every other, ends in puzzle.lanes {
      ends.touches(puzzle.lanes[lane].from)
        or ends.touches(puzzle.lanes[lane].to)
        or (@fewest[other] == (old @fewest)[other] and @most[other] == (old @most)[other])
    }
  }

  @fewest[lane] = max(@fewest[lane], count)
  @limit_at(puzzle, puzzle.lanes[lane].from)
  @limit_at(puzzle, puzzle.lanes[lane].to)

  prove every marks: Marks {
    every other in 0..puzzle.lanes.size {
      if (old self).mirrors(puzzle, marks) {
        @most[other] == marks.with_bridges(lane, count).capacity(puzzle, other)
      }
    }
  } by {
    capacity_after_building(puzzle, marks, lane, count, other)
  }
}

// Closes every lane that crosses this one, if it has a bridge.
pub fn Bounds.block_crossers(edit self, puzzle: Puzzle, lane: Size) {
  claim @follows_from(old self, puzzle)
  claim every marks: Marks {
    if (old self).mirrors(puzzle, marks) and (old @fewest)[lane] > 0 {
      @mirrors(puzzle, marks.with_crossers_closed(puzzle, lane))
    }
  }

  claim @fewest == old @fewest
  claim if lane < puzzle.lanes.size {
    every other, most in old @most { puzzle.crossers[lane].has(other) or @most[other] == most }
  }

  if @fewest[lane] <= 0 { return }
  for at, crosser in puzzle.crossers[lane] {
    invariant @fewest == old @fewest
    invariant every other, most in old @most {
      @most[other] == if puzzle.crossers[lane][..at].has(other) { min(most, 0) } else { most }
    }

    @limit(crosser, 0)
  }
}

// Closes every lane that a bridge crosses.
pub fn Bounds.block_all_crossed(edit self, puzzle: Puzzle) {
  claim @follows_from(old self, puzzle)
  claim every marks: Marks {
    if (old self).mirrors(puzzle, marks) { @mirrors(puzzle, marks.with_all_crossed_closed(puzzle)) }
  }

  for lane in 0..puzzle.lanes.size {
    invariant if @fewest.size == puzzle.lanes.size {
      every other, most in old @most {
        @most[other]
          == if other < lane and is_crossed(puzzle, old @fewest, other) {
            min(most, 0)
          } else {
            most
          }
      }
    }

    if is_crossed(puzzle, @fewest, lane) { @limit(lane, 0) }
  }

  // Closing a lane draws no bridge, so every other lane keeps the room that it had.
  prove every marks: Marks {
    every lane in 0..puzzle.lanes.size {
      if (old self).mirrors(puzzle, marks) {
        @most[lane] == marks.with_all_crossed_closed(puzzle).capacity(puzzle, lane)
      }
    }
  } by {
    capacity_after_crossings(puzzle, marks, lane)
  }
}

fn is_crossed(puzzle: Puzzle, bridges: [Int], lane: Size) -> Bool {
  claim every marks: Marks {
    if marks.fits(puzzle) and marks.drawn == bridges { result == marks.is_crossed(puzzle, lane) }
  }

  puzzle.crossers[lane].any(crosser => bridges[crosser] > 0)
}
