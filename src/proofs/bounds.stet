// How a change to some lanes affects the others.
part of bounds

// Only the lanes at the two ends lose room.
proof fn capacity_after_building(puzzle: Puzzle, marks: Marks, lane: Int, count: Int, other: Int) {
  require marks.fits(puzzle), 0 <= lane < puzzle.lanes.size, 0 <= other < puzzle.lanes.size

  spec built = marks.with_bridges(lane, count)
  spec before = marks.capacity(puzzle, other)
  spec ends = puzzle.lanes[lane]
  spec at_from = if puzzle.lanes[other].touches(ends.from) {
    left_for(puzzle, built.drawn, ends.from, other)
  } else {
    before
  }

  spec at_to = if puzzle.lanes[other].touches(ends.to) {
    left_for(puzzle, built.drawn, ends.to, other)
  } else {
    before
  }

  claim built.capacity(puzzle, other) == min(before, min(at_from, at_to))

  room_after_building(puzzle, marks, lane, count, puzzle.lanes[other].from, other)
  room_after_building(puzzle, marks, lane, count, puzzle.lanes[other].to, other)
}

proof fn room_after_building(
  puzzle: Puzzle,
  marks: Marks,
  lane: Int,
  count: Int,
  island: Int,
  other: Int,
) {
  require marks.fits(puzzle), 0 <= lane < puzzle.lanes.size, 0 <= other < puzzle.lanes.size
  require 0 <= island < puzzle.sites.size, puzzle.lanes[other].touches(island)

  spec drawn = marks.with_bridges(lane, count).drawn
  claim left_for(puzzle, drawn, island, other) <= left_for(puzzle, marks.drawn, island, other)
  claim if not puzzle.lanes[lane].touches(island) {
    left_for(puzzle, drawn, island, other) == left_for(puzzle, marks.drawn, island, other)
  }
}

// Only the lanes that are crossed lose room.
proof fn capacity_after_crossings(puzzle: Puzzle, marks: Marks, lane: Int) {
  require marks.fits(puzzle), 0 <= lane < puzzle.lanes.size

  spec before = marks.capacity(puzzle, lane)
  claim marks.with_all_crossed_closed(puzzle).capacity(puzzle, lane)
    == if marks.is_crossed(puzzle, lane) { min(before, 0) } else { before }
}

// An island only forces more bridges once one of its lanes has changed.
pub proof fn stays_settled(puzzle: Puzzle, earlier: Bounds, later: Bounds, island: Int) {
  require later.is_same_at(earlier, puzzle, island),
    earlier.is_settled(puzzle, island, puzzle.lanes_at[island])
  claim later.is_settled(puzzle, island, puzzle.lanes_at[island])
}
