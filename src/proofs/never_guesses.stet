// Each kind of step is right for every solution that the marks allow.
part of reasoning

proof fn capacity_is_right(puzzle: Puzzle, marks: Marks, lane: Int, bridges: [Int]) {
  require is_solution(puzzle, bridges), marks.allows(puzzle, bridges), 0 <= lane < puzzle.lanes.size
  claim bridges[lane] <= marks.capacity(puzzle, lane)

  ends = puzzle.lanes[lane]
  sum_less_one(puzzle.lanes_at[ends.from], lane, marks.drawn, bridges)
  sum_less_one(puzzle.lanes_at[ends.to], lane, marks.drawn, bridges)
}

// The sum over an island's other lanes rises with each of them.
pub proof fn sum_less_one(lanes: [Size], lane: Int, low: [Int], high: [Int]) {
  require low.size == high.size, lanes.has(lane)
  require every other in lanes { other < low.size and low[other] <= high[other] }
  claim lanes.sum(other => low[other]) - low[lane] <= lanes.sum(other => high[other]) - high[lane]
}

proof fn forced_is_right(puzzle: Puzzle, marks: Marks, island: Int, lane: Int, bridges: [Int]) {
  require is_solution(puzzle, bridges), marks.allows(puzzle, bridges)
  require 0 <= island < puzzle.sites.size,
    0 <= lane < puzzle.lanes.size,
    puzzle.lanes_at[island].has(lane)
  claim marks.forced(puzzle, island, lane) <= bridges[lane]

  prove every other in puzzle.lanes_at[island] {
    bridges[other] <= marks.capacity(puzzle, other)
  } by {
    capacity_is_right(puzzle, marks, other, bridges)
  }

  sum_less_one(puzzle.lanes_at[island], lane, bridges, marks.capacities(puzzle))
}

proof fn build_is_right(
  puzzle: Puzzle,
  grade: Grade,
  marks: Marks,
  lane: Size,
  count: Int,
  bridges: [Int],
) {
  require is_solution(puzzle, bridges), marks.allows(puzzle, bridges)
  require marks.justifies(puzzle, grade, :build(lane, count))
  claim marks.after(puzzle, grade, :build(lane, count)).allows(puzzle, bridges)

  forced_is_right(puzzle, marks, puzzle.lanes[lane].from, lane, bridges)
  forced_is_right(puzzle, marks, puzzle.lanes[lane].to, lane, bridges)
}

proof fn forced_at_is_right(puzzle: Puzzle, marks: Marks, island: Int, done: Int, bridges: [Int]) {
  require is_solution(puzzle, bridges), marks.allows(puzzle, bridges)
  require 0 <= island < puzzle.sites.size, 0 <= done <= puzzle.lanes_at[island].size
  claim marks.with_forced_at(puzzle, island, done).allows(puzzle, bridges)

  if done > 0 {
    forced_at_is_right(puzzle, marks, island, done - 1, bridges)
    before = marks.with_forced_at(puzzle, island, done - 1)
    forced_is_right(puzzle, before, island, puzzle.lanes_at[island][done - 1], bridges)
  }
}

proof fn nothing_is_cut_off(puzzle: Puzzle, marks: Marks, group: [Size], bridges: [Int]) {
  require is_solution(puzzle, bridges), marks.allows(puzzle, bridges)
  claim not marks.cuts_off(puzzle, group)

  // The solution has a bridge out of every group, and that lane's capacity has to allow it.
  prove every lane in 0..puzzle.lanes.size { bridges[lane] <= marks.capacity(puzzle, lane) } by {
    capacity_is_right(puzzle, marks, lane, bridges)
  }
}

proof fn crossings_are_right(puzzle: Puzzle, marks: Marks, bridges: [Int]) {
  require is_solution(puzzle, bridges), marks.allows(puzzle, bridges)
  claim marks.with_all_crossed_closed(puzzle).allows(puzzle, bridges)
}

proof fn note_is_right(puzzle: Puzzle, grade: Grade, marks: Marks, note: CutOff, bridges: [Int]) {
  require is_solution(puzzle, bridges), marks.allows(puzzle, bridges), marks.bears_out(puzzle, note)
  claim marks.after(puzzle, grade, :rule_out(note)).allows(puzzle, bridges)

  capacity_is_right(puzzle, marks, note.lane, bridges)
  if bridges[note.lane] == note.supposed {
    ends = puzzle.lanes[note.lane]
    first = marks.with_limit(note.lane, note.supposed).with_bridges(note.lane, note.supposed)
    forced_at_is_right(puzzle, first, ends.from, puzzle.lanes_at[ends.from].size, bridges)
    supposed = marks.supposing(puzzle, note.lane, note.supposed)
    nothing_is_cut_off(puzzle, supposed, note.group, bridges)
    crossings_are_right(puzzle, supposed, bridges)
    nothing_is_cut_off(puzzle, supposed.with_all_crossed_closed(puzzle), note.group, bridges)
  }
}
