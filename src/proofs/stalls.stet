// More marks only ever force more bridges, so no order of steps gets past a place where one of them
// is stuck.
part of reasoning

// If some steps get stuck while a lane is undecided, then nothing short of a note solves the
// puzzle.
pub proof fn stall_is_real(puzzle: Puzzle, grade: Grade, taken: [Step], given: [Int]) {
  spec stuck = marks_after(puzzle, grade, taken, given)

  require grade != :hard, is_workable(puzzle, grade, taken, given), stuck.is_stuck(puzzle)
  require stuck.drawn != stuck.capacities(puzzle)
  require is_safe_to_give(puzzle, given), has_bridges(stuck.drawn, given)

  claim is_beyond(puzzle, grade, given)

  prove every steps: List<Step> {
    every bridges: List<Int> {
      not (leads_to(puzzle, grade, steps, bridges, given) and is_solution(puzzle, bridges))
    }
  } by {
    if leads_to(puzzle, grade, steps, bridges, given) and is_solution(puzzle, bridges) {
      stays_behind(puzzle, grade, steps, taken, given)
      never_guesses(puzzle, grade, taken, bridges, given)
    }
  }
}

// These marks say nothing that the others don't.
spec fn Marks.is_behind(self, puzzle: Puzzle, other: Marks) -> Bool {
  @fits(puzzle) and other.fits(puzzle) and every lane in 0..puzzle.lanes.size {
    @drawn[lane] <= other.drawn[lane]
      and @at_least[lane] <= other.drawn[lane]
      and @at_most[lane] >= other.at_most[lane]
  }
}

proof fn stays_behind(puzzle: Puzzle, grade: Grade, steps: [Step], taken: [Step], given: [Int]) {
  spec stuck = marks_after(puzzle, grade, taken, given)

  require grade != :hard, is_workable(puzzle, grade, steps, given), stuck.is_stuck(puzzle)
  require has_bridges(stuck.drawn, given)

  claim marks_after(puzzle, grade, steps, given).is_behind(puzzle, stuck)

  limits_are_marked(puzzle, grade, taken, given)
  if steps.last() is some(last) {
    before = steps[..steps.size - 1]
    stays_behind(puzzle, grade, before, taken, given)
    marks = marks_after(puzzle, grade, before, given)
    if last is :build(lane, count) {
      forces_less(puzzle, marks, stuck, puzzle.lanes[lane].from, lane)
      forces_less(puzzle, marks, stuck, puzzle.lanes[lane].to, lane)
      prove 0 < count <= stuck.drawn[lane]
      prove marks.with_bridges(lane, count).is_behind(puzzle, stuck)
    }
  }
}

// No lane takes more than two bridges, and above easy, a lane that a bridge crosses takes none.
proof fn limits_are_marked(puzzle: Puzzle, grade: Grade, steps: [Step], given: [Int]) {
  spec marks = marks_after(puzzle, grade, steps, given)
  claim every limit in marks.at_most { limit <= 2 }
  claim if grade != :easy {
    every i, built in puzzle.lanes {
      every j, other in puzzle.lanes {
        if marks.drawn[i] > 0 and are_crossed(puzzle.sites, built, other) { marks.at_most[j] <= 0 }
      }
    }
  }

  if not steps.is_empty() {
    limits_are_marked(puzzle, grade, steps[..steps.size - 1], given)
  }
}

proof fn forces_less(puzzle: Puzzle, marks: Marks, ahead: Marks, island: Int, lane: Int) {
  require marks.is_behind(puzzle, ahead), 0 <= island < puzzle.sites.size
  require 0 <= lane < puzzle.lanes.size, puzzle.lanes_at[island].has(lane)
  claim marks.forced(puzzle, island, lane) <= ahead.forced(puzzle, island, lane)

  prove every other in puzzle.lanes_at[island] {
    ahead.capacity(puzzle, other) <= marks.capacity(puzzle, other)
  } by {
    sum_less_one(puzzle.lanes_at[puzzle.lanes[other].from], other, marks.drawn, ahead.drawn)
    sum_less_one(puzzle.lanes_at[puzzle.lanes[other].to], other, marks.drawn, ahead.drawn)
  }

  sum_less_one(puzzle.lanes_at[island], lane, ahead.capacities(puzzle), marks.capacities(puzzle))
}
