// What it means to work a puzzle out without guessing. This is only for claims, and uses none of
// the solver's code, so that the solver can be judged by it.
part proofs/never_guesses, proofs/stalls

import ./cut_off { CutOff }
import ./groups { is_one_piece, is_partial }
import ./puzzle { Puzzle, are_crossed }
import ./solution { has_bridges, is_solution, is_safe_to_give }
import ./solver { Grade, Step }

// A reader's pencil marks on each lane: the bridges that are drawn, and the limits that a crossing,
// a note or a given bridge has put on it.
pub spec data Marks { drawn: List<Int>, at_least: List<Int>, at_most: List<Int> }

pub spec fn Marks.fits(self, puzzle: Puzzle) -> Bool {
  @drawn.size == @at_least.size == @at_most.size == puzzle.lanes.size
}

pub spec fn blank(puzzle: Puzzle) -> Marks {
  claim result.fits(puzzle)

  zeros = puzzle.lanes.map(_ => 0)
  Marks { drawn: zeros, at_least: zeros, at_most: puzzle.lanes.map(_ => 2) }
}

// A page on which nothing is drawn yet, and each lane has to get at least its given bridges.
pub spec fn opening(puzzle: Puzzle, given: [Int]) -> Marks {
  claim result.fits(puzzle)

  if given.size == puzzle.lanes.size {
    Marks { ..blank(puzzle), at_least: given }
  } else {
    blank(puzzle)
  }
}

// How many more bridges the island has to have.
pub spec fn Marks.missing(self, puzzle: Puzzle, island: Int) -> Int {
  require @fits(puzzle), 0 <= island < puzzle.sites.size

  puzzle.counts[island] - puzzle.lanes_at[island].sum(lane => @drawn[lane])
}

// The most bridges that the lane could end up with.
pub spec fn Marks.capacity(self, puzzle: Puzzle, lane: Int) -> Int {
  require @fits(puzzle), 0 <= lane < puzzle.lanes.size

  ends = puzzle.lanes[lane]
  min(@at_most[lane], @drawn[lane] + min(@missing(puzzle, ends.from), @missing(puzzle, ends.to)))
}

pub spec fn Marks.capacities(self, puzzle: Puzzle) -> [Int] {
  require @fits(puzzle)
  claim result.size == puzzle.lanes.size

  range_list(0, puzzle.lanes.size).map(lane => @capacity(puzzle, lane))
}

// What's left of the island's number for this lane, when its other lanes are full.
pub spec fn Marks.forced(self, puzzle: Puzzle, island: Int, lane: Int) -> Int {
  require @fits(puzzle), 0 <= island < puzzle.sites.size, 0 <= lane < puzzle.lanes.size

  full = @capacities(puzzle)
  puzzle.counts[island] - (puzzle.lanes_at[island].sum(other => full[other]) - full[lane])
}

pub spec fn Marks.with_bridges(self, lane: Int, count: Int) -> Marks {
  require 0 <= lane < @drawn.size

  Marks { ..self, drawn: @drawn.with_item_at(lane, max(@drawn[lane], count)) }
}

pub spec fn Marks.with_limit(self, lane: Int, count: Int) -> Marks {
  require 0 <= lane < @at_most.size

  Marks { ..self, at_most: @at_most.with_item_at(lane, min(@at_most[lane], count)) }
}

pub spec fn Marks.with_crossers_closed(self, puzzle: Puzzle, lane: Int) -> Marks {
  require @fits(puzzle), 0 <= lane < puzzle.lanes.size
  claim result.fits(puzzle)

  at_most = range_list(0, puzzle.lanes.size).map(other => {
    is_crossed = are_crossed(puzzle.sites, puzzle.lanes[lane], puzzle.lanes[other])
    if is_crossed { min(@at_most[other], 0) } else { @at_most[other] }
  })

  Marks { ..self, at_most }
}

// A bridge that's drawn or penciled in crosses the lane.
pub spec fn Marks.is_crossed(self, puzzle: Puzzle, lane: Int) -> Bool {
  require @fits(puzzle), 0 <= lane < puzzle.lanes.size

  any index, other in puzzle.lanes {
    @drawn[index] > 0 and are_crossed(puzzle.sites, puzzle.lanes[lane], other)
  }
}

pub spec fn Marks.with_all_crossed_closed(self, puzzle: Puzzle) -> Marks {
  require @fits(puzzle)
  claim result.fits(puzzle)

  at_most = range_list(0, puzzle.lanes.size).map(lane => {
    if @is_crossed(puzzle, lane) { min(@at_most[lane], 0) } else { @at_most[lane] }
  })

  Marks { ..self, at_most }
}

// Draws what the island forces in its first `done` lanes, one after another.
pub spec fn Marks.with_forced_at(self, puzzle: Puzzle, island: Int, done: Int) -> Marks {
  require @fits(puzzle), 0 <= island < puzzle.sites.size, 0 <= done <= puzzle.lanes_at[island].size
  claim result.fits(puzzle)

  if done == 0 { return self }
  before = @with_forced_at(puzzle, island, done - 1)
  lane = puzzle.lanes_at[island][done - 1]

  before.with_bridges(lane, before.forced(puzzle, island, lane))
}

// Pencils in exactly this count, and then what it forces at the lane's two islands, and no more.
pub spec fn Marks.supposing(self, puzzle: Puzzle, lane: Int, count: Int) -> Marks {
  require @fits(puzzle), 0 <= lane < puzzle.lanes.size
  claim result.fits(puzzle)

  ends = puzzle.lanes[lane]
  @with_limit(lane, count)
    .with_bridges(lane, count)
    .with_forced_at(puzzle, ends.from, puzzle.lanes_at[ends.from].size)
    .with_forced_at(puzzle, ends.to, puzzle.lanes_at[ends.to].size)
}

// The group has some of the islands but not all, and no lane out of it could take a bridge.
pub spec fn Marks.cuts_off(self, puzzle: Puzzle, group: [Size]) -> Bool {
  require @fits(puzzle)

  (every island in group { island < puzzle.sites.size })
    and is_partial(members(puzzle, group))
    and every index, lane in puzzle.lanes {
      if group.has(lane.from) != group.has(lane.to) { @capacity(puzzle, index) <= 0 }
    }
}

// The group lists each island once, and is all that a reader finds by tracing from any of them.
pub spec fn Marks.isolates(self, puzzle: Puzzle, group: [Size]) -> Bool {
  require @fits(puzzle)

  @cuts_off(puzzle, group)
    and is_one_piece(puzzle, @capacities(puzzle), members(puzzle, group))
    and every island in group { group.count_of(island) == 1 }
}

// For each island, whether it's in the group.
pub spec fn members(puzzle: Puzzle, group: [Size]) -> [Bool] {
  range_list(0, puzzle.sites.size).map(island => group.any(member => member == island))
}

// With the note's choice penciled in, its group is cut off. Crossings only count if the note names
// a lane that's crossed, and that would otherwise lead out of the group.
pub spec fn Marks.shows(self, puzzle: Puzzle, note: CutOff) -> Bool {
  require @fits(puzzle)

  lane = note.crossed else return @isolates(puzzle, note.group)
  lane < puzzle.lanes.size
    and @is_crossed(puzzle, lane)
    and @capacity(puzzle, lane) > 0
    and note.group.has(puzzle.lanes[lane].from) != note.group.has(puzzle.lanes[lane].to)
    and @with_all_crossed_closed(puzzle).isolates(puzzle, note.group)
}

// The note is about a lane's fewest or most bridges, and the group that it names would be cut off.
pub spec fn Marks.bears_out(self, puzzle: Puzzle, note: CutOff) -> Bool {
  require @fits(puzzle)

  note.lane < puzzle.lanes.size
    and (note.supposed == @drawn[note.lane] or note.supposed == @capacity(puzzle, note.lane))
    and @supposing(puzzle, note.lane, note.supposed).shows(puzzle, note)
}

// The step adds a bridge that one of the lane's islands or a note has forced, or it's a true note.
pub spec fn Marks.justifies(self, puzzle: Puzzle, grade: Grade, step: Step) -> Bool {
  require @fits(puzzle)

  match step {
    :build(lane, count) => lane < puzzle.lanes.size
      and count > @drawn[lane]
      and (count <= @forced(puzzle, puzzle.lanes[lane].from, lane)
        or count <= @forced(puzzle, puzzle.lanes[lane].to, lane)
        or count <= @at_least[lane])
    :rule_out(note) => grade == :hard and @bears_out(puzzle, note)
  }
}

pub spec fn Marks.after(self, puzzle: Puzzle, grade: Grade, step: Step) -> Marks {
  require @fits(puzzle)
  claim result.fits(puzzle)

  match step {
    :build(lane, count) if lane < puzzle.lanes.size => {
      built = @with_bridges(lane, count)
      if grade == :easy { built } else { built.with_crossers_closed(puzzle, lane) }
    }
    :rule_out(note) if note.lane < puzzle.lanes.size => if note.supposed == @drawn[note.lane] {
      Marks { ..self, at_least: @at_least.with_item_at(note.lane, note.supposed + 1) }
    } else {
      @with_limit(note.lane, note.supposed - 1)
    }
    else => self
  }
}

// `given` has the bridges that are printed in each lane, or is empty. A step may draw any of them.
pub spec fn marks_after(puzzle: Puzzle, grade: Grade, steps: [Step], given: [Int]) -> Marks {
  claim result.fits(puzzle)
  claim every count in result.drawn { count >= 0 }

  last = steps.last() else return opening(puzzle, given)
  marks_after(puzzle, grade, steps[..steps.size - 1], given).after(puzzle, grade, last)
}

// Each step follows from those before it, by one of the grade's arguments.
pub spec fn is_workable(puzzle: Puzzle, grade: Grade, steps: [Step], given: [Int]) -> Bool {
  last = steps.last() else return true
  before = steps[..steps.size - 1]

  is_workable(puzzle, grade, before, given)
    and marks_after(puzzle, grade, before, given).justifies(puzzle, grade, last)
}

// The steps can be followed from a page that has only what's given, and draw exactly these bridges.
pub spec fn leads_to(
  puzzle: Puzzle,
  grade: Grade,
  steps: [Step],
  bridges: [Int],
  given: [Int],
) -> Bool {
  is_workable(puzzle, grade, steps, given)
    and marks_after(puzzle, grade, steps, given).drawn == bridges
}

// The grade's arguments can't solve the puzzle, whichever steps are taken and in whatever order.
pub spec fn is_beyond(puzzle: Puzzle, grade: Grade, given: [Int]) -> Bool {
  every steps: List<Step> {
    every bridges: List<Int> {
      not (leads_to(puzzle, grade, steps, bridges, given) and is_solution(puzzle, bridges))
    }
  }
}

// No island forces a bridge that hasn't been drawn.
pub spec fn Marks.is_stuck(self, puzzle: Puzzle) -> Bool {
  require @fits(puzzle)

  every island, lanes in puzzle.lanes_at {
    every lane in lanes { @forced(puzzle, island, lane) <= @drawn[lane] }
  }
}

// None of the marks would have to be rubbed out to get these bridges.
spec fn Marks.allows(self, puzzle: Puzzle, bridges: [Int]) -> Bool {
  @fits(puzzle) and bridges.size == puzzle.lanes.size and every lane, count in bridges {
    0 <= @drawn[lane] <= count and @at_least[lane] <= count <= @at_most[lane]
  }
}

// A workable step is never a guess: it's right for every solution, even if there are several.
pub proof fn never_guesses(
  puzzle: Puzzle,
  grade: Grade,
  steps: [Step],
  bridges: [Int],
  given: [Int],
) {
  require is_workable(puzzle, grade, steps, given), is_solution(puzzle, bridges)
  require has_bridges(bridges, given)
  claim marks_after(puzzle, grade, steps, given).allows(puzzle, bridges)

  if steps.last() is some(last) {
    before = steps[..steps.size - 1]
    never_guesses(puzzle, grade, before, bridges, given)
    marks = marks_after(puzzle, grade, before, given)
    match last {
      :build(lane, count) => build_is_right(puzzle, grade, marks, lane, count, bridges)
      :rule_out(note) => note_is_right(puzzle, grade, marks, note, bridges)
    }
  }
}

// Workable steps can be stopped anywhere.
pub proof fn starts_workably(puzzle: Puzzle, grade: Grade, steps: [Step], done: Int) {
  require is_workable(puzzle, grade, steps, given: []), 0 <= done <= steps.size
  claim is_workable(puzzle, grade, steps[..done], given: [])

  if done < steps.size {
    starts_workably(puzzle, grade, steps[..steps.size - 1], done)
  }
}
