// Solves a puzzle as a person would: by arguments, and never by guessing.
import ./bounds { Bounds, stays_settled }
import ./cut_off { CutOff, simplest_cut_off }
import ./puzzle { Puzzle }
import ./reasoning { is_beyond, is_workable, leads_to, marks_after, stall_is_real }
import ./solution { has_bridges, is_safe_to_give, is_unsolvable }

// Each grade allows the arguments of those before it, and one more. Easy has only capacity.
pub table Grade | label: Str | uses_crossings: Bool | uses_cut_offs: Bool {
  easy          | "Easy"     | false                | false
  medium        | "Medium"   | true                 | false
  hard          | "Hard"     | true                 | true
}

pub type Step =
  | build(lane: Size, count: Int)  // The lane has `count` bridges after this step.
  | rule_out(CutOff)

// How far the solver has got with a puzzle, and the steps that took it there.
pub type Solver {
  grade: Grade,
  given: List<Int>,  // The bridges that are printed in each lane, or empty if there are none.
  pub readonly bounds: Bounds,
  pub readonly steps: List<Step> = [],
  // The islands to look at again. It's a stack, so that each step tends to be near the last one.
  pending: List<Size>,
}

pub fn Solver.is_finished(self) -> Bool { @bounds.fewest == @bounds.most }

pub fn Solver.into_steps(take self) -> List<Step> { take @steps }

// A reader could have taken each step so far, and would now know just what the solver does.
spec fn Solver.can_be_followed(self, puzzle: Puzzle) -> Bool {
  is_workable(puzzle, @grade, @steps, @given)
    and @bounds.mirrors(puzzle, marks_after(puzzle, @grade, @steps, @given))
}

// The island forces nothing more, or else it'll be looked at again.
spec fn Solver.is_seen_to(self, puzzle: Puzzle, island: Int) -> Bool {
  require 0 <= island < puzzle.sites.size

  @pending.has(island) or @bounds.is_settled(puzzle, island, puzzle.lanes_at[island])
}

spec fn Solver.will_revisit(self, puzzle: Puzzle, lanes: [Size]) -> Bool {
  every lane in lanes {
    lane < puzzle.lanes.size
      and @pending.has(puzzle.lanes[lane].from)
      and @pending.has(puzzle.lanes[lane].to)
  }
}

fn Solver.revisit_ends(edit self, puzzle: Puzzle, lane: Size) {
  @pending.push(puzzle.lanes[lane].from)
  @pending.push(puzzle.lanes[lane].to)
}

fn Solver.revisit_all(edit self, puzzle: Puzzle, lanes: [Size]) {
  claim @will_revisit(puzzle, lanes) and every island in old @pending { @pending.has(island) }

  for lane in lanes { @revisit_ends(puzzle, lane) }
}

fn Solver.build(edit self, puzzle: Puzzle, lane: Size, count: Int) {
  proved require @can_be_followed(puzzle) and count > 0
  proved require marks_after(puzzle, @grade, @steps, @given)
    .justifies(puzzle, @grade, :build(lane, count))
  claim @can_be_followed(puzzle) and @grade == old @grade and @given == old @given
  claim every bridges: List<Int> {
    if (old @bounds).admits(puzzle, bridges) and count <= bridges[lane] { @bounds.allows(bridges) }
  }

  claim @steps == old @steps + [:build(lane, count)]
  claim @pending.has(puzzle.lanes[lane].from) and @pending.has(puzzle.lanes[lane].to)
  claim every island in 0..puzzle.sites.size {
    if (old self).is_seen_to(puzzle, island) { @is_seen_to(puzzle, island) }
  }

  if count > @bounds.most[lane] { panic("a lane is only given bridges that it has room for") }
  @steps.push(:build(lane, count))
  @bounds.build(puzzle, lane, count)
  if @grade.uses_crossings {
    @bounds.block_crossers(puzzle, lane)
    @revisit_all(puzzle, puzzle.crossers[lane])
  }

  @revisit_all(puzzle, puzzle.lanes_at[puzzle.lanes[lane].from])
  @revisit_all(puzzle, puzzle.lanes_at[puzzle.lanes[lane].to])

  // Every island that this could affect will be looked at again, so the solver can't stop early.
  prove every island in 0..puzzle.sites.size {
    @pending.has(island) or @bounds.is_same_at(old @bounds, puzzle, island)
  }
}

fn Solver.build_given(edit self, puzzle: Puzzle) {
  proved require @bounds.is_sound(puzzle) and @can_be_followed(puzzle) and @steps.is_empty()
  proved require is_safe_to_give(puzzle, @given)
  proved require every island in 0..puzzle.sites.size { @is_seen_to(puzzle, island) }
  claim @bounds.is_sound(puzzle) and @can_be_followed(puzzle)
  claim @grade == old @grade and @given == old @given and has_bridges(@bounds.fewest, @given)
  claim every island in 0..puzzle.sites.size { @is_seen_to(puzzle, island) }

  for lane in 0..@given.size {
    invariant @bounds.is_sound(puzzle) and @can_be_followed(puzzle)
    invariant has_bridges(@bounds.fewest, @given[..lane])
    invariant @given.is_empty() or marks_after(puzzle, @grade, @steps, @given).at_least == @given

    if @given[lane] > @bounds.fewest[lane] { @build(puzzle, lane, @given[lane]) }
  }
}

// Builds every bridge that an island needs, until there are none left. Stops and returns false if
// there's no room for one.
fn Solver.build_needed(edit self, puzzle: Puzzle) -> Bool {
  proved require @bounds.is_sound(puzzle) and @can_be_followed(puzzle)
  proved require every island in 0..puzzle.sites.size { @is_seen_to(puzzle, island) }
  claim @bounds.is_sound(puzzle)
    and @can_be_followed(puzzle)
    and @grade == old @grade
    and @given == old @given
  claim has_bridges(@bounds.fewest, old @bounds.fewest)
  claim if result {
    every island, lanes in puzzle.lanes_at { @bounds.is_settled(puzzle, island, lanes) }
  } else {
    is_unsolvable(puzzle)
  }

  while @pending.pop() is some(island) {
    // This is why, once nothing is pending, every island is settled.
    invariant every other in 0..puzzle.sites.size { @is_seen_to(puzzle, other) }

    for at, lane in puzzle.lanes_at[island] {
      invariant @bounds.is_sound(puzzle) and @can_be_followed(puzzle)
      invariant every other in 0..puzzle.sites.size {
        other == island or @is_seen_to(puzzle, other)
      }

      invariant @pending.has(island)
        or @bounds.is_settled(puzzle, island, puzzle.lanes_at[island][..at])

      needed = @bounds.needed(puzzle, island, lane)
      if needed > @bounds.most[lane] { return false }
      if needed > @bounds.fewest[lane] { @build(puzzle, lane, needed) }
    }
  }

  true
}

fn Solver.rule_out(edit self, puzzle: Puzzle, cut_off: CutOff) {
  proved require @bounds.is_sound(puzzle) and cut_off.holds(puzzle, @bounds)
  proved require @grade == :hard
    and @can_be_followed(puzzle)
    and cut_off.can_be_seen(puzzle, @bounds)
  proved require every island, lanes in puzzle.lanes_at {
    @bounds.is_settled(puzzle, island, lanes)
  }

  claim @bounds.is_sound(puzzle)
    and @can_be_followed(puzzle)
    and @grade == old @grade
    and @given == old @given
  claim every island in 0..puzzle.sites.size { @is_seen_to(puzzle, island) }

  lane = cut_off.lane
  @steps.push(:rule_out(cut_off))
  if cut_off.supposed == @bounds.fewest[lane] {
    @build(puzzle, lane, cut_off.supposed + 1)
  } else if cut_off.supposed == @bounds.most[lane] {
    @bounds.limit(lane, cut_off.supposed - 1)
    @revisit_ends(puzzle, lane)

    // Only this lane has changed, so the islands that aren't at its ends are still settled.
    prove every island in 0..puzzle.sites.size { @is_seen_to(puzzle, island) } by {
      if not puzzle.lanes[lane].touches(island) {
        stays_settled(puzzle, old @bounds, @bounds, island)
      }
    }
  } else {
    panic("an argument is only about a lane's fewest or most bridges")
  }
}

fn Solver.new(puzzle: Puzzle, grade: Grade, given: [Int]) -> Solver {
  islands = List.filled_by(puzzle.sites.size, island => Size(island))
  Solver { grade, given, bounds: Bounds(puzzle), pending: islands.reversed() }
}

// The puzzle has a solution, and the solver has built all that it can without another note.
pub spec fn Solver.awaits_note(self, puzzle: Puzzle) -> Bool {
  not is_unsolvable(puzzle)
    and @grade == :hard
    and @given.is_empty()
    and @bounds.is_sound(puzzle)
    and @can_be_followed(puzzle)
    and every island, lanes in puzzle.lanes_at { @bounds.is_settled(puzzle, island, lanes) }
}

// This and `follow` let a caller choose the notes.
pub fn Solver.before_notes(puzzle: Puzzle) -> Solver {
  proved require not is_unsolvable(puzzle)
  claim result.awaits_note(puzzle)

  var solver = Solver(puzzle, :hard, given: [])
  _ = solver.build_needed(puzzle)

  solver
}

// Makes the note, and builds all that it leads to.
pub fn Solver.follow(edit self, puzzle: Puzzle, note: CutOff) {
  proved require @awaits_note(puzzle)
  proved require note.holds(puzzle, @bounds) and note.can_be_seen(puzzle, @bounds)
  claim @awaits_note(puzzle)

  @rule_out(puzzle, note)
  _ = @build_needed(puzzle)
}

// Only argues about cut-off groups when nothing else helps, and only in `cut_off_lanes`. With
// `may_cross`, those arguments also count the lanes that their bridges would cross.
pub fn run(
  puzzle: Puzzle,
  grade: Grade,
  cut_off_lanes: [Size],
  given: [Int] = [],
  may_cross: Bool = false,
) -> Solver {
  proved require grade.uses_cut_offs or cut_off_lanes.is_empty()
  proved require is_safe_to_give(puzzle, given)
  claim result.bounds.is_sound(puzzle)
  claim leads_to(puzzle, grade, result.steps, result.bounds.fewest, given)
  claim if grade != :hard and not result.is_finished() { is_beyond(puzzle, grade, given) }

  var solver = Solver(puzzle, grade, given)
  solver.build_given(puzzle)
  loop {
    // No step rules out a solution, so if the bounds close in on one, there's no other.
    invariant solver.bounds.is_sound(puzzle)
    invariant if grade != :hard { has_bridges(solver.bounds.fewest, given) }

    if not solver.build_needed(puzzle) { break }
    cut_off = simplest_cut_off(puzzle, solver.bounds, cut_off_lanes, may_cross) else break
    solver.rule_out(puzzle, cut_off)
  }

  prove if grade != :hard and not solver.is_finished() { is_beyond(puzzle, grade, given) } by {
    if not is_unsolvable(puzzle) { stall_is_real(puzzle, grade, solver.steps, given) }
  }

  solver
}

// Goes as far as the grade's arguments can, or until an island can't have its number. It starts
// with the `given` bridges in each lane, which have to be part of every solution.
pub fn solve(puzzle: Puzzle, grade: Grade, given: [Int] = [], may_cross: Bool = false) -> Solver {
  proved require is_safe_to_give(puzzle, given)
  claim result.bounds.is_sound(puzzle)
  claim leads_to(puzzle, grade, result.steps, result.bounds.fewest, given)
  claim if grade != :hard and not result.is_finished() { is_beyond(puzzle, grade, given) }

  cut_off_lanes: List<Size> = if grade.uses_cut_offs { puzzle.lane_indexes() } else { [] }
  run(puzzle, grade, cut_off_lanes, given, may_cross)
}

// The solver can't finish with all of the grade's arguments. For hard, those include notes on
// crossings.
pub fn stalls(puzzle: Puzzle, grade: Grade) -> Bool {
  not solve(puzzle, grade, may_cross: grade == :hard).is_finished()
}

pub fn note_count(steps: [Step]) -> Int { steps.count(step => step is :rule_out(_)) }

// The lanes that the steps make a cut-off argument about.
pub fn argued_lanes(steps: [Step]) -> List<Size> {
  claim every lane: Size {
    result.count_of(lane)
      == if steps.any(step => step is :rule_out(note) and note.lane == lane) { 1 } else { 0 }
  }

  var lanes = List<Size>()
  for step in steps {
    if step is :rule_out(cut_off) { lanes.push_unique(cut_off.lane) }
  }

  lanes
}
