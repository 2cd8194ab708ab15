import ./diagrams { puzzle_of }
import ./puzzle { Lane }
import ./samples { crossing_note }
import ./solver { solve }

// The argument for the lane between two islands, once the other arguments have stalled.
fn argument(diagram: Str, from: Size, to: Size) -> (Int, List<Size>)? {
  puzzle = puzzle_of(diagram)
  lane = puzzle.lanes.find_where(lane => lane.from == from and lane.to == to) else panic("no lane")
  found = try simplest_cut_off(puzzle, solve(puzzle, :medium).bounds, [lane])
  (found.supposed, found.group)
}

test "two 1s can't be joined, and two 2s can't be joined twice" {
  expect argument("1.1\n...\n2.2", 0, 1) == (1, [0, 1])
  expect argument("2.2\n...\n2.2", 0, 1) == (2, [0, 1])
}

test "a larger group can't use up all of its numbers" {
  expect argument("2.4.2......\n...........\n..2.4.4.4.2", 1, 2) == (2, [0, 1, 2])
}

test "a lane can't be empty if that would fill up a group" {
  // With no bridge down, the top 2 would take one from each of the 1s beside it.
  diagram = """
    1.2.1
    .....
    2.3.2
    .....
    2.3.2
    """
  expect argument(diagram, 1, 4) == (0, [0, 1, 2])
}

test "there's no argument against a real solution" {
  expect argument("3.3\n...\n3.3", 0, 1) is none
}

test "a bridge may cut off a group by crossing its way out, but only if that's asked for" {
  puzzle = puzzle_of(crossing_note)
  bounds = solve(puzzle, :medium).bounds
  lane = puzzle.lanes.find(Lane { from: 4, to: 12 }) else panic("no lane from C3 to C7")
  crossed = puzzle.lanes.find(Lane { from: 7, to: 8 }) else panic("no lane from A5 to E5")

  expect simplest_cut_off(puzzle, bounds, [lane]) is none
  expect simplest_cut_off(puzzle, bounds, [lane], may_cross: true)
    == CutOff { lane, supposed: 1, group: [4, 5, 8, 12, 13], crossed }
}
