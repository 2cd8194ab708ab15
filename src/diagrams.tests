// Lets tests write a puzzle as a picture, and copy one onto the model's paper.
import random
import ./geometry { Point, Sea }
import ./model { Cell, Paper }
import ./network { Network }
import ./puzzle { Puzzle }

// Each digit is an island, and any other character is sea.
pub fn puzzle_of(diagram: Str) -> Puzzle {
  var sites = List<Point>(), counts = List<Int>()
  for y, row in diagram.lines() {
    for x, cell in row.bytes {
      count = cell.to_digit(10) else continue
      sites.push(Point { x, y })
      counts.push(count)
    }
  }

  Puzzle(sites, counts)
}

// A puzzle such as a person might type: a small network's, in which up to two bridges that needn't
// fit have been added or taken away, and perhaps one number is mistyped.
pub fn rough_puzzle(seed: Int) -> Puzzle {
  var rng = random.new(seed)
  grown = Network.grow(edit rng, Sea { width: 7, height: 8 }).puzzle()
  var counts = grown.counts
  for _ in 0..rng.below(3) {
    lane = rng.choice(grown.lanes) else panic("a network has a bridge")
    change = if counts[lane.from] > 1 and counts[lane.to] > 1 { -1 } else { 1 }
    counts[lane.from] += change
    counts[lane.to] += change
  }

  if rng.chance(0.2) { counts[rng.below(counts.size)] = rng.between(1, 8) }

  Puzzle(grown.sites, counts)
}

pub fn cell(point: Point) -> Cell { (point.x, point.y) }

pub fn paper_for(puzzle: Puzzle) -> Paper {
  Paper(
    Map.of_pairs(List.filled_by(puzzle.sites.size, i => (cell(puzzle.sites[i]), puzzle.counts[i])))
  )
}
