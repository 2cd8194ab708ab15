// Lets tests write a puzzle as a picture, and copy one onto the model's paper.
import ./geometry { Point }
import ./model { Cell, Paper }
import ./puzzle { Puzzle }

// Each digit is an island, and any other character is sea.
pub fn puzzle_of(diagram: Str) -> Puzzle {
  var sites = List<Point>(), counts = List<Int>()
  for y, row in diagram.lines() {
    for x, cell in row.bytes {
      count = cell.to_digit(10) else continue
      sites.push(Point { x, y })
      counts.push(count)
    }
  }

  Puzzle(sites, counts)
}

pub fn cell(point: Point) -> Cell { (point.x, point.y) }

pub fn paper_for(puzzle: Puzzle) -> Paper {
  Paper(
    Map.of_pairs(List.filled_by(puzzle.sites.size, i => (cell(puzzle.sites[i]), puzzle.counts[i])))
  )
}
