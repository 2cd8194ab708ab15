// Lets tests write a puzzle as a picture.
import ./geometry { Point }
import ./puzzle { Puzzle }

// Each digit is an island, and any other character is sea.
pub fn puzzle_of(diagram: Str) -> Puzzle {
  var sites = List<Point>(), counts = List<Int>()
  for y, row in diagram.lines() {
    for x, cell in row.bytes {
      count = cell.to_digit(10) else continue
      sites.push(Point { x, y })
      counts.push(count)
    }
  }

  Puzzle(sites, counts)
}
