// A puzzle's eight forms, which are the ways to turn or mirror its map, and the order in which each
// would list its lanes.
import ../geometry { Point, Span }
import ../puzzle { Puzzle }

// The forms are numbered from 0, which is the map as it is.
pub const form_count = 8

fn turned(site: Point, form: Int) -> Point {
  x = if form % 2 == 0 { site.x } else { -site.x }
  y = if form / 2 % 2 == 0 { site.y } else { -site.y }
  if form / 4 == 0 { Point { x, y } } else { Point { x: y, y: x } }
}

// The lanes in the order that they'd have if the puzzle had been typed in this form.
pub fn lane_order(puzzle: Puzzle, form: Int) -> List<Size> {
  sites = puzzle.sites.map(site => turned(site, form))
  puzzle.lane_indexes().sorted_by(lane => {
    span = Span.between(sites[puzzle.lanes[lane].from], sites[puzzle.lanes[lane].to])
    (span.from.reading_rank(), span.to.reading_rank())
  })
}

// The islands in reading order in this form, each with its place relative to the first.
fn outline(puzzle: Puzzle, form: Int) -> List<(Int, Int, Int)> {
  sites = puzzle.sites.map(site => turned(site, form))
  first = sites.min_by(site => site.reading_rank()) else return []
  islands = List.filled_by(sites.size, island => {
    (sites[island].y - first.y, sites[island].x - first.x, puzzle.counts[island])
  })

  islands.sorted()
}

// An order of the lanes that's the same whichever way round the puzzle was typed.
pub fn standard_order(puzzle: Puzzle) -> List<Size> {
  form = List.filled_by(form_count, form => form).min_by(form => outline(puzzle, form))
  lane_order(puzzle, form else panic("there are eight forms"))
}
