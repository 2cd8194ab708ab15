// Lets tests write a puzzle as a picture, and copy one onto the model's paper.
import random { Rng }
import ./geometry { Point, Sea }
import ./graded { Graded }
import ./issue { Issue }
import ./maker
import ./model { Cell, Paper }
import ./network { Network }
import ./puzzle { Puzzle }
import ./solver { Grade }

// Each digit is an island, and any other character is sea.
pub fn puzzle_of(diagram: Str) -> Puzzle {
  var sites = List<Point>(), counts = List<Int>()
  for y, row in diagram.lines() {
    for x, cell in row.bytes {
      count = cell.to_digit(10) else continue
      sites.push(Point { x, y })
      counts.push(count)
    }
  }

  Puzzle(sites, counts)
}

pub fn made_issue(seed: Size, sea: Sea, grade: Grade) -> Issue {
  Issue { number: seed, sea, graded: maker.make(seed, sea, grade) }
}

// An issue for tests of a page's frame, whose own islands aren't drawn.
pub fn any_issue(number: Size, sea: Sea) -> Issue {
  Issue { number, sea, graded: Graded.of(puzzle_of("1.1")) }
}

// A puzzle such as a person might type: a small network's, in which up to two bridges that needn't
// fit have been added or taken away, and perhaps one number is mistyped.
pub fn rough_puzzle(seed: Int) -> Puzzle {
  var rng = random.new(seed)
  grown = Network.grow(edit rng, Sea { width: 7, height: 8 }).puzzle()
  var counts = grown.counts
  for _ in 0..rng.below(3) {
    lane = rng.choice(grown.lanes) else panic("a network has a bridge")
    change = if counts[lane.from] > 1 and counts[lane.to] > 1 { -1 } else { 1 }
    counts[lane.from] += change
    counts[lane.to] += change
  }

  if rng.chance(0.2) { counts[rng.below(counts.size)] = rng.between(1, 8) }

  Puzzle(grown.sites, counts)
}

// Joins the islands by single bridges with no loop, as far as they can be without a crossing. Such
// a puzzle depends on cut-off groups far more than the maker's do.
fn tree_puzzle(edit rng: Rng, sites: [Point]) -> Puzzle {
  bare = Puzzle(sites, sites.map(_ => 0))
  var counts = bare.counts, built = List<Size>(), pieces = List.filled_by(sites.size, i => i)
  var order = bare.lane_indexes()
  rng.shuffle(edit order)
  for index in order {
    lane = bare.lanes[index]
    (kept, merged) = (pieces[lane.from], pieces[lane.to])
    if kept == merged or bare.crossers[index].any(other => built.has(other)) { continue }
    pieces = pieces.map(piece => if piece == merged { kept } else { piece })
    built.push(index)
    counts[lane.from] += 1
    counts[lane.to] += 1
  }

  Puzzle(sites, counts)
}

// A puzzle on most of a lattice, whose key often comes close to ten notes. On less of it, more
// of the routes cross.
pub fn lattice_puzzle(seed: Int, share: F64 = 0.8) -> Puzzle {
  var rng = random.new(seed), sites = List<Point>()
  for y in 0..5 {
    for x in 0..6 {
      if rng.chance(share) { sites.push(Point { x: 2 * x, y: 2 * y }) }
    }
  }

  tree_puzzle(edit rng, sites)
}

// The puzzle as it would be read from a file, in each of the eight ways to turn or mirror it. The
// first is the puzzle as it was.
pub fn eight_forms(puzzle: Puzzle) -> List<Puzzle> {
  var forms = List<Puzzle>()
  var islands = List.filled_by(puzzle.sites.size, i => (puzzle.sites[i], puzzle.counts[i]))
  for form in 0..8 {
    islands.sort_by(((site, _)) => (site.y, site.x))
    forms.push(Puzzle(islands.map(((site, _)) => site), islands.map(((_, count)) => count)))
    for edit island in islands {
      Point { x, y } = island.0
      island.0 = if form % 2 == 0 { Point { x: y, y: x } } else { Point { x: 25 - x, y } }
    }
  }

  forms
}

pub fn cell(point: Point) -> Cell { (point.x, point.y) }

pub fn paper_for(puzzle: Puzzle) -> Paper {
  Paper(
    Map.of_pairs(List.filled_by(puzzle.sites.size, i => (cell(puzzle.sites[i]), puzzle.counts[i])))
  )
}
