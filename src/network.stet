// Islands and their bridges, before the bridges are erased. A network always obeys the rules, so
// the puzzle that's read off it has at least one solution.
import graph { UnionFind }
import random { Rng }
import ./geometry { Point, Sea, Span }
import ./puzzle { Puzzle }

// These were chosen by eye. Loops make a puzzle interesting, and too many make it ambiguous.
const double_chance = 0.4
const loop_chance = 0.3

const directions = [(1, 0), (0, 1), (-1, 0), (0, -1)]

// One or two bridges between the same islands.
data Link { span: Span, count: Int }

pub type Network { pub readonly sea: Sea, pub readonly sites: List<Point>, links: List<Link> }

// How many islands make a map look full, and leave some room for more.
pub fn usual_island_count(sea: Sea) -> Int { (sea.width + 1) * (sea.height + 1) / 5 }

fn random_link(edit rng: Rng, a: Point, b: Point) -> Link {
  Link { span: Span.between(a, b), count: if rng.chance(double_chance) { 2 } else { 1 } }
}

// Grows a network from one island, until it has the usual number or there's no room for another.
pub fn Network.grow(edit rng: Rng, sea: Sea) -> Network {
  var cells =
    List.filled_by(sea.width * sea.height, i => Point { x: i % sea.width, y: i / sea.width })
  rng.shuffle(edit cells)

  var network = Network { sea, sites: [cells[0]], links: [] }
  while network.sites.size < usual_island_count(sea) {
    if not network.add_first_possible(edit rng, cells) { break }
  }

  network
}

fn Network.add_first_possible(edit self, edit rng: Rng, cells: [Point]) -> Bool {
  for cell in cells {
    if @add_island(edit rng, cell) { return true }
  }

  false
}

// The islands that a new bridge from this point could reach.
fn Network.within_reach(self, site: Point) -> List<Point> {
  var found = List<Point>()
  for (dx, dy) in directions {
    var point = Point { x: site.x + dx, y: site.y + dy }
    while @sea.contains(point) and not @sites.has(point) {
      point = Point { x: point.x + dx, y: point.y + dy }
    }

    span = Span.between(site, point)
    if @sea.contains(point) and not @links.any(link => link.span.crosses(span)) {
      found.push(point)
    }
  }

  found
}

// Adds an island and joins it to the network. One that lands on a bridge divides it in two. Returns
// false, and changes nothing, if it would be off the map, out of reach, or so close to another
// island that no bridge would show between them.
pub fn Network.add_island(edit self, edit rng: Rng, site: Point) -> Bool {
  if not @sea.contains(site) or @sites.any(other => other.distance(site) < 2) { return false }
  var neighbors = @within_reach(site)
  if neighbors.is_empty() { return false }

  rng.shuffle(edit neighbors)
  var joined: List<Point> = [neighbors[0]]
  if @links.find_where(link => link.span.passes_over(site)) is some(index) {
    divided = @links.remove(index).span
    joined = [divided.from, divided.to]
  }

  for neighbor in neighbors {
    if joined.has(neighbor) or rng.chance(loop_chance) {
      @links.push(random_link(edit rng, site, neighbor))
    }
  }

  @sites.push(site)

  true
}

// If bridges ran straight through the island, they're joined up across the gap.
fn Network.remove_island(edit self, edit rng: Rng, site: Point) {
  ends = @links.filter(link => link.span.ends_at(site)).map(link => link.span.other_end(site))
  @links.retain(link => not link.span.ends_at(site))
  @sites.retain(other => other != site)

  for from in ends {
    for to in ends {
      if Span { from, to }.passes_over(site) {
        @links.push(random_link(edit rng, from, to))
        return  // A second one would cross it.
      }
    }
  }
}

// The cells are numbered from 0, in reading order.
fn Network.cell_number(self, site: Point) -> Size { site.y * @sea.width + site.x }

fn Network.is_connected(self) -> Bool {
  var groups = UnionFind(), group_count = @sites.size
  for link in @links {
    if groups.union(@cell_number(link.span.from), @cell_number(link.span.to)) { group_count -= 1 }
  }

  group_count == 1
}

// Returns none if the island can't go there, or if moving it would split the network.
pub fn Network.with_island_moved(self, edit rng: Rng, from: Point, to: Point) -> Network? {
  var moved = copy self
  moved.remove_island(edit rng, from)
  if not moved.add_island(edit rng, to) { return none }
  if moved.is_connected() { moved } else { none }
}

// Erases the bridges, and leaves each island's count. The islands are listed in reading order, so
// that the solver can learn nothing from the order in which they were added.
pub fn Network.puzzle(self) -> Puzzle {
  sites = @sites.sorted_by(site => site.reading_rank())
  var ends = List.filled(@sea.width * @sea.height, 0)  // How many bridges end in each cell.
  for link in @links {
    for end in [link.span.from, link.span.to] { ends[@cell_number(end)] += link.count }
  }

  Puzzle(sites, sites.map(site => ends[@cell_number(site)]))
}
