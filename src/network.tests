import random
import ./solution { follows_rules }

// A cell of the smallest map, or one that's just off its edge.
type Near = Int where -1 <= it <= 7
type Change = add(Near, Near) | move(u8, Near, Near)

// The number of bridges in each lane of this network's puzzle.
fn Network.bridges(self, puzzle: Puzzle) -> List<Int> {
  counts = Map.of(@links, link => (link.span, link.count))
  puzzle.lanes.map(lane => counts.get(lane.span(puzzle.sites)) else 0)
}

fn expect_obeys_rules(network: Network) {
  puzzle = network.puzzle()
  bridges = network.bridges(puzzle)
  expect follows_rules(puzzle, bridges)
  expect bridges.sum() == network.links.sum(link => link.count)  // Every link lies in a lane.
  for site in network.sites {
    expect network.sea.contains(site)
    expect network.sites.count(other => other.distance(site) < 2) == 1
  }
}

test "a grown network obeys the rules, and nearly fills its map" (seed: u32, sea: Sea) {
  var rng = random.new(seed)
  network = Network.grow(edit rng, sea)
  expect_obeys_rules(network)
  expect network.sites.size * 4 >= usual_island_count(sea) * 3
}

test "a network still obeys the rules after each change" (seed: u32, changes: List<Change>) {
  var rng = random.new(seed)
  var network = Network.grow(edit rng, Sea { width: 7, height: 7 })
  for change in changes {
    before = network
    match change {
      :add(x, y) => if network.add_island(edit rng, Point { x, y }) {
        expect network.sites == before.sites + [Point { x, y }]
      } else {
        expect network == before
      }
      :move(pick, x, y) => {
        from = network.sites[Int(pick) % network.sites.size]
        network = network.with_island_moved(edit rng, from, Point { x, y }) else continue
        expect network.sites == before.sites.filter(site => site != from) + [Point { x, y }]
      }
    }

    expect_obeys_rules(network)
  }
}
