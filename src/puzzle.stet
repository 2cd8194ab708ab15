// A puzzle as the reader gets it: numbered islands, and the lanes where bridges could go.
import ./geometry { Point, Span }

// Two islands, by their indexes, that face each other across open water. `from` is the one that's
// left of the other, or above it. The pages, NOTES.md and README.md call a lane a "route".
pub data Lane { from: Size, to: Size }

pub fn Lane.touches(self, island: Int) -> Bool { @from == island or @to == island }

pub fn Lane.other_end(self, island: Size) -> Size {
  if @from == island { @to } else { @from }
}

pub fn Lane.span(self, sites: [Point]) -> Span { Span { from: sites[@from], to: sites[@to] } }

pub type Puzzle {
  pub readonly sites: List<Point>,  // Where each island is.
  pub readonly counts: List<Int>,   // Each island's number.
  pub readonly lanes: List<Lane>,
  pub readonly lanes_at: List<List<Size>>,  // For each island, the lanes that end there.
  pub readonly crossers: List<List<Size>>,  // For each lane, the lanes that cross it.
}
  claim @counts.size == @sites.size == @lanes_at.size and @crossers.size == @lanes.size
  claim are_all_lanes(@sites, @lanes)
  claim every lane in @lanes { lane.from < @sites.size and lane.to < @sites.size }
  claim every island, listed in @lanes_at {
    listed == range_list(0, @lanes.size).filter(lane => @lanes[lane].touches(island))
  }
  claim every island, listed in @lanes_at {
    (every lane in listed { lane < @lanes.size and @lanes[lane].touches(island) })
      and every index, lane in @lanes {
        if lane.touches(island) { listed.has(index) }
      }
  }
  claim every lane, listed in @crossers {
    every other in listed {
      other < @lanes.size and are_crossed(@sites, @lanes[lane], @lanes[other])
    }
  }
  claim every lane, listed in @crossers {
    every index, other in @lanes {
      if are_crossed(@sites, @lanes[lane], other) { listed.has(index) }
    }
  }

pub fn Puzzle.lane_indexes(self) -> List<Size> { List.filled_by(@lanes.size, lane => Size(lane)) }

spec fn is_lane(sites: [Point], lane: Lane) -> Bool {
  lane.from < sites.size and lane.to < sites.size and lane.span(sites).is_clear(sites)
}

// The lanes are exactly the pairs of islands that a bridge could join, and none is listed twice.
pub spec fn are_all_lanes(sites: [Point], lanes: [Lane]) -> Bool {
  (every lane: Lane { lanes.has(lane) == is_lane(sites, lane) }) and has_no_repeats(lanes)
}

spec fn has_no_repeats(lanes: [Lane]) -> Bool {
  every i in 0..lanes.size {
    every j in 0..i { lanes[i] != lanes[j] }
  }
}

spec fn is_in_reading_order(sites: [Point]) -> Bool {
  every i in 0..sites.size {
    every j in 0..i { sites[j].is_before(sites[i]) }
  }
}

spec fn are_sorted_by_from(lanes: [Lane]) -> Bool {
  every i in 0..lanes.size {
    every j in 0..i { lanes[j].from <= lanes[i].from }
  }
}

pub fn are_crossed(sites: [Point], first: Lane, second: Lane) -> Bool {
  first.span(sites).crosses(second.span(sites))
}

// An island's neighbor to the right can only be the next one, and the one below is the next in its
// column.
fn find_lanes(sites: [Point]) -> List<Lane> {
  proved require is_in_reading_order(sites)
  claim are_all_lanes(sites, result) and are_sorted_by_from(result)

  var lanes = List<Lane>()
  for from, site in sites {
    invariant every found: Lane {
      lanes.has(found) == (is_lane(sites, found) and found.from < from)
    }

    later = sites[from + 1..]
    if later.first()?.y == site.y { lanes.push(Lane { from, to: from + 1 }) }
    if later.find_where(other => other.x == site.x) is some(at) {
      lanes.push(Lane { from, to: from + 1 + at })
    }
  }

  lanes
}

fn find_lanes_at(island_count: Size, lanes: [Lane]) -> List<List<Size>> {
  proved require every lane in lanes { lane.from < lane.to < island_count }
  claim result.size == island_count
  claim every island, listed in result {
    listed == range_list(0, lanes.size).filter(lane => lanes[lane].touches(island))
  }

  var lanes_at = List.filled(island_count, List<Size>())
  for index, lane in lanes {
    lanes_at[lane.from].push(index)
    lanes_at[lane.to].push(index)
  }

  lanes_at
}

// Only lanes that cross are listed. That includes each pair whose first lane is before `done`, or
// is that one, with its second before `next`.
spec fn lists_crossings(
  sites: [Point],
  lanes: [Lane],
  crossers: [List<Size>],
  done: Int,
  next: Int,
) -> Bool {
  require are_all_lanes(sites, lanes)

  crossers.size == lanes.size
    and (every lane, listed in crossers {
      every other in listed {
        other < lanes.size and are_crossed(sites, lanes[lane], lanes[other])
      }
    })
    and every i, first in lanes {
      every j, second in lanes {
        if (min(i, j) < done or (min(i, j) == done and max(i, j) < next))
            and are_crossed(sites, first, second) {
          crossers[i].has(j)
        }
      }
    }
}

// Of two lanes that cross, the later one starts before the earlier one ends.
fn find_crossers(sites: [Point], lanes: [Lane]) -> List<List<Size>> {
  proved require is_in_reading_order(sites)
    and are_all_lanes(sites, lanes)
    and are_sorted_by_from(lanes)
  claim lists_crossings(sites, lanes, result, lanes.size, 0)

  var crossers = List.filled(lanes.size, List<Size>())
  for index, lane in lanes {
    for later in index + 1..lanes.size {
      invariant lists_crossings(sites, lanes, crossers, index, later)

      if lanes[later].from >= lane.to { break }
      if are_crossed(sites, lane, lanes[later]) {
        crossers[index].push(later)
        crossers[later].push(index)
      }
    }
  }

  crossers
}

// The islands are in reading order, so that lanes and crossings can be found without trying every
// pair. The maker needs that speed, as it calls this for each change that it tries.
pub fn Puzzle.new(take sites: List<Point>, take counts: List<Int>) -> Puzzle {
  require counts.size == sites.size
  require every i in 1..sites.size { sites[i - 1].is_before(sites[i]) }
  claim result.sites == old sites and result.counts == old counts

  lanes = find_lanes(sites)
  lanes_at = find_lanes_at(sites.size, lanes)
  crossers = find_crossers(sites, lanes)

  Puzzle { sites, counts, lanes, lanes_at, crossers }
}
