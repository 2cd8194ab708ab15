// A puzzle as the reader gets it: numbered islands, and the lanes where bridges could go.
import ./geometry { Point, Span }

// Two islands, by their indexes, that face each other across open water. `from` is the one that's
// left of the other, or above it.
pub data Lane { from: Size, to: Size }

pub fn Lane.touches(self, island: Int) -> Bool { @from == island or @to == island }

pub fn Lane.other_end(self, island: Size) -> Size {
  if @from == island { @to } else { @from }
}

pub fn Lane.span(self, sites: [Point]) -> Span { Span { from: sites[@from], to: sites[@to] } }

pub type Puzzle {
  pub readonly sites: List<Point>,  // Where each island is.
  pub readonly counts: List<Int>,   // Each island's number.
  pub readonly lanes: List<Lane>,
  pub readonly lanes_at: List<List<Size>>,  // For each island, the lanes that end there.
  pub readonly crossers: List<List<Size>>,  // For each lane, the lanes that cross it.
}
  claim @counts.size == @sites.size == @lanes_at.size and @crossers.size == @lanes.size
  claim are_all_lanes(@sites, @lanes)
  claim every lane in @lanes { lane.from < @sites.size and lane.to < @sites.size }
  claim every island, listed in @lanes_at {
    listed == range_list(0, @lanes.size).filter(lane => @lanes[lane].touches(island))
  }
  claim every island, listed in @lanes_at {
    (every lane in listed { lane < @lanes.size and @lanes[lane].touches(island) })
      and every index, lane in @lanes {
        if lane.touches(island) { listed.has(index) }
      }
  }
  claim every lane, listed in @crossers {
    every other in listed {
      other < @lanes.size and are_crossed(@sites, @lanes[lane], @lanes[other])
    }
  }
  claim every lane, listed in @crossers {
    every index, other in @lanes {
      if are_crossed(@sites, @lanes[lane], other) { listed.has(index) }
    }
  }

spec fn is_lane(sites: [Point], lane: Lane) -> Bool {
  lane.from < sites.size and lane.to < sites.size and lane.span(sites).is_clear(sites)
}

// The lanes are exactly the pairs of islands that a bridge could join, and none is listed twice.
pub spec fn are_all_lanes(sites: [Point], lanes: [Lane]) -> Bool {
  (every lane: Lane { lanes.has(lane) == is_lane(sites, lane) }) and has_no_repeats(lanes)
}

spec fn has_no_repeats(lanes: [Lane]) -> Bool {
  every i in 0..lanes.size {
    every j in 0..i { lanes[i] != lanes[j] }
  }
}

pub fn are_crossed(sites: [Point], first: Lane, second: Lane) -> Bool {
  first.span(sites).crosses(second.span(sites))
}

fn find_lanes(sites: [Point]) -> List<Lane> {
  claim are_all_lanes(sites, result)

  var lanes = List<Lane>()
  for from in 0..sites.size {
    invariant has_no_repeats(lanes)

    for to in 0..sites.size {
      invariant every found: Lane {
        lanes.has(found)
          == (is_lane(sites, found)
            and (found.from < from or (found.from == from and found.to < to)))
      }

      lane = Lane { from, to }
      if lane.span(sites).is_clear(sites) { lanes.push(lane) }
    }
  }

  lanes
}

fn lanes_touching(lanes: [Lane], island: Size) -> List<Size> {
  claim result == range_list(0, lanes.size).filter(lane => lanes[lane].touches(island))

  var found = List<Size>()
  for index, lane in lanes {
    if lane.touches(island) { found.push(index) }
  }

  found
}

fn lanes_crossing(sites: [Point], lanes: [Lane], lane: Lane) -> List<Size> {
  claim every other in result {
    other < lanes.size and are_crossed(sites, lane, lanes[other])
  }

  claim every index, other in lanes {
    if are_crossed(sites, lane, other) { result.has(index) }
  }

  var found = List<Size>()
  for index, other in lanes {
    if are_crossed(sites, lane, other) { found.push(index) }
  }

  found
}

pub fn Puzzle.new(take sites: List<Point>, take counts: List<Int>) -> Puzzle {
  require counts.size == sites.size
  claim result.sites == old sites and result.counts == old counts

  lanes = find_lanes(sites)
  lanes_at = List.filled_by(sites.size, island => lanes_touching(lanes, island))
  crossers = lanes.map(lane => lanes_crossing(sites, lanes, lane))

  Puzzle { sites, counts, lanes, lanes_at, crossers }
}
