// These tests play the key as a reader would, from nothing but its SVG.
import ./maker
import ./model { Cell, Paper }
import ./reading { between, elements, int, position, printed_islands, printed_number }
import ./solver { Grade }

type SmallSide = Int where 7 <= it <= 12

fn key_for(seed: Int, sea: Sea, grade: Grade) -> Text {
  key_page(Heading { title: "Bridges", seed }, sea, maker.make(seed, sea, grade))
}

// The cell that's nearest to a point of the map.
fn nearest_cell(x: Int, y: Int) -> Cell { ((x + 50) / 100, (y + 50) / 100) }

fn attribute(element: Str, name: Str) -> Int { int(between(element, " {name}=\"", "\"")) }

// The number of lines that are drawn between each pair of islands.
fn printed_bridges(svg: Str, paper: Paper) -> List<Int> {
  var counts = List.filled(paper.pairs.size, 0)
  for line in elements(svg, "bridge") {
    from = nearest_cell(attribute(line, "x1"), attribute(line, "y1"))
    to = nearest_cell(attribute(line, "x2"), attribute(line, "y2"))
    counts[paper.pair(from, to)] += 1
  }

  counts
}

// The pair of islands that each badge sits between, in the order of their numbers.
fn printed_order(svg: Str, paper: Paper, counts: [Int]) -> List<Size> {
  var order = List<Size>()
  for badge in elements(svg, "badge").sorted_by(badge => printed_number(badge)) {
    expect printed_number(badge) == order.size + 1
    (x, y) = position(badge)
    under = paper.pairs
      .filter(pair => pair.between.has(nearest_cell(x, y)))
      .map(pair => paper.pair(pair.a, pair.b))
      .filter(pair => counts[pair] > 0)
    expect under.size == 1
    order.push(under[0])
  }

  order
}

fn expect_workable(svg: Str, grade: Grade) {
  var paper = Paper(printed_islands(svg))
  counts = printed_bridges(svg, paper)
  order = printed_order(svg, paper, counts)
  for pair in order {
    wanted = counts[pair] / order.count(other => other == pair)
    expect 1 <= wanted <= paper.forced(pair, sees_crossings: grade != :easy)
    paper.drawn[pair] += wanted
  }

  expect paper.drawn == counts and paper.is_solved()
}

test "each numbered bridge is forced by those before it, and together they solve the puzzle" (
  seed: u32,
  width: SmallSide,
  height: SmallSide,
) {
  grade = each(Grade.easy, Grade.medium)
  expect_workable(key_for(seed, Sea { width, height }, grade), grade)
}
