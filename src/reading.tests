// Reads a page's SVG back, so that tests judge what's printed.
import ./model { Cell, Paper }

pub fn between(text: Str, before: Str, after: Str) -> Str {
  (_, some(rest)) = text.cut_text(before) else panic("no {before} in {text}")
  rest.cut_text(after).0
}

pub fn int(text: Str) -> Int { text.to_int() else panic("{text} isn't a number") }

pub fn float(text: Str) -> F64 { text.to_float() else panic("{text} isn't a number") }

// The value of the first attribute with this name, in either kind of quotes.
pub fn attribute(element: Str, name: Str) -> Text {
  "{between(element.replace("'", "\""), " {name}=\"", "\"")}"
}

// What the first <text> in this part of a page says.
pub fn words(element: Str) -> Text {
  between(between(element, "<text", "<"), ">", "<")
    .replace("&#39;", "'")
    .replace("&quot;", "\"")
    .replace("&lt;", "<")
    .replace("&gt;", ">")
    .replace("&amp;", "&")
}

// The page has each thing on a line of its own.
pub fn elements(svg: Str, class: Str) -> List<Text> {
  marks = ["class=\"{class}\"", "class='{class}'"]
  svg.lines().filter(line => marks.any(mark => line.contains(mark))).map(line => "{line}")
}

// The part of the page that draws each map, from the top down.
pub fn maps(svg: Str) -> List<Text> {
  var found = List<Text>()
  for line in svg.lines() {
    if line.contains(" scale(") { found.push("") }
    if not found.is_empty() { found[found.size - 1].add("{line}\n") }
  }

  found
}

// Each <text> among the letters and numbers along the map's edges.
pub fn labels(svg: Str) -> List<Text> {
  elements(svg, "labels").flat_map(group => {
    group.split_text("<text").list()[1..].map(rest => "<text{rest}")
  })
}

// In the map's units.
pub fn position(element: Str) -> (Int, Int) {
  numbers = between(element, "translate(", ")").split(' ').map(word => int(word))
  (numbers[0], numbers[1])
}

pub fn printed_number(element: Str) -> Int { int(words(element)) }

pub fn printed_islands(svg: Str) -> Map<Cell, Int> {
  Map.of(elements(svg, "island"), island => {
    (x, y) = position(island)
    expect x % 100 == 0 and y % 100 == 0
    ((x / 100, y / 100), printed_number(island))
  })
}

// The cell that's nearest to a point of the map.
pub fn nearest_cell(x: Int, y: Int) -> Cell { ((x + 50) / 100, (y + 50) / 100) }

// The number of lines that are drawn between each pair of islands.
pub fn printed_bridges(svg: Str, paper: Paper) -> List<Int> {
  var counts = List.filled(paper.pairs.size, 0)
  for line in elements(svg, "bridge") {
    from = nearest_cell(int(attribute(line, "x1")), int(attribute(line, "y1")))
    to = nearest_cell(int(attribute(line, "x2")), int(attribute(line, "y2")))
    counts[paper.pair(from, to)] += 1
  }

  counts
}

// The pair of islands that each badge sits between, in the order of their numbers.
pub fn printed_order(svg: Str, paper: Paper, counts: [Int]) -> List<Size> {
  var order = List<Size>()
  for badge in elements(svg, "badge").sorted_by(badge => printed_number(badge)) {
    expect printed_number(badge) == order.size + 1
    (x, y) = position(badge)
    under = paper.pairs
      .filter(pair => pair.between.has(nearest_cell(x, y)))
      .map(pair => paper.pair(pair.a, pair.b))
      .filter(pair => counts[pair] > 0)
    expect under.size == 1
    order.push(under[0])
  }

  order
}

// For each N from 0 up, the bridges that a key numbers 1 to N.
pub fn numbered_bridges(key: Str, paper: Paper) -> List<List<Int>> {
  counts = printed_bridges(key, paper)
  order = printed_order(key, paper, counts)
  var drawn = List.filled(counts.size, 0), stages: List<List<Int>> = [drawn]
  for pair in order {
    drawn[pair] += counts[pair] / order.count(other => other == pair)
    stages.push(drawn)
  }

  stages
}
