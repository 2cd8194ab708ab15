// These tests measure what's drawn, and check that it's on the page and that nothing covers it.
import ./diagrams { any_issue, made_issue, puzzle_of }
import ./geometry { Sea, Side }
import ./graded { Graded }
import ./issue { Issue }
import ./key { key_page }
import ./lettering { text_width }
import ./page { puzzle_page, sheet }
import ./reading { attribute, between, elements, float, labels, maps, position, words }
import ./samples { SmallSide }
import ./solver { Grade }

data Area { left: F64, top: F64, right: F64, bottom: F64 }

// An A4 page, less the 10 mm that a printer may not reach.
const printable = Area { left: 10.0, top: 10.0, right: 200.0, bottom: 287.0 }

fn Area.holds(self, other: Area) -> Bool {
  @left <= other.left < other.right <= @right and @top <= other.top < other.bottom <= @bottom
}

fn Area.touches(self, other: Area) -> Bool {
  @left <= other.right and other.left <= @right and @top <= other.bottom and other.top <= @bottom
}

fn Area.placed(self, x: F64, y: F64, scale: F64 = 1.0) -> Area {
  Area {
    left: x + @left * scale,
    top: y + @top * scale,
    right: x + @right * scale,
    bottom: y + @bottom * scale,
  }
}

fn number(element: Str, name: Str) -> F64 { float(attribute(element, name)) }

fn rectangle(element: Str) -> Area {
  Area {
    left: 0.0,
    top: 0.0,
    right: number(element, "width"),
    bottom: number(element, "height"),
  }.placed(number(element, "x"), number(element, "y"))
}

// Text that starts at 0, 0. Capitals and digits are 0.73 em tall, and tails hang 0.22 em below.
fn lettering(element: Str, size: F64) -> Area {
  text = words(element)
  Area {
    left: 0.0,
    top: -0.73 * size,
    right: text_width(text, size, is_bold: element.contains("bold")),
    bottom: if text.to_int() is none { 0.22 * size } else { 0.0 },
  }
}

fn centered(element: Str, size: F64, x: F64) -> Area {
  area = lettering(element, size)
  area.placed(x - area.right / 2.0, number("<text{between(element, "<text", ">")}", "y"))
}

// The sea, in the map's units.
fn water(svg: Str) -> Area { rectangle(between(svg, `text-anchor="middle">`, "/>")) }

fn scale(map: Str) -> F64 { float(between(map, "scale(", ")")) }

fn water_on_page(map: Str) -> Area {
  [x, y] = between(map, "(", ")").split(' ').map(word => float(word)) else panic("no position")
  water(map).placed(x, y, scale(map))
}

// The seas, the title and the lines of text are all on the page, and apart from each other.
fn expect_page_in_order(svg: Str, map_count: Int = 1) {
  expect attribute(svg, "viewBox") == "0 0 210 297"
  expect attribute(svg, "width") == "210mm" and attribute(svg, "height") == "297mm"

  var areas = maps(svg).map(map => water_on_page(map))
  expect areas.size == map_count
  for line in svg.lines().filter(line => line.starts_with("<text")) {
    areas.push(
      lettering(line, number(line, "font-size")).placed(number(line, "x"), number(line, "y"))
    )
  }

  // There's also a title, a subtitle, and a caption for each map.
  expect areas.size == 2 + 2 * map_count + elements(svg, "note").size
  expect_apart_within(printable, areas)
}

fn expect_apart_within(outer: Area, areas: [Area]) {
  for index, area in areas {
    expect outer.holds(area)
    expect areas[..index].first_where(other => other.touches(area)) is none
  }
}

// An island or a badge, whose number has to fit inside it.
fn numbered(element: Str, shape: Area) -> Area {
  expect shape.holds(centered(element, number(element, "font-size"), 0.0))
  (x, y) = position(element)
  shape.placed(F64(x), F64(y))
}

fn island_area(island: Str) -> Area {
  r = number(island, "r") + number(island, "stroke-width") / 2.0
  numbered(island, Area { left: -r, top: -r, right: r, bottom: r })
}

// The part of a bridge that's in open water, with half a stroke of water on each side.
fn bridge_area(line: Str) -> Area {
  (x1, y1) = (number(line, "x1"), number(line, "y1"))
  (x2, y2) = (number(line, "x2"), number(line, "y2"))
  stroke = number(line, "stroke-width")
  expect stroke > 0.0 and (x1 == x2) != (y1 == y2)

  (dx, dy) = if y1 == y2 { (-45.0, stroke) } else { (stroke, -45.0) }
  Area { left: x1 - dx, top: y1 - dy, right: x2 + dx, bottom: y2 + dy }
}

fn expect_map_in_order(svg: Str) {
  var fixed = elements(svg, "island").map(island => island_area(island))
  for label in labels(svg) {
    fixed.push(centered(label, number(elements(svg, "labels")[0], "font-size"), number(label, "x")))
  }

  badges = elements(svg, "badge").map(badge => numbered(badge, rectangle(badge)))
  bridges = elements(svg, "bridge").map(line => bridge_area(line))
  expect_apart_within(water(svg), fixed + badges)
  expect_apart_within(water(svg), fixed + bridges)

  // A badge covers only its own bridge, which is one line or two side by side.
  for badge in badges {
    covered = bridges.filter(bridge => bridge.touches(badge))
    expect covered.size == 1 or covered.size == 2
    expect covered.all(line => line.left == covered[0].left)
      or covered.all(line => line.top == covered[0].top)
  }
}

// Returns the key.
fn expect_pages_in_order(seed: Size, sea: Sea, grade: Grade) -> Text {
  issue = made_issue(seed, sea, grade)
  key = key_page("Bridges", issue)
  for svg in [puzzle_page("Bridges", issue), key] {
    expect_page_in_order(svg)
    expect_map_in_order(svg)
  }

  key
}

test "a map of any size lies between the heading and the footer" {
  for width in 7..=26 {
    for height in 7..=26 {
      issue = any_issue(1 << 56, Sea { width: Side(width), height: Side(height) })
      expect_page_in_order(
        sheet("Bridges", "Key · Medium", issue, "", page.footer("Solution", [], 3.0))
      )
    }
  }
}

test "everything is on the page, and no island, label, badge or bridge runs into another" (
  seed: u32,
  width: SmallSide,
  height: SmallSide,
  grade: Grade,
) {
  _ = expect_pages_in_order(seed, Sea { width, height }, grade)
}

test "the largest key has room for ten notes, and for numbers of three digits" {
  set_time_limit(120s)
  key = expect_pages_in_order(5, Sea { width: 26, height: 26 }, :hard)
  expect elements(key, "note").size == 11 and elements(key, "badge").size >= 100
}

// A ring of islands with this count, in the corners of the map. Each count has its own long number.
fn corners(count: Int, width: Int, height: Int) -> Issue {
  row = "{count}{".".repeat(width - 2)}{count}"
  Issue {
    number: (1 << 56) - count,
    sea: Sea { width: Side(width), height: Side(height) },
    graded: Graded.of(puzzle_of(row + "\n".repeat(height - 1) + row)),
  }
}

test "an answer of any size is below the new map, with its cells at least 3 mm apart" {
  issue = corners(2, each(7, 26), each(7, 26))
  for width in 7..=26 {
    for height in 7..=26 {
      svg = puzzle_page("Bridges", issue, corners(4, width, height))
      expect_page_in_order(svg, map_count: 2)

      [map, answer] = maps(svg) else panic("there are two maps")
      expect water_on_page(map).bottom < water_on_page(answer).top
      expect 100.0 * scale(answer) >= 3.0 and 100.0 * scale(map) >= 5.5
      expect_map_in_order(answer)
    }
  }
}

test "starters and their line of the instructions run into nothing, with an answer or without" {
  issue = corners(4, each(7, 26), each(7, 26))
  last: Issue? = if each(true, false) { corners(2, each(7, 26), each(7, 26)) } else { none }
  svg = puzzle_page("Bridges", issue, last, starters: 3)
  expect elements(svg, "note").size == 7 and elements(maps(svg)[0], "bridge").size == 6
  expect_page_in_order(svg, map_count: if last is none { 1 } else { 2 })
  expect_map_in_order(maps(svg)[0])
}
