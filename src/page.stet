// The puzzle's page, and the parts that it shares with the key. A page is A4, measured in
// millimeters. Its map has its own units, of 100 to a cell, with the top left cell's center at
// 0, 0.
import markup
import unicode
import ./geometry { Point, Sea, Span }
import ./issue { Issue }
import ./puzzle { Puzzle }
import ./starters { given_bridges, is_unspoiled }

pub const ink = "#12355b"
pub const cell = 100

const page_width = 210
const margin = 15
const title_room = 150.0
const map_top = 42.0
const map_room = 180.0  // The side of the square that the map has to fit in.
const shore = 80        // The sea goes this far past the outer cells' centers.

// On a page with last issue's answer, the map is shorter, and the footer begins higher up.
const shared_map_height = 148.0
const shared_footer_top = 199
const answer_left = 115
const answer_room = 80.0  // The side of a square in which 26 cells are just over 3 mm apart.

const ferry: Html = """
  <g transform="translate(171 17)" fill="#12355b">
  <path d="M0 11h24l-4 6H2zM3 6h15l2 4H3zM7 1h4l1 4H7z"/>
  <path d="M5 8h12" stroke="#fff" stroke-width="1.3" stroke-dasharray="1.6 1"/>
  <path d="M0 19q2-2 4 0t4 0 4 0 4 0 4 0 4 0" fill="none" stroke="#5aa7cf" stroke-width=".8"/>
  </g>
  """

// The most room that a bold character takes in Helvetica or Arial, in ems. Other scripts, symbols
// and emoji come from whatever font the reader has, so they're given plenty.
fn widest(character: Char) -> F64 {
  match character {
    'M' | 'W' | 'm' | '@' | '%' => 1.0
    'A'..='Z' | 'w' | '&' => 0.78
    ' '..='~' => 0.62
    '\u{300}'..='\u{36f}' => 0.0  // An accent that sits on the letter before it.
    else => if unicode.is_letter(character) { 1.1 } else { 1.3 }
  }
}

// A long title is set smaller, to keep it clear of the ferry.
fn title_size(title: Str) -> F64 {
  var ems = 0.0
  for character in title.chars { ems += widest(character) }

  min(9.0, title_room / max(ems, 1.0))
}

// The width and height of a map with its shore, in the map's units.
fn extent(sea: Sea) -> (Int, Int) {
  ((sea.width - 1) * cell + 2 * shore, (sea.height - 1) * cell + 2 * shore)
}

// The sea and what's on it, with its top left corner at this place on the page.
fn chart(sea: Sea, map: Html, left: F64, top: F64, scale: F64) -> Html {
  (width, height) = extent(sea)
  (x, y) = (left + F64(shore) * scale, top + F64(shore) * scale)

  """
    <g transform="translate({x.to_fixed(2)} {y.to_fixed(2)}) scale({scale.to_fixed(5)})" text-anchor="middle">
    <rect x="{-shore}" y="{-shore}" width="{width}" height="{height}" rx="30" fill="#e6f3fa"/>
    {grid(sea)}{map}</g>
    """
}

// Returns a whole SVG file. Its heading has the issue's number and size, so that a key can be
// matched with its puzzle. `map` is in the map's units, and `below` is in the page's.
pub fn sheet(
  title: Str,
  label: Str,
  issue: Issue,
  map: Html,
  below: Html,
  map_height: F64 = map_room,
) -> Text {
  sea = issue.sea
  (width, height) = extent(sea)
  scale = min(map_room / F64(width), map_height / F64(height))
  left = (F64(page_width) - F64(width) * scale) / 2.0
  top = map_top + (map_height - F64(height) * scale) / 2.0
  subtitle = "{label} · No. {issue.number} · {sea.width} × {sea.height}"

  svg: Html = """
    <svg xmlns="http://www.w3.org/2000/svg" width="210mm" height="297mm" viewBox="0 0 210 297" font-family="Helvetica, Arial, sans-serif" fill="{ink}">
    <rect width="210" height="297" fill="#fff"/>
    <text x="{margin}" y="27" font-size="{title_size(title)}" font-weight="bold">{title}</text>
    <text x="{margin}" y="35" font-size="4.5">{subtitle}</text>
    {ferry}
    {chart(sea, map, left, top, scale)}
    {below}</svg>

    """

  svg.xml()
}

// Faint lines, which help the eye along a row or a column.
fn grid(sea: Sea) -> Html {
  var path = ""
  for x in 0..sea.width { path.add("M{x * cell} 0V{(sea.height - 1) * cell}") }
  for y in 0..sea.height { path.add("M0 {y * cell}H{(sea.width - 1) * cell}") }

  "<path d='{path}' fill='none' stroke='#c3dfee' stroke-width='2'/>\n"
}

fn island(site: Point, count: Int) -> Html {
  """
    <g class="island" transform="translate({site.x * cell} {site.y * cell})"><circle r="38" fill="#fff6dc" stroke="{ink}" stroke-width="4"/><text y="17" font-size="48" font-weight="bold">{count}</text></g>

    """
}

pub fn islands(puzzle: Puzzle) -> Html {
  Html.join(List.filled_by(puzzle.sites.size, i => island(puzzle.sites[i], puzzle.counts[i])))
}

pub fn bridges(span: Span, count: Int) -> Html {
  var html: Html = ""
  for index in 0..count {
    offset = 22 * index - 11 * (count - 1)
    (dx, dy) = if span.is_across() { (0, offset) } else { (offset, 0) }
    html.add("""
      <line class="bridge" x1="{span.from.x * cell + dx}" y1="{span.from.y * cell + dy}" x2="{span.to.x * cell + dx}" y2="{span.to.y * cell + dy}" stroke="{ink}" stroke-width="7"/>

      """)
  }

  html
}

// The islands, with this many bridges in each lane.
fn bridged_islands(puzzle: Puzzle, counts: [Int]) -> Html {
  var map: Html = ""
  for index, lane in puzzle.lanes { map.add(bridges(lane.span(puzzle.sites), counts[index])) }
  map.add(islands(puzzle))

  map
}

fn caption(words: Str, x: Int, y: Int) -> Html {
  "<text x='{x}' y='{y}' font-size='4.5' font-weight='bold'>{words}</text>\n"
}

// A bold line and some plain ones, below the map.
pub fn footer(name: Str, lines: [Text], font_size: F64, top: Int = 232) -> Html {
  var html = caption(name, margin, top)
  for index, line in lines {
    y = F64(top + 1) + 1.4 * font_size * F64(index + 1)
    html.add(
      "<text class='note' x='{margin}' y='{y.to_fixed(1)}' font-size='{font_size}'>{line}</text>\n"
    )
  }

  html
}

const instructions: List<Text> = [
  "Join the islands with bridges that run straight across or down.",
  "Each island's number is how many bridges it has.",
  "Two islands may share one bridge or two, but no more.",
  "Bridges never cross each other, or pass over an island.",
  "When you're done, you can get from any island to any other.",
  "There is just one solution, and you never need to guess.",
]

const starters_instruction = "Some bridges are given. A single one may need a second."

// Last issue's islands and bridges, to the right of the instructions.
fn answer(last: Issue) -> Html {
  map = bridged_islands(last.graded.puzzle, last.graded.answer)
  (width, height) = extent(last.sea)
  var html = caption("Answer to No. {last.number}", answer_left, shared_footer_top)
  html.add(
    chart(
      last.sea,
      map,
      F64(answer_left),
      F64(shared_footer_top + 4),
      answer_room / F64(max(width, height)),
    )
  )

  "{html}\n"
}

pub fn puzzle_page(title: Str, issue: Issue, last: Issue? = none, starters: Int = 0) -> Text {
  // A page never gives its own answer away, or seems to.
  proved require if last is some(other) { other.rows() != issue.rows() }
  proved require if last is some(other) { other.number != issue.number }

  // Nor do its starters finish the puzzle, or make its grade untrue.
  proved require starters == 0
    or (starters > 0 and is_unspoiled(issue.graded, given_bridges(issue.graded, starters)))

  label = issue.graded.grade.label
  map = bridged_islands(issue.graded.puzzle, given_bridges(issue.graded, starters))
  var lines = copy instructions
  if starters > 0 { lines.push(starters_instruction) }

  other = last else return sheet(title, label, issue, map, footer("How to play", lines, 4.2))

  var below = footer("How to play", lines, 3.1, top: shared_footer_top)
  below.add(answer(other))
  sheet(title, label, issue, map, below, map_height: shared_map_height)
}
