// The puzzle's page, and the parts that it shares with the key. A page is A4, measured in
// millimeters. Its map has its own units, of 100 to a cell, with the top left cell's center at
// 0, 0.
import markup
import unicode
import ./geometry { Point, Sea }
import ./graded { Graded }
import ./puzzle { Puzzle }

pub const ink = "#12355b"
pub const cell = 100

const page_width = 210
const margin = 15
const title_room = 150.0
const map_top = 42.0
const map_room = 180.0  // The side of the square that the map has to fit in.
const shore = 80        // The sea goes this far past the outer cells' centers.

// What's printed at the top, so that a key can be matched with its puzzle.
pub data Heading { title: Text, seed: Int }

const ferry: Html = """
  <g transform="translate(171 17)" fill="#12355b">
  <path d="M0 11h24l-4 6H2zM3 6h15l2 4H3zM7 1h4l1 4H7z"/>
  <path d="M5 8h12" stroke="#fff" stroke-width="1.3" stroke-dasharray="1.6 1"/>
  <path d="M0 19q2-2 4 0t4 0 4 0 4 0 4 0 4 0" fill="none" stroke="#5aa7cf" stroke-width=".8"/>
  </g>
  """

// The most room that a bold character takes in Helvetica or Arial, in ems. Other scripts, symbols
// and emoji come from whatever font the reader has, so they're given plenty.
fn widest(character: Char) -> F64 {
  match character {
    'M' | 'W' | 'm' | '@' | '%' => 1.0
    'A'..='Z' | 'w' | '&' => 0.78
    ' '..='~' => 0.62
    '\u{300}'..='\u{36f}' => 0.0  // An accent that sits on the letter before it.
    else => if unicode.is_letter(character) { 1.1 } else { 1.3 }
  }
}

// A long title is set smaller, to keep it clear of the ferry.
fn title_size(title: Str) -> F64 {
  var ems = 0.0
  for character in title.chars { ems += widest(character) }

  min(9.0, title_room / max(ems, 1.0))
}

// Returns a whole SVG file. `map` is in the map's units, and `footer` is in the page's.
pub fn sheet(heading: Heading, label: Str, sea: Sea, map: Html, footer: Html) -> Text {
  width = (sea.width - 1) * cell + 2 * shore
  height = (sea.height - 1) * cell + 2 * shore
  scale = map_room / F64(max(width, height))
  left = (F64(page_width) - F64(width) * scale) / 2.0 + F64(shore) * scale
  top = map_top + (map_room - F64(height) * scale) / 2.0 + F64(shore) * scale
  subtitle = "{label} · No. {heading.seed} · {sea.width} × {sea.height}"

  svg: Html = """
    <svg xmlns="http://www.w3.org/2000/svg" width="210mm" height="297mm" viewBox="0 0 210 297" font-family="Helvetica, Arial, sans-serif" fill="{ink}">
    <rect width="210" height="297" fill="#fff"/>
    <text x="{margin}" y="27" font-size="{title_size(heading.title)}" font-weight="bold">{heading.title}</text>
    <text x="{margin}" y="35" font-size="4.5">{subtitle}</text>
    {ferry}
    <g transform="translate({left.to_fixed(2)} {top.to_fixed(2)}) scale({scale.to_fixed(5)})" text-anchor="middle">
    <rect x="{-shore}" y="{-shore}" width="{width}" height="{height}" rx="30" fill="#e6f3fa"/>
    {grid(sea)}{map}</g>
    {footer}</svg>

    """

  svg.xml()
}

// Faint lines, which help the eye along a row or a column.
fn grid(sea: Sea) -> Html {
  var path = ""
  for x in 0..sea.width { path.add("M{x * cell} 0V{(sea.height - 1) * cell}") }
  for y in 0..sea.height { path.add("M0 {y * cell}H{(sea.width - 1) * cell}") }

  "<path d='{path}' fill='none' stroke='#c3dfee' stroke-width='2'/>\n"
}

fn island(site: Point, count: Int) -> Html {
  """
    <g class="island" transform="translate({site.x * cell} {site.y * cell})"><circle r="38" fill="#fff6dc" stroke="{ink}" stroke-width="4"/><text y="17" font-size="48" font-weight="bold">{count}</text></g>

    """
}

pub fn islands(puzzle: Puzzle) -> Html {
  Html.join(List.filled_by(puzzle.sites.size, i => island(puzzle.sites[i], puzzle.counts[i])))
}

// A bold line and some plain ones, below the map.
pub fn footer(caption: Str, lines: [Text], font_size: F64) -> Html {
  var html: Html =
    "<text x='{margin}' y='232' font-size='4.5' font-weight='bold'>{caption}</text>\n"
  for index, line in lines {
    y = 233.0 + 1.4 * font_size * F64(index + 1)
    html.add(
      "<text class='note' x='{margin}' y='{y.to_fixed(1)}' font-size='{font_size}'>{line}</text>\n"
    )
  }

  html
}

const instructions: List<Text> = [
  "Join the islands with bridges that run straight across or down.",
  "Each island's number is how many bridges it has.",
  "Two islands may share one bridge or two, but no more.",
  "Bridges never cross each other, or pass over an island.",
  "When you're done, you can get from any island to any other.",
  "There is just one solution, and you never need to guess.",
]

pub fn puzzle_page(heading: Heading, sea: Sea, graded: Graded) -> Text {
  sheet(
    heading,
    graded.grade.label,
    sea,
    islands(graded.puzzle),
    footer("How to play", instructions, 4.2),
  )
}
