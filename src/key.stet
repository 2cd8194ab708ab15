// The key's page: the solution, with its bridges numbered in the order that the solver built them.
import markup
import ./geometry { Sea, Span, column_name }
import ./graded { Graded }
import ./issue { Issue }
import ./notes { Note, notes_for }
import ./page { cell }

const badge_color = "#1f7396"
const noted_badge_color = "#c2410c"

// For each lane, the numbers of the steps that built in it. A double bridge has two numbers if its
// second bridge can't be worked out until later.
fn numbers_by_lane(graded: Graded) -> List<List<Int>> {
  var numbers = List.filled(graded.puzzle.lanes.size, List<Int>())
  for at, number in graded.step_numbers() {
    if graded.steps[at] is :build(lane, _) { numbers[lane].push(number) }
  }

  numbers
}

// The badges sit halfway along the bridge, one above the other if there are two. They take up less
// than a cell, so they can't cover an island or another bridge.
fn badges(span: Span, numbers: [Int], notes: [Note]) -> Html {
  var html: Html = ""
  for index, number in numbers {
    x = (span.from.x + span.to.x) * cell / 2
    y = (span.from.y + span.to.y) * cell / 2 + 42 * index - 21 * (numbers.size - 1)
    width = max(40, 14 + 18 * "{number}".size)
    color = if notes.any(note => note.before == number) { noted_badge_color } else { badge_color }
    html.add("""
      <g class="badge" transform="translate({x} {y})"><rect x="{-width / 2}" y="-20" width="{width}" height="40" rx="20" fill="{color}"/><text y="11" font-size="31" font-weight="bold" fill="#fff">{number}</text></g>

      """)
  }

  html
}

// The letters and numbers along the map's edges, by which the notes name islands.
fn coordinates(sea: Sea) -> Html {
  var labels: Html = ""
  for x in 0..sea.width {
    labels.add("<text x='{x * cell}' y='-48'>{column_name(x)}</text>")
  }

  for y in 0..sea.height {
    labels.add("<text x='-60' y='{y * cell + 10}'>{y + 1}</text>")
  }

  "<g class='labels' font-size='28' fill='{noted_badge_color}'>{labels}</g>\n"
}

const legend =
  "Build the bridges in this order. Where a double bridge has two numbers, build one at each."

// A capital can be twice as wide as other characters are on average, so it counts as two.
fn length_of(line: Str) -> Int { line.size + line.bytes.count(byte => byte is 'A'..='Z') }

// A line of this length fits at the usual size. Only a note on a crossing can be longer.
const usual_line_length = 130

// The lines below the map, which are all set smaller if one is too long.
pub fn solution_footer(lines: [Text]) -> Html {
  longest = lines.map(line => length_of(line)).max() else 0
  size = 310 * usual_line_length / max(longest, usual_line_length)  // In hundredths.

  page.footer("Solution", lines, F64(size) / 100.0)
}

pub fn key_page(title: Str, issue: Issue) -> Text {
  graded = issue.graded
  puzzle = graded.puzzle
  numbers = numbers_by_lane(graded)
  notes = notes_for(graded)
  var map: Html = if notes.is_empty() { "" } else { coordinates(issue.sea) }
  for index, lane in puzzle.lanes {
    span = lane.span(puzzle.sites)
    map.add(page.bridges(span, graded.answer[index]))
    map.add(badges(span, numbers[index], notes))
  }

  map.add(page.islands(puzzle))

  var lines: List<Text> = [legend]
  for note in notes { lines.push("Before {note.before}: {note.text}.") }

  page.sheet(title, "Key · {graded.grade.label}", issue, map, solution_footer(lines))
}
