// One issue's puzzle, and the ways to write it as text.
import ./geometry { Sea }
import ./graded { Graded }

pub data Issue { number: Size, sea: Sea, graded: Graded }

// A digit for each island, and a dot for water.
pub fn Issue.rows(self) -> List<List<u8>> {
  puzzle = @graded.puzzle
  var rows = List.filled(@sea.height, List.filled(@sea.width, u8('.')))
  for island, site in puzzle.sites { rows[site.y][site.x] = u8(Int('0') + puzzle.counts[island]) }

  rows
}

fn lines(first: Str, rows: [List<u8>]) -> Text {
  var text = "{first}\n"
  for row in rows { text.add("{row.utf8_lossy()}\n") }

  text
}

// The puzzle file that keeps it.
pub fn Issue.file_text(self) -> Text { lines("No. {@number}", @rows()) }

table bridge_symbol(is_across: Bool, is_double: Bool) -> u8 {
  true  | false => '-'
  true  | true  => '='
  false | false => '|'
  false | true  => 'H'
}

// A line about the puzzle, and then its rows with the answer drawn over the water.
pub fn Issue.report(self) -> Text {
  puzzle = @graded.puzzle
  var rows = @rows()
  for index, lane in puzzle.lanes {
    count = @graded.answer[index]
    if count == 0 { continue }
    span = lane.span(puzzle.sites)
    symbol = bridge_symbol(span.is_across(), count == 2)
    for x in span.from.x + 1..span.to.x { rows[span.from.y][x] = symbol }
    for y in span.from.y + 1..span.to.y { rows[y][span.from.x] = symbol }
  }

  size = "{@sea.width} by {@sea.height}, {puzzle.sites.size} islands"
  lines("No. {@number}: {@graded.grade}, {size}", rows)
}
