// One issue's puzzle, and the ways to write it as text.
import ./geometry { Sea }
import ./graded { Graded }

pub data Issue { number: Size, sea: Sea, graded: Graded }

// A digit for each island, and a dot for water.
pub fn Issue.rows(self) -> List<List<u8>> {
  puzzle = @graded.puzzle
  var rows = List.filled(@sea.height, List.filled(@sea.width, u8('.')))
  for island, site in puzzle.sites { rows[site.y][site.x] = u8(Int('0') + puzzle.counts[island]) }

  rows
}

fn lines(first: Str, rows: [List<u8>]) -> Text {
  var text = "{first}\n"
  for row in rows { text.add("{row.utf8_lossy()}\n") }

  text
}

// The puzzle file that keeps it.
pub fn Issue.file_text(self) -> Text { lines("No. {@number}", @rows()) }
