import ./diagrams { puzzle_of }
import ./geometry { Sea }
import ./issue { Issue }
import ./key { key_page, solution_footer }
import ./lettering { text_width }
import ./reading { attribute, elements, float }

// A chain from W10 to W26, whose islands have the widest names that there are.
fn chain() -> Graded {
  rows = [1, 2, 2, 2, 2, 2, 2, 2, 1].map(count => "{".".repeat(22)}{count}")
  Graded.of(puzzle_of(".\n".repeat(9) + rows.join("\n.\n")))
}

// A group that's larger than the chain repeats its islands, since the note only counts them.
fn note_about(supposed: Int, group_size: Int) -> Text {
  graded = chain()
  group = List.filled_by(group_size, i => Size(i % graded.puzzle.sites.size))
  explain(graded, CutOff { lane: 7, supposed, group })
}

// Each wording of a note with no crossing, at its widest. No number has more than three digits.
fn widest_note() -> Text {
  "Before 200: {note_about(each(0..=2), each(1, 2, 3, 4, 5, 6, 7, 8, 100))}."
}

// The element that the key would print this note in.
fn line_for(note: Text) -> Text { elements(solution_footer([note]).text(), "note")[0] }

fn font_size(line: Str) -> F64 { float(attribute(line, "font-size")) }

// Where on the page the note would end, if it were printed in this element.
fn right_edge(line: Str, note: Str) -> F64 {
  float(attribute(line, "x")) + text_width(note, font_size(line), is_bold: false)
}

test "a note names up to six islands, and counts a larger group" {
  expect note_about(2, 6)
    == "having two bridges from W24 to W26 would cut off W10, W12, W14, W16, W18 and W20, so there's at most one"
  expect note_about(0, 7)
    == "having no bridge from W24 to W26 would cut off a group of 7 islands that includes W22, so there's at least one"
}

test "a note is about one group, even if the map would fall into three" {
  // With no bridge from D2 to G2, the five islands around B4 are cut off from B2 and D2 as well.
  puzzle = puzzle_of("""
    3...2..
    .2.2..2
    2......
    .3..2.3
    .......
    .3.3.1.
    2.2...2
    """)
  notes = notes_for(Graded.of(puzzle))
  expect notes.map(note => note.text).filter(text => text.contains("no bridge from D2 to G2"))
    == ["having no bridge from D2 to G2 would cut off B2 and D2, so there's at least one"]
}

test "a note on a crossing says whether the supposed bridge does it, or one that it forces" {
  across = Span { from: Point { x: 0, y: 4 }, to: Point { x: 4, y: 4 } }
  down = Span { from: Point { x: 2, y: 2 }, to: Point { x: 2, y: 6 } }
  above = Span { from: Point { x: 2, y: 2 }, to: Point { x: 4, y: 2 } }
  expect describe_crossing(down, across) == "cross the route from A5 to E5 and "
  expect describe_crossing(above, across) == "force a bridge across the route from A5 to E5 and "
}

test "a note with no crossing is set at the usual size, and stays 10 mm from the edge" {
  svg = key_page("", Issue { number: 1, sea: Sea { width: 26, height: 26 }, graded: chain() })
  usual_line = elements(svg, "note")[0]
  note = widest_note()
  expect font_size(line_for(note)) == font_size(usual_line) == 3.1
  expect right_edge(usual_line, note) <= 200.0
}

test "a note on a crossing is set small enough to stay 10 mm from the edge, and can be read" {
  route = Span { from: Point { x: 22, y: 9 }, to: Point { x: 22, y: 11 } }
  supposed = each(route, Span { from: Point { x: 0, y: 10 }, to: Point { x: 25, y: 10 } })
  note = widest_note().replace("would cut off", "would {describe_crossing(supposed, route)}cut off")
  line = line_for(note)
  expect right_edge(line, note) <= 200.0
  expect font_size(line) >= 2.1  // That's the size of the bridges' numbers on the largest map.
}
