import ./diagrams { puzzle_of }
import ./geometry { Sea }
import ./issue { Issue }
import ./key { key_page, solution_footer }
import ./lettering { text_width }
import ./reading { attribute, elements, float }

// A chain from W10 to W26, whose islands have the widest names that there are.
fn chain() -> Graded {
  rows = [1, 2, 2, 2, 2, 2, 2, 2, 1].map(count => "{".".repeat(22)}{count}")
  Graded.of(puzzle_of(".\n".repeat(9) + rows.join("\n.\n")))
}

fn note_about(supposed: Int, group_size: Int) -> Text {
  explain(chain(), CutOff { lane: 7, supposed, group: List.filled_by(group_size, i => Size(i)) })
}

test "a note names up to six islands, and counts a larger group" {
  expect note_about(2, 6)
    == "having two bridges from W24 to W26 would cut off W10, W12, W14, W16, W18 and W20, so there's at most one"
  expect note_about(0, 7)
    == "having no bridge from W24 to W26 would cut off a group of 7 islands that includes W22, so there's at least one"
}

test "a note is about one group, even if the map would fall into three" {
  // With no bridge from D2 to G2, the five islands around B4 are cut off from B2 and D2 as well.
  puzzle = puzzle_of("""
    3...2..
    .2.2..2
    2......
    .3..2.3
    .......
    .3.3.1.
    2.2...2
    """)
  notes = notes_for(Graded.of(puzzle))
  expect notes.map(note => note.text).filter(text => text.contains("no bridge from D2 to G2"))
    == ["having no bridge from D2 to G2 would cut off B2 and D2, so there's at least one"]
}

test "the widest note stays 10 mm from the edge of the page" {
  svg = key_page("", Issue { number: 1, sea: Sea { width: 26, height: 26 }, graded: chain() })
  line = elements(svg, "note")[0]

  // The last digit stands for a group of ten or more.
  text = "Before 200: {note_about(each(0..=2), each(1..=8))}.0"
  width = text_width(text, float(attribute(line, "font-size")), is_bold: false)
  expect float(attribute(line, "x")) + width <= 200.0
}

test "a note on a crossing says whether the supposed bridge does it, or one that it forces" {
  across = Span { from: Point { x: 0, y: 4 }, to: Point { x: 4, y: 4 } }
  down = Span { from: Point { x: 2, y: 2 }, to: Point { x: 2, y: 6 } }
  above = Span { from: Point { x: 2, y: 2 }, to: Point { x: 4, y: 2 } }
  expect describe_crossing(down, across) == "cross the route from A5 to E5 and "
  expect describe_crossing(above, across) == "force a bridge across the route from A5 to E5 and "
}

// The size at which the key would set this note, and where it would end.
fn setting(note: Text) -> (F64, F64) {
  line = elements(solution_footer([note]).text(), "note")[0]
  size = float(attribute(line, "font-size"))
  (size, float(attribute(line, "x")) + text_width(note, size, is_bold: false))
}

test "only a note on a crossing is set smaller, and the widest still keeps 10 mm from the edge" {
  // The group is given three digits, which is the most that it can have.
  plain = "Before 200: {note_about(each(0..=2), each(1..=8))}.".replace("p of ", "p of 10")
  expect setting(plain).0 == 3.1

  route = Span { from: Point { x: 22, y: 9 }, to: Point { x: 22, y: 11 } }
  supposed = each(route, Span { from: Point { x: 0, y: 10 }, to: Point { x: 25, y: 10 } })
  (size, right) = setting(plain.replace("would ", "would {describe_crossing(supposed, route)}"))
  expect right <= 200.0
  expect size >= 2.1  // That's the size of the bridges' numbers on the largest map.
}
