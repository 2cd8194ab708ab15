import ./diagrams { puzzle_of }
import ./key { key_page }
import ./geometry { Sea }
import ./lettering { text_width }
import ./page { Heading }
import ./reading { attribute, elements, float }

// A chain from W10 to W26, whose islands have the widest names that there are.
fn chain() -> Graded {
  rows = [1, 2, 2, 2, 2, 2, 2, 2, 1].map(count => "{".".repeat(22)}{count}")
  Graded.of(puzzle_of(".\n".repeat(9) + rows.join("\n.\n")))
}

fn note_about(supposed: Int, group_size: Int) -> Text {
  explain(chain(), CutOff { lane: 7, supposed, group: List.filled_by(group_size, i => Size(i)) })
}

test "a note names up to six islands, and counts a larger group" {
  expect note_about(2, 6)
    == "having two bridges from W24 to W26 would cut off W10, W12, W14, W16, W18 and W20, so there's at most one"
  expect note_about(0, 7)
    == "having no bridge from W24 to W26 would cut off a group of 7 islands that includes W22, so there's at least one"
}

test "a note is about one group, even if the map would fall into three" {
  // With no bridge from D2 to G2, the five islands around B4 are cut off from B2 and D2 as well.
  puzzle = puzzle_of("""
    3...2..
    .2.2..2
    2......
    .3..2.3
    .......
    .3.3.1.
    2.2...2
    """)
  notes = notes_for(Graded.of(puzzle))
  expect notes.map(note => note.text).filter(text => text.contains("no bridge from D2 to G2"))
    == ["having no bridge from D2 to G2 would cut off B2 and D2, so there's at least one"]
}

test "the widest note stays 10 mm from the edge of the page" {
  svg = key_page(Heading { title: "", seed: 1 }, Sea { width: 26, height: 26 }, chain())
  line = elements(svg, "note")[0]

  // The last digit stands for a group of ten or more.
  text = "Before 200: {note_about(each(0..=2), each(1..=8))}.0"
  width = text_width(text, float(attribute(line, "font-size")), is_bold: false)
  expect float(attribute(line, "x")) + width <= 200.0
}
