// These tests judge starters from the printed pages, on the model's paper.
import ./diagrams { made_issue, puzzle_of, rough_puzzle }
import ./geometry { Sea }
import ./issue { Issue }
import ./key { key_page }
import ./model { Paper }
import ./page { puzzle_page }
import ./reading { elements, numbered_bridges, printed_bridges, printed_islands }
import ./samples { TinySide }

fn limit_of(graded: Graded, passes: Int = max_passes) -> TooManyStarters {
  expect_room(graded, Int.max_value(), passes) catch limit { return limit }
  panic("no puzzle takes that many")
}

// Whether what's left to do on the paper is still a puzzle of this grade.
fn deserves(paper: Paper, grade: Grade, decoys: [List<Int>]) -> Bool {
  match grade {
    :easy => not paper.is_solved()
    :medium => paper.stalls(sees_crossings: false)
    :hard => paper.stalls(sees_crossings: true)
      and decoys.any(decoy => every pair, count in paper.drawn { count <= decoy[pair] })
  }
}

// Tries every number of starters, up to all of the key's.
fn expect_right_starters(issue: Issue) {
  graded = issue.graded
  key = key_page("Bridges", issue)
  paper = Paper(printed_islands(key))
  decoys = paper.completions().filter(drawn => not Paper { ..paper, drawn }.is_solved())
  most = limit_of(graded).most
  for count, drawn in numbered_bridges(key, paper) {
    expect deserves(Paper { ..paper, drawn }, graded.grade, decoys) == (count <= most)
    if count > most {
      expect expect_room(graded, count) fails limit_of(graded)
      continue
    }

    expect_room(graded, count)
    svg = puzzle_page("Bridges", issue, starters: count)
    expect printed_bridges(svg, paper) == drawn
  }
}

test "a puzzle takes the key's first bridges just while it keeps its grade" (
  seed: u32,
  width: TinySide,
  grade: Grade,
) {
  expect_right_starters(made_issue(seed, Sea { width, height: 7 }, grade))
}

test "so does a typed puzzle" {
  graded = Graded.of(rough_puzzle(each(0..1000))) catch _ { return }
  expect_right_starters(Issue { number: 1, sea: Sea { width: 7, height: 8 }, graded })
}

test "the first half of a double bridge is one line, centered like any single one" {
  graded = Graded.of(puzzle_of("3.3.2\n.....\n2...."))
  expect graded.steps[..2] == [:build(0, 1), :build(1, 1)] and graded.answer == [1, 2, 2]

  issue = Issue { number: 1, sea: Sea { width: 7, height: 7 }, graded }
  [_, half] = elements(puzzle_page("", issue, starters: 2), "bridge") else panic("two lines")
  expect half.contains(`x1="0" y1="0" x2="0" y2="200"`)
}

test "a hard puzzle's starters stop short of the bridge that gives its argument away" {
  expect limit_of(Graded.of(puzzle_of("1.1\n...\n2.2")))
    == TooManyStarters { most: 1, obstacle: :too_easy }
}

// With nine starters this still stalls the solver, but its numbers alone allow only its answer.
const loses_its_decoy = "2..3..2\n.2.....\n....1.3\n2......\n.3.5..2\n.......\n2..5.2."

test "a hard puzzle's starters have to leave it a decoy" {
  graded = Graded.of(puzzle_of(loses_its_decoy))
  expect limit_of(graded) == TooManyStarters { most: 8, obstacle: :no_decoy }
  expect_right_starters(Issue { number: 1, sea: Sea { width: 7, height: 7 }, graded })
}

test "a search that's cut short allows no more starters, and says that it's undecided" {
  graded = Graded.of(puzzle_of(loses_its_decoy))
  expect limit_of(graded, passes: 0) == TooManyStarters { most: 0, obstacle: :undecided }

  for passes in 0..100 {
    limit = limit_of(graded, passes)
    expect limit == limit_of(graded) or (limit.obstacle == :undecided and limit.most <= 8)
    expect_room(graded, limit.most, passes)
  }
}
