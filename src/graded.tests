import ./diagrams { cell, eight_forms, lattice_puzzle, paper_for, puzzle_of, rough_puzzle }
import ./samples { eleven_notes, no_decoy, ten_notes }
import ./solver { argued_lanes, note_count }

fn grade_of(diagram: Str) -> Grade { Graded.of(puzzle_of(diagram)).grade }

test "a puzzle gets the lowest grade that solves it" {
  expect grade_of("1.3.4.2") == :easy
  expect grade_of("2.2..\n.....\n3...2\n.....\n..1..\n.....\n3...3") == :medium
  expect grade_of("1.1\n...\n2.2") == :hard
}

test "a puzzle with two solutions gets no grade" {
  expect grade_of("3.3\n...\n3.3") fails :several_solutions(_)
}

test "a puzzle that stalls the solver isn't hard if its numbers alone have one answer" {
  expect not solve(puzzle_of(no_decoy), :medium).is_finished()
  expect solve(puzzle_of(no_decoy), :hard).is_finished()
  expect grade_of(no_decoy) fails :no_grade(:no_decoy)
}

test "islands that can't all be connected get no grade" {
  expect grade_of("1.1....\n.......\n....1.1") fails :no_solution
}

test "the steps leave out an argument that leads nowhere" {
  // The 1s can't be joined, but it's the lane beside them that decides the puzzle.
  puzzle = puzzle_of("1.1.2\n.....\n2.2.2")
  graded = Graded.of(puzzle)
  expect argued_lanes(solve(puzzle, :hard).steps) == [0, 2]
  expect argued_lanes(graded.steps) == [2]
}

test "numbers that can't be met get no grade, and cause no panic" {
  expect grade_of(each("1", "8.8", "1.2", "1.4.2", ".1.\n1.1\n.1.")) fails :no_solution
}

test "a search that's cut short is undecided, and doesn't guess at a reason" {
  expect Graded.of(puzzle_of(each("2.2\n...\n2.2", "3.3\n...\n3.3")), passes: 1) fails :undecided
}

test "a puzzle's grade or refusal is what trying every possibility says" {
  puzzle = rough_puzzle(each(0..1000))
  paper = paper_for(puzzle)
  solutions = paper.solutions()
  has_decoy = paper.completions().size > solutions.size

  graded = Graded.of(puzzle) catch refusal {
    match refusal {
      :no_solution => expect solutions.is_empty()
      :several_solutions(span) => {
        pair = paper.pair(cell(span.from), cell(span.to))
        expect solutions.any(other => other[pair] != solutions[0][pair])
      }
      :no_grade(misfit) => {
        expect solutions.size == 1 and paper.stalls(sees_crossings: true)
        expect misfit == :solver_stalls or (misfit == :no_decoy and not has_decoy)
      }
      :undecided => panic("a small puzzle is always decided")
    }

    return
  }

  expect solutions.size == 1
  expect (graded.grade != :easy) == paper.stalls(sees_crossings: false)
  expect (graded.grade == :hard) == paper.stalls(sees_crossings: true)
  expect (graded.grade == :hard) == has_decoy
}

test "one solution that the solver can't reach gets no grade" {
  expect grade_of("1.2.2.2\n.\n1.2...2\n.\n2.3.1..\n.\n2.3...1") fails :no_grade(:solver_stalls)
}

test "a puzzle is hard if the solver only gets past a stall by a note on a crossing" {
  diagram = "2..2..2\n.......\n2...1..\n..2...3\n.......\n1.3.2.2"
  expect not solve(puzzle_of(diagram), :hard).is_finished() and grade_of(diagram) == :hard
}

test "the key's arguments are only said to fail if they fail a plain solver too" {
  puzzle = lattice_puzzle(each(0..1500), share: 0.55)
  _ = Graded.of(puzzle) catch refusal {
    if refusal == :no_grade(:solver_stalls) { expect paper_for(puzzle).stalls_on_cut_offs() }
  }
}

fn notes_in(diagram: Str) -> Int {
  Graded.of(puzzle_of(diagram)).steps.count(step => step is :rule_out(_))
}

test "a key may have one note or ten, but not eleven" {
  one = "..2..2.\n.......\n....1.1\n.....2.\n..2.2.2\n.....1.\n..2.3.2"
  expect [one, ten_notes].map(diagram => notes_in(diagram)) == [1, 10]
  expect grade_of(eleven_notes) fails :no_grade(:no_short_key)

  // That reason wins, whatever the search for a decoy would say.
  expect Graded.of(puzzle_of(eleven_notes), passes: 0) fails :no_grade(:no_short_key)
}

test "a shorter key is found, if the solver's own has eleven notes" {
  diagram = """
    .2..2.2.1.
    ...1.3.3.2
    ..........
    .3.2.2...2
    ..........
    ...2.2...2
    .2.....2..
    ...3.3....
    .1.....1.1
    ...2.2....
    """
  expect own_key(puzzle_of(diagram)).map(key => note_count(key.steps)) == 11
  expect notes_in(diagram) <= 10
}

// The puzzle's grade, or none if it's refused.
fn verdict(puzzle: Puzzle) -> Grade? {
  Graded.of(puzzle).grade catch refusal {
    expect refusal != :undecided
    none
  }
}

test "turning or mirroring a puzzle changes neither whether it's accepted nor its grade" {
  seed = each(0..200)
  puzzles = [lattice_puzzle(seed), lattice_puzzle(seed, share: 0.55), rough_puzzle(seed)]
  forms = eight_forms(puzzles[each(0..3)])
  expect forms.map(form => verdict(form)) == List.filled(8, verdict(forms[0]))
}
