// These tests play the key as a reader would, from nothing but its SVG.
import ./maker
import ./model { Cell, Paper }
import ./reading { attribute, between, elements, int, position, printed_islands, printed_number }
import ./solver { Grade }

type SmallSide = Int where 7 <= it <= 12

fn key_for(seed: Int, sea: Sea, grade: Grade) -> Text {
  key_page(Heading { title: "Bridges", seed }, sea, maker.make(seed, sea, grade))
}

// The cell that's nearest to a point of the map.
fn nearest_cell(x: Int, y: Int) -> Cell { ((x + 50) / 100, (y + 50) / 100) }

// The number of lines that are drawn between each pair of islands.
fn printed_bridges(svg: Str, paper: Paper) -> List<Int> {
  var counts = List.filled(paper.pairs.size, 0)
  for line in elements(svg, "bridge") {
    from = nearest_cell(int(attribute(line, "x1")), int(attribute(line, "y1")))
    to = nearest_cell(int(attribute(line, "x2")), int(attribute(line, "y2")))
    counts[paper.pair(from, to)] += 1
  }

  counts
}

// The pair of islands that each badge sits between, in the order of their numbers.
fn printed_order(svg: Str, paper: Paper, counts: [Int]) -> List<Size> {
  var order = List<Size>()
  for badge in elements(svg, "badge").sorted_by(badge => printed_number(badge)) {
    expect printed_number(badge) == order.size + 1
    (x, y) = position(badge)
    under = paper.pairs
      .filter(pair => pair.between.has(nearest_cell(x, y)))
      .map(pair => paper.pair(pair.a, pair.b))
      .filter(pair => counts[pair] > 0)
    expect under.size == 1
    order.push(under[0])
  }

  order
}

fn named_cell(name: Str) -> Cell { (Int(name[0] - 'A'), int(name[1..]) - 1) }

// The paper after a reader pencils in a count, and then what that forces at the pair's two islands.
fn supposing(paper: Paper, pair: Size, count: Int) -> Paper {
  var trial = copy paper
  trial.drawn[pair] = count
  trial.caps[pair] = count
  for island in [paper.pairs[pair].a, paper.pairs[pair].b] {
    for other in paper.pairs_at(island) {
      trial.drawn[other] += min(trial.forced_by(island, other, true), trial.spare(other, true))
    }
  }

  trial
}

// The islands that a note says are cut off can't reach any others.
fn expect_cut_off(trial: Paper, group: Str) {
  is_open = trial.pairs
    .map(pair => trial.pair(pair.a, pair.b))
    .map(i => trial.drawn[i] + trial.spare(i, true) > 0)
  if group.cut_text(" that includes ") is (_, some(member)) {
    size = int(between(group, "a group of ", " "))
    expect trial.reached(named_cell(member), i => is_open[i]).size <= size < trial.numbers.size
  } else {
    members = Set.of(group.replace(" and", ",").split_text(", ").map(name => named_cell(name)))
    for member in members {
      expect members.has_all(trial.reached(member, i => is_open[i]))
    }

    expect members.size < trial.numbers.size
  }
}

// Checks a note's argument, and marks its conclusion on the paper. Returns the pair that it's
// about, and the number of bridges that it says the pair has at least.
fn follow_note(edit paper: Paper, note: Str) -> (Size, Int) {
  pair =
    paper.pair(named_cell(between(note, " from ", " ")), named_cell(between(note, " to ", " ")))
  supposed =
    ["no", "one", "two"].find(between(note, "having ", " ")) else panic("no count in {note}")
  expect_cut_off(supposing(paper, pair, supposed), between(note, "cut off ", ", so "))

  conclusion = between(note, ", so ", ".").replace("&#39;", "'")
  if supposed == paper.drawn[pair] {
    expect conclusion == ["there's at least one", "there are two"][supposed]
    return (pair, supposed + 1)
  }

  expect supposed == paper.drawn[pair] + paper.spare(pair, true)
  expect conclusion == ["there's none", "there's at most one"][supposed - 1]
  paper.caps[pair] = supposed - 1
  (pair, 0)
}

fn expect_workable(svg: Str, grade: Grade) {
  var paper = Paper(printed_islands(svg))
  counts = printed_bridges(svg, paper)
  order = printed_order(svg, paper, counts)
  for index, pair in order {
    var forced = 0
    for note in elements(svg, "note").filter(note => note.contains(">Before {index + 1}:")) {
      expect grade == :hard
      (noted_pair, at_least) = follow_note(edit paper, note)
      if noted_pair == pair { forced = at_least - paper.drawn[pair] }
    }

    wanted = counts[pair] / order.count(other => other == pair)
    expect 1 <= wanted <= max(forced, paper.forced(pair, sees_crossings: grade != :easy))
    paper.drawn[pair] += wanted
  }

  expect paper.drawn == counts and paper.is_solved()
}

test "each numbered bridge is forced by those before it, and together they solve the puzzle" (
  seed: u32,
  width: SmallSide,
  height: SmallSide,
  grade: Grade,
) {
  expect_workable(key_for(seed, Sea { width, height }, grade), grade)
}

test "a key on the largest map can be followed too" {
  set_time_limit(120s)
  grade = each(Grade.all)
  expect_workable(key_for(2, Sea { width: 26, height: 26 }, grade), grade)
}
