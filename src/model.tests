// A slow, plain version of the puzzle, written from the spec's words. It works on cells of the
// grid, and calls none of the program's code.

pub type Cell = (Int, Int)

// Two islands that face each other, and the cells of sea between them.
pub data Pair { a: Cell, b: Cell, between: List<Cell> }

// `drawn` has the bridges so far for each pair, and `caps` has the most that it's allowed.
pub data Paper { numbers: Map<Cell, Int>, pairs: List<Pair>, drawn: List<Int>, caps: List<Int> }

pub fn Paper.new(numbers: Map<Cell, Int>) -> Paper {
  var pairs = List<Pair>()
  for (x, y), _ in numbers {
    for (dx, dy) in [(1, 0), (0, 1)] {
      line = List.filled_by(26, i => (x + dx * (i + 1), y + dy * (i + 1)))
      at = line.find_where(cell => numbers.has(cell)) else continue
      pairs.push(Pair { a: (x, y), b: line[at], between: copy line[..at] })
    }
  }

  Paper { numbers, pairs, drawn: List.filled(pairs.size, 0), caps: List.filled(pairs.size, 2) }
}

pub fn Paper.pair(self, a: Cell, b: Cell) -> Size {
  @pairs.find_where(pair => pair.a == a and pair.b == b) else panic("{a} doesn't face {b}")
}

pub fn Paper.pairs_at(self, island: Cell) -> List<Int> {
  List.filled_by(@pairs.size, i => i).filter(i => @pairs[i].a == island or @pairs[i].b == island)
}

fn Paper.missing(self, island: Cell) -> Int {
  (@numbers.get(island) else panic("no island")) - @pairs_at(island).sum(i => @drawn[i])
}

fn Paper.is_blocked(self, i: Int) -> Bool {
  for j, other in @pairs {
    if j != i and @drawn[j] > 0 and other.between.any(cell => @pairs[i].between.has(cell)) {
      return true
    }
  }

  false
}

// How many more bridges a pair could take.
pub fn Paper.spare(self, i: Int, sees_crossings: Bool) -> Int {
  if sees_crossings and @is_blocked(i) { return 0 }
  min(@caps[i] - @drawn[i], min(@missing(@pairs[i].a), @missing(@pairs[i].b)))
}

// How many more bridges a pair has to take, because this island of it can't put them elsewhere.
pub fn Paper.forced_by(self, island: Cell, i: Int, sees_crossings: Bool) -> Int {
  elsewhere = @pairs_at(island).filter(j => j != i).sum(j => @spare(j, sees_crossings))
  max(@missing(island) - elsewhere, 0)
}

pub fn Paper.forced(self, i: Int, sees_crossings: Bool) -> Int {
  max(@forced_by(@pairs[i].a, i, sees_crossings), @forced_by(@pairs[i].b, i, sees_crossings))
}

// The islands that can be reached from one, along the pairs that `is_open` accepts.
pub fn Paper.reached(self, start: Cell, is_open: fn(Int) -> Bool) -> Set<Cell> {
  var reached = Set.of([start]), size = 0
  while reached.size > size {
    size = reached.size
    for i, pair in @pairs {
      if reached.has(pair.a) != reached.has(pair.b) and is_open(i) {
        reached.extend([pair.a, pair.b])
      }
    }
  }

  reached
}

// Every rule is kept, except perhaps that the islands are connected.
fn Paper.is_complete(self) -> Bool {
  for i, count in @drawn {
    if count > 2 or (count > 0 and @is_blocked(i)) { return false }
  }

  @numbers.all((island, _) => @missing(island) == 0)
}

pub fn Paper.is_solved(self) -> Bool {
  @is_complete() and @reached(@pairs[0].a, i => @drawn[i] > 0).size == @numbers.size
}

// The paper after every forced bridge has been drawn.
fn Paper.worked(self, sees_crossings: Bool) -> Paper {
  var paper = copy self, total = -1
  while paper.drawn.sum() > total {
    total = paper.drawn.sum()
    for i in 0..@pairs.size { paper.drawn[i] += paper.forced(i, sees_crossings) }
  }

  paper
}

pub fn Paper.stalls(self, sees_crossings: Bool) -> Bool { not @worked(sees_crossings).is_solved() }

// The paper after a reader pencils in a count, and then what that forces at the pair's two islands.
// Its caps close the pairs that were crossed before, but not those that the penciled bridges cross.
pub fn Paper.supposing(self, pair: Size, count: Int) -> Paper {
  var trial = copy self
  for i, drawn in @drawn { trial.caps[i] = drawn + @spare(i, true) }
  trial.drawn[pair] = count
  trial.caps[pair] = count
  for island in [@pairs[pair].a, @pairs[pair].b] {
    for other in @pairs_at(island) {
      trial.drawn[other] += min(trial.forced_by(island, other, false), trial.spare(other, false))
    }
  }

  trial
}

// For each pair, whether it has a bridge or could still get one.
pub fn Paper.open_pairs(self, sees_crossings: Bool) -> List<Bool> {
  List.filled_by(@pairs.size, i => @drawn[i] + @spare(i, sees_crossings) > 0)
}

fn Paper.would_cut_off(self, pair: Size, count: Int) -> Bool {
  is_open = @supposing(pair, count).open_pairs(sees_crossings: true)
  @reached(@pairs[0].a, i => is_open[i]).size < @numbers.size
}

// Whether a reader stalls even with every argument about cut-off groups, however many it takes.
pub fn Paper.stalls_on_cut_offs(self) -> Bool {
  var paper = @worked(true)
  for i in 0..@pairs.size {
    (fewest, most) = (paper.drawn[i], paper.drawn[i] + paper.spare(i, true))
    if fewest == most { continue }
    if paper.would_cut_off(i, fewest) {
      paper.drawn[i] += 1
    } else if paper.would_cut_off(i, most) {
      paper.caps[i] = most - 1
    } else {
      continue
    }

    return paper.stalls_on_cut_offs()
  }

  not paper.is_solved()
}

// How many pairs could still take another bridge, once no more are forced.
pub fn Paper.undecided(self, sees_crossings: Bool) -> Int {
  paper = @worked(sees_crossings)
  List.filled_by(@pairs.size, i => i).count(i => paper.spare(i, sees_crossings) > 0)
}

// The ways to meet the numbers, connected or not. It tries every count for each pair from `next`
// on.
pub fn Paper.completions(self, next: Int = 0) -> List<List<Int>> {
  if next == @pairs.size {
    return if @is_complete() { [@drawn] } else { [] }
  }

  var found = List<List<Int>>()
  for count in 0..=@spare(next, true) {
    var paper = copy self
    paper.drawn[next] = count
    paper.caps[next] = count
    if paper.forced(next, true) == 0 { found.append(paper.completions(next + 1)) }
  }

  found
}

pub fn Paper.solutions(self) -> List<List<Int>> {
  @completions().filter(drawn => Paper { ..self, drawn }.is_solved())
}

test "the model counts solutions" {
  corners: List<Cell> = [(0, 0), (2, 0), (0, 2), (2, 2)]
  counts = [1, 2, 3, 4, 5].map(n => Paper(Map.of(corners, cell => (cell, n))).solutions().size)
  expect counts == [0, 1, 2, 1, 0]
}

test "the model also finds the ways to meet the numbers that leave islands apart" {
  corners: List<Cell> = [(0, 0), (2, 0), (0, 2), (2, 2)]
  counts = [1, 2, 3, 4, 5].map(n => Paper(Map.of(corners, cell => (cell, n))).completions().size)
  expect counts == [2, 3, 2, 1, 0]
}
