// Makes a puzzle of a given grade, by growing a network and then adding or moving islands until the
// solver is content. This only proposes puzzles: `Graded.of` decides whether one is right.
import random { Rng }
import ./geometry { Point, Sea }
import ./graded { Graded }
import ./key_search/detours { max_trials, own_key, without_detours }
import ./key_search/short_key { max_notes }
import ./network { Network, usual_island_count }
import ./puzzle { Puzzle }
import ./search { has_decoy }
import ./solver { Grade, Solver, Step, argued_lanes, note_count, solve }

// A network is replaced if this many tries for each island don't make it any better. Most puzzles
// come from the first or second network.
const tries_per_island = 40
const max_networks = 1000

// How far an added or moved island may be from where the trouble is, in each direction.
const reach = 3

pub data NoPuzzleFound { seed: Int }

// What's wrong with a puzzle. The first field matters most.
data Flaws {
  open_lanes: Int,  // Lanes that are undecided when the solver stalls.
  dullness: Int,    // How far it is from deserving its grade.
}

Flaws is Ordered

const flawless = Flaws { open_lanes: 0, dullness: 0 }

// `trouble` has the islands around which a change is most likely to help.
data Draft { network: Network, flaws: Flaws, trouble: List<Point> }

// A third of the lanes are undecided when the grade's arguments stall.
spec fn leaves_a_third(puzzle: Puzzle, grade: Grade) -> Bool {
  3 * solve(puzzle, grade).bounds.open_lanes().size >= puzzle.lanes.size
}

// The notes are about two lanes or more, and six on the largest map, and there are ten at most.
spec fn has_right_notes(sea: Sea, steps: [Step]) -> Bool {
  argued_lanes(steps).size >= (if sea.width == sea.height == 26 { 6 } else { 2 })
    and steps.count(step => step is :rule_out(_)) <= 10
}

spec fn deserves(sea: Sea, puzzle: Puzzle, grade: Grade) -> Bool {
  match grade {
    :easy => true
    :medium => leaves_a_third(puzzle, :easy)
    :hard => leaves_a_third(puzzle, :medium)
      and own_key(puzzle) is some(key)
      and key.is_done
      and has_right_notes(sea, key.steps)
  }
}

fn reaches_every_edge(network: Network) -> Bool {
  [0, network.sea.width - 1].all(x => network.sites.any(site => site.x == x))
    and [0, network.sea.height - 1].all(y => network.sites.any(site => site.y == y))
}

// A grade's own argument should decide at least a third of the lanes, and not just a last corner.
fn lanes_too_easy(puzzle: Puzzle, grade_below: Grade) -> Int {
  max(puzzle.lanes.size.ceil_div(3) - solve(puzzle, grade_below).bounds.open_lanes().size, 0)
}

// A hard puzzle should need the cut-off argument in several places, and more on a larger map.
fn cut_offs_amiss(sea: Sea, puzzle: Puzzle, finished: Solver) -> Int {
  var trials = max_trials
  reworked = without_detours(puzzle, finished, edit trials)
  steps = reworked.steps
  too_few = 2 + usual_island_count(sea) / 30 - argued_lanes(steps).size
  too_many = note_count(steps) - max_notes

  max(too_few, 0) + max(too_many, 0) + if reworked.is_done { 0 } else { 1 }
}

fn Draft.of(take network: Network, grade: Grade) -> Draft {
  claim result.network == old network
  claim if result.flaws == flawless { deserves(result.network.sea, result.network.puzzle(), grade) }

  puzzle = network.puzzle()
  solver = solve(puzzle, grade)
  open = solver.bounds.open_lanes().map(lane => puzzle.lanes[lane].span(puzzle.sites))
  if not open.is_empty() {
    trouble = open.map(span => span.from) + open.map(span => span.to)
    return Draft { network, flaws: Flaws { open_lanes: open.size, dullness: 0 }, trouble }
  }

  var dullness = match grade {
    :easy => 0
    :medium => lanes_too_easy(puzzle, :easy)
    :hard => lanes_too_easy(puzzle, :medium) + cut_offs_amiss(network.sea, puzzle, solver)
  }

  // This is a search, so it's left until nothing else is wrong.
  if grade == :hard and dullness == 0 and not has_decoy(puzzle) { dullness = 1 }

  Draft { network, flaws: Flaws { open_lanes: 0, dullness }, trouble: puzzle.sites }
}

// Adds an island near the trouble, or moves one of those that are in it. Most tries return none.
fn Draft.changed(self, edit rng: Rng) -> Network? {
  island = rng.choice(@trouble) else panic("a network has at least one island")
  site = Point {
    x: island.x + rng.between(-reach, reach),
    y: island.y + rng.between(-reach, reach),
  }

  if site == island { return none }

  is_crowded = @network.sites.size * 5 >= usual_island_count(@network.sea) * 6
  if is_crowded or rng.chance(0.75) { return @network.with_island_moved(edit rng, island, site) }

  var network = copy @network
  if network.add_island(edit rng, site) { network } else { none }
}

// Keeps each change that does no harm, since a stall often takes more than one to clear.
fn improve(edit rng: Rng, take network: Network, grade: Grade) -> Network? {
  claim if result is some(found) {
    found.sea == old network.sea and deserves(found.sea, found.puzzle(), grade)
  }

  var draft = Draft.of(network, grade), fruitless = 0
  patience = tries_per_island * draft.network.sites.size
  while draft.flaws != flawless {
    invariant draft.network.sea == old network.sea

    if fruitless == patience { return none }
    fruitless += 1
    changed = draft.changed(edit rng) else continue
    if not reaches_every_edge(changed) { continue }
    next = Draft.of(changed, grade)
    if next.flaws < draft.flaws { fruitless = 0 }
    if next.flaws <= draft.flaws { draft = next }
  }

  take draft.network
}

// The same seed, size and grade always give the same puzzle.
pub fn make(seed: Int, sea: Sea, grade: Grade) -> Graded {
  claim if succeeds { result.grade == grade }

  // Judged afresh, as it is when it's read from a file, it has the same grade, answer and steps.
  claim if succeeds { Graded.of(result.puzzle) == result }
  claim if succeeds and grade == :medium { leaves_a_third(result.puzzle, :easy) }
  claim if succeeds and grade == :hard {
    leaves_a_third(result.puzzle, :medium) and has_right_notes(sea, result.steps)
  }

  var rng = random.new(seed)
  for _ in 0..max_networks {
    grown = Network.grow(edit rng, sea)
    if not reaches_every_edge(grown) { continue }  // Changes seldom fill a bare edge.
    network = improve(edit rng, grown, grade) else continue
    graded = Graded.of(network.puzzle()) catch _ { panic("a flawless puzzle was refused") }
    if graded.grade != grade { panic("a flawless puzzle has the wrong grade") }
    return graded
  }

  fail NoPuzzleFound { seed }
}
