// The puzzles and the sizes of map that the tests share. Most puzzles are just their rows, which
// `file_of` makes into a file, and `diagrams.puzzle_of` into a Puzzle.

// A test that draws its map's size makes many puzzles, so it keeps to those that are quick to make.
pub type SmallSide = Int where 7 <= it <= 12

// Where the model tries every possibility, its time grows far faster than the map does.
pub type TinySide = Int where 7 <= it <= 10

pub fn file_of(number: Int, rows: Str) -> Text { "No. {number}\n{rows}\n" }

// Easy, with one double bridge that takes one step.
pub const two_islands = """
  2.....2
  .......
  .......
  .......
  .......
  .......
  .......
  """

// Easy, in three steps.
pub const chain = """
  1..3..4
  .......
  .......
  .......
  .......
  .......
  ......2
  """

// Hard, though the maker would find it dull.
pub const ring = """
  .......
  .2...2.
  .......
  .......
  .2...2.
  .......
  .......
  """

// Hard, with one note, which is on a crossing.
pub const crossing_note = """
  3.4...3
  .......
  2.2.3..
  ......2
  3...2..
  ...1..2
  2.2..1.
  """

// Hard. The solver's own key has over ten notes, and bolder ones take six.
pub const six_notes = """
  1.1.2.2.2
  .........
  3...2.2..
  .........
  2...3.2.2
  .........
  ....2.1.1
  """

// Hard, with as many notes as a key can have.
pub const ten_notes = """
  1.2.3.2
  .......
  1.2.3.2
  .......
  1.2.2.2
  .......
  2..3..2
  """

// Refused, since each pair of 1s takes a note of its own.
pub const eleven_notes = """
  1.1......................
  ....1.1..................
  ........1.1..............
  ............1.1..........
  ................1.1......
  ....................1.1..
  .........................
  2.3.3.3.3.3.3.3.3.3.3.3.2
  .........................
  .2.3.3.3.3.3.3.3.3.3....2
  .........................
  .1.1.....................
  .....1.1.................
  .........1.1.............
  .............1.1.........
  .................1.1.....
  """

// Refused, since it stalls the solver though its numbers alone have one answer.
pub const no_decoy = """
  2..2..2
  .......
  3.2.3.2
  .......
  3..1...
  ..2.3..
  1......
  """

// Hard. It's seed 18's on the largest map, with its rows in reverse order.
pub const large_reversed = """
  2.......2.3...3....3.3...3
  ..2.4.5..........4..2.....
  ...3.2.1..2...3.4.2..4.3..
  ..........................
  .3.4..3..2.2....5.3.2..3..
  3.......................1.
  .....4.3....4...5......1..
  ..1...3..6.2............2.
  .3.3......2.....4...1.....
  3.2...1.....4.2...2..6..3.
  .2.3.5.2.4......3..3.....4
  2.3...2.....3.2..1........
  ........2....2............
  ..4....2..4.4.2..2.2......
  2..3.4..3...........1....4
  ..4.4.5...2...3..2........
  .2......2...............1.
  ....2..1.3...4...2.2......
  3.........2.....3.....4...
  ..3.3.4.2...2.3..2.1......
  .2.....1.....3.2......4.2.
  2.2...2...1...1..3..4..3.4
  .3..3..3.4..4...2..2..3.2.
  .....1..2..2.2.......3...3
  ..........................
  .3..2..2.2.3..4.........2.
  """

// The ring as a person might type it, with Windows line ends and no last newline.
pub const typed_ring = file_of(7, ring).trim_end().replace("\n", "\r\n")

// The ring, with a number that isn't this seed.
pub fn other_ring(seed: Size) -> Text {
  file_of(if seed == 7 { 8 } else { 7 }, ring)
}

// A hard puzzle that the command makes, and the file that it saves.
pub const options_42 = "--grade hard --seed 42 --width 9 --height 7"

pub const file_42 =
  "No. 42\n3.5.2.3.2\n.........\n3.4......\n....1.2.2\n..1......\n2..2...1.\n.....2..3\n"
