// The command line, and the files that it names.
import cli
import ./files { Place }
import ./geometry { Side }
import ./solver { Grade }

// Makes a bridge-building puzzle, as an A4 page in SVG.
pub data Options {
  grade: Grade?,     // which arguments it takes to solve, medium by default
  width: Side?,      // the map's columns, 11 by default
  height: Side?,     // the map's rows, 11 by default
  seed: Size?,       // the puzzle's number, which is random if it's left out
  title: Text?,      // the page's heading, Bridges by default
  starters: Count?,  // draw the bridges that the key numbers 1 to N on the puzzle's map
  out: cli.File?,    // save the puzzle here, and don't print it
  key: cli.File?,    // save the solution here, with its bridges numbered
  save: cli.File?,   // keep the puzzle here as text
  from: cli.File?,   // take the puzzle and its number from this file
  last: cli.File?,   // add the answer to the puzzle in this file, below the map
  check: cli.File?,  // just judge this puzzle file, and print its grade and its answer
}

pub Options is cli.Cli {
  grade as "-g --grade",
  seed as "-s --seed",
  starters as "--starters N",
  out as "-o --out",
  key as "-k --key"
}

// A whole number of any length. One that's too long for an Int is read as the largest, so that it's
// refused as too many, and not as a wrong option.
pub data Count { value: Int }

pub Count is Shown {
  fn text(self) -> Text { "{@value}" }
}

pub Count is FromText {
  misfit = "has to be a whole number, 0 or more"

  fn read(text: Str) -> Count? {
    if text.to_int() is some(value) and value >= 0 { return Count { value } }
    digits = text.trim_prefix("+").bytes
    if digits.is_empty() or not digits.all(digit => digit.is_digit()) { return none }
    Count { value: Int.max_value() }
  }
}

fn Options.shapes_puzzle(self) -> Bool {
  @grade is not none or @width is not none or @height is not none or @seed is not none
}

fn Options.shapes_pages(self) -> Bool {
  @title is not none
    or @starters is not none
    or @out is not none
    or @key is not none
    or @save is not none
    or @from is not none
    or @last is not none
}

// Fails with a wrong option if some of these can't be given together.
pub fn Options.expect_compatible(self) {
  if @check is not none and (@shapes_puzzle() or @shapes_pages()) {
    fail cli.invalid("bridges", "--check takes no other option")
  }

  if @from is not none and @shapes_puzzle() {
    fail cli.invalid("bridges", "--from can't be given with --grade, --seed, --width or --height")
  }
}

// The puzzle files that the run reads.
pub fn Options.inputs(self) -> List<Place> {
  var inputs = List<Place>()
  if @from is some(file) { inputs.push(Place { name: "--from", path: file.path() }) }
  if @last is some(file) { inputs.push(Place { name: "--last", path: file.path() }) }

  inputs
}

pub type Output = saved_puzzle | puzzle_page | key_page

// What the run writes, in order.
pub fn Options.outputs(self) -> List<(Output, Place)> {
  var outputs = List<(Output, Place)>()
  if @save is some(file) {
    outputs.push((:saved_puzzle, Place { name: "--save", path: file.path() }))
  }

  name: LogLine = if @out is none { "the printed puzzle" } else { "--out" }
  outputs.push((:puzzle_page, Place { name, path: @out?.path() }))
  if @key is some(file) {
    outputs.push((:key_page, Place { name: "--key", path: file.path() }))
  }

  outputs
}
