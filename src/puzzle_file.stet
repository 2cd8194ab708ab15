// Reads a puzzle file. It takes a piece at a time, so that a huge or endless file is refused as
// soon as it goes wrong.
import ./geometry { Point, Sea, Side }
import ./puzzle { Puzzle }

// What a file says, before anything is known about its solutions.
pub data PuzzleFile { number: Size, sea: Sea, puzzle: Puzzle }

pub data Mistake { line: Size, problem: Text }

// Only a number with leading zeros can be long, and Linux would pass no longer one to `--seed`.
const max_line_bytes = 128 * 1024

const water: u8 = '.'

pub type Reading {
  number: Size? = none,
  rows: List<List<u8>> = [],
  line_number: Size = 1,
  line: List<u8> = [],  // The part of that line that has come so far.
}

pub fn Reading.new() -> Reading { Reading {} }

pub fn Reading.add(edit self, piece: [u8]) {
  for byte in piece {
    if byte == '\n' {
      if @line.last() == '\r' { _ = @line.pop() }
      @end_line()
    } else if @line.size < max_line_bytes {
      @line.push(byte)
    } else {
      fail @mistake("it's far too long")
    }
  }
}

pub fn Reading.finish(take self) -> PuzzleFile {
  @end_line()
  sea = @sea()
  number = @number else panic("the first line has been read")

  var sites = List<Point>(), counts = List<Int>()
  for y, row in @rows {
    for x, cell in row {
      count = cell.to_digit(10) else continue
      sites.push(Point { x, y })
      counts.push(count)
    }
  }

  PuzzleFile { number, sea, puzzle: Puzzle(sites, counts) }
}

fn Reading.mistake(self, problem: Str) -> Mistake { Mistake { line: @line_number, problem } }

// The line that comes after the rows so far.
fn Reading.line_below_map(self) -> Size { @rows.size + 2 }

fn Reading.end_line(edit self) {
  if @line_number == 1 {
    @number = number_in(@line) else fail @mistake("expected the puzzle's number, as in \"No. 42\"")
  } else if @line_number > @line_below_map() {
    if not @line.is_empty() {
      fail @mistake("the map ended with the empty line {@line_below_map()}")
    }
  } else if @line.is_empty() {
    _ = @sea()
  } else {
    if row_problem(@rows, @line) is some(problem) { fail @mistake(problem) }
    @rows.push(@line)
  }

  @line.clear()
  @line_number += 1
}

fn number_in(line: [u8]) -> Size? { Size.of(try (try line.strip_prefix("No. ")).to_int()) }

// What's wrong with having this row below the others, if anything.
fn row_problem(rows: [List<u8>], row: [u8]) -> Str? {
  if rows.size == 26 { return "a map has 26 rows at most" }
  if not row.all(cell => cell == water or cell is '1'..='8') {
    return "a row may only have dots, and digits from 1 to 8"
  }

  above = rows.last()
  if above is some(other) and other.size != row.size { return "the rows aren't equally long" }
  if Side.of(row.size) is none { return "a row has 7 to 26 cells" }
  for x, cell in row {
    is_beside = x > 0 and row[x - 1] != water
    is_below = above is some(other) and other[x] != water
    if cell != water and (is_beside or is_below) { return "two islands share a side" }
  }

  none
}

// The map's size, once its rows have ended. Fails if they aren't a whole map.
fn Reading.sea(self) -> Sea {
  line = @line_below_map()
  height = Side.of(@rows.size) else fail Mistake { line, problem: "a map has at least 7 rows" }
  if @rows.all(row => row.all(cell => cell == water)) {
    fail Mistake { line, problem: "the map has ended without an island" }
  }

  Sea { width: Side(@rows[0].size), height }
}
