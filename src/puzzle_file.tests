import ./diagrams { made_issue, puzzle_of }
import ./samples { SmallSide, file_of, ring }
import ./solver { Grade }

const ring_file = file_of(7, ring)

fn parse(text: [u8], piece_size: Size = 4096) -> PuzzleFile {
  var reading = Reading()
  for piece in text.chunks(piece_size) { reading.add(piece) }
  reading.finish()
}

fn wrong_line(text: [u8]) -> Size? {
  _ = parse(text) catch mistake { return mistake.line }
  none
}

fn with_line(number: Int, line: Str) -> Text {
  var lines = ring_file.lines().map(other => "{other}")
  lines[number - 1] = line
  lines.join("\n")
}

fn one_island(width: Int, height: Int) -> Text {
  "No. 1\n8{".".repeat(width - 1)}\n" + "{".".repeat(width)}\n".repeat(height - 1)
}

test "a made puzzle's file reads back as the same puzzle" (
  number: Size,
  width: SmallSide,
  height: SmallSide,
  grade: Grade,
) {
  sea = Sea { width, height }
  issue = made_issue(number, sea, grade)
  expect parse(issue.file_text()) == PuzzleFile { number, sea, puzzle: issue.graded.puzzle }
}

test "line ends, empty lines at the end and the size of the pieces make no difference" {
  text = (ring_file.trim_end() + each("", "\n", "\n\n\n")).replace("\n", each("\n", "\r\n"))
  expect parse(text, each(1, 2, 4096)) == PuzzleFile {
    number: 7,
    sea: Sea { width: 7, height: 7 },
    puzzle: puzzle_of("\n.2...2\n\n\n.2...2"),
  }
}

test "the number is one that --seed takes" {
  for (written, number) in [("0", 0), ("007", 7), ("+7", 7), ("72057594037927936", 1 << 56)] {
    expect parse(with_line(1, "No. {written}")).number == number
  }

  for written in ["", "-1", "72057594037927937", "99999999999999999999", " 7", "7 ", "7.0", "x"] {
    expect wrong_line(with_line(1, "No. {written}")) == 1
  }
}

test "a file has to begin with its number" {
  expect wrong_line(with_line(1, each("", "No.7", "no. 7", "\u{feff}No. 7", "......."))) == 1
  expect wrong_line("") == 1
}

test "a row with anything but islands and water is refused" {
  line = each(2, 5, 8)
  row = each("0......", "......9", "...-...", "....... ", "......\r.", ".......\r\r", "é.....")
  expect wrong_line(with_line(line, row)) == line
}

test "both sides are 7 to 26" {
  for size in 1..=30 {
    is_side = 7 <= size <= 26
    expect wrong_line(one_island(size, 7)) == if is_side { none } else { 2 }
    expect wrong_line(one_island(7, size)) == if is_side { none } else { min(size + 2, 28) }
  }

  expect parse(one_island(26, 7)).sea == Sea { width: 26, height: 7 }
}

test "a row of another length is refused" {
  expect wrong_line(with_line(4, each("", "......", "........"))) == 4
  expect wrong_line(with_line(2, "........")) == 3
}

test "islands may share a corner, but not a side" {
  expect wrong_line(with_line(4, "1.1.1.1")) is none
  expect wrong_line(with_line(4, "..11...")) == 4
  expect wrong_line(with_line(4, ".....1.")) == 4
  expect wrong_line(with_line(2, ".1.....")) == 3
}

test "a map that's too short or has no island goes wrong where it ends" {
  ending = each("", "\n", "\n\n\n", "\n\n1......")
  expect wrong_line("No. 7{ending}") == 2
  expect wrong_line("No. 7\n1......{ending}") == 3
  expect wrong_line(ring_file.replace("2", ".").trim_end() + ending) == 9
}

test "nothing may follow an empty line" {
  expect parse("{ring_file}\n\n{each(".......", " ", "\r")}") fails Mistake {
    line: 11,
    problem: "the map ended with the empty line 9",
  }
}

test "the first of several mistakes is named" {
  expect wrong_line("No. 7\n1......\n1......\nx\n") == 3
}

test "a line that never ends is refused before it does" {
  var reading = Reading()
  expect reading.add(List.filled(1 << 20, u8(0))) fails Mistake { line: 1, .. }
}

test "a changed byte never makes an earlier line wrong, or causes a panic" (at: u8, byte: u8) {
  var text = copy ring_file.bytes
  index = Int(at) % text.size
  text[index] = byte
  if wrong_line(text) is some(line) { expect line > text[..index].count(other => other == '\n') }
}
