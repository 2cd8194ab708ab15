// The command, which reads its options, makes a puzzle, and prints or saves its pages.
import cli
import io
import system { unquoted_line }
import ./files { Place, Refused }
import ./geometry { Sea, Side }
import ./issue { Issue }
import ./key
import ./maker { NoPuzzleFound }
import ./page { Heading }
import ./solver { Grade }
import ./starters { TooManyStarters }

// Makes a bridge-building puzzle, as an A4 page in SVG.
data Options {
  grade: Grade?,     // which arguments it takes to solve, medium by default
  width: Side?,      // the map's columns, 11 by default
  height: Side?,     // the map's rows, 11 by default
  seed: Size?,       // the puzzle's number, which is random if it's left out
  title: Text?,      // the page's heading, Bridges by default
  starters: Count?,  // draw the bridges that the key numbers 1 to N on the puzzle's map
  out: cli.File?,    // save the puzzle here, and don't print it
  key: cli.File?,    // save the solution here, with its bridges numbered
  save: cli.File?,   // keep the puzzle here as text
  from: cli.File?,   // take the puzzle and its number from this file
  last: cli.File?,   // add the answer to the puzzle in this file, below the map
  check: cli.File?,  // just judge this puzzle file, and print its grade and its answer
}

Options is cli.Cli {
  grade as "-g --grade",
  seed as "-s --seed",
  starters as "--starters N",
  out as "-o --out",
  key as "-k --key"
}

// A whole number of any length. One that's too long for an Int is read as the largest, so that it's
// refused as too many, and not as a wrong option.
data Count { value: Int }

Count is Shown {
  fn text(self) -> Text { "{@value}" }
}

Count is FromText {
  misfit = "has to be a whole number, 0 or more"

  fn read(text: Str) -> Count? {
    if text.to_int() is some(value) and value >= 0 { return Count { value } }
    digits = text.trim_prefix("+").bytes
    if digits.is_empty() or not digits.all(digit => digit.is_digit()) { return none }
    Count { value: Int.max_value() }
  }
}

// A random seed is kept short, since it's printed as the puzzle's number.
const random_seeds = 1_000_000

const usual_side: Side = 11

fn Options.shapes_puzzle(self) -> Bool {
  @grade is not none or @width is not none or @height is not none or @seed is not none
}

fn Options.shapes_pages(self) -> Bool {
  @title is not none
    or @starters is not none
    or @out is not none
    or @key is not none
    or @save is not none
    or @from is not none
    or @last is not none
}

// The puzzle files that the run reads.
fn Options.inputs(self) -> List<Place> {
  var inputs = List<Place>()
  if @from is some(file) { inputs.push(Place { name: "--from", path: file.path() }) }
  if @last is some(file) { inputs.push(Place { name: "--last", path: file.path() }) }

  inputs
}

type Output = saved_puzzle | puzzle_page | key_page

// What the run writes, in order.
fn Options.outputs(self) -> List<(Output, Place)> {
  var outputs = List<(Output, Place)>()
  if @save is some(file) {
    outputs.push((:saved_puzzle, Place { name: "--save", path: file.path() }))
  }

  name: LogLine = if @out is none { "the printed puzzle" } else { "--out" }
  outputs.push((:puzzle_page, Place { name, path: @out?.path() }))
  if @key is some(file) {
    outputs.push((:key_page, Place { name: "--key", path: file.path() }))
  }

  outputs
}

fn check(path: Path, name: Str) {
  files.expect_apart(
    [Place { name: "--check", path }],
    [Place { name: "the printed answer", path: none }],
  )

  report = files.read_issue(path, name).report()
  io.with_stdout(add => add(report))
}

// The page's own puzzle, which is read or made.
fn Options.issue(self) -> Issue {
  if @from is some(file) { return files.read_issue(file.path(), file.text()) }

  sea = Sea { width: @width else usual_side, height: @height else usual_side }
  number = @seed else Random.below(random_seeds)
  Issue { number, sea, graded: maker.make(number, sea, @grade else :medium) }
}

// The page's own puzzle, and last issue's if there is one.
fn Options.issues(self) -> (Issue, Issue?) {
  claim if succeeds and result.1 is some(last) { last.rows() != result.0.rows() }

  file = @last else return (@issue(), none)
  last = files.read_issue(file.path(), file.text())  // This is first, as making one can be slow.
  issue = @issue()
  if last.rows() == issue.rows() {
    fail Refused { file: file.text(), reason: "it's the same puzzle as the page's own" }
  }

  (issue, last)
}

fn run(options: Options) {
  if options.check is some(file) {
    if options.shapes_puzzle() or options.shapes_pages() {
      fail cli.invalid("bridges", "--check takes no other option")
    }

    check(file.path(), file.text())
    return
  }

  if options.from is not none and options.shapes_puzzle() {
    fail cli.invalid("bridges", "--from can't be given with --grade, --seed, --width or --height")
  }

  outputs = options.outputs()
  places = outputs.map(((_, place)) => place)
  files.expect_apart(options.inputs(), places)

  (issue, last) = options.issues()
  starter_count = options.starters?.value else 0
  starters.expect_room(issue.graded, starter_count)

  // Every other refusal comes before this one.
  if last is some(other) and other.number == issue.number {
    file = options.last else panic("last issue's puzzle comes from --last")
    fail Refused { file: file.text(), reason: "it has the same number as the page's own puzzle" }
  }

  heading = Heading { title: options.title else "Bridges", seed: issue.number }
  texts = outputs.map(((output, _)) => match output {
    :saved_puzzle => issue.file_text()
    :puzzle_page => page.puzzle_page(heading.title, issue, last, starter_count)
    :key_page => key.key_page(heading, issue.sea, issue.graded)
  })

  files.write_all(places, texts)
}

fn main() -> u8 {
  run(cli.read<Options>("bridges")) catch e {
    return match e {
      cli.Error(wrong) => cli.report(wrong)
      Refused(refused) => io.report(1, "bridges: {refused.file}: {unquoted_line(refused.reason)}")
      NoPuzzleFound(search) =>
        io.report(1, "bridges: no puzzle was found with seed {search.seed}, so try another")
      TooManyStarters(limit) => io.report(
        1,
        "bridges: too many starters: this puzzle can take at most {limit.most}, as {limit.obstacle.reason}",
      )
      io.Error(trouble) => io.report(1, "bridges: {trouble}")
    }
  }

  0
}
