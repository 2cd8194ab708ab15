// The command, which makes or reads a puzzle, and prints or saves its pages.
import cli
import io
import system { unquoted_line }
import ./files { Place, Refused }
import ./geometry { Sea, Side }
import ./issue { Issue }
import ./key
import ./maker { NoPuzzleFound }
import ./options { Options, Output }
import ./page
import ./starters { TooManyStarters, expect_room, given_bridges, is_unspoiled }

// A random seed is kept short, since it's printed as the puzzle's number.
const random_seeds = 1_000_000

const usual_side: Side = 11

// The puzzle that --last names, with the name of its file.
data LastIssue { file: Text, issue: Issue }

fn LastIssue.refusal(self, reason: Str) -> Refused { Refused { file: @file, reason } }

// What a run prints, once nothing is left to refuse.
type Contents { title: Text, issue: Issue, last: Issue?, starters: Int }
  claim if @last is some(last) {
    last.rows() != @issue.rows() and last.number != @issue.number
  }
  claim @starters == 0
    or (@starters > 0 and is_unspoiled(@issue.graded, given_bridges(@issue.graded, @starters)))

fn last_issue(options: Options) -> LastIssue? {
  file = try options.last
  LastIssue { file: file.text(), issue: files.read_issue(file.path(), file.text()) }
}

// The page's own puzzle, which is read or made.
fn own_issue(options: Options) -> Issue {
  if options.from is some(file) { return files.read_issue(file.path(), file.text()) }

  sea = Sea { width: options.width else usual_side, height: options.height else usual_side }
  number = options.seed else Random.below(random_seeds)
  Issue { number, sea, graded: maker.make(number, sea, options.grade else :medium) }
}

// Each step here may refuse the run, so their order decides which refusal a user sees.
fn Contents.of(options: Options) -> Contents {
  last = last_issue(options)  // This is first, as making a puzzle can be slow.
  issue = own_issue(options)
  if last is some(other) and other.issue.rows() == issue.rows() {
    fail other.refusal("it's the same puzzle as the page's own")
  }

  starters = options.starters?.value else 0
  expect_room(issue.graded, starters)
  if last is some(other) and other.issue.number == issue.number {
    fail other.refusal("it has the same number as the page's own puzzle")
  }

  Contents { title: options.title else "Bridges", issue, last: last?.issue, starters }
}

fn Contents.text(self, output: Output) -> Text {
  match output {
    :saved_puzzle => @issue.file_text()
    :puzzle_page => page.puzzle_page(@title, @issue, @last, @starters)
    :key_page => key.key_page(@title, @issue)
  }
}

fn write_pages(options: Options) {
  outputs = options.outputs()
  places = outputs.map(((_, place)) => place)
  files.expect_apart(options.inputs(), places)

  contents = Contents.of(options)
  files.write_all(places, outputs.map(((output, _)) => contents.text(output)))
}

fn check(file: cli.File) {
  files.expect_apart(
    [Place { name: "--check", path: file.path() }],
    [Place { name: "the printed answer", path: none }],
  )

  report = files.read_issue(file.path(), file.text()).report()
  io.with_stdout(add => add(report))
}

fn run(options: Options) {
  options.expect_compatible()
  if options.check is some(file) { check(file) } else { write_pages(options) }
}

fn main() -> u8 {
  run(cli.read<Options>("bridges")) catch e {
    return match e {
      cli.Error(wrong) => cli.report(wrong)
      Refused(refused) => io.report(1, "bridges: {refused.file}: {unquoted_line(refused.reason)}")
      NoPuzzleFound(search) =>
        io.report(1, "bridges: no puzzle was found with seed {search.seed}, so try another")
      TooManyStarters(limit) => io.report(
        1,
        "bridges: too many starters: this puzzle can take at most {limit.most}, as {limit.obstacle.reason}",
      )
      io.Error(trouble) => io.report(1, "bridges: {trouble}")
    }
  }

  0
}
