// The command, which reads its options, makes a puzzle, and prints or saves its pages.
import cli
import io
import ./files { Place }
import ./geometry { Sea, Side }
import ./issue { Issue }
import ./key
import ./maker
import ./page { Heading }
import ./solver { Grade }

// Makes a bridge-building puzzle, as an A4 page in SVG.
data Options {
  grade: Grade = :medium,   // which arguments it takes to solve
  width: Side = 11,         // the map's columns
  height: Side = 11,        // the map's rows
  seed: Size?,              // the puzzle's number, which is random if it's left out
  title: Text = "Bridges",  // the page's heading
  out: cli.File?,           // save the puzzle here, and don't print it
  key: cli.File?,           // save the solution here, with its bridges numbered
  save: cli.File?,          // keep the puzzle here as text
}

Options is cli.Cli {
  grade as "-g --grade", seed as "-s --seed", out as "-o --out", key as "-k --key"
}

// A random seed is kept short, since it's printed as the puzzle's number.
const random_seeds = 1_000_000

type Output = saved_puzzle | puzzle_page | key_page

// What the run writes, in order.
fn Options.outputs(self) -> List<(Output, Place)> {
  var outputs = List<(Output, Place)>()
  if @save is some(file) {
    outputs.push((:saved_puzzle, Place { name: "--save", path: file.path() }))
  }

  name: LogLine = if @out is none { "the printed puzzle" } else { "--out" }
  outputs.push((:puzzle_page, Place { name, path: @out?.path() }))
  if @key is some(file) {
    outputs.push((:key_page, Place { name: "--key", path: file.path() }))
  }

  outputs
}

fn run(options: Options) -> u8 {
  outputs = options.outputs()
  places = outputs.map(((_, place)) => place)
  files.expect_apart(places)

  sea = Sea { width: options.width, height: options.height }
  number = options.seed else Random.below(random_seeds)
  graded = maker.make(number, sea, options.grade) catch _ {
    return io.report(1, "bridges: no puzzle was found with seed {number}, so try another")
  }

  issue = Issue { number, sea, graded }
  heading = Heading { title: options.title, seed: issue.number }
  texts = outputs.map(((output, _)) => match output {
    :saved_puzzle => issue.file_text()
    :puzzle_page => page.puzzle_page(heading, issue.sea, issue.graded)
    :key_page => key.key_page(heading, issue.sea, issue.graded)
  })

  files.write_all(places, texts)

  0
}

fn main() -> u8 {
  run(cli.read<Options>("bridges")) catch e {
    match e {
      cli.Error(wrong) => cli.report(wrong)
      io.Error(trouble) => io.report(1, "bridges: {trouble}")
    }
  }
}
