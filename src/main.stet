// The command, which reads its options, makes a puzzle, and prints or saves its page.
import cli
import io
import ./geometry { Sea, Side }
import ./maker
import ./page { Heading }
import ./solver { Grade }

// Makes a bridge-building puzzle, as an A4 page in SVG.
data Options {
  grade: Grade = :medium,   // which arguments it takes to solve
  width: Side = 11,         // the map's columns
  height: Side = 11,        // the map's rows
  seed: Size?,              // the puzzle's number, which is random if it's left out
  title: Text = "Bridges",  // the page's heading
  out: cli.File?,           // save the puzzle here, and don't print it
}

Options is cli.Cli {
  grade as "-g --grade", seed as "-s --seed", out as "-o --out"
}

// A random seed is kept short, since it's printed as the puzzle's number.
const random_seeds = 1_000_000

fn main() -> u8 {
  options = cli.read<Options>("bridges") catch e { return cli.report(e) }
  sea = Sea { width: options.width, height: options.height }
  heading = Heading { title: options.title, seed: options.seed else Random.below(random_seeds) }
  graded = maker.make(heading.seed, sea, options.grade) catch _ {
    return io.report(1, "bridges: no puzzle was found with seed {heading.seed}, so try another")
  }

  io.save_or_print(
    options.out?.path(),
    add => add(page.puzzle_page(heading, sea, graded)),
  ) catch e {
    return io.report(1, "bridges: {e}")
  }

  0
}
