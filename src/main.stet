// The command, which reads its options, makes a puzzle, and prints or saves its pages.
import cli
import file_details { resolve_link }
import io
import ./geometry { Sea, Side }
import ./key
import ./maker
import ./page { Heading }
import ./solver { Grade }

// Makes a bridge-building puzzle, as an A4 page in SVG.
data Options {
  grade: Grade = :medium,   // which arguments it takes to solve
  width: Side = 11,         // the map's columns
  height: Side = 11,        // the map's rows
  seed: Size?,              // the puzzle's number, which is random if it's left out
  title: Text = "Bridges",  // the page's heading
  out: cli.File?,           // save the puzzle here, and don't print it
  key: cli.File?,           // save the solution here, with its bridges numbered
}

Options is cli.Cli {
  grade as "-g --grade", seed as "-s --seed", out as "-o --out", key as "-k --key"
}

// A random seed is kept short, since it's printed as the puzzle's number.
const random_seeds = 1_000_000

// Whether saving the key would replace the puzzle, which is printed if there's no `out`.
fn would_overwrite(key_out: Path, out: Path?) -> Bool {
  existing = io.stat(key_out)
  saved = out else return existing?.kind == :file and io.is_same_file(key_out, "/dev/stdout")
  if existing is not none { return io.is_same_file(key_out, saved) }
  if io.stat(saved) is not none { return false }

  // Unlike `is_same_file`, `is_within` also compares files that don't exist yet. But it doesn't
  // follow a link to such a file, and a save does.
  (first, second) = (resolve_link(saved), resolve_link(key_out))
  io.is_within(first, second) and io.is_within(second, first)
}

fn refuse_key(out: Path?) -> u8 {
  cli.report(
    if out is none {
      cli.invalid("bridges", "--key would overwrite the printed puzzle")
    } else {
      cli.invalid("bridges", "--key would overwrite --out")
    }
  )
}

fn run(options: Options) -> u8 {
  out = options.out?.path()
  key_out = options.key?.path()

  if key_out is some(path) and would_overwrite(path, out) { return refuse_key(out) }

  sea = Sea { width: options.width, height: options.height }
  heading = Heading { title: options.title, seed: options.seed else Random.below(random_seeds) }
  graded = maker.make(heading.seed, sea, options.grade) catch _ {
    return io.report(1, "bridges: no puzzle was found with seed {heading.seed}, so try another")
  }

  io.save_or_print(out, add => add(page.puzzle_page(heading, sea, graded)))
  if key_out is some(path) {
    // Where the disk ignores case, two names are only seen to be one file once it exists.
    if would_overwrite(path, out) { return refuse_key(out) }
    io.save_or_print(key_out, add => add(key.key_page(heading, sea, graded)))
  }

  0
}

fn main() -> u8 {
  options = cli.read<Options>("bridges") catch e { return cli.report(e) }
  run(options) catch e { io.report(1, "bridges: {e}") }
}
