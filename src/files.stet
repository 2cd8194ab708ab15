// Reads and writes a run's files, and keeps them from replacing each other.
import cli
import file_details { resolve_link }
import io
import tasks
import ./graded { Graded }
import ./issue { Issue }
import ./puzzle_file { Mistake, Reading }
import ./refusal { Refusal }

// No file may take ten seconds, even a pipe that never ends, and judging it takes some of them.
const reading_time = 3s

// A puzzle file that can't be used.
pub data Refused { file: Text, reason: Text }

// Reads a puzzle file, and judges it.
pub fn read_issue(path: Path, name: Str) -> Issue {
  var reading = Reading()
  {
    tasks.limit_waits(reading_time, () => io.open(path).read_with(piece => reading.add(piece)))
    file = reading.finish()
    Issue { number: file.number, sea: file.sea, graded: Graded.of(file.puzzle) }
  } catch e {
    fail match e {
      io.Error(trouble) if trouble.reason is :busy | :canceled => Refused {
        file: name,
        reason: "it's busy, or didn't end within {reading_time}",
      }
      io.Error(trouble) => Refused { file: name, reason: "{trouble.reason}" }
      Mistake(mistake) => Refused { file: name, reason: "line {mistake.line}: {mistake.problem}" }
      Refusal(refusal) => Refused { file: name, reason: refusal.message() }
    }
  }
}

// A file that the run uses, and what messages call it. With no path, it's standard output.
pub data Place { name: LogLine, path: Path? }

fn Place.is_missing(self) -> Bool { @path is some(path) and io.stat(path) is none }

fn is_printed_to(path: Path) -> Bool {
  io.stat(path)?.kind == :file and io.is_same_file(path, "/dev/stdout")
}

fn are_one_file(first: Path, second: Path) -> Bool {
  if io.stat(first) is not none { return io.is_same_file(first, second) }
  if io.stat(second) is not none { return false }

  // Unlike `is_same_file`, `is_within` also compares files that don't exist yet. But it doesn't
  // follow a link to such a file, and a save does.
  (a, b) = (resolve_link(first), resolve_link(second))
  io.is_within(a, b) and io.is_within(b, a)
}

fn Place.would_overwrite(self, other: Place) -> Bool {
  match (@path, other.path) {
    (some(path), some(other_path)) => are_one_file(path, other_path)
    (some(path), none) | (none, some(path)) => is_printed_to(path)
    (none, none) => false
  }
}

fn refuse_overwriting(output: Place, others: [Place]) {
  for other in others {
    if output.would_overwrite(other) {
      fail cli.invalid("bridges", "{output.name} would overwrite {other.name}")
    }
  }
}

// Fails with a wrong option if an output would replace an input, or an earlier output.
pub fn expect_apart(inputs: [Place], outputs: [Place]) {
  for index, output in outputs {
    // The limits don't let us trace where a missing input's name leads, and reading it will fail.
    traceable = inputs.filter(
      input => not input.is_missing() or input.path?.display() == output.path?.display()
    )

    refuse_overwriting(output, traceable)
    refuse_overwriting(output, outputs[..index])
  }
}

// Writes each output's text in turn, and stops at the first that fails.
pub fn write_all(outputs: [Place], texts: [Text]) {
  require outputs.size == texts.size

  for index, output in outputs {
    // Where the disk ignores case, two names are only seen to be one file once it exists.
    refuse_overwriting(output, outputs[..index])
    io.save_or_print(output.path, add => add(texts[index]))
  }
}
