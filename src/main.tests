// These tests run the real main on a simulated machine.
import server/scenarios { CommandResult, read_file, run_command }
import ./model { Paper }
import ./reading { between, printed_islands }

fn with_tool(scene: fn()) { scenarios.run(main, autostart: false, scene) }

fn printed(arguments: Str) -> Text {
  result = run_command(arguments)
  expect result.exit_code == 0 and result.stderr == ""
  result.stdout
}

test "the printed puzzle has one solution, and the grade that it says" with scenarios {
  grade = each(Grade.all)
  with_tool(() => {
    svg = printed("--grade {grade} --seed 5 --width 9 --height 7")
    expect svg.contains("{grade.label} · No. 5 · 9 × 7")

    paper = Paper(printed_islands(svg))
    expect paper.numbers.all(((x, y), _) => 0 <= x < 9 and 0 <= y < 7)
    expect paper.solutions().size == 1
    expect paper.stalls(sees_crossings: true) == (grade == :hard)
  })
}

test "the number on a page makes that page again, and another number doesn't" with scenarios {
  with_tool(() => {
    svg = printed("")
    expect printed("--seed {between(svg, "No. ", " ")}") == svg
    expect printed_islands(printed("-s 1")) != printed_islands(printed("-s 2"))
  })
}

test "--out saves what would have been printed" with scenarios {
  with_tool(() => {
    expect run_command("-s 1 --out puzzle.svg") == CommandResult {}
    expect read_file("puzzle.svg") == printed("-s 1")
  })
}

test "a title can't add markup" with scenarios {
  with_tool(() => {
    expect printed("--title 'Fish & <b>Ships'").contains(">Fish &amp; &lt;b&gt;Ships</text>")
    expect printed("--title ''").contains("></text>")
  })
}

test "a wrong option exits with 2, and prints no page" with scenarios {
  arguments = each("--width 6", "--height 27", "--grade fiendish", "--seed -1", "--seed x", "extra")
  with_tool(() => {
    result = run_command(arguments)
    expect result.exit_code == 2 and result.stdout == "" and result.stderr.starts_with("bridges: ")
  })
}

test "a page that can't be saved exits with 1" with scenarios {
  with_tool(() => {
    result = run_command("--out missing/puzzle.svg")
    expect result.exit_code == 1 and result.stderr.contains("no such file or folder")
  })
}
