// These tests make puzzles with the real main. Those in command/ try its files and other options.
import server/scenarios { CommandResult, run_command }
import ./command/running { printed, refusal, with_tool }
import ./model { Paper }
import ./reading { between, printed_islands }
import ./solver { Grade }

test "the printed puzzle has one solution, and the grade that it says" with scenarios {
  grade = each(Grade.all)
  with_tool(() => {
    svg = printed("--grade {grade} --seed 5 --width 9 --height 7")
    expect svg.contains("{grade.label} · No. 5 · 9 × 7")

    paper = Paper(printed_islands(svg))
    expect paper.numbers.all(((x, y), _) => 0 <= x < 9 and 0 <= y < 7)
    expect paper.solutions().size == 1
    expect paper.stalls(sees_crossings: true) == (grade == :hard)
  })
}

test "a hard puzzle can't be settled by its numbers and crossings alone" with scenarios {
  with_tool(() => {
    svg = printed("--grade hard --seed 244 --width 7 --height 7")
    expect Paper(printed_islands(svg)).completions().size > 1
  })
}

test "the number on a page makes that page again, and another number doesn't" with scenarios {
  with_tool(() => {
    svg = printed("")
    expect printed("--seed {between(svg, "No. ", " ")}") == svg
    expect printed_islands(printed("-s 1")) != printed_islands(printed("-s 2"))
  })
}

test "a title can't add markup" with scenarios {
  with_tool(() => {
    expect printed("--title 'Fish & <b>Ships'").contains(">Fish &amp; &lt;b&gt;Ships</text>")
    expect printed("--title ''").contains("></text>")
  })
}

test "a wrong option exits with 2, and prints no page" with scenarios {
  arguments = each("--width 6", "--height 27", "--grade fiendish", "--seed -1", "--seed x", "extra")
  with_tool(() => { expect refusal(arguments, 2).starts_with("bridges: ") })
}

test "with no grade or size, a puzzle is medium and 11 by 11" with scenarios {
  with_tool(() => {
    expect run_command("--seed 3 --save 3.txt --out 3.svg") == CommandResult {}
    expect printed("--check 3.txt") == """
      No. 3: medium, 11 by 11, 28 islands
      1..1--4-4=3
      |.....H.|1|
      |.....H.|||
      4--3=2H.|||
      H.....H.1|2
      5=4=4=6==5|
      |1-2-3...H|
      |....H...H3
      |....3-3=4H
      |.........H
      2-3=4==2..2

      """
  })
}
