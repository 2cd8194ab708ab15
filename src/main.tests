// These tests run the real main on a simulated machine.
import server/scenarios { CommandResult, main_host, read_file, run_command, write_file }
import ./command/running { printed, refusal, saved, with_tool }
import ./model { Paper }
import ./reading {
  between, elements, maps, numbered_bridges, printed_bridges, printed_islands, words,
}
import ./samples {
  SmallSide, chain, crossing_note, eleven_notes, file_of, large_reversed, no_decoy, ring, six_notes,
  two_islands,
}
import ./solver { Grade }

test "the printed puzzle has one solution, and the grade that it says" with scenarios {
  grade = each(Grade.all)
  with_tool(() => {
    svg = printed("--grade {grade} --seed 5 --width 9 --height 7")
    expect svg.contains("{grade.label} · No. 5 · 9 × 7")

    paper = Paper(printed_islands(svg))
    expect paper.numbers.all(((x, y), _) => 0 <= x < 9 and 0 <= y < 7)
    expect paper.solutions().size == 1
    expect paper.stalls(sees_crossings: true) == (grade == :hard)
  })
}

test "a hard puzzle can't be settled by its numbers and crossings alone" with scenarios {
  with_tool(() => {
    svg = printed("--grade hard --seed 244 --width 7 --height 7")
    expect Paper(printed_islands(svg)).completions().size > 1
  })
}

test "the number on a page makes that page again, and another number doesn't" with scenarios {
  with_tool(() => {
    svg = printed("")
    expect printed("--seed {between(svg, "No. ", " ")}") == svg
    expect printed_islands(printed("-s 1")) != printed_islands(printed("-s 2"))
  })
}

test "--out saves what would have been printed" with scenarios {
  with_tool(() => {
    expect run_command("-s 1 --out puzzle.svg") == CommandResult {}
    expect read_file("puzzle.svg") == printed("-s 1")
  })
}

test "--key saves the key of the same puzzle, even if its seed is random" with scenarios {
  with_tool(() => {
    puzzle = printed("--key key.svg")
    key_svg = saved("key.svg")
    expect printed_islands(key_svg) == printed_islands(puzzle)
    expect between(key_svg, "No. ", " ") == between(puzzle, "No. ", " ")
    expect elements(puzzle, "bridge").is_empty() and not elements(key_svg, "bridge").is_empty()
  })
}

test "the key can't overwrite the puzzle" with scenarios {
  name = each("page.svg", "./page.svg")
  with_tool(() => {
    expect refusal("--out page.svg --key {name}", 2).contains("--key would overwrite --out")
  })
}

test "two names are refused just when they're the same file, however they're spelled"
    with scenarios {
  names = ["a", "ab", "a/b", "a/b/c", "b/a"]
  (out, key_out) = (names[each(0..5)], names[each(0..5)])
  spelling = each("", "./", "/here/")
  with_tool(() => {
    result = run_command("-s 1 --width 7 --height 7 --out {out} --key {spelling}{key_out}")
    expect (result.exit_code == 2) == (out == key_out)
    expect result.stderr.contains("would overwrite") == (out == key_out)
    expect (result.exit_code == 0) == (out != key_out and not "{out}{key_out}".contains("/"))
  })
}

test "the key can't overwrite the puzzle on a disk that ignores case" with scenarios {
  with_tool(() => {
    main_host().edit_disk(disk => disk.ignores_case = true)
    result = run_command("-s 1 --out page.svg --key PAGE.svg")
    expect result.exit_code == 2 and result.stderr.contains("--key would overwrite --out")
    expect read_file("page.svg") == printed("-s 1")
  })
}

test "both pages replace the files that were there" with scenarios {
  with_tool(() => {
    for name in ["puzzle.svg", "key.svg"] { write_file(name, "last month's") }
    expect run_command("-s 1 --out puzzle.svg --key key.svg") == CommandResult {}
    expect read_file("puzzle.svg") == printed("-s 1 --key fresh.svg")
    expect read_file("key.svg") == read_file("fresh.svg")
  })
}

test "the puzzle stays if the key can't be saved" with scenarios {
  with_tool(() => {
    expect run_command("-s 1 --out puzzle.svg --key missing/key.svg").exit_code == 1
    expect read_file("puzzle.svg") == printed("-s 1")
  })
}

test "a title can't add markup" with scenarios {
  with_tool(() => {
    expect printed("--title 'Fish & <b>Ships'").contains(">Fish &amp; &lt;b&gt;Ships</text>")
    expect printed("--title ''").contains("></text>")
  })
}

test "a wrong option exits with 2, and prints no page" with scenarios {
  arguments = each("--width 6", "--height 27", "--grade fiendish", "--seed -1", "--seed x", "extra")
  with_tool(() => { expect refusal(arguments, 2).starts_with("bridges: ") })
}

test "a key that's named like the puzzle's missing folder isn't said to overwrite it"
    with scenarios {
  with_tool(() => {
    expect refusal("--out june/puzzle.svg --key june", 1).contains("no such file or folder")
  })
}

test "a page that can't be saved exits with 1" with scenarios {
  option = each("--out", "--key")
  with_tool(() => {
    result = run_command("{option} missing/page.svg")
    expect result.exit_code == 1 and result.stderr.contains("no such file or folder")
  })
}

// The ring as a person might type it, with Windows line ends and no last newline.
const typed_ring = file_of(7, ring).trim_end().replace("\n", "\r\n")

// The ring, with a number that isn't this seed.
fn other_ring(seed: Size) -> Text {
  file_of(if seed == 7 { 8 } else { 7 }, ring)
}

const options_42 = "--grade hard --seed 42 --width 9 --height 7"

const file_42 =
  "No. 42\n3.5.2.3.2\n.........\n3.4......\n....1.2.2\n..1......\n2..2...1.\n.....2..3\n"

test "--save keeps the puzzle as text, and leaves the page as it was" with scenarios {
  with_tool(() => {
    expect run_command("{options_42} --save 42.txt --out 42.svg") == CommandResult {}
    expect read_file("42.txt") == file_42
    expect read_file("42.svg") == printed(options_42)
  })
}

test "no page is written if the puzzle can't be kept" with scenarios {
  out = each("", "--out page.svg")
  with_tool(() => {
    expect refusal("--save missing/42.txt --key key.svg {out}", 1).contains("missing")
  })
}

test "a page can't overwrite the kept puzzle" with scenarios {
  option = each("--out", "--key")
  with_tool(() => {
    message = refusal("--save 42.txt {option} ./42.txt", 2)
    expect message.contains("{option} would overwrite --save")

    main_host().edit_disk(disk => disk.ignores_case = true)
    expect run_command("{options_42} --save 42.txt {option} 42.TXT").exit_code == 2
    expect read_file("42.txt") == file_42
  })
}

test "--check prints a puzzle's grade and its answer" with scenarios {
  with_tool(() => {
    write_file("42.txt", file_42)
    expect printed("--check 42.txt") == """
      No. 42: hard, 9 by 7, 16 islands
      3=5-2-3-2
      |.H...|.|
      3-4...|.|
      |.|.1-2.2
      |.1.....|
      2--2---1|
      .....2==3

      """
  })
}

test "with no grade or size, a puzzle is medium and 11 by 11" with scenarios {
  with_tool(() => {
    expect run_command("--seed 3 --save 3.txt --out 3.svg") == CommandResult {}
    expect printed("--check 3.txt") == """
      No. 3: medium, 11 by 11, 28 islands
      1..1--4-4=3
      |.....H.|1|
      |.....H.|||
      4--3=2H.|||
      H.....H.1|2
      5=4=4=6==5|
      |1-2-3...H|
      |....H...H3
      |....3-3=4H
      |.........H
      2-3=4==2..2

      """
  })
}

test "a puzzle is hard if a bridge would force another across a group's way out" with scenarios {
  with_tool(() => {
    write_file("5.txt", "No. 5\n2...3.3\n.......\n..1...3\n.......\n....1.2\n.......\n1.2...2\n")
    expect printed("--check 5.txt") == """
      No. 5: hard, 7 by 7, 10 islands
      2---3-3
      |...|.H
      |.1.|.3
      |.|.|.|
      |.|.1.2
      |.|...|
      1.2---2

      """
    expect printed("--from 5.txt --key key.svg") != ""
    expect saved("key.svg").contains("would force a bridge across the route")
  })
}

test "--check accepts a typed puzzle that the maker would find dull" with scenarios {
  with_tool(() => {
    write_file("ring.txt", typed_ring)
    expect printed("--check ring.txt")
      == "No. 7: hard, 7 by 7, 4 islands\n.......\n.2---2.\n.|...|.\n.|...|.\n.2---2.\n.......\n.......\n"
  })
}

test "a hard puzzle is accepted, though the first key that's tried has over ten notes"
    with scenarios {
  with_tool(() => {
    write_file("a.txt", file_of(1, six_notes))
    expect printed("--check a.txt") == """
      No. 1: hard, 9 by 7, 15 islands
      1.1-2.2-2
      |...|.|.|
      3---2.2.|
      |.....|.|
      2---3-2.2
      ....|...|
      ....2-1.1

      """
  })
}

test "a made puzzle is still hard with its rows reversed" with scenarios {
  with_tool(() => {
    write_file("18.txt", file_of(18, large_reversed))
    expect printed("--check 18.txt") == """
      No. 18: hard, 26 by 26, 148 islands
      2-------2-3===3----3=3---3
      |.2=4=5==========4==2....H
      |..3=2|1--2---3=4-2--4-3.H
      |..|..|.........|....H.H.H
      |3-4--3--2-2----5-3=2H.3.H
      3H.|............H....H.|1H
      HH.|.4=3----4---5....H.1|H
      HH1|.H3==6=2H...H....H..2H
      H3|3.H|..H2.H...4---1H..|H
      3|2H.H1..HH.4-2.|.2==6==3H
      |2|3.5-2.4H.|.|.3--3-----4
      2|3|.H2|.HH.3.2.|1.|.....|
      ||H|.HH|2HH.H2|.||.|.....|
      ||4|.HH2HH4-4H2.|2.2.....|
      2|H3=4H|3H|.|H|.||.|1----4
      ||4-4=5||H2.|H3.|2.|.....H
      |2|.|.||2H|.|HH.||.|....1H
      |||.2.|1|3|.|4H.|2-2....|H
      3||.|.|.||2.|HH.3=====4.|H
      H|3.3.4-2||.2H3--2-1..H.|H
      H2H.H.H1.||.|3-2------4-2H
      2|2.H.2|.|1.|.1--3==4==3-4
      .3..3--3-4==4---2--2--3=2|
      .H...1--2--2-2-------3===3
      .H........................
      .3--2--2-2-3==4=========2.

      """
  })
}

test "a puzzle with no short key is refused, and the reason only says that none was found"
    with scenarios {
  with_tool(() => {
    write_file("11.txt", file_of(11, eleven_notes))
    reason = "no grade: it has one solution, but no key of ten notes or fewer was found"
    expect refusal("--check 11.txt", 1) == "bridges: 11.txt: {reason}\n"
  })
}

test "a puzzle is hard if a bridge would cut off a group by crossing its way out" with scenarios {
  with_tool(() => {
    write_file("b.txt", file_of(1, crossing_note))
    expect printed("--check b.txt") == """
      No. 1: hard, 7 by 7, 14 islands
      3=4===3
      |.....|
      2.2=3.|
      |...|.2
      3---2.|
      |..1--2
      2-2--1.

      """
  })
}

test "a file that has lost its last rows may pass, and --check then gives a size that isn't the page's"
    with scenarios {
  with_tool(() => {
    expect printed("--seed 1 --save 1.txt").contains("No. 1 · 11 × 11")
    kept = saved("1.txt")
    write_file("1.txt", kept.lines()[..8].join("\n"))
    expect between(printed("--check 1.txt"), ", ", ", ") == "11 by 7"
  })
}

test "--check takes no other option, even one that's given its default" with scenarios {
  other = each(
    "-g medium",
    "--width 11",
    "--height 11",
    "-s 7",
    "--title Bridges",
    "--starters 0",
    "--starters 1",
    "-o x",
    "-k x",
    "--save x",
    "--from ring.txt",
    "--last ring.txt",
  )
  with_tool(() => {
    write_file("ring.txt", typed_ring)
    expect refusal("--check ring.txt {other}", 2).contains("--check takes no other option")
  })
}

// A file, and the reason that it's refused.
const bad_files: List<(Text, Text)> = [
  (
    "No. 8\n3.....3\n.......\n.......\n.......\n.......\n.......\n3.....3\n",
    "several solutions, whose bridges differ between A1 and G1",
  ),
  ("No. 9\n1.....1\n.......\n.......\n.......\n.......\n.......\n1.....1\n", "no solution"),
  (file_of(244, no_decoy), "no grade"),
  ("No. 10\n2.....2\n1......\n.......\n.......\n.......\n.......\n1.....2\n", "line 3"),
  (
    "No. 6\n1.2....\n.......\n..2...2\n.......\n1...3.2\n.......\n..1.2..\n",
    "no grade: it has one solution, but it's beyond medium, and doesn't depend on keeping the map connected",
  ),
  (
    "No. 7\n1......\n.......\n3.....1\n.......\n3.2....\n.......\n1......\n.......\n2.3...2\n",
    "no grade: it has one solution, but the key's arguments can't work it out",
  ),
  (file_of(1, two_islands) + "\n.......\n", "line 10"),
]

test "a refused file is named with its reason, and nothing is printed or written" with scenarios {
  options = each("--check", "--save s --key k --from", "--seed 10 --save s --key k --last")
  (text, reason) = bad_files[each(0..bad_files.size)]
  with_tool(() => {
    write_file("bad.txt", text)
    expect refusal("{options} bad.txt", 1).starts_with("bridges: bad.txt: {reason}")
  })
}

test "a file that can't be read is named" with scenarios {
  option = each("--check", "--from", "--last")
  with_tool(() => {
    expect refusal("{option} 41.txt", 1) == "bridges: 41.txt: no such file or folder\n"
  })
}

test "a kept puzzle gives the same page, key and file again" (
  seed: Size,
  width: SmallSide,
  height: SmallSide,
  grade: Grade,
  has_last: Bool,
) with scenarios {
  with_tool(() => {
    made = "-s {seed} -g {grade} --width {width} --height {height}"
    write_file("ring.txt", other_ring(seed))
    both = if has_last { "--title Ferries --last ring.txt" } else { "--title Ferries" }
    svg = printed("{made} {both} --save 1.txt --key 1.svg")
    expect printed("--from 1.txt {both} --save 2.txt --key 2.svg") == svg
    expect read_file("2.txt") == read_file("1.txt") and read_file("2.svg") == read_file("1.svg")
  })
}

test "a typed puzzle is printed with its number and its grade, and is kept tidily" with scenarios {
  with_tool(() => {
    write_file("ring.txt", typed_ring)
    svg = printed("--from ring.txt --save tidy.txt")
    expect svg.contains("Hard · No. 7 · 7 × 7")
    expect printed_islands(svg) == Map.of([(1, 1), (5, 1), (1, 4), (5, 4)], cell => (cell, 2))
    expect read_file("tidy.txt") == file_of(7, ring)
  })
}

test "--from takes no option that would make a puzzle" with scenarios {
  other = each("-g medium", "--width 11", "--height 11", "-s 7")
  with_tool(() => {
    write_file("ring.txt", typed_ring)
    expect refusal("--from ring.txt {other}", 2).contains("--from can't be given with")
  })
}

test "nothing can overwrite a file that's read" with scenarios {
  input = each("--from", "--last")
  output = each("--save", "--out", "--key")
  name = each("ring.txt", "./ring.txt", "RING.txt")
  with_tool(() => {
    main_host().edit_disk(disk => disk.ignores_case = true)
    write_file("ring.txt", typed_ring)
    message = refusal("{input} ring.txt {output} {name}", 2)
    expect message.contains("{output} would overwrite {input}")
  })
}

type OtherThan42 = u32 where it != 42

test "--last adds that puzzle's one solution, and changes neither the new puzzle nor its key" (
  seed: OtherThan42,
  width: SmallSide,
  grade: Grade,
) with scenarios {
  with_tool(() => {
    before = printed("-s {seed} -g {grade} --width {width} --height 8 --save last.txt")
    plain = printed("{options_42} --key plain.svg")
    svg = printed("{options_42} --key key.svg --last last.txt")
    expect read_file("key.svg") == read_file("plain.svg")
    expect svg.contains("Hard · No. 42 · 9 × 7") and svg.contains(">Answer to No. {seed}<")
    expect elements(svg, "badge").is_empty()
    expect elements(svg, "note").size == elements(plain, "note").size

    [map, answer] = maps(svg) else panic("there are two maps")
    expect printed_islands(map) == printed_islands(plain) and elements(map, "bridge").is_empty()
    expect printed_islands(answer) == printed_islands(before)
    paper = Paper(printed_islands(answer))
    expect paper.solutions() == [printed_bridges(answer, paper)]
  })
}

test "--last refuses the page's own puzzle, whatever its number or line ends" with scenarios {
  own = each(options_42, "--from 42.txt", "--from 41.txt")
  text = file_42.replace("42", "41").replace("\n", each("\n", "\r\n"))
  with_tool(() => {
    write_file("42.txt", file_42)
    write_file("41.txt", text)
    message = refusal("{own} --last 41.txt --save s --key k", 1)
    expect message.contains("41.txt") and message.contains("same puzzle")
  })
}

const options_5 = "--grade easy --seed 5 --width 7 --height 7"

test "--last refuses another puzzle with the page's number, and nothing is printed or written"
    with scenarios {
  (own, number) = each(("--seed 42 --grade hard", "42"), ("--from new.txt", "007"), ("-s +7", "7"))
  out = each("", "--out o")
  with_tool(() => {
    write_file("new.txt", file_of(7, chain))
    write_file("old.txt", "No. {number}\n{two_islands}\n")
    message = refusal("{own} --last old.txt --save s --key k {out}", 1)
    expect message.contains("old.txt") and message.contains("same number")
  })
}

test "any other refusal comes before that of the same number" with scenarios {
  (last, options, code, reason) = each(
    (chain, "", 1, "same puzzle"),
    (two_islands, "--starters 3", 1, "too many starters"),
    ("1.....2" + "\n.......".repeat(6), "", 1, "no solution"),
    (two_islands, "--out old.txt", 2, "would overwrite"),
  )
  with_tool(() => {
    write_file("new.txt", file_of(7, chain))
    write_file("old.txt", file_of(7, last))
    message = refusal("--from new.txt --last old.txt {options}", code)
    expect message.contains(reason) and not message.contains("same number")
  })
}

test "too many starters for a key with a note on a crossing come before the same number"
    with scenarios {
  with_tool(() => {
    write_file("new.txt", file_of(1, crossing_note))
    write_file("old.txt", file_of(1, two_islands))
    expect refusal("--from new.txt --last old.txt --starters 12", 1).contains("at most 11,")
  })
}

fn instructions(svg: Str) -> List<Text> { elements(svg, "note").map(note => words(note)) }

test "starters aren't kept in the puzzle's file, and --from takes them again" with scenarios {
  with_tool(() => {
    expect run_command("{options_5} --starters 3 --save 5.txt --out 5.svg") == CommandResult {}
    expect printed("--check 5.txt")
      == "No. 5: easy, 7 by 7, 12 islands\n....2..\n2--1H..\n|...H..\n|4==5..\n|H1.|.2\n|2|.|.H\n3=5=4-3\n"
    expect read_file("5.svg") == printed("--from 5.txt --starters 3")
    expect printed("--from 5.txt") == printed(options_5)
  })
}

test "starters are drawn as in the key, and the instructions end with a line on them"
    with scenarios {
  with_tool(() => {
    write_file("3.txt", file_of(3, chain))
    write_file("2.txt", file_of(2, two_islands))
    expect run_command("--from 3.txt --last 2.txt --starters 2 --out 3.svg") == CommandResult {}

    plain = printed("--from 3.txt --key key.svg")
    key_svg = saved("key.svg")
    with_last = saved("3.svg")
    for svg in [with_last, printed("--from 3.txt --starters 2")] {
      expect elements(maps(svg)[0], "bridge") == elements(key_svg, "bridge")[..3]
      expect instructions(svg)
        == instructions(plain) + ["Some bridges are given. A single one may need a second."]
    }
  })
}

test "--starters draws the key's first bridges, and changes no puzzle, key, file or answer" (
  seed: u32,
  width: SmallSide,
  choice: u8,
) with scenarios {
  with_tool(() => {
    write_file("ring.txt", other_ring(seed))
    options = "-s {seed} -g easy --width {width} --height 8 --last ring.txt"
    plain = printed("{options} --key plain.svg --save plain.txt")
    paper = Paper(printed_islands(maps(plain)[0]))
    stages = numbered_bridges(saved("plain.svg"), paper)
    count = Int(choice) % (stages.size - 1)

    svg = printed("{options} --key key.svg --save kept.txt --starters {count}")
    expect read_file("key.svg") == read_file("plain.svg")
    expect read_file("kept.txt") == read_file("plain.txt")

    [map, answer] = maps(svg) else panic("there are two maps")
    expect printed_islands(map) == paper.numbers and printed_bridges(map, paper) == stages[count]
    expect answer == maps(plain)[1] and elements(svg, "badge").is_empty()
  })
}

test "with no starters, the page is as it is without the option" with scenarios {
  options = each("--from 2.txt", options_42, "{options_5} --last 2.txt")
  with_tool(() => {
    write_file("2.txt", file_of(2, two_islands))
    expect run_command("{options} --starters 0 --out page.svg") == CommandResult {}
    expect read_file("page.svg") == printed(options)
  })
}

test "too many starters are refused with the most, and nothing is printed or written"
    with scenarios {
  (rows, count, most) = each(
    (chain, "3", 2),
    (chain, "+04", 2),
    (chain, "99999999999999999999", 2),
    (two_islands, "1", 0),
    (ring, "3", 2),
  )
  out = each("", "--out o")
  with_tool(() => {
    write_file("in.txt", file_of(1, rows))
    message = refusal("--from in.txt --starters {count} --save s --key k {out}", 1)
    expect message.contains("too many starters") and message.contains("at most {most},")
  })
}

test "--starters takes only a whole number, 0 or more" with scenarios {
  count = each("few", "-1", "-99999999999999999999", "1.5", "1e2", "+", "++1", "' 1'", "''", "")
  with_tool(() => {
    expect refusal("--seed 5 --starters {count}", 2).contains("--starters")
  })
}
