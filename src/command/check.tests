// How the command judges a puzzle file.
import server/scenarios { write_file }
import ../reading { between }
import ../samples {
  crossing_note, eleven_notes, file_42, file_of, large_reversed, no_decoy, six_notes, two_islands,
  typed_ring,
}
import ./running { printed, refusal, saved, with_tool }

// A file, and the reason that it's refused.
const bad_files: List<(Text, Text)> = [
  (
    "No. 8\n3.....3\n.......\n.......\n.......\n.......\n.......\n3.....3\n",
    "several solutions, whose bridges differ between A1 and G1",
  ),
  ("No. 9\n1.....1\n.......\n.......\n.......\n.......\n.......\n1.....1\n", "no solution"),
  (file_of(244, no_decoy), "no grade"),
  ("No. 10\n2.....2\n1......\n.......\n.......\n.......\n.......\n1.....2\n", "line 3"),
  (
    "No. 6\n1.2....\n.......\n..2...2\n.......\n1...3.2\n.......\n..1.2..\n",
    "no grade: it has one solution, but it's beyond medium, and doesn't depend on keeping the map connected",
  ),
  (
    "No. 7\n1......\n.......\n3.....1\n.......\n3.2....\n.......\n1......\n.......\n2.3...2\n",
    "no grade: it has one solution, but the key's arguments can't work it out",
  ),
  (file_of(1, two_islands) + "\n.......\n", "line 10"),
]

test "--check prints a puzzle's grade and its answer" with scenarios {
  with_tool(() => {
    write_file("42.txt", file_42)
    expect printed("--check 42.txt") == """
      No. 42: hard, 9 by 7, 16 islands
      3=5-2-3-2
      |.H...|.|
      3-4...|.|
      |.|.1-2.2
      |.1.....|
      2--2---1|
      .....2==3

      """
  })
}

test "a puzzle is hard if a bridge would force another across a group's way out" with scenarios {
  with_tool(() => {
    write_file("5.txt", "No. 5\n2...3.3\n.......\n..1...3\n.......\n....1.2\n.......\n1.2...2\n")
    expect printed("--check 5.txt") == """
      No. 5: hard, 7 by 7, 10 islands
      2---3-3
      |...|.H
      |.1.|.3
      |.|.|.|
      |.|.1.2
      |.|...|
      1.2---2

      """
    expect printed("--from 5.txt --key key.svg") != ""
    expect saved("key.svg").contains("would force a bridge across the route")
  })
}

test "--check accepts a typed puzzle that the maker would find dull" with scenarios {
  with_tool(() => {
    write_file("ring.txt", typed_ring)
    expect printed("--check ring.txt")
      == "No. 7: hard, 7 by 7, 4 islands\n.......\n.2---2.\n.|...|.\n.|...|.\n.2---2.\n.......\n.......\n"
  })
}

test "a hard puzzle is accepted, though the first key that's tried has over ten notes"
    with scenarios {
  with_tool(() => {
    write_file("a.txt", file_of(1, six_notes))
    expect printed("--check a.txt") == """
      No. 1: hard, 9 by 7, 15 islands
      1.1-2.2-2
      |...|.|.|
      3---2.2.|
      |.....|.|
      2---3-2.2
      ....|...|
      ....2-1.1

      """
  })
}

test "a made puzzle is still hard with its rows reversed" with scenarios {
  with_tool(() => {
    write_file("18.txt", file_of(18, large_reversed))
    expect printed("--check 18.txt") == """
      No. 18: hard, 26 by 26, 148 islands
      2-------2-3===3----3=3---3
      |.2=4=5==========4==2....H
      |..3=2|1--2---3=4-2--4-3.H
      |..|..|.........|....H.H.H
      |3-4--3--2-2----5-3=2H.3.H
      3H.|............H....H.|1H
      HH.|.4=3----4---5....H.1|H
      HH1|.H3==6=2H...H....H..2H
      H3|3.H|..H2.H...4---1H..|H
      3|2H.H1..HH.4-2.|.2==6==3H
      |2|3.5-2.4H.|.|.3--3-----4
      2|3|.H2|.HH.3.2.|1.|.....|
      ||H|.HH|2HH.H2|.||.|.....|
      ||4|.HH2HH4-4H2.|2.2.....|
      2|H3=4H|3H|.|H|.||.|1----4
      ||4-4=5||H2.|H3.|2.|.....H
      |2|.|.||2H|.|HH.||.|....1H
      |||.2.|1|3|.|4H.|2-2....|H
      3||.|.|.||2.|HH.3=====4.|H
      H|3.3.4-2||.2H3--2-1..H.|H
      H2H.H.H1.||.|3-2------4-2H
      2|2.H.2|.|1.|.1--3==4==3-4
      .3..3--3-4==4---2--2--3=2|
      .H...1--2--2-2-------3===3
      .H........................
      .3--2--2-2-3==4=========2.

      """
  })
}

test "a puzzle with no short key is refused, and the reason only says that none was found"
    with scenarios {
  with_tool(() => {
    write_file("11.txt", file_of(11, eleven_notes))
    reason = "no grade: it has one solution, but no key of ten notes or fewer was found"
    expect refusal("--check 11.txt", 1) == "bridges: 11.txt: {reason}\n"
  })
}

test "a puzzle is hard if a bridge would cut off a group by crossing its way out" with scenarios {
  with_tool(() => {
    write_file("b.txt", file_of(1, crossing_note))
    expect printed("--check b.txt") == """
      No. 1: hard, 7 by 7, 14 islands
      3=4===3
      |.....|
      2.2=3.|
      |...|.2
      3---2.|
      |..1--2
      2-2--1.

      """
  })
}

test "a file that has lost its last rows may pass, and --check then gives a size that isn't the page's"
    with scenarios {
  with_tool(() => {
    expect printed("--seed 1 --save 1.txt").contains("No. 1 · 11 × 11")
    kept = saved("1.txt")
    write_file("1.txt", kept.lines()[..8].join("\n"))
    expect between(printed("--check 1.txt"), ", ", ", ") == "11 by 7"
  })
}

test "--check takes no other option, even one that's given its default" with scenarios {
  other = each(
    "-g medium",
    "--width 11",
    "--height 11",
    "-s 7",
    "--title Bridges",
    "--starters 0",
    "--starters 1",
    "-o x",
    "-k x",
    "--save x",
    "--from ring.txt",
    "--last ring.txt",
  )
  with_tool(() => {
    write_file("ring.txt", typed_ring)
    expect refusal("--check ring.txt {other}", 2).contains("--check takes no other option")
  })
}

test "a refused file is named with its reason, and nothing is printed or written" with scenarios {
  options = each("--check", "--save s --key k --from", "--seed 10 --save s --key k --last")
  (text, reason) = bad_files[each(0..bad_files.size)]
  with_tool(() => {
    write_file("bad.txt", text)
    expect refusal("{options} bad.txt", 1).starts_with("bridges: bad.txt: {reason}")
  })
}

test "a file that can't be read is named" with scenarios {
  option = each("--check", "--from", "--last")
  with_tool(() => {
    expect refusal("{option} 41.txt", 1) == "bridges: 41.txt: no such file or folder\n"
  })
}
