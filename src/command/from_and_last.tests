// Printing a kept puzzle, and last issue's answer below it.
import server/scenarios { read_file, write_file }
import ../model { Paper }
import ../reading { elements, maps, printed_bridges, printed_islands }
import ../samples {
  SmallSide, chain, crossing_note, file_42, file_of, options_42, other_ring, ring, two_islands,
  typed_ring,
}
import ../solver { Grade }
import ./running { printed, refusal, with_tool }

type OtherThan42 = u32 where it != 42

test "a kept puzzle gives the same page, key and file again" (
  seed: Size,
  width: SmallSide,
  height: SmallSide,
  grade: Grade,
  has_last: Bool,
) with scenarios {
  with_tool(() => {
    made = "-s {seed} -g {grade} --width {width} --height {height}"
    write_file("ring.txt", other_ring(seed))
    both = if has_last { "--title Ferries --last ring.txt" } else { "--title Ferries" }
    svg = printed("{made} {both} --save 1.txt --key 1.svg")
    expect printed("--from 1.txt {both} --save 2.txt --key 2.svg") == svg
    expect read_file("2.txt") == read_file("1.txt") and read_file("2.svg") == read_file("1.svg")
  })
}

test "a typed puzzle is printed with its number and its grade, and is kept tidily" with scenarios {
  with_tool(() => {
    write_file("ring.txt", typed_ring)
    svg = printed("--from ring.txt --save tidy.txt")
    expect svg.contains("Hard · No. 7 · 7 × 7")
    expect printed_islands(svg) == Map.of([(1, 1), (5, 1), (1, 4), (5, 4)], cell => (cell, 2))
    expect read_file("tidy.txt") == file_of(7, ring)
  })
}

test "--from takes no option that would make a puzzle" with scenarios {
  other = each("-g medium", "--width 11", "--height 11", "-s 7")
  with_tool(() => {
    write_file("ring.txt", typed_ring)
    expect refusal("--from ring.txt {other}", 2).contains("--from can't be given with")
  })
}

test "--last adds that puzzle's one solution, and changes neither the new puzzle nor its key" (
  seed: OtherThan42,
  width: SmallSide,
  grade: Grade,
) with scenarios {
  with_tool(() => {
    before = printed("-s {seed} -g {grade} --width {width} --height 8 --save last.txt")
    plain = printed("{options_42} --key plain.svg")
    svg = printed("{options_42} --key key.svg --last last.txt")
    expect read_file("key.svg") == read_file("plain.svg")
    expect svg.contains("Hard · No. 42 · 9 × 7") and svg.contains(">Answer to No. {seed}<")
    expect elements(svg, "badge").is_empty()
    expect elements(svg, "note").size == elements(plain, "note").size

    [map, answer] = maps(svg) else panic("there are two maps")
    expect printed_islands(map) == printed_islands(plain) and elements(map, "bridge").is_empty()
    expect printed_islands(answer) == printed_islands(before)
    paper = Paper(printed_islands(answer))
    expect paper.solutions() == [printed_bridges(answer, paper)]
  })
}

test "--last refuses the page's own puzzle, whatever its number or line ends" with scenarios {
  own = each(options_42, "--from 42.txt", "--from 41.txt")
  text = file_42.replace("42", "41").replace("\n", each("\n", "\r\n"))
  with_tool(() => {
    write_file("42.txt", file_42)
    write_file("41.txt", text)
    message = refusal("{own} --last 41.txt --save s --key k", 1)
    expect message.contains("41.txt") and message.contains("same puzzle")
  })
}

test "--last refuses another puzzle with the page's number, and nothing is printed or written"
    with scenarios {
  (own, number) = each(("--seed 42 --grade hard", "42"), ("--from new.txt", "007"), ("-s +7", "7"))
  out = each("", "--out o")
  with_tool(() => {
    write_file("new.txt", file_of(7, chain))
    write_file("old.txt", "No. {number}\n{two_islands}\n")
    message = refusal("{own} --last old.txt --save s --key k {out}", 1)
    expect message.contains("old.txt") and message.contains("same number")
  })
}

test "any other refusal comes before that of the same number" with scenarios {
  (last, options, code, reason) = each(
    (chain, "", 1, "same puzzle"),
    (two_islands, "--starters 3", 1, "too many starters"),
    ("1.....2" + "\n.......".repeat(6), "", 1, "no solution"),
    (two_islands, "--out old.txt", 2, "would overwrite"),
  )
  with_tool(() => {
    write_file("new.txt", file_of(7, chain))
    write_file("old.txt", file_of(7, last))
    message = refusal("--from new.txt --last old.txt {options}", code)
    expect message.contains(reason) and not message.contains("same number")
  })
}

test "too many starters for a key with a note on a crossing come before the same number"
    with scenarios {
  with_tool(() => {
    write_file("new.txt", file_of(1, crossing_note))
    write_file("old.txt", file_of(1, two_islands))
    expect refusal("--from new.txt --last old.txt --starters 12", 1).contains("at most 11,")
  })
}

test "last issue's file is judged first, then the page's own, and their likeness before the starters"
    with scenarios {
  with_tool(() => {
    write_file("3.txt", file_of(3, chain))
    expect refusal("--from new.txt --last old.txt", 1).starts_with("bridges: old.txt: ")
    expect refusal("--from new.txt --last 3.txt --starters 3", 1).starts_with("bridges: new.txt: ")
    expect refusal("--from 3.txt --last 3.txt --starters 3", 1).contains("same puzzle")
  })
}
