// The --starters option.
import server/scenarios { CommandResult, read_file, run_command, write_file }
import ../model { Paper }
import ../reading { elements, maps, numbered_bridges, printed_bridges, printed_islands, words }
import ../samples { SmallSide, chain, file_of, options_42, other_ring, ring, two_islands }
import ./running { printed, refusal, saved, with_tool }

const options_5 = "--grade easy --seed 5 --width 7 --height 7"

fn instructions(svg: Str) -> List<Text> { elements(svg, "note").map(note => words(note)) }

test "starters aren't kept in the puzzle's file, and --from takes them again" with scenarios {
  with_tool(() => {
    expect run_command("{options_5} --starters 3 --save 5.txt --out 5.svg") == CommandResult {}
    expect printed("--check 5.txt")
      == "No. 5: easy, 7 by 7, 12 islands\n....2..\n2--1H..\n|...H..\n|4==5..\n|H1.|.2\n|2|.|.H\n3=5=4-3\n"
    expect read_file("5.svg") == printed("--from 5.txt --starters 3")
    expect printed("--from 5.txt") == printed(options_5)
  })
}

test "starters are drawn as in the key, and the instructions end with a line on them"
    with scenarios {
  with_tool(() => {
    write_file("3.txt", file_of(3, chain))
    write_file("2.txt", file_of(2, two_islands))
    expect run_command("--from 3.txt --last 2.txt --starters 2 --out 3.svg") == CommandResult {}

    plain = printed("--from 3.txt --key key.svg")
    key_svg = saved("key.svg")
    with_last = saved("3.svg")
    for svg in [with_last, printed("--from 3.txt --starters 2")] {
      expect elements(maps(svg)[0], "bridge") == elements(key_svg, "bridge")[..3]
      expect instructions(svg)
        == instructions(plain) + ["Some bridges are given. A single one may need a second."]
    }
  })
}

test "--starters draws the key's first bridges, and changes no puzzle, key, file or answer" (
  seed: u32,
  width: SmallSide,
  choice: u8,
) with scenarios {
  with_tool(() => {
    write_file("ring.txt", other_ring(seed))
    options = "-s {seed} -g easy --width {width} --height 8 --last ring.txt"
    plain = printed("{options} --key plain.svg --save plain.txt")
    paper = Paper(printed_islands(maps(plain)[0]))
    stages = numbered_bridges(saved("plain.svg"), paper)
    count = Int(choice) % (stages.size - 1)

    svg = printed("{options} --key key.svg --save kept.txt --starters {count}")
    expect read_file("key.svg") == read_file("plain.svg")
    expect read_file("kept.txt") == read_file("plain.txt")

    [map, answer] = maps(svg) else panic("there are two maps")
    expect printed_islands(map) == paper.numbers and printed_bridges(map, paper) == stages[count]
    expect answer == maps(plain)[1] and elements(svg, "badge").is_empty()
  })
}

test "with no starters, the page is as it is without the option" with scenarios {
  options = each("--from 2.txt", options_42, "{options_5} --last 2.txt")
  with_tool(() => {
    write_file("2.txt", file_of(2, two_islands))
    expect run_command("{options} --starters 0 --out page.svg") == CommandResult {}
    expect read_file("page.svg") == printed(options)
  })
}

test "too many starters are refused with the most, and nothing is printed or written"
    with scenarios {
  (rows, count, most) = each(
    (chain, "3", 2),
    (chain, "+04", 2),
    (chain, "99999999999999999999", 2),
    (two_islands, "1", 0),
    (ring, "3", 2),
  )
  out = each("", "--out o")
  with_tool(() => {
    write_file("in.txt", file_of(1, rows))
    message = refusal("--from in.txt --starters {count} --save s --key k {out}", 1)
    expect message.contains("too many starters") and message.contains("at most {most},")
  })
}

test "--starters takes only a whole number, 0 or more" with scenarios {
  count = each("few", "-1", "-99999999999999999999", "1.5", "1e2", "+", "++1", "' 1'", "''", "")
  with_tool(() => {
    expect refusal("--seed 5 --starters {count}", 2).contains("--starters")
  })
}
