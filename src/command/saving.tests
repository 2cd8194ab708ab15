// Where the command's outputs go, and what they mustn't replace.
import server/scenarios { CommandResult, main_host, read_file, run_command, write_file }
import ../reading { between, elements, printed_islands }
import ../samples { file_42, options_42, typed_ring }
import ./running { printed, refusal, saved, with_tool }

test "--out saves what would have been printed" with scenarios {
  with_tool(() => {
    expect run_command("-s 1 --out puzzle.svg") == CommandResult {}
    expect read_file("puzzle.svg") == printed("-s 1")
  })
}

test "--key saves the key of the same puzzle, even if its seed is random" with scenarios {
  with_tool(() => {
    puzzle = printed("--key key.svg")
    key_svg = saved("key.svg")
    expect printed_islands(key_svg) == printed_islands(puzzle)
    expect between(key_svg, "No. ", " ") == between(puzzle, "No. ", " ")
    expect elements(puzzle, "bridge").is_empty() and not elements(key_svg, "bridge").is_empty()
  })
}

test "the key can't overwrite the puzzle" with scenarios {
  name = each("page.svg", "./page.svg")
  with_tool(() => {
    expect refusal("--out page.svg --key {name}", 2).contains("--key would overwrite --out")
  })
}

test "two names are refused just when they're the same file, however they're spelled"
    with scenarios {
  names = ["a", "ab", "a/b", "a/b/c", "b/a"]
  (out, key_out) = (names[each(0..5)], names[each(0..5)])
  spelling = each("", "./", "/here/")
  with_tool(() => {
    result = run_command("-s 1 --width 7 --height 7 --out {out} --key {spelling}{key_out}")
    expect (result.exit_code == 2) == (out == key_out)
    expect result.stderr.contains("would overwrite") == (out == key_out)
    expect (result.exit_code == 0) == (out != key_out and not "{out}{key_out}".contains("/"))
  })
}

test "the key can't overwrite the puzzle on a disk that ignores case" with scenarios {
  with_tool(() => {
    main_host().edit_disk(disk => disk.ignores_case = true)
    result = run_command("-s 1 --out page.svg --key PAGE.svg")
    expect result.exit_code == 2 and result.stderr.contains("--key would overwrite --out")
    expect read_file("page.svg") == printed("-s 1")
  })
}

test "both pages replace the files that were there" with scenarios {
  with_tool(() => {
    for name in ["puzzle.svg", "key.svg"] { write_file(name, "last month's") }
    expect run_command("-s 1 --out puzzle.svg --key key.svg") == CommandResult {}
    expect read_file("puzzle.svg") == printed("-s 1 --key fresh.svg")
    expect read_file("key.svg") == read_file("fresh.svg")
  })
}

test "the puzzle stays if the key can't be saved" with scenarios {
  with_tool(() => {
    expect run_command("-s 1 --out puzzle.svg --key missing/key.svg").exit_code == 1
    expect read_file("puzzle.svg") == printed("-s 1")
  })
}

test "a key that's named like the puzzle's missing folder isn't said to overwrite it"
    with scenarios {
  with_tool(() => {
    expect refusal("--out june/puzzle.svg --key june", 1).contains("no such file or folder")
  })
}

test "a page that can't be saved exits with 1" with scenarios {
  option = each("--out", "--key")
  with_tool(() => {
    result = run_command("{option} missing/page.svg")
    expect result.exit_code == 1 and result.stderr.contains("no such file or folder")
  })
}

test "--save keeps the puzzle as text, and leaves the page as it was" with scenarios {
  with_tool(() => {
    expect run_command("{options_42} --save 42.txt --out 42.svg") == CommandResult {}
    expect read_file("42.txt") == file_42
    expect read_file("42.svg") == printed(options_42)
  })
}

test "no page is written if the puzzle can't be kept" with scenarios {
  out = each("", "--out page.svg")
  with_tool(() => {
    expect refusal("--save missing/42.txt --key key.svg {out}", 1).contains("missing")
  })
}

test "a page can't overwrite the kept puzzle" with scenarios {
  option = each("--out", "--key")
  with_tool(() => {
    message = refusal("--save 42.txt {option} ./42.txt", 2)
    expect message.contains("{option} would overwrite --save")

    main_host().edit_disk(disk => disk.ignores_case = true)
    expect run_command("{options_42} --save 42.txt {option} 42.TXT").exit_code == 2
    expect read_file("42.txt") == file_42
  })
}

test "nothing can overwrite a file that's read" with scenarios {
  input = each("--from", "--last")
  output = each("--save", "--out", "--key")
  name = each("ring.txt", "./ring.txt", "RING.txt")
  with_tool(() => {
    main_host().edit_disk(disk => disk.ignores_case = true)
    write_file("ring.txt", typed_ring)
    message = refusal("{input} ring.txt {output} {name}", 2)
    expect message.contains("{output} would overwrite {input}")
  })
}
