import random
import ./diagrams { paper_for, puzzle_of }
import ./geometry { Sea }
import ./network { Network }

type SmallSide = Int where 7 <= it <= 9

test "two pairs that only join each other are a decoy" {
  expect has_decoy(puzzle_of("1.1\n...\n2.2"))
}

test "a solution isn't a decoy, even if there are two" {
  expect not has_decoy(puzzle_of(each("1.3.4.2", "3.3\n...\n3.3")))
}

test "a decoy is found just when trying every possibility finds one" (seed: u32, side: SmallSide) {
  var rng = random.new(seed)
  puzzle = Network.grow(edit rng, Sea { width: side, height: side }).puzzle()
  paper = paper_for(puzzle)
  expect has_decoy(puzzle) == (paper.completions().size > paper.solutions().size)
}
