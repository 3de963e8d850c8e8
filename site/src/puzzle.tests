import ./helpers { village_of }

expect Puzzle.from_code("7-4021") == Puzzle { population: 7, seed: 4021 }

expect ["", "7", "3-1", "11-1", "7--1", "7-1000000", "7-x"].all(
  code => Puzzle.from_code(code) is none
)

test "a code is read back as the same puzzle" (puzzle: Puzzle) {
  expect Puzzle.from_code(puzzle.code()) == puzzle
}

test "a code always deals the same village" {
  expect Puzzle { population: 4, seed: 8 }.deal() == village_of(4, "BA AB AD DB DC")
  expect Puzzle { population: 5, seed: 5 }.deal() == village_of(5, "CD DC AD BE CB")
}

test "every village has a repeated debt, and no pair has more than three" (puzzle: Puzzle) {
  village = puzzle.deal()
  most = pairs(puzzle.population).map(pair => pair.span().count(village.sticks)).max()
  expect most == 2 or most == 3
}
