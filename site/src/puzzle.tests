import ./cast { initial_of }
import ./helpers { village_of }

expect Puzzle.from_code("7-4021") == Puzzle { population: 7, seed: 4021 }

expect ["", "7", "3-1", "11-1", "7--1", "7-1000000", "7-x"].all(
  code => Puzzle.from_code(code) is none
)

test "a code is read back as the same puzzle" (puzzle: Puzzle) {
  expect Puzzle.from_code(puzzle.code()) == puzzle
}

test "a code always deals the same village" {
  expect Puzzle { population: 4, seed: 8 }.deal() == village_of(4, "BA AB AD DB DC")
  expect Puzzle { population: 5, seed: 5 }.deal() == village_of(5, "CD DC AD BE CB")
}

// Players' saves and links hold these codes. If one of the next cases fails, mend the dealing, and
// don't change the case.
fn dealt(code: Str) -> Text {
  puzzle = Puzzle.from_code(code) else panic("it isn't a code")
  puzzle.deal().sticks.map(stick => initial_of(stick.debtor) + initial_of(stick.creditor)).join(" ")
}

test dealt {
  "6-6"       => "CF FC FB DB CE AD AC"
  "7-5"       => "EC CE AC AF BC GF DF GB"
  "8-1"       => "HB BH CG GH CB CE BE BE DC AE"
  "9-2"       => "DA AD BH EH EH GB CF IA GH HG DG IH"
  "10-3"      => "IF FI DF FD GH JA BF BF FB JG BD HA EC"
  "4-0"       => "CD DC CD AD"
  "7-20826"   => "AC AC CA DC CG CG AF AF FA BG GD"
  "10-999999" => "EF FE ED AB GF BE BG EG FC CF IA FB"
}

// Sums up every stick of a thousand villages, from the first seed to the last.
fn fingerprint(population: PuzzleSize) -> Int {
  var print = 0
  for seed in 0..seed_count by 1001 {
    for byte in "{dealt("{population}-{seed}")};".bytes {
      print = (print * 131 + byte) % 1_000_000_007
    }
  }

  print
}

test fingerprint {
  4  => 280836242
  5  => 566609347
  6  => 595445371
  7  => 457485317
  8  => 131467051
  9  => 918085971
  10 => 105664762
}

test "every village has a repeated debt, and no pair has more than three" (puzzle: Puzzle) {
  village = puzzle.deal()
  most = pairs(puzzle.population).map(pair => pair.span().count(village.sticks)).max()
  expect most == 2 or most == 3
}
