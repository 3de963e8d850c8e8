import ./game { Game }
import ./puzzle { Puzzle }
import ./sticks { Group, Pair, Population, Span, Stick, Villager }
import ./village { Village }

// Tests write a villager as their initial, so "AC" is the first and the third.
pub fn villager(initial: u8) -> Villager { Int(initial - 'A') }

pub fn group(initials: Str) -> Group { Group.of(initials.bytes.map(villager)) }

pub fn between(one: Str, other: Str) -> Span { Span { one: group(one), other: group(other) } }

// Each word of `debts` is a stick, so "AB BA" is two sticks between the same pair.
pub fn village_of(population: Population, debts: Str) -> Village {
  sticks = debts.words()
    .list()
    .map(word => Stick { debtor: villager(word[0]), creditor: villager(word[1]) })
  Village { population, sticks }
}

pub fn pair(initials: Str) -> Pair {
  Pair { first: villager(initials[0]), second: villager(initials[1]) }
}

// After these counts in village 9-13054, the notebook can foresee every villager alone and every
// two together, but the sums for the pairs themselves are too long to write.
pub const tangled_porches = "DF ABCDFGI ABFI ADFGH ABGI ADFHI DEF DEFHI DEHI GH ABCDEGH ABCFHI "
  + "ABDEFH CDFHI BCDEGI BCDEHI BEFGH ABDG ACDFG ABCDEF BDFGI ABDFGH AEFGI ABFH A B BF"

pub const tangled_puzzle = Puzzle { population: 9, seed: 13054 }

// Forty counts in village 10-0, most of them of large groups, which make for very long proofs.
pub const crowded_porches = "ABCFGJ ACDEFGHJ ADFG BDFHI BCDFGHJ EFHI CFJ CDFGIJ CDFHIJ ACEFG CG "
  + "ACDFG BCDEHJ ABDEFGHI ABCDFI AEGHJ AGH BEFJ ABDEF ABCDEFI ADEFGHI ADGI BHJ BEFGHIJ ACEFI CEHJ "
  + "ABCFHIJ ABEFGHIJ ABCDHIJ ABCDH ABDFI CDIJ CFH ACEGHIJ ABCEHIJ EFH FHI B H BH"

pub const crowded_puzzle = Puzzle { population: 10, seed: 0 }

// Each word of `porches` is a group that's sent outside.
pub fn played(puzzle: Puzzle, porches: Str) -> Game {
  var game = Game(puzzle.deal())
  for porch in porches.words() { game.ask(group(porch)) }
  game
}

// As the first release wrote it. Notchley is won with three stars, and 6-123 and Little Tally each
// have counts of Ada, Bram, and the two together.
pub const old_save = `{"visits":{"5-5":{"moves":{"porches":[],"drawn":[{"debtor":0,"creditor":3},`
  + `{"debtor":1,"creditor":2},{"debtor":1,"creditor":4},{"debtor":2,"creditor":3},`
  + `{"debtor":2,"creditor":3}],"hints":[],"wrong_webs":0,"is_solved":true},"best_stars":3},`
  + `"6-123":{"moves":{"porches":[1,2,3],"drawn":[],"hints":[],"wrong_webs":0,"is_solved":false},`
  + `"best_stars":0},`
  + `"4-8":{"moves":{"porches":[1,2,3],"drawn":[],"hints":[],"wrong_webs":0,"is_solved":false},`
  + `"best_stars":0}},"latest":"6-123"}`
