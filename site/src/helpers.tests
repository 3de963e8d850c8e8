// Villages, games and saves that the tests share. Steps on the page are in steps.tests.
import ./by_hand { Times }
import ./game { Game }
import ./notebook { Notebook }
import ./puzzle { Puzzle, first_puzzle }
import ./saves { Handwork, Moves }
import ./sticks { Group, Pair, Population, Span, Stick, Villager }
import ./village { Village }

// Tests write a villager as their initial, so "AC" is the first and the third.
pub fn villager(initial: u8) -> Villager { Int(initial - 'A') }

pub fn group(initials: Str) -> Group { Group.of(initials.bytes.map(villager)) }

pub fn between(one: Str, other: Str) -> Span { Span { one: group(one), other: group(other) } }

// Each word of `debts` is a stick, so "AB BA" is two sticks between the same pair.
pub fn village_of(population: Population, debts: Str) -> Village {
  sticks = debts.words()
    .list()
    .map(word => Stick { debtor: villager(word[0]), creditor: villager(word[1]) })
  Village { population, sticks }
}

pub fn pair(initials: Str) -> Pair {
  Pair { first: villager(initials[0]), second: villager(initials[1]) }
}

// The numbers of the counts behind all that's known of a pair.
pub fn cited(notebook: Notebook, initials: Str) -> List<Int> {
  notebook.about(pair(initials)).evidence.map(count => count.number).sorted()
}

// Each word of `porches` is a group that's sent outside. This gives them as they're saved.
pub fn saved_porches(porches: Str) -> List<u16> {
  porches.words().list().map(porch => group(porch).bits)
}

pub const notchley = Puzzle { population: 5, seed: 5 }
pub const hazel_end = Puzzle { population: 6, seed: 6 }
pub const great_reckoning = Puzzle { population: 10, seed: 3 }

// This one isn't on the road.
pub const far_village = Puzzle { population: 6, seed: 123 }

pub const little_tally_web = "AB AB AD BD CD"
pub const notchley_web = "AD BC BE CD CD"

// These five counts and five sums settle all of Little Tally. Each sum is as it would be saved.
pub const winning_porches = "A B AB C D"

pub const winning_sums: List<List<Times>> = [
  [1, 1, -1],
  [0, 0, 1, -1, -1],
  [0, 0, 0, 1, 0],
  [1, 0, 0, 0, 0],
  [0, 1, 0, 0, 0],
]

// A win in Little Tally for 5 pence, in which everything is proved.
pub fn winning_moves(is_by_hand: Bool) -> Moves {
  Moves {
    porches: saved_porches(winning_porches),
    drawn: first_puzzle.deal().sticks,
    is_solved: true,
    by_hand: if is_by_hand { Handwork { sums: winning_sums } } else { none },
  }
}

// After these counts in village 9-13054, the notebook can foresee every villager alone and every
// two together, but the sums for the pairs themselves are too long to write.
pub const tangled_porches = "DF ABCDFGI ABFI ADFGH ABGI ADFHI DEF DEFHI DEHI GH ABCDEGH ABCFHI "
  + "ABDEFH CDFHI BCDEGI BCDEHI BEFGH ABDG ACDFG ABCDEF BDFGI ABDFGH AEFGI ABFH A B BF"

pub const tangled_puzzle = Puzzle { population: 9, seed: 13054 }

// Forty counts in village 10-0, most of them of large groups, which make for very long proofs.
pub const crowded_porches = "ABCFGJ ACDEFGHJ ADFG BDFHI BCDFGHJ EFHI CFJ CDFGIJ CDFHIJ ACEFG CG "
  + "ACDFG BCDEHJ ABDEFGHI ABCDFI AEGHJ AGH BEFJ ABDEF ABCDEFI ADEFGHI ADGI BHJ BEFGHIJ ACEFI CEHJ "
  + "ABCFHIJ ABEFGHIJ ABCDHIJ ABCDH ABDFI CDIJ CFH ACEGHIJ ABCEHIJ EFH FHI B H BH"

pub const crowded_puzzle = Puzzle { population: 10, seed: 0 }

pub fn played(puzzle: Puzzle, porches: Str) -> Game {
  var game = Game(puzzle.deal())
  for porch in porches.words() { game.ask(group(porch)) }
  game
}

// As the first release wrote it. Notchley is won with three stars, and 6-123 and Little Tally each
// have counts of Ada, Bram, and the two together.
pub const old_save = `{"visits":{"5-5":{"moves":{"porches":[],"drawn":[{"debtor":0,"creditor":3},`
  + `{"debtor":1,"creditor":2},{"debtor":1,"creditor":4},{"debtor":2,"creditor":3},`
  + `{"debtor":2,"creditor":3}],"hints":[],"wrong_webs":0,"is_solved":true},"best_stars":3},`
  + `"6-123":{"moves":{"porches":[1,2,3],"drawn":[],"hints":[],"wrong_webs":0,"is_solved":false},`
  + `"best_stars":0},`
  + `"4-8":{"moves":{"porches":[1,2,3],"drawn":[],"hints":[],"wrong_webs":0,"is_solved":false},`
  + `"best_stars":0}},"latest":"6-123"}`
