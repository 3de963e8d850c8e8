import random
import ./solving { foresee }
import ./helpers { between, cited, crowded_porches, crowded_puzzle, group, pair, village_of }
import ./leads { narrowest_leads, open_in }
import ./puzzle { Puzzle, Seed }
import ./sticks { Group, Span, Stick, doorway }
import ./village { Village }

fn take_count(edit notebook: Notebook, village: Village, porch: Group) {
  notebook.record(doorway(porch, village.population), village.count_across(porch))
  deduce(edit notebook)
}

// Each word of `porches` is a group that's sent outside.
fn notebook_after(village: Village, porches: Str) -> Notebook {
  var notebook = Notebook(village.population)
  for porch in porches.words() { take_count(edit notebook, village, group(porch)) }
  notebook
}

test "a count of none clears every pair across the doorway, and no other" {
  notebook = notebook_after(village_of(4, "AB CD"), "AB")
  expect notebook.open_pairs() == [pair("AB"), pair("CD")]
  expect notebook.about(pair("AC")).exactly() == 0
}

test "one count of a busy villager limits their pairs, but proves no debt" {
  notebook = notebook_after(village_of(4, "AB AC"), "A")
  expect notebook.about(pair("AB")).high == 2 and notebook.about(pair("AB")).low == 0
  expect notebook.about(pair("BC")).high is none
}

test "when only one partner is left, the sticks must be theirs" {
  notebook = notebook_after(village_of(4, "AB BA CD"), "A C AB")
  expect notebook.about(pair("AB")).exactly() == 2
  expect cited(notebook, "AB") == [1, 3]
  expect notebook.about(pair("CD")).exactly() == 1
  expect cited(notebook, "CD") == [2, 3]
}

test "a debt can be proved before its size is known" {
  notebook = notebook_after(village_of(4, "AB AB AB AC"), "A AB")
  expect notebook.about(pair("AB")).low == 3
  expect notebook.about(pair("AB")).high == 4
}

fn lead_on(notebook: Notebook, span: Span) -> Int? {
  narrowest_leads(notebook).first_where(lead => lead.span.matches(span))?.sticks
}

test "two villagers alone and then together settle their pair, and what each has with the rest" {
  notebook = notebook_after(village_of(6, "AB BA AC BD BE CF"), "A B AB")
  expect notebook.about(pair("AB")).exactly() == 2
  expect cited(notebook, "AB") == [1, 2, 3]
  expect lead_on(notebook, between("A", "CDEF")) == 1
  expect lead_on(notebook, between("B", "CDEF")) == 2
}

test "counts of larger groups give the total between smaller ones" {
  notebook = notebook_after(village_of(7, "AC BD AD AE BF CG DG EF"), "AB CD ABCD")
  expect lead_on(notebook, between("AB", "CD")) == 3
  expect lead_on(notebook, between("AB", "EFG")) == 2
  expect lead_on(notebook, between("CD", "EFG")) == 2
}

test "three villagers alone and then together give the total among them" {
  notebook = notebook_after(village_of(7, "AB BC AD BE CF CG DG"), "A B C ABC")
  expect lead_on(notebook, between("ABC", "ABC")) == 2
}

test "the notebook foresees a count that follows from the others, and no other" {
  notebook = notebook_after(village_of(7, "AB BC AD BE CF CG DG AC"), "A B C AB AC BC")
  expect foresee(notebook, doorway(group("ABC"), 7))?.low == 4
  expect foresee(notebook, doorway(group("AD"), 7)) is none
}

type Few = Int where 0 <= it < 6

fn village_from(debts: [(Few, Few)]) -> Village {
  sticks = debts.filter(((a, b)) => a != b).map(((a, b)) => Stick { debtor: a, creditor: b })
  Village { population: 6, sticks }
}

test "whatever was asked first, asking for each villager and each pair settles the web" (
  debts: List<(Few, Few)>,
  first: [u8; 5],
) {
  village = village_from(debts)
  var notebook = Notebook(6)
  for bits in first { take_count(edit notebook, village, Group { bits }) }
  for pair in pairs(6) {
    for porch in [pair.span().one, pair.span().other, pair.span().people()] {
      if notebook.count_for(doorway(porch, 6)) is none { take_count(edit notebook, village, porch) }
    }

    between_them =
      village.sticks.count(stick => pair.has(stick.debtor) and pair.has(stick.creditor))
    expect notebook.about(pair).exactly() == between_them
  }
}

test "a group that says the same as another is written down once, and not for ever" {
  notebook = notebook_after(village_of(6, "AC"), "BDE CD ABC AB CD")
  expect notebook.about(pair("AC")).exactly() == 1
}

test "a note cites just the counts that it needs, however much else is known" {
  village = village_of(10, "FI IF DF FD GH JA BF BF FB JG BD HA EC")
  notebook = notebook_after(village, "A B C D E F G H I J ABC DEF FI BF GH ACJ")
  expect cited(notebook, "BF") == [2, 6, 14]
  expect cited(notebook, "GH") == [7, 8, 15]
  among = narrowest_leads(notebook).first_where(lead => lead.span == between("ACJ", "ACJ"))
  expect among.map(lead => notebook.notes[lead.note].fact.evidence.size) == 4
}

test "three counts settle their pair even when every other pair's sum is too long to write" {
  notebook = notebook_after(crowded_puzzle.deal(), crowded_porches)
  expect notebook.about(pair("BH")).exactly() == 0
  expect cited(notebook, "BH") == [38, 39, 40]
}

test "three counts settle their pair in a village of any size, after large splits" (seed: Seed) {
  set_time_limit(120s)
  village = Puzzle { population: each(4..=10), seed }.deal()
  var notebook = Notebook(village.population), rng = random.new(seed)
  for _ in 0..rng.below(4 * village.population) {
    take_count(edit notebook, village, Group { bits: u16(rng.below(1024)) })
  }

  open = notebook.open_pairs().last() else return
  for porch in [open.span().one, open.span().other, open.span().people()] {
    take_count(edit notebook, village, porch)
  }

  expect notebook.about(open).exactly()
    == village.sticks.count(stick => open.has(stick.debtor) and open.has(stick.creditor))
}

test "four who share nothing are cleared by their count, among many other small totals" {
  village = Puzzle { population: 9, seed: 135 }.deal()
  notebook =
    notebook_after(village, "A B C D E F G H I DGI CEI CGI ADG BGI GHI BEH AEH CFG ABH BCDE")
  expect open_in(between("BCDE", "BCDE"), notebook.open_pairs()) == []
}

fn among(group: Group) -> Span { Span { one: group, other: group } }

// Threes who do share a stick fill the notebook with small totals, and settle few pairs.
test "once everyone is counted alone, counting a group that shares nothing clears it" (seed: Seed) {
  set_time_limit(120s)
  village = Puzzle { population: 10 - seed % 4, seed }.deal()
  everyone = Group.everyone(village.population)
  groups = List.filled_by(everyone.bits, bits => Group { bits: u16(bits) })
  var notebook = Notebook(village.population), rng = random.new(seed)
  for villager in everyone.members() { take_count(edit notebook, village, Group.of([villager])) }
  threes = groups.filter(group => group.size() == 3 and among(group).count(village.sticks) > 0)
  for porch in rng.sample(threes, min(threes.size, 2 * village.population - rng.below(4))) {
    take_count(edit notebook, village, porch)
  }

  open = notebook.open_pairs()
  strangers = groups
      .filter(group => group.size() >= 2 and among(group).count(village.sticks) == 0)
      .max_by(group => open_in(among(group), open).size)
    else return
  porch = if rng.below(2) == 0 { strangers } else { everyone.without(strangers) }
  take_count(edit notebook, village, porch)
  expect open_in(among(strangers), notebook.open_pairs()) == []
}
