import ./sticks { Group, Pair, Population, Span, Stick, Villager }
import ./village { Village }

// Tests write a villager as their initial, so "AC" is the first and the third.
pub fn villager(initial: u8) -> Villager { Int(initial - 'A') }

pub fn group(initials: Str) -> Group { Group.of(initials.bytes.map(villager)) }

pub fn between(one: Str, other: Str) -> Span { Span { one: group(one), other: group(other) } }

// Each word of `debts` is a stick, so "AB BA" is two sticks between the same pair.
pub fn village_of(population: Population, debts: Str) -> Village {
  sticks = debts.words()
    .list()
    .map(word => Stick { debtor: villager(word[0]), creditor: villager(word[1]) })
  Village { population, sticks }
}

pub fn pair(initials: Str) -> Pair {
  Pair { first: villager(initials[0]), second: villager(initials[1]) }
}
