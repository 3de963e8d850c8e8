// The words that the rules are written in: villagers, groups of them, and the sticks between them.

pub const max_villagers = 10

// A villager is known by their place in the cast. A village of six has the first six.
pub type Villager = Int where 0 <= it < max_villagers
pub type Population = Int where 2 <= it <= max_villagers

// One debt. The debtor holds one half of the stick, and the creditor holds the other.
pub data Stick { debtor: Villager, creditor: Villager } where debtor != creditor

// A set of villagers, with a bit for each.
pub data Group { bits: u16 = 0 }

pub fn Group.has(self, villager: Villager) -> Bool { (@bits >> villager) & 1 == 1 }

pub fn Group.of(villagers: [Villager]) -> Group {
  claim every villager: Villager { result.has(villager) == villagers.has(villager) }

  var bits: u16 = 0
  for villager in villagers { bits |= u16(1) << villager }
  Group { bits }
}

pub fn Group.everyone(population: Population) -> Group {
  claim every villager: Villager { result.has(villager) == (villager < population) }

  Group { bits: (u16(1) << population) - 1 }
}

pub fn Group.without(self, other: Group) -> Group {
  claim every villager: Villager {
    result.has(villager) == (@has(villager) and not other.has(villager))
  }

  Group { bits: @bits & ~other.bits }
}

pub fn Group.with_all(self, other: Group) -> Group { Group { bits: @bits | other.bits } }

pub fn Group.toggled(self, villager: Villager) -> Group {
  claim every other: Villager { result.has(other) == (@has(other) != (other == villager)) }

  Group { bits: @bits ^ (u16(1) << villager) }
}

pub fn Group.size(self) -> Int { @bits.count_ones() }

pub fn Group.is_empty(self) -> Bool { @bits == 0 }

pub fn Group.members(self) -> List<Villager> {
  claim every villager: Villager { result.has(villager) == @has(villager) }

  var members = List<Villager>()
  for villager in 0..max_villagers {
    if @has(villager) { members.push(villager) }
  }

  members
}

// The sticks that have one half in `one` and the other half in `other`. A span can be the doorway,
// a single pair, or, when both groups are the same, all the dealings within a group.
pub data Span { one: Group, other: Group }

pub fn Span.covers(self, a: Villager, b: Villager) -> Bool {
  (@one.has(a) and @other.has(b)) or (@one.has(b) and @other.has(a))
}

pub fn Span.count(self, sticks: [Stick]) -> Int {
  sticks.count(stick => @covers(stick.debtor, stick.creditor))
}

// Whether the two are the same span, whichever way round they were written.
pub fn Span.matches(self, span: Span) -> Bool {
  claim if span == self or span == (Span { one: @other, other: @one }) { result }
  claim every sticks: List<Stick> {
    if result { @count(sticks) == span.count(sticks) }
  }

  self == span or (@one == span.other and @other == span.one)
}

pub fn Span.people(self) -> Group { @one.with_all(@other) }

pub fn Span.is_within_a_group(self) -> Bool { @one == @other }

// The span from the porch to everyone who stayed in the tavern.
pub fn doorway(porch: Group, population: Population) -> Span {
  claim every a: Villager {
    every b: Villager {
      if a < population and b < population { result.covers(a, b) == (porch.has(a) != porch.has(b)) }
    }
  }

  everyone = Group.everyone(population)
  tavern = everyone.without(porch)
  Span { one: everyone.without(tavern), other: tavern }
}

// Two villagers, without regard to who owes whom.
pub data Pair { first: Villager, second: Villager } where first < second

pub fn Pair.of(a: Villager, b: Villager) -> Pair? {
  if a == b { return none }
  Pair { first: min(a, b), second: max(a, b) }
}

pub fn Pair.span(self) -> Span {
  claim every a: Villager {
    every b: Villager {
      result.covers(a, b) == ((a, b) == (@first, @second) or (b, a) == (@first, @second))
    }
  }

  Span { one: Group { bits: u16(1) << @first }, other: Group { bits: u16(1) << @second } }
}

pub fn Span.as_pair(self) -> Pair? {
  ([a], [b]) = (@one.members(), @other.members()) else return none
  Pair.of(a, b)
}

pub fn Span.includes(self, pair: Pair) -> Bool { @covers(pair.first, pair.second) }

pub fn Pair.has(self, villager: Villager) -> Bool { villager == @first or villager == @second }

// The pair's place in any list that has an item for each pair.
pub fn Pair.index(self) -> Int { @second * (@second - 1) / 2 + @first }

// Every pair in a village, in the order of their indexes.
pub fn pairs(population: Population) -> List<Pair> {
  claim every pair: Pair { result.has(pair) == (pair.second < population) }

  var all = List<Pair>()
  for second in 1..population {
    for first in 0..second { all.push(Pair { first, second }) }
  }

  all
}

// Who's on the porch for one of a sum's counts, and whether that count is added or taken away.
pub data SignedPorch { porch: Group, sign: Int }

// A pair's own three counts are each of its villagers alone, less the two together.
pub fn Pair.three_porches(self) -> [SignedPorch; 3] {
  span = @span()
  [
    SignedPorch { porch: span.one, sign: 1 },
    SignedPorch { porch: span.other, sign: 1 },
    SignedPorch { porch: span.people(), sign: -1 },
  ]
}

// Two villagers alone, less the two together, is twice the sticks between them.
pub proof fn three_counts_give_a_pair(pair: Pair, population: Population, sticks: [Stick]) {
  require pair.second < population

  spec span = pair.span()
  claim doorway(span.one, population).count(sticks) + doorway(span.other, population).count(sticks)
    == doorway(span.people(), population).count(sticks) + 2 * span.count(sticks)

  if sticks.size > 0 {
    three_counts_give_a_pair(pair, population, sticks[..sticks.size - 1])
  }
}
